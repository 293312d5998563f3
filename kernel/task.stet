// A process together with its program, and the three calls that it can make.
//
// A task reads nothing but its own fields, and the only thing that it's given from outside is the
// report of the child that it asked for.
import ./fault { Clash, Fault, GaveUp, Problem }
import ./history { Changes, Collision, the_parent }
import ./memory { BadAddress }
import ./pid { Pid }
import ./program { Process, Program }

internal type State = running | collecting(Size) | ended(Fault?)

internal type Task<P: Program> {
  program: P,
  internal readonly process: Process,
  internal readonly state: State,
}

// What a child leaves for its parent.
internal type Report { internal readonly id: Pid, output: Text, result: Result }

type Result = returned(Changes) | failed(Fault)

internal fn Task.new(take program: P, take process: Process) -> Task<P> {
  Task { program, process, state: :running }
}

internal fn Task.into_report(take self) -> Report {
  :ended(fault) = @state else panic("only a task that has ended has a report")
  Report {
    id: @process.id,
    output: take @process.output,
    result: if fault is some(reason) {
      :failed(reason)
    } else {
      :returned((take @process.space).into_changes())
    },
  }
}

// Takes one step of the program. Returns the child that it started, if any.
internal fn Task.step(edit self) -> Task<P>? {
  call = @program.step(edit @process) catch e {
    @end_with(match e {
      BadAddress(access) => :bad_address(access)
      GaveUp(refusal) => :gave_up(refusal.reason)
    })

    return none
  }

  match take call {
    :keep_running => {}
    :start(program) => {
      (number, space) = @process.space.fork()
      return Task.new(program, Process.new(@process.id.child(number), space))
    }
    :collect(child) => if @process.space.history.is_uncollected(child) {
      @state = :collecting(child)
    } else {
      @end_with(:no_such_child(child))
    }
    // A forgotten child's work would be left out of the answer, with no sign of it.
    :return_to_parent => if @process.space.history.oldest_uncollected() is some(child) {
      @end_with(:uncollected_child(child))
    } else {
      @state = :ended(none)
    }
  }

  none
}

// Takes in the report of the child that the task was waiting for.
internal fn Task.collect(edit self, take report: Report) {
  Report { id, output, result } = take report
  child = id.number()
  @process.output.add(output)
  @state = :running
  match take result {
    :returned(changes) => {
      collisions = @process.space.collect(child, changes)
      if not collisions.is_empty() { @recover_from(conflict(@process.id, child, collisions)) }
    }
    :failed(fault) => {
      @process.space.discard(child)
      @recover_from(fault)
    }
  }
}

fn Task.recover_from(edit self, take fault: Fault) {
  if not @program.recover(fault) { @state = :ended(fault) }
}

fn Task.end_with(edit self, take problem: Problem) {
  @state = :ended(Fault { process: @process.id, problem })
}

fn conflict(parent: Pid, child: Size, collisions: [Collision]) -> Fault {
  clashes = collisions.map(Collision { rival, address, value, rival_value } => {
    Clash {
      rival: if rival == the_parent { parent } else { parent.child(rival) },
      address,
      value,
      rival_value,
    }
  })

  Fault { process: parent.child(child), problem: :conflict(clashes) }
}
