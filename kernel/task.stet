// A process together with its program, and the three calls that it can make.
//
// This is why the schedule can't matter. A task reads nothing but its own fields, and the only
// thing that arrives from outside is a child's report, which lies unread until the task asks for
// that child by number.
import ./fault { Clash, Fault, GaveUp, Problem }
import ./history { Changes, Collision, the_parent }
import ./memory { BadAddress }
import ./pid { Pid }
import ./program { Process, Program }

internal type State = running | collecting(Size) | ended(Fault?)

// `reports` has the children that have ended but haven't been collected.
internal type Task<P: Program> {
  program: P,
  internal readonly process: Process,
  internal readonly state: State,
  reports: Map<Size, Report>,
}

// What a child leaves for its parent.
internal type Report { child: Size, output: Text, result: Result }

type Result = returned(Changes) | failed(Fault)

internal fn Task.new(take program: P, take process: Process) -> Task<P> {
  Task { program, process, state: :running, reports: Map() }
}

internal fn Task.can_run(self) -> Bool {
  match @state {
    :running => true
    :collecting(child) => @reports.has(child)
    :ended(_) => false
  }
}

internal fn Task.receive(edit self, take report: Report) { @reports[report.child] = report }

// Runs until the task has taken `steps` steps, ends or has to wait. The children that it starts are
// added to `started`.
internal fn Task.run(edit self, steps: Size, edit started: List<Task<P>>) {
  for _ in 0..steps {
    if @state is :collecting(child) and @reports.swap_remove(child) is some(report) {
      @collect(report)
    }

    if @state is not :running { return }

    @step(edit started)
  }
}

internal fn Task.into_report(take self) -> Report {
  :ended(fault) = @state else panic("only a task that has ended has a report")
  Report {
    child: @process.id.number(),
    output: take @process.output,
    result: if fault is some(reason) {
      :failed(reason)
    } else {
      :returned((take @process.space).into_changes())
    },
  }
}

fn Task.step(edit self, edit started: List<Task<P>>) {
  call = @program.step(edit @process) catch e {
    return @end_with(match e {
      BadAddress(access) => :bad_address(access)
      GaveUp(refusal) => :gave_up(refusal.reason)
    })
  }

  match take call {
    :keep_running => {}
    :start(program) => {
      (number, space) = @process.space.fork()
      started.push(Task.new(program, Process.new(@process.id.child(number), space)))
    }
    :collect(child) => {
      if not @process.space.history.is_uncollected(child) {
        return @end_with(:no_such_child(child))
      }

      @state = :collecting(child)
    }
    :return_to_parent => {
      // Otherwise a forgotten child's work would be left out of the answer, with no sign of it.
      if @process.space.history.oldest_uncollected() is some(child) {
        return @end_with(:uncollected_child(child))
      }

      @state = :ended(none)
    }
  }
}

fn Task.collect(edit self, take report: Report) {
  Report { child, output, result } = take report
  @process.output.add(output)
  @state = :running
  match take result {
    :returned(changes) => {
      collisions = @process.space.collect(child, changes)
      if not collisions.is_empty() { @recover_from(conflict(@process.id, child, collisions)) }
    }
    :failed(fault) => {
      @process.space.discard(child)
      @recover_from(fault)
    }
  }
}

fn Task.recover_from(edit self, take fault: Fault) {
  if not @program.recover(fault) { @state = :ended(fault) }
}

fn Task.end_with(edit self, take problem: Problem) {
  @state = :ended(Fault { process: @process.id, problem })
}

fn conflict(parent: Pid, child: Size, collisions: [Collision]) -> Fault {
  clashes = collisions.map(Collision { rival, address, value, rival_value } => {
    Clash {
      rival: if rival == the_parent { parent } else { parent.child(rival) },
      address,
      value,
      rival_value,
    }
  })

  Fault { process: parent.child(child), problem: :conflict(clashes) }
}
