// A process together with its program, and the three calls that it can make.
//
// A task reads nothing but its own fields, and the only thing that it's given from outside is the
// report of the child that it asked for.
import ./address_space { AddressSpace }
import ./changes { Changes, changes_number, new_value }
import ./collisions { Collision }
import ./declarations { BadTotal }
import ./fault { Clash, Fault, GaveUp, Problem }
import ./history { the_parent }
import ./memory { BadAddress }
import ./numbers { Start }
import ./page_history { Write }
import ./pid { Pid }
import ./program { Call, Process, Program }
import ./tallies { Tallies }
import ./totals { Ledger }

internal type State = running | collecting(Size) | ended(Fault?)

// `id` is the process's too. This one is never lent to the program, so a proof can rely on it.
internal type Task<P: Program> {
  internal readonly id: Pid,
  internal readonly program: P,
  internal readonly process: Process,
  internal readonly state: State,
}
  claim every method { identical(@id, old @id) }

// What a child leaves for its parent.
internal type Report { internal readonly id: Pid, output: Text, result: Result }

type Result = returned(Changes, Tallies) | failed(Fault)

internal fn Task.new(take program: P, take process: Process) -> Task<P> {
  Task { id: process.id, program, process, state: :running }
}

internal fn Task.into_report(take self) -> Report {
  claim identical(result.id, @id) and result.output == @process.output
  claim match result.result {
    :returned(changes, _) => @state is :ended(none) and every address: Size {
      new_value(changes, address) == @process.space.changed_byte(address)
    }
    :failed(fault) => identical(@state, :ended(fault))
  }

  claim if result.result is :returned(changes, _) {
    every page_index: Size {
      every start: Start {
        changes_number(changes, page_index, start)
          == @process.space.changed_number(page_index, start)
      }
    }
  }

  claim if result.result is :returned(_, added) { identical(added, @process.ledger.own) }

  :ended(fault) = @state else panic("only a task that has ended has a report")
  Report {
    id: @id,
    output: take @process.output,
    result: if fault is some(reason) {
      :failed(reason)
    } else {
      :returned((take @process.space).into_changes(), @process.ledger.own)
    },
  }
}

// Takes one step of the program. Returns the child that it started, if any.
internal fn Task.step(edit self) -> Task<P>? {
  proved require @state is :running
  claim if result is some(child) { child.id.is_child_of(@id) }

  call = @program.step(edit @process) catch e {
    @end_with(match e {
      BadAddress(access) => :bad_address(access)
      BadTotal(refusal) => :bad_total(refusal)
      GaveUp(refusal) => :gave_up(refusal.reason)
    })

    return none
  }

  @make_call(call)
}

// Makes the call that a step ended with. Returns the child that it started, if any.
fn Task.make_call(edit self, take call: Call<P>) -> Task<P>? {
  spec uncollected = old @process.space.history.children.uncollected

  proved require @state is :running
  claim (result is not none) == (call is :start(_))
  claim if result is some(child) { child.id.is_child_of(@id) }
  claim identical(@process.ledger, old @process.ledger)
  claim if result is some(child) { child.process.ledger.is_fork_of(@process.ledger) }

  // It waits for the very child that was named, and can't return without a child's work.
  claim match call {
    :keep_running | :start(_) => @state is :running
    :collect(named) => if Size.of(named) is some(number) and uncollected.has(number) {
      @state is :collecting(child) and child == named
    } else {
      @state is :ended(some(_))
    }
    :return_to_parent => @state is :ended(fault) and (fault is none) == uncollected.is_empty()
  }

  match take call {
    :keep_running => {}
    :start(program) => return @start(program)
    :collect(child) => if @process.space.history.children.is_uncollected(child) {
      @state = :collecting(child)
    } else {
      @end_with(:no_such_child(child))
    }
    // A forgotten child's work would be left out of the answer, with no sign of it.
    :return_to_parent => if @process.space.history.children.oldest_uncollected() is some(child) {
      @end_with(:uncollected_child(child))
    } else {
      @state = :ended(none)
    }
  }

  none
}

fn Task.start(edit self, take program: P) -> Task<P> {
  spec number = old @process.space.history.children.last + 1

  claim result.process.id.is_child(@id, number) and identical(result.id, result.process.id)
  claim @process.space.history.children.last == number
  claim result.process.space.memory.has_same_bytes(old @process.space.memory)
  claim result.process.output.is_empty() and @process.output == old @process.output
  claim result.process.ledger.is_fork_of(@process.ledger)
  claim identical(@process.ledger, old @process.ledger)

  (child, space) = @process.space.fork()
  Task.new(program, Process.new(@id.child(child), space, @process.ledger.fork()))
}

// Takes in the report of the child that the task was waiting for.
internal fn Task.collect(edit self, take report: Report) {
  spec space = old @process.space

  proved require @state is :collecting(child) and report.id.is_child(@id, child)
  claim @process.output == old @process.output + report.output
  claim if report.result is :returned(changes, _) and not report.is_refused_by(space) {
    @process.space.has_merged(space.memory, changes)
      and @process.space.has_merged_numbers(space, changes)
      and @state is :running
  } else {
    @process.space.memory.has_same_bytes(space.memory)
  }

  claim report.is_counted(space, old @process.ledger, @process.ledger)
  claim report.is_recorded(space, @process.space)
  claim @state is :running
    or (@state is :ended(some(fault)) and report.is_described_by(fault, @id, space))

  refusal = @take_in(report)
  @state = :running
  fault = refusal else return
  if not @program.recover(fault) { @state = :ended(fault) }
}

// Returns the fault that kept the child from being merged, if any.
internal fn Task.take_in(edit self, take report: Report) -> Fault? {
  spec space = old @process.space

  claim @process.output == old @process.output + report.output
  claim report.is_counted(space, old @process.ledger, @process.ledger)
  claim report.is_recorded(space, @process.space)
  claim (result is not none) == report.is_refused_by(space)
  claim if result is some(fault) {
    report.is_described_by(fault, @id, space) and @process.space.memory.has_same_bytes(space.memory)
  } else {
    report.result is :returned(changes, _) and @process.space.has_merged(space.memory, changes)
  }

  Report { id, output, result } = take report
  child = id.number()
  @process.output.add(output)
  match take result {
    :returned(changes, added) => {
      spec offered = changes
      collisions = @process.space.collect(child, changes)
      if collisions.is_empty() {
        @process.ledger.merge(added)
        return none
      }

      prove space.competes(child, offered, collisions[0].rival_write())
      conflict(@id, child, collisions)
    }
    :failed(fault) => {
      @process.space.discard(child)
      fault
    }
  }
}

// Whether this child is now collected, and each of the others has missed just what it had before,
// its parent's writes so far, and any changes that this one returned. The history has them all, so
// no later store can undo one.
spec fn Report.is_recorded(self, before: AddressSpace, after: AddressSpace) -> Bool {
  (every other: Size {
    after.history.children.uncollected.has(other)
      == (other != @id.number() and before.history.children.uncollected.has(other))
  })
    and every other in after.history.children.uncollected {
      every write: Write {
        after.history.missed(other, write) == (before.missed(other, write) or @offers(write))
      }
    }
}

// Whether the parent's totals have gained just this child's own values if it's merged, and are
// otherwise untouched.
spec fn Report.is_counted(self, space: AddressSpace, before: Ledger, after: Ledger) -> Bool {
  if @result is :returned(_, added) and not @is_refused_by(space) {
    after.has_merged(before, added)
  } else {
    identical(after, before)
  }
}

spec fn Report.offers(self, write: Write) -> Bool {
  @result is :returned(changes, _)
    and write.author == @id.number()
    and new_value(changes, write.address) == write.value
}

// Whether the child failed, or has a rival.
spec fn Report.is_refused_by(self, parent: AddressSpace) -> Bool {
  match @result {
    :returned(changes, _) => any write: Write { parent.competes(@id.number(), changes, write) }
    :failed(_) => true
  }
}

// Whether this is the child's own fault, or else a conflict that names it and each of its rivals.
spec fn Report.is_described_by(self, fault: Fault, parent: Pid, space: AddressSpace) -> Bool {
  child = @id.number()
  match @result {
    :returned(changes, _) => fault.process.is_child(parent, child)
      and fault.problem is :conflict(clashes)
      and every write: Write {
        if space.competes(child, changes, write) {
          any clash in clashes { is_author(clash.rival, parent, write.author) }
        }
      }
    :failed(own) => identical(fault, own)
  }
}

spec fn is_author(id: Pid, parent: Pid, author: Size) -> Bool {
  if author == the_parent { identical(id, parent) } else { id.is_child(parent, author) }
}

fn Task.end_with(edit self, take problem: Problem) {
  @state = :ended(Fault { process: @id, problem })
}

fn conflict(parent: Pid, child: Size, collisions: [Collision]) -> Fault {
  claim result.process.is_child(parent, child)
  claim result.problem is :conflict(clashes)
    and clashes.size == collisions.size
    and every i, found in collisions {
      is_author(clashes[i].rival, parent, found.rival)
        and clashes[i].address == found.address
        and clashes[i].value == found.value
        and clashes[i].rival_value == found.rival_value
    }

  clashes = collisions.map(Collision { rival, address, value, rival_value } => {
    Clash {
      rival: if rival == the_parent { parent } else { parent.child(rival) },
      address,
      value,
      rival_value,
    }
  })

  Fault { process: parent.child(child), problem: :conflict(clashes) }
}
