// Runs a family within a limit on its steps.
//
// The run follows its schedule until it has taken that many steps, in whatever order, and then
// takes any that are missing from the order of trail.stet. All along, a Cursor goes through that
// order as far as it can, which is how the run knows what's missing, and whose step is refused.
import ./fault { StepLimit }
import ./pid { Pid }
import ./program { Program }
import ./runner { Allowance, Finished, Runner }
import ./schedule { Turn }
import ./scheduler { Scheduler, Watcher, first_key }
import ./trail { Place, Trail }

// A run needed more steps than its limit, and this process was refused one.
internal data Overrun { process: Pid, limit: StepLimit }

// Takes each step that's within the limit. Returns none if the run needs no more.
internal fn run_within<P: Program>(edit scheduler: Scheduler<P>, limit: StepLimit) -> Overrun? {
  var cursor = Cursor { limit, steps_left: limit }
  cursor.enter(edit scheduler, first_key, limit)
  loop {
    match cursor.advance_and_allow(edit scheduler) {
      :turn(_) if scheduler.steps_taken < limit => {
        var turns = scheduler.next_round()
        shorten(edit turns, limit - scheduler.steps_taken)
        scheduler.run_round(turns, edit cursor)
      }
      :turn(key) => scheduler.run_alone(key, edit cursor)
      :refused(process) => return Overrun { process, limit }
      :end => return none
    }
  }
}

// A round's turns add up to at most this many times the steps that are left. Less would cut short
// the turns of a run that just fits, and more would delay the end of one that doesn't.
const overbooking = 4

fn shorten(edit turns: [Turn], steps_left: Int) {
  share = steps_left.ceil_div(turns.size.ceil_div(overbooking))
  for edit turn in turns { turn.length = min(turn.length, share) }
}

// How far a run has got in the order in which steps count. Each process in `chain` is waiting for
// the next. After those come the children in `queue`, which were left behind. `steps_left` is for
// the whole chain and the queue.
//
// `keys` finds each child until it ends or the cursor gets to it, and `left_behind` has each that
// has ended and will never be collected.
type Cursor {
  limit: StepLimit,
  steps_left: Int,
  chain: List<Link> = [],
  queue: Deque<Place> = Deque(),
  keys: Map<Place, Int> = Map(),
  left_behind: Map<Place, (Pid, Trail)> = Map(),
}

// A process that the cursor has got to, and its exact allowance.
type Link { key: Int, allowed: Int }

// What comes next in that order: a turn for the process with this key, a step that's beyond the
// limit, or the end of the run.
type Next = turn(Int) | refused(Pid) | end

// Moves past every step that has been taken, and gives each process that it gets to its exact
// allowance.
inline fn Cursor.advance_and_allow<P: Program>(edit self, edit scheduler: Scheduler<P>) -> Next {
  loop {
    if @chain.last() is some(Link { key, allowed }) {
      runner = scheduler.runner(key) else {
        @chain.pop()
        continue
      }

      if runner.refused() is some(process) { return :refused(process) }
      if runner.can_run() { return :turn(key) }
      if runner.task.state is :collecting(child) {
        child_key = @keys.swap_remove(Place { parent_key: key, child })
          else panic("a child that hasn't reported hasn't ended")
        @enter(edit scheduler, child_key, allowed - runner.trail.steps)
      } else {
        @chain.pop()
        @pass(runner.trail)  // Only the first process has a runner once it has ended.
      }
    } else {
      place = @queue.first() else return :end
      if @left_behind.swap_remove(place) is some((id, trail)) {
        if trail.steps > @steps_left { return :refused(trail.taker(id, @steps_left)) }
        @queue.pop_front()
        @pass(trail)
      } else {
        key = @keys.swap_remove(place) else panic("a child that has no record hasn't ended")
        @enter(edit scheduler, key, @steps_left)
      }
    }
  }
}

// Moves on to a process, now that all the steps before its own have been taken. Telling it its
// exact allowance is what keeps a runaway's memory from growing: it can no longer run too far, so
// it needn't remember who took which step.
fn Cursor.enter<P: Program>(edit self, edit scheduler: Scheduler<P>, key: Int, allowed: Int) {
  scheduler.set_allowance(key, :exactly(allowed))
  @chain.push(Link { key, allowed })
}

// Counts the steps of a process that has ended, and that nobody collects.
fn Cursor.pass(edit self, trail: Trail) {
  @steps_left -= trail.steps
  for place in trail.left_behind { @queue.push_back(place) }
}

// Between its moves, the cursor keeps track of the children that it may yet get to.
Cursor is Watcher {
  fn child_started(edit self, place: Place, key: Int) -> Allowance {
    @keys[place] = key
    :at_most(@limit)
  }

  fn child_ended(edit self, place: Place) { @keys.swap_remove(place) }

  fn child_left_behind(edit self, place: Place, take finished: Finished) {
    Finished { report, trail } = take finished
    @left_behind[place] = (report.id, trail)
  }

  fn save_unread<P: Program>(self, key: Int, edit runner: Runner<P>) -> List<Finished> {
    runner.leave_children(key)
  }
}
