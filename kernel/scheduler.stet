// Runs a family of processes in rounds. Steps, comparisons and merges all happen on the cores, and
// between rounds the scheduler only passes on new children and the reports of those that ended.
//
// A run with a limit follows its schedule until it has taken that many steps, in whatever order,
// and then takes any that are missing from the order of trail.stet. All along, a Cursor goes
// through that order as far as it can, so the process that it has got to needn't remember who took
// which step.
import ./fault { StepLimit }
import ./pid { Pid }
import ./program { Program }
import ./runner { Allowance, Finished, Runner }
import ./schedule { ReadyQueue, Schedule, Turn }
import ./task { Task }
import ./trail { Place, Trail }

// Keys are handed out as processes start, so they depend on the schedule, and no program sees one.
const first_key = 0

// A round's turns add up to at most this many times the steps that are left. Less would cut short
// the turns of a run that just fits, and more would delay the end of one that doesn't.
const overbooking = 4

type Entry<P: Program> { parent_key: Int?, runner: Box<Runner<P>> }

// `entries` has each process that hasn't ended, except while it's on a core. The first process
// stays there after it ends. `ids` has the number of the process that each key was given to.
// If there's a limit, `keys` finds each child until it
// ends or the cursor gets to it, and `left_behind` has each that has ended and will never be
// collected.
internal type Scheduler<P: Program> {
  entries: Map<Int, Entry<P>>,
  ready: ReadyQueue,
  next_key: Int,
  limit: StepLimit?,
  internal readonly steps_taken: Size = 0,
  internal readonly turns: Size = 0,
  keys: Map<Place, Int> = Map(),
  left_behind: Map<Place, (Pid, Trail)> = Map(),
  ids: ProofOnly<List<Pid>> = proof_only([]),
}
  claim @ids.size == @next_key and every key, entry in @entries { entry.belongs_at(key, @ids) }

// A child's report, on its way to its parent.
type Letter { parent_key: Int, finished: Finished }

// One process's turn. If a child ends, its entry gives way to a letter. `unread` has the reports
// that the process ended without collecting.
type Core<P: Program> {
  turn: Turn,
  entry: Entry<P>?,
  steps_taken: Size = 0,
  started: List<Task<P>> = [],
  letter: Letter? = none,
  unread: List<Finished> = [],
}

// How far a run has got in the order in which steps count. Each key in `chain` is waiting for the
// next, and has its exact allowance beside it. After those come the children in `queue`, which were
// left behind. `allowed` is what's left for the whole chain and the queue.
type Cursor { chain: List<(Int, Int)>, queue: Deque<Place> = Deque(), allowed: Int }

// What comes next in that order: a turn for the process with this key, a step that's beyond the
// limit, or the end of the run.
type Next = turn(Int) | refused(Pid) | end

// Whether the keys really are this process's and its parent's.
spec fn Entry.belongs_at(self, key: Int, ids: [Pid]) -> Bool {
  id = @runner.task.id
  0 <= key < ids.size
    and identical(ids[key], id)
    and if @parent_key is some(parent) { is_parent(parent, id, ids) }
}

spec fn is_parent(key: Int, child: Pid, ids: [Pid]) -> Bool {
  0 <= key < ids.size and child.is_child_of(ids[key])
}

spec fn Core.has_right_keys(self, ids: [Pid]) -> Bool {
  (if @entry is some(entry) { entry.belongs_at(@turn.key, ids) })
    and (if @letter is some(letter) {
      is_parent(letter.parent_key, letter.finished.report.id, ids)
    })
    and every child in @started { is_parent(@turn.key, child.id, ids) }
}

internal fn Scheduler.new(
  take first: Task<P>,
  schedule: Schedule,
  limit: StepLimit?,
) -> Scheduler<P> {
  var scheduler = Scheduler<P> {
    entries: Map(),
    ready: ReadyQueue.new(schedule),
    next_key: first_key,
    limit,
  }

  scheduler.admit(none, first)
  scheduler
}

// A process whose parent has failed still runs to its end. If it were killed, the schedule would
// decide whether it got as far as a panic.
internal fn Scheduler.run_to_end(edit self) {
  while not @ready.is_empty() { @run_round(@next_round()) }
}

internal fn Scheduler.into_first(take self) -> Task<P> {
  var entries = take @entries
  first = entries.swap_remove(first_key) else panic("the first process is never removed")
  (take first.runner.value).into_task()
}

fn Scheduler.admit(edit self, parent_key: Int?, take task: Task<P>) {
  proved require if parent_key is some(parent) { is_parent(parent, task.id, @ids) }
  claim identical(@ids, old @ids + [task.id])

  allowance: Allowance = match @limit {
    none => :unlimited
    some(steps) => if parent_key is none { :exactly(steps) } else { :at_most(steps) }
  }

  if @limit is not none and parent_key is some(parent) {
    @keys[Place { parent_key: parent, child: task.id.number() }] = @next_key
  }

  @ids = proof_only(@ids + [task.id])
  @entries[@next_key] = Entry { parent_key, runner: Box.of(Runner.new(task, allowance)) }
  @ready.add(@next_key)
  @next_key += 1
}

// The schedule's next turns, which are shorter if few steps are left.
fn Scheduler.next_round(edit self) -> List<Turn> {
  var turns = @ready.next_round()
  @turns += turns.size
  limit = @limit else return turns
  share = (limit - @steps_taken).ceil_div(turns.size.ceil_div(overbooking))
  for edit turn in turns { turn.length = min(turn.length, share) }
  turns
}

fn Scheduler.run_round(edit self, turns: [Turn]) {
  var cores = List<Core<P>>()
  for turn in turns {
    cores.push(Core { turn, entry: @entries.swap_remove(turn.key) })
  }

  cores.parallel_each((_, edit core) => core.run())
  prove every core in cores { core.has_right_keys(@ids) }

  // A parent may have run in the same round as its child, so all go back before any report is sent.
  for edit core in cores {
    @steps_taken += core.steps_taken
    entry = core.entry.take() else continue
    if entry.runner.can_run() { @ready.add(core.turn.key) }
    @entries[core.turn.key] = entry
  }

  for edit core in cores {
    invariant every other in cores { other.has_right_keys(@ids) }

    for child in take replace(edit core.started, []) { @admit(core.turn.key, child) }
    if core.letter.take() is some(letter) { @deliver(letter) }
    for finished in take replace(edit core.unread, []) { @keep_trail(core.turn.key, finished) }
  }
}

fn Core.run(edit self) {
  claim every ids: List<Pid> {
    if (old self).has_right_keys(ids) { @has_right_keys(ids) }
  }

  var entry = @entry.take() else panic("a process that's ready has an entry")
  steps_before = entry.runner.own_steps
  entry.runner.run(@turn.length, edit @started)
  @steps_taken = entry.runner.own_steps - steps_before
  if entry.runner.task.state is :ended(some(_)) and entry.runner.allowance is not :unlimited {
    @unread = entry.runner.leave_children(@turn.key)
  }

  if entry.runner.task.state is :ended(_) and entry.parent_key is some(parent_key) {
    @letter = Letter { parent_key, finished: (take entry.runner.value).finish() }
  } else {
    @entry = entry
  }
}

fn Scheduler.deliver(edit self, take letter: Letter) {
  proved require is_parent(letter.parent_key, letter.finished.report.id, @ids)
  claim identical(@ids, old @ids)

  Letter { parent_key, finished } = take letter
  if @limit is not none {
    @keys.swap_remove(Place { parent_key, child: finished.report.id.number() })
  }

  // A parent that has ended has failed, and will collect nobody.
  edit parent = @entries.get(parent_key) else return @keep_trail(parent_key, finished)
  if parent.runner.task.state is :ended(_) { return @keep_trail(parent_key, finished) }
  could_run = parent.runner.can_run()
  parent.runner.receive(finished)
  if parent.runner.can_run() and not could_run { @ready.add(parent_key) }
}

// Keeps what a limit needs to know of a child that was left behind.
fn Scheduler.keep_trail(edit self, parent_key: Int, take finished: Finished) {
  if @limit is none { return }
  Finished { report, trail } = take finished
  @left_behind[Place { parent_key, child: report.id.number() }] = (report.id, trail)
}

// A run needed more steps than its limit, and this process was refused one.
internal data Overrun { process: Pid, limit: StepLimit }

// Takes each step that's within the limit. Returns none if the run needs no more.
internal fn Scheduler.run_within(edit self, limit: StepLimit) -> Overrun? {
  var cursor = Cursor { chain: [(first_key, limit)], allowed: limit }
  loop {
    match @catch_up(edit cursor) {
      :turn(_) if @steps_taken < limit => @run_round(@next_round())
      :turn(key) => {
        @ready.clear()
        @run_round([Turn { key, length: Size.largest() }])
      }
      :refused(process) => return Overrun { process, limit }
      :end => return none
    }
  }
}

// Moves the cursor past every step that has been taken.
fn Scheduler.catch_up(edit self, edit cursor: Cursor) -> Next {
  loop {
    if cursor.chain.last() is some((key, allowed)) {
      edit entry = @entries.get(key) else {
        cursor.chain.pop()
        continue
      }

      edit runner = entry.runner
      runner.allowance = :exactly(allowed)
      if runner.refused() is some(process) { return :refused(process) }
      if runner.can_run() { return :turn(key) }
      if runner.task.state is :collecting(child) {
        child_key = @keys.swap_remove(Place { parent_key: key, child })
          else panic("a child that hasn't reported hasn't ended")
        cursor.chain.push((child_key, allowed - runner.trail.steps))
      } else {
        cursor.chain.pop()
        cursor.pass(runner.trail)  // Only the first process has an entry once it has ended.
      }
    } else {
      place = cursor.queue.first() else return :end
      if @left_behind.swap_remove(place) is some((id, trail)) {
        if trail.steps > cursor.allowed { return :refused(trail.taker(id, cursor.allowed)) }
        cursor.queue.pop_front()
        cursor.pass(trail)
      } else {
        key = @keys.swap_remove(place) else panic("a child that has no record hasn't ended")
        cursor.chain.push((key, cursor.allowed))
      }
    }
  }
}

// Counts the steps of a process that has ended, and that nobody collects.
fn Cursor.pass(edit self, trail: Trail) {
  @allowed -= trail.steps
  for place in trail.left_behind { @queue.push_back(place) }
}
