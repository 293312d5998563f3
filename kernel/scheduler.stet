// Runs a family of processes in rounds. Steps, comparisons and merges all happen on the cores, and
// between rounds the scheduler only passes on new children and the reports of those that ended.
//
// A run with no limit is `run_to_end`. One with a limit is in limit.stet, which chooses each
// round's turns and watches what comes of them.
import ./pid { Pid }
import ./program { Program }
import ./runner { Allowance, Finished, Runner }
import ./schedule { ReadyQueue, Schedule, Turn }
import ./task { Task }
import ./trail { Place }

// Keys are handed out as processes start, so they depend on the schedule, and no program sees one.
internal const first_key = 0

type Entry<P: Program> { parent_key: Int?, runner: Box<Runner<P>> }

// `entries` has each process that hasn't ended, except while it's on a core. The first process
// stays there after it ends. `ids` has the number of the process that each key was given to.
internal type Scheduler<P: Program> {
  entries: Map<Int, Entry<P>>,
  ready: ReadyQueue,
  next_key: Int,
  internal readonly steps_taken: Size = 0,
  internal readonly turns: Size = 0,
  ids: ProofOnly<List<Pid>> = proof_only([]),
}
  claim @ids.size == @next_key and every key, entry in @entries { entry.belongs_at(key, @ids) }

// A child's report, on its way to its parent.
type Letter { parent_key: Int, finished: Finished }

// One process's turn. If a child ends, its entry gives way to a letter. `unread` has any reports
// that the watcher saved from a process that faulted.
type Core<P: Program> {
  turn: Turn,
  entry: Entry<P>?,
  steps_taken: Size = 0,
  started: List<Task<P>> = [],
  letter: Letter? = none,
  unread: List<Finished> = [],
}

// Is told of children as they come and go. By default it does nothing about it.
internal trait Watcher {
  // A child is about to get this key. Returns how many steps it may take.
  child_started(edit self, _place: Place, _key: Int) -> Allowance uses nothing { :unlimited }

  child_ended(edit self, _place: Place) uses nothing {}

  // A child has ended, and its parent has faulted without collecting it.
  child_left_behind(edit self, _place: Place, take _finished: Finished) uses nothing {}

  // Is called on the core of a process that has faulted. Returns any of its children's reports that
  // should go to `child_left_behind`. The others are dropped with the process.
  save_unread<P: Program>(self, _key: Int, edit _runner: Runner<P>) -> List<Finished> uses nothing {
    []
  }
}

type Unwatched {}
Unwatched is Watcher

// Whether the keys really are this process's and its parent's.
spec fn Entry.belongs_at(self, key: Int, ids: [Pid]) -> Bool {
  id = @runner.task.id
  0 <= key < ids.size
    and identical(ids[key], id)
    and if @parent_key is some(parent) { is_parent(parent, id, ids) }
}

spec fn is_parent(key: Int, child: Pid, ids: [Pid]) -> Bool {
  0 <= key < ids.size and child.is_child_of(ids[key])
}

spec fn Core.has_right_keys(self, ids: [Pid]) -> Bool {
  (if @entry is some(entry) { entry.belongs_at(@turn.key, ids) })
    and (if @letter is some(letter) {
      is_parent(letter.parent_key, letter.finished.report.id, ids)
    })
    and every child in @started { is_parent(@turn.key, child.id, ids) }
}

internal fn Scheduler.new(take first: Task<P>, schedule: Schedule) -> Scheduler<P> {
  var scheduler = Scheduler<P> {
    entries: Map(),
    ready: ReadyQueue.new(schedule),
    next_key: first_key,
  }

  scheduler.admit(none, Runner.new(first))
  scheduler
}

// A process whose parent has failed still runs to its end. If it were killed, the schedule would
// decide whether it got as far as a panic.
internal fn Scheduler.run_to_end(edit self) {
  var nobody = Unwatched {}
  while not @ready.is_empty() { @run_round(@next_round(), edit nobody) }
}

fn Scheduler.admit(edit self, parent_key: Int?, take runner: Runner<P>) {
  proved require if parent_key is some(parent) { is_parent(parent, runner.task.id, @ids) }
  claim identical(@ids, old @ids + [runner.task.id])

  @ids = proof_only(@ids + [runner.task.id])
  @entries[@next_key] = Entry { parent_key, runner: Box.of(runner) }
  @ready.add(@next_key)
  @next_key += 1
}

// Takes the schedule's next turns from the processes that are ready.
internal inline fn Scheduler.next_round(edit self) -> List<Turn> {
  turns = @ready.next_round()
  @turns += turns.size
  turns
}

internal fn Scheduler.run_round(edit self, turns: [Turn], edit watcher: any Watcher) {
  var cores = List<Core<P>>()
  for turn in turns {
    cores.push(Core { turn, entry: @entries.swap_remove(turn.key) })
  }

  cores.parallel_each((_, edit core) => core.run(watcher))
  prove every core in cores { core.has_right_keys(@ids) }

  // A parent may have run in the same round as its child, so all go back before any report is sent.
  for edit core in cores {
    @steps_taken += core.steps_taken
    entry = core.entry.take() else continue
    if entry.runner.can_run() { @ready.add(core.turn.key) }
    @entries[core.turn.key] = entry
  }

  for edit core in cores {
    invariant every other in cores { other.has_right_keys(@ids) }

    key = core.turn.key
    for child in take replace(edit core.started, []) {
      allowance = watcher.child_started(Place.of(key, child.id), @next_key)
      @admit(key, Runner.new(child, allowance))
    }

    if core.letter.take() is some(letter) { @deliver(letter, edit watcher) }
    for finished in take replace(edit core.unread, []) {
      watcher.child_left_behind(Place.of(key, finished.report.id), finished)
    }
  }
}

fn Core.run(edit self, watcher: any Watcher) {
  claim every ids: List<Pid> {
    if (old self).has_right_keys(ids) { @has_right_keys(ids) }
  }

  var entry = @entry.take() else panic("a process that's ready has an entry")
  @steps_taken = entry.take_turn(@turn.length, edit @started)
  if entry.runner.task.state is :ended(some(_)) {
    @unread = watcher.save_unread(@turn.key, edit entry.runner.value)
  }

  if entry.runner.task.state is :ended(_) and entry.parent_key is some(parent_key) {
    @letter = Letter { parent_key, finished: (take entry.runner.value).finish() }
  } else {
    @entry = entry
  }
}

// Returns the steps that the process took. This is apart from `Core.run`, which is built once for
// each Watcher, so that the loop over steps has one caller and is inlined.
fn Entry.take_turn(edit self, length: Size, edit started: List<Task<P>>) -> Size {
  steps_before = @runner.own_steps
  @runner.run(length, edit started)
  @runner.own_steps - steps_before
}

fn Scheduler.deliver(edit self, take letter: Letter, edit watcher: any Watcher) {
  proved require is_parent(letter.parent_key, letter.finished.report.id, @ids)
  claim identical(@ids, old @ids)

  Letter { parent_key, finished } = take letter
  place = Place.of(parent_key, finished.report.id)
  watcher.child_ended(place)

  // A parent that has ended has failed, and will collect nobody.
  edit parent = @entries.get(parent_key) else return watcher.child_left_behind(place, finished)
  if parent.runner.task.state is :ended(_) { return watcher.child_left_behind(place, finished) }
  could_run = parent.runner.can_run()
  parent.runner.receive(finished)
  if parent.runner.can_run() and not could_run { @ready.add(parent_key) }
}

internal fn Scheduler.into_first(take self) -> Task<P> {
  var entries = take @entries
  first = entries.swap_remove(first_key) else panic("the first process is never removed")
  (take first.runner.value).into_task()
}

// The rest are for a caller that runs the rounds itself.

// Returns none for a child that has ended.
internal inline fn Scheduler.runner(self, key: Int) -> read Runner<P>? {
  entry = try @entries.get(key)
  entry.runner.value
}

internal fn Scheduler.set_allowance(edit self, key: Int, allowance: Allowance) {
  edit entry = @entries.get(key) else panic("a process that hasn't ended has an entry")
  entry.runner.allowance = allowance
}

// Gives up the schedule, and runs just this process until it has to stop.
internal fn Scheduler.run_alone(edit self, key: Int, edit watcher: any Watcher) {
  @ready.clear()
  @run_round([Turn { key, length: Size.largest() }], edit watcher)
}
