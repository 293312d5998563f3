// Runs a family of processes in rounds. Steps, comparisons and merges all happen on the cores, and
// between rounds the scheduler only passes on new children and the reports of those that ended.
import ./address_space { AddressSpace }
import ./declarations { Declarations }
import ./fault { Fault }
import ./memory { Memory }
import ./pid { Pid }
import ./program { Process, Program }
import ./runner { Finished, Runner }
import ./schedule { ReadyQueue, Schedule, Turn }
import ./task { Task }
import ./totals { Ledger, Totals }

// The first process's memory, totals and output when it returned. `steps` counts the steps of every
// process. `turns` counts the times that any process was given a core, and is the one thing here
// that depends on the schedule.
pub data Outcome { memory: Memory, totals: Totals, output: Text, steps: Size, turns: Size }

// The first process ended with a fault, its own or a descendant's, and had these results so far.
pub data Stopped { fault: Fault, memory: Memory, totals: Totals, output: Text, steps: Size }

pub Stopped is Shown {
  fn text(self) -> Text { "{@fault}" }
}

// Keys are handed out as processes start, so they depend on the schedule, and no program sees one.
const first_key = 0

type Entry<P: Program> { parent_key: Int?, runner: Box<Runner<P>> }

// `entries` has each process that hasn't ended, except while it's on a core. The first process
// stays there after it ends. `ids` has the number of the process that each key was given to.
// `steps` counts those that have been taken.
type Scheduler<P: Program> {
  entries: Map<Int, Entry<P>>,
  ready: ReadyQueue,
  next_key: Int,
  steps: Size = 0,
  ids: ProofOnly<List<Pid>> = proof_only([]),
}
  claim @ids.size == @next_key and every key, entry in @entries { entry.belongs_at(key, @ids) }

// A child's report, on its way to its parent.
type Letter { parent_key: Int, finished: Finished }

// One process's turn. If a child ends, its entry gives way to a letter.
type Core<P: Program> {
  turn: Turn,
  entry: Entry<P>?,
  steps_taken: Size = 0,
  started: List<Task<P>> = [],
  letter: Letter? = none,
}

// Whether the keys really are this process's and its parent's.
spec fn Entry.belongs_at(self, key: Int, ids: [Pid]) -> Bool {
  id = @runner.task.id
  0 <= key < ids.size
    and identical(ids[key], id)
    and if @parent_key is some(parent) { is_parent(parent, id, ids) }
}

spec fn is_parent(key: Int, child: Pid, ids: [Pid]) -> Bool {
  0 <= key < ids.size and child.is_child_of(ids[key])
}

spec fn Core.has_right_keys(self, ids: [Pid]) -> Bool {
  (if @entry is some(entry) { entry.belongs_at(@turn.key, ids) })
    and (if @letter is some(letter) {
      is_parent(letter.parent_key, letter.finished.report.id, ids)
    })
    and every child in @started { is_parent(@turn.key, child.id, ids) }
}

pub fn run<P: Program>(
  take program: P,
  take memory: Memory,
  schedule: Schedule,
  take declared: Declarations,
) -> Outcome fails Stopped {
  var scheduler = Scheduler<P> {
    entries: Map(),
    ready: ReadyQueue.new(schedule),
    next_key: first_key,
  }

  task = Task.new(program, Process.new(Pid.first(), AddressSpace.new(memory), Ledger.new(declared)))
  scheduler.admit(none, task)

  // A process whose parent has failed still runs to its end. If it were killed, the schedule would
  // decide whether it got as far as a panic.
  var turns: Size = 0
  while not scheduler.ready.is_empty() { turns += scheduler.run_round() }

  first = scheduler.entries.swap_remove(first_key) else panic("the first process is never removed")
  :ended(ending) =
    first.runner.task.state else panic("a process waits only for a child that can go on")
  process = first.runner.task.process
  totals = process.ledger.totals
  steps = scheduler.steps
  if ending is some(fault) {
    fail Stopped { fault, memory: process.space.memory, totals, output: process.output, steps }
  }

  Outcome { memory: process.space.memory, totals, output: process.output, steps, turns }
}

fn Scheduler.admit(edit self, parent_key: Int?, take task: Task<P>) {
  proved require if parent_key is some(parent) { is_parent(parent, task.id, @ids) }
  claim identical(@ids, old @ids + [task.id])

  @ids = proof_only(@ids + [task.id])
  @entries[@next_key] = Entry { parent_key, runner: Box.of(Runner.new(task)) }
  @ready.add(@next_key)
  @next_key += 1
}

// Returns the number of processes that ran.
fn Scheduler.run_round(edit self) -> Size {
  var cores = List<Core<P>>()
  for turn in @ready.next_round() {
    cores.push(Core { turn, entry: @entries.swap_remove(turn.key) })
  }

  cores.parallel_each((_, edit core) => core.run())
  prove every core in cores { core.has_right_keys(@ids) }

  // A parent may have run in the same round as its child, so all go back before any report is sent.
  for edit core in cores {
    @steps += core.steps_taken
    entry = core.entry.take() else continue
    if entry.runner.can_run() { @ready.add(core.turn.key) }
    @entries[core.turn.key] = entry
  }

  for edit core in cores {
    invariant every other in cores { other.has_right_keys(@ids) }

    for child in take replace(edit core.started, []) { @admit(core.turn.key, child) }
    if core.letter.take() is some(letter) { @deliver(letter) }
  }

  cores.size
}

fn Core.run(edit self) {
  claim every ids: List<Pid> {
    if (old self).has_right_keys(ids) { @has_right_keys(ids) }
  }

  var entry = @entry.take() else panic("a process that's ready has an entry")
  steps_before = entry.runner.own_steps
  entry.runner.run(@turn.steps, edit @started)
  @steps_taken = entry.runner.own_steps - steps_before
  if entry.runner.task.state is :ended(_) and entry.parent_key is some(parent_key) {
    @letter = Letter { parent_key, finished: (take entry.runner.value).finish() }
  } else {
    @entry = entry
  }
}

fn Scheduler.deliver(edit self, take letter: Letter) {
  proved require is_parent(letter.parent_key, letter.finished.report.id, @ids)
  claim identical(@ids, old @ids)

  Letter { parent_key, finished } = take letter

  // A parent that's gone has failed, and will collect nobody.
  edit parent = @entries.get(parent_key) else return
  could_run = parent.runner.can_run()
  parent.runner.receive(finished)
  if parent.runner.can_run() and not could_run { @ready.add(parent_key) }
}
