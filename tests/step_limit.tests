// Runs that have a limit on their steps. The large ones are in bench/: main.stet and
// generations.stet have runs that fit, and runaways.stet has runs that would never end.
import /kernel/script { Op, Script }
import /repeatable {
  Call, Fault, GaveUp, Memory, Outcome, Process, Program, Schedule, Stopped, run,
}
import ./helpers { each_schedule, rate_total, stop_of }

fn run_within<P: Program>(take first: P, limit: Int?, schedule: Schedule) -> Outcome {
  run(first, Memory.new(8), schedule, rate_total(), limit)
}

fn expect_refused(stopped: Stopped, id: Str, limit: Int) {
  expect stopped.fault.problem == :out_of_steps(limit) and stopped.steps == limit
  expect "{stopped.fault.process}" == id
}

type Counter {}

Counter is Program {
  fn step(edit self, edit process: Process) -> Call<Counter> {
    count = process.load_int(0) + 1
    process.store_int(0, count)
    process.print("{count}")
    process.add_to_total("rate", 1.0)
    if count == 10 { :return_to_parent } else { :keep_running }
  }
}

test "a run may take exactly as many steps as its limit" {
  outcome = run_within(Counter {}, each(none, 10, Int.max_value()), each_schedule())
  expect outcome.steps == 10 and outcome.memory.load_int(0) == 10
}

test "a run that needs more stops with its results so far" {
  limit = each(1, 9)
  stopped = stop_of(() => run_within(Counter {}, limit, each_schedule()))
  expect_refused(stopped, "1", limit)
  expect stopped.memory.load_int(0) == limit and stopped.output.lines().size == limit
  expect stopped.totals.read("rate").count == limit
}

// README.md's example.
type Squares = parent(Int) | child(Int)

Squares is Program {
  fn step(edit self, edit process: Process) -> Call<Squares> {
    match self {
      :parent(calls) => {
        self = :parent(calls + 1)
        match calls {
          0..=2 => :start(:child(8 * calls))
          3..=5 => :collect(calls - 2)
          else => :return_to_parent
        }
      }
      :child(address) => {
        value = process.load_float(address)
        process.store_float(address, value * value)
        process.print("process {process.id} squared {value}")
        :return_to_parent
      }
    }
  }
}

test "a merge isn't a step, so it's made even if the next step is refused" {
  schedule = each_schedule()
  var inputs = Memory.new(24)
  inputs.store_floats(0, [1.5, 2.0, 3.0])
  outcome = run(Squares.parent(0), inputs, schedule, step_limit: 10)
  expect outcome.steps == 10 and outcome.output.lines().size == 3
  expect outcome.memory.load_floats(0, 3) == [2.25, 4.0, 9.0]

  stopped = stop_of(() => run(Squares.parent(0), inputs, schedule, step_limit: 9))
  expect_refused(stopped, "1", 9)
  expect stopped.memory == outcome.memory and stopped.output == outcome.output
}

// Process 1 starts some children that never return, and collects the first.
type Cycling = parent(Parent) | child
data Parent { children: Int, recovers: Bool, started: Int = 0 }

Cycling is Program {
  fn step(edit self, edit process: Process) -> Call<Cycling> {
    match edit self {
      :parent(parent) => {
        if parent.started == parent.children { return :collect(1) }
        parent.started += 1
        process.store_byte(0, 7)
        process.print("started")
        :start(:child)
      }
      :child => {
        process.store_byte(0, 8)
        :keep_running
      }
    }
  }

  fn recover(edit self, fault: Fault) -> Bool {
    if fault.problem is :out_of_steps(_) { panic("nobody should be asked about this") }
    self is :parent(parent) and parent.recovers
  }
}

test "a child that never returns is named, and nobody is asked to recover" {
  first = Cycling.parent(Parent { children: 1, recovers: each(false, true) })
  stopped = stop_of(() => run_within(first, 1_000_000, Schedule {}))
  expect_refused(stopped, "1.1", 1_000_000)
  expect stopped.memory.load_byte(0) == 7 and stopped.output == "started\n"
}

test "of several children that never return, every schedule names the one that's waited for" {
  first = Cycling.parent(Parent { children: 5, recovers: true })
  expect_refused(stop_of(() => run_within(first, 500, each_schedule())), "1.1", 500)
}

test "a step that fails counts, and recovering doesn't" {
  schedule = each_schedule()
  script = Script.surviving([
    :start([:print(0), :print(0), :give_up]),
    :start([:print(0)]),
    :collect(1),
    :collect(2),
  ])

  expect run_within(script, 10, schedule).steps == 10
  expect_refused(stop_of(() => run_within(script, 9, schedule)), "1", 9)
}

test "a fault in the last step that's allowed is passed all the way up" {
  script = Script.new([:start([:start([:give_up]), :collect(1)]), :collect(1)])
  stopped = stop_of(() => run_within(script, 5, each_schedule()))
  expect "{stopped}" == "process 1.1.1 gave up: as scripted" and stopped.steps == 5
}

test "a child that's left behind counts, after process 1 has ended" {
  schedule = each_schedule()
  script = Script.new([:start(List.filled(4, Op.print(0))), :give_up])
  stopped = stop_of(() => run_within(script, each(none, 7), schedule))
  expect "{stopped}" == "process 1 gave up: as scripted" and stopped.steps == 7
  expect_refused(stop_of(() => run_within(script, 6, schedule)), "1.1", 6)
}

test "children that were left behind can stop a run whose first process returned" {
  script = Script.surviving([:start([:start([:start([])]), :start([])]), :collect(1), :store(0, 7)])
  (limit, id) = each((7, "1.1.1"), (8, "1.1.1"), (9, "1.1.2"), (10, "1.1.1.1"))
  stopped = stop_of(() => run_within(script, limit, each_schedule()))
  expect_refused(stopped, id, limit)
  expect stopped.memory.load_byte(0) == 7
}

// A `parent` starts a child with bad data and one that cycles, and collects the first. A `survivor`
// starts a `deserter`, which leaves a cycling child behind, and recovers from its fault. Each
// counts its steps.
type Role = parent(Int) | bad_data | cycle | survivor(Int) | deserter(Int)

Role is Program {
  fn step(edit self, edit _process: Process) -> Call<Role> {
    (next, call): (Role, Call<Role>) = match self {
      :parent(0) => (:parent(1), :start(:bad_data))
      :parent(1) => (:parent(2), :start(:cycle))
      :parent(_) => (:cycle, :collect(1))
      :survivor(0) => (:survivor(1), :start(:deserter(0)))
      :survivor(1) => (:survivor(2), :collect(1))
      :survivor(_) => (:cycle, :return_to_parent)
      :deserter(0) => (:deserter(1), :start(:cycle))
      :deserter(_) | :bad_data => fail GaveUp { reason: "bad data" }
      :cycle => (:cycle, :keep_running)
    }

    self = next
    call
  }

  fn recover(edit self, _fault: Fault) -> Bool { self is :survivor(_) }
}

test "running out of steps doesn't hide the fault that had already ended process 1" {
  limit = each(4, 1000)
  stopped = stop_of(() => run_within(Role.parent(0), limit, each_schedule()))
  expect_refused(stopped, "1.2", limit)
  expect stopped.earlier_fault is some(fault)
    and "{fault.process}" == "1.1"
    and fault.problem == :gave_up("bad data")
  expect "{stopped}"
    == "process 1.2 was refused a step, as the run had reached its limit of {limit}"
      + "; process 1 had already ended with this fault: process 1.1 gave up: bad data"
}

test "there's no second fault if process 1 hadn't got to it" {
  stopped = stop_of(() => run_within(Role.parent(0), 3, each_schedule()))
  expect_refused(stopped, "1.1", 3)
  expect stopped.earlier_fault is none and "{stopped}" == "{stopped.fault}"
}

test "there's no second fault if process 1 recovered from it" {
  stopped = stop_of(() => run_within(Role.survivor(0), 1000, each_schedule()))
  expect_refused(stopped, "1.1.1", 1000)
  expect stopped.earlier_fault is none and "{stopped}" == "{stopped.fault}"
}

// The parent starts two `rival`s and a `printer`, and collects the rivals. Each of those stores its
// own number at 0, and returns in its next step. The printer prints a line, and then cycles.
type Quarrel = parent(Int) | rival | returning | printer | cycle

Quarrel is Program {
  fn step(edit self, edit process: Process) -> Call<Quarrel> {
    if self is :rival { process.store_int(0, process.id.number()) }
    if self is :printer { process.print("still going") }
    (next, call): (Quarrel, Call<Quarrel>) = match self {
      :parent(calls) if calls < 2 => (:parent(calls + 1), :start(:rival))
      :parent(2) => (:parent(3), :start(:printer))
      :parent(3) => (:parent(4), :collect(1))
      :parent(_) => (:returning, :collect(2))
      :rival => (:returning, :keep_running)
      :returning => (:returning, :return_to_parent)
      :printer | :cycle => (:cycle, :keep_running)
    }

    self = next
    call
  }
}

test "a conflict is the earlier fault only if the limit lets both children return" {
  conflict: Text = "conflict at byte 0: process 1.1 wrote 1 and process 1.2 wrote 2"
  (limit, id, earlier): (Int, Str, Text?) =
    each((8, "1.2", none), (9, "1.3", conflict), (1000, "1.3", conflict))
  stopped = stop_of(() => run_within(Quarrel.parent(0), limit, each_schedule()))
  expect_refused(stopped, id, limit)
  expect stopped.earlier_fault.map(fault => "{fault}") == earlier
  expect stopped.output == "" and stopped.memory.load_int(0) == 1
}
