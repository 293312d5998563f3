// Which children a conflict takes with it, and the races that README.md warns give no conflict.
import /kernel/script { Op, Script }
import /repeatable { Call, Memory, Process, Program, run }
import ./helpers { each_schedule, fan, stop_of }

test "a refused child still competes, so the next is refused for a value that was never merged" {
  ops = fan([
    [:store_int(0, 1)],
    [:store_int(0, 2), :store_int(8, 2)],
    [:store_int(8, 3), :store_int(16, 3)],
  ])

  outcome = run(Script.surviving(ops), Memory.new(24), each_schedule())
  expect outcome.output.lines() == [
    "conflict at byte 0: process 1.1 wrote 1 and process 1.2 wrote 2",
    "conflict at byte 8: process 1.2 wrote 2 and process 1.3 wrote 3",
  ]
  expect [0, 8, 16].map(address => outcome.memory.load_int(address)) == [1, 0, 0]
}

test "a conflict names the parent before a sibling, even at a higher address" {
  script = Script.new([
    :start([:store_int(0, 1)]),
    :start([:store_int(0, 2), :store_int(8, 2)]),
    :store_int(8, 3),
    :collect(1),
    :collect(2),
  ])

  stopped = stop_of(() => run(script, Memory.new(16), each_schedule()))
  expect "{stopped}"
    == "conflict at byte 8: process 1 wrote 3 and process 1.2 wrote 2"
      + "; conflict at byte 0: process 1.1 wrote 1 and process 1.2 wrote 2"
  expect stopped.memory.load_int(0) == 1 and stopped.memory.load_int(8) == 3
}

// Returns the Int at 0, after two children have each done one thing.
fn after_race(first: Op, second: Op) -> Int {
  run(Script.new(fan([[first], [second]])), Memory.new(8), each_schedule()).memory.load_int(0)
}

fn store_as_bytes(value: u64) -> Op { :store_bytes(0, value.le_bytes().list()) }

test "two Ints that are stored as bytes are mixed, with no conflict" {
  expect after_race(store_as_bytes(1), store_as_bytes(256)) == 257
}

test "a child that stores the Int that was there loses to another, with no conflict" {
  expect after_race(:store_int(0, 0), :store_int(0, 5)) == 5
}

// The parent starts two children and collects both. Each adds 1 to the Int at 0.
type Counting = parent(Int) | child

Counting is Program {
  fn step(edit self, edit process: Process) -> Call<Counting> {
    :parent(calls) = self else {
      process.store_int(0, process.load_int(0) + 1)
      return :return_to_parent
    }

    self = :parent(calls + 1)
    match calls {
      0 | 1 => :start(:child)
      2 | 3 => :collect(calls - 1)
      else => :return_to_parent
    }
  }
}

test "two children that each add 1 to an Int leave 1, with no conflict" {
  expect run(Counting.parent(0), Memory.new(8), each_schedule()).memory.load_int(0) == 1
}
