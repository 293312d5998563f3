// An Int or a float competes as a whole.
import /kernel/script { Op, Script }
import /repeatable { Memory, Schedule, run }

const memory_size = 8192

fn each_schedule() -> Schedule {
  Schedule { cores: each(1, 3), quantum: each(1, 100), order: each(:newest_first, :oldest_first) }
}

// Returns the final memory, and the fault's message if there's one.
fn ending_of(ops: [Op], take inputs: Memory = Memory.new(memory_size)) -> (Memory, Text?) {
  outcome = run(Script.new(ops), inputs, each_schedule()) catch stopped {
    return (stopped.memory, "{stopped}")
  }

  (outcome.memory, none)
}

fn two_children(first: [Op], second: [Op]) -> List<Op> {
  [:start(first), :start(second), :collect(1), :collect(2)]
}

fn merged(first: [Op], second: [Op]) -> Memory {
  (memory, fault) = ending_of(two_children(first, second))
  expect fault is none
  memory
}

test "two Ints conflict, even if they change different bytes, and whoever in a family stored one" {
  var first: List<Op> = [:store_int(0, 1)]
  for _ in 0..each(0..3) { first = [:start(first), :collect(1)] }
  (memory, fault) = ending_of(two_children(first, [:store_int(0, 256)]))
  expect fault == "conflict at byte 0: process 1.1 wrote 1 and process 1.2 wrote 0"
  expect memory.load_int(0) == 1
}

test "so do two floats, however they were stored" {
  var inputs = Memory.new(memory_size)
  inputs.store_float(0, 2.0)
  (memory, fault) =
    ending_of(two_children([:store_float(0, 2.5)], [:store_floats(0, [-2.0])]), inputs)
  expect fault == "conflict at byte 6: process 1.1 wrote 4 and process 1.2 wrote 0"
  expect memory.load_float(0) == 2.5
}

test "so do two that change different pages" {
  (memory, fault) =
    ending_of(two_children([:store_int(4092, 1)], [:store_int(4092, 4_294_967_296)]))
  expect fault == "conflict at byte 4092: process 1.1 wrote 1 and process 1.2 wrote 0"
  expect memory.load_int(4092) == 1
}

test "so do a parent's and its child's" {
  (memory, fault) = ending_of([:start([:store_int(0, 256)]), :store_int(0, 1), :collect(1)])
  expect fault == "conflict at byte 0: process 1 wrote 1 and process 1.1 wrote 0"
  expect memory.load_int(0) == 1
}

test "a byte conflicts with any part of a number" {
  (_, fault) = ending_of(two_children([:store_int(0, 1)], [:store(1, 1)]))
  expect fault == "conflict at byte 1: process 1.1 wrote 0 and process 1.2 wrote 1"
}

test "bytes outside a number count one at a time" {
  expect merged([:store(0, 1)], [:store(1, 1)]).load_int(0) == 257
}

test "children may agree on a number" {
  expect merged([:store_int(0, 256)], [:store_int(0, 256)]).load_int(0) == 256
}

test "a number that ends up as it was competes with nobody" {
  expect merged([:store_int(0, 5), :store_int(0, 0)], [:store_int(0, 256)]).load_int(0) == 256
}

test "numbers side by side don't compete" {
  memory = merged([:store_int(3, 1)], [:store_int(11, 256)])
  expect memory.load_int(3) == 1 and memory.load_int(11) == 256
}

test "numbers that overlap are judged apart" {
  memory = merged([:store_int(0, 1), :store_int(4, 0)], [:store(9, 1)])
  expect memory.load_bytes(0, memory_size)
    == List.filled_by(memory_size, at => u8(if at is 0 | 9 { 1 } else { 0 }))
}
