// An Int or a float competes as a whole.
import /kernel/script { Op, Script }
import /repeatable { Memory, run }
import ./helpers { each_schedule, fan }

const memory_size = 8192

// Returns the final memory, and the fault's message if there's one.
fn ending_of(ops: [Op], take inputs: Memory = Memory.new(memory_size)) -> (Memory, Text?) {
  outcome = run(Script.new(ops), inputs, each_schedule()) catch stopped {
    return (stopped.memory, "{stopped}")
  }

  (outcome.memory, none)
}

fn two_children(first: [Op], second: [Op]) -> List<Op> { fan([first, second]) }

fn merged(first: [Op], second: [Op]) -> Memory {
  (memory, fault) = ending_of(two_children(first, second))
  expect fault is none
  memory
}

test "two Ints conflict, even if they change different bytes, and whoever in a family stored one" {
  var first: List<Op> = [:store_int(0, 1)]
  for _ in 0..each(0..3) { first = [:start(first), :collect(1)] }
  (memory, fault) = ending_of(two_children(first, [:store_int(0, 256)]))
  expect fault == "conflict at byte 0: process 1.1 wrote 1 and process 1.2 wrote 0"
  expect memory.load_int(0) == 1
}

test "two floats conflict, however they were stored" {
  var inputs = Memory.new(memory_size)
  inputs.store_float(0, 2.0)
  (memory, fault) =
    ending_of(two_children([:store_float(0, 2.5)], [:store_floats(0, [-2.0])]), inputs)
  expect fault == "conflict at byte 6: process 1.1 wrote 4 and process 1.2 wrote 0"
  expect memory.load_float(0) == 2.5
}

test "two Ints across a page's edge conflict, even if they change different pages" {
  (memory, fault) =
    ending_of(two_children([:store_int(4092, 1)], [:store_int(4092, 4_294_967_296)]))
  expect fault == "conflict at byte 4092: process 1.1 wrote 1 and process 1.2 wrote 0"
  expect memory.load_int(4092) == 1
}

test "a parent's Int conflicts with its child's, even if they change different bytes" {
  (memory, fault) = ending_of([:start([:store_int(0, 256)]), :store_int(0, 1), :collect(1)])
  expect fault == "conflict at byte 0: process 1 wrote 1 and process 1.1 wrote 0"
  expect memory.load_int(0) == 1
}

test "a byte conflicts with any part of a number" {
  (_, fault) = ending_of(two_children([:store_int(0, 1)], [:store(1, 1)]))
  expect fault == "conflict at byte 1: process 1.1 wrote 0 and process 1.2 wrote 1"
}

test "bytes outside a number count one at a time" {
  expect merged([:store(0, 1)], [:store(1, 1)]).load_int(0) == 257
}

test "children may agree on a number" {
  expect merged([:store_int(0, 256)], [:store_int(0, 256)]).load_int(0) == 256
}

test "a number that ends up as it was competes with nobody" {
  expect merged([:store_int(0, 5), :store_int(0, 0)], [:store_int(0, 256)]).load_int(0) == 256
}

test "numbers side by side don't compete" {
  memory = merged([:store_int(3, 1)], [:store_int(11, 256)])
  expect memory.load_int(3) == 1 and memory.load_int(11) == 256
}

test "numbers that overlap are judged apart" {
  memory = merged([:store_int(0, 1), :store_int(4, 0)], [:store(9, 1)])
  expect memory.load_bytes(0, memory_size)
    == List.filled_by(memory_size, at => u8(if at is 0 | 9 { 1 } else { 0 }))
}

test "a child's number is judged at its return, whatever meetings it has after the store" {
  first: List<Op> = [:store_int(4092, 0), :start([]), :collect(1), :store(4092, 1)]
  (_, fault) = ending_of(two_children(first, [:store(4099, 1)]))
  expect fault == "conflict at byte 4099: process 1.1 wrote 0 and process 1.2 wrote 1"
}

test "a parent's number is judged only at the next meeting, and an input's never is" {
  var inputs = Memory.new(memory_size)
  inputs.store_int(8, 1)
  ops: List<Op> = [
    :store_int(0, 1),
    :start([:store(1, 1), :store(9, 1)]),
    :store(0, 2),
    :store(8, 2),
    :collect(1),
  ]
  (memory, fault) = ending_of(ops, inputs)
  expect fault is none and memory.load_int(0) == 258 and memory.load_int(8) == 258
}

test "each float of a long run is judged by itself" {
  address = each(0, 3)
  changed = address + 8 * each(1, 7, 511, 512, 999)
  floats = List.filled_by(1000, i => if address + 8 * i == changed { 2.0 } else { 0.0 })
  offset = each(-1, 0, 7, 8)
  (_, fault) =
    ending_of(two_children([:store_floats(address, floats)], [:store(changed + offset, 1)]))
  expect (fault is not none) == (0 <= offset < 8)
}

type Way = int | float | floats

// A child that flips one bit of a number, either itself or through `depth` generations.
data Writer { way: Way, bit: Int where 0 <= it < 64, depth: Int where 0 <= it <= 3 }

fn Writer.value(self, original: u64) -> u64 { original ^ (u64(1) << @bit) }

fn Writer.ops(self, address: Int, original: u64) -> List<Op> {
  bits = @value(original)
  var ops: List<Op> = [
    match @way {
      :int => :store_int(address, Int.wrap(bits))
      :float => :store_float(address, F64.from_bits(bits))
      :floats => :store_floats(address, [F64.from_bits(bits)])
    },
  ]
  for _ in 0..@depth { ops = [:start(ops), :collect(1)] }
  ops
}

// An address from which a number may reach into the next line or page.
data Spot { line: Int where 62 <= it <= 64, offset: Int where 0 <= it <= 9 }

fn Spot.address(self) -> Int { 64 * @line - @offset }

test "a parent never reads a number that nobody wrote" (
  spot: Spot,
  original: u32,
  first: Writer,
  second: Writer,
) {
  address = spot.address()
  var inputs = Memory.new(memory_size)
  inputs.store_int(address, original)
  (memory, fault) =
    ending_of(two_children(first.ops(address, original), second.ops(address, original)), inputs)
  expect u64.wrap(memory.load_int(address)) == first.value(original)
  if first.bit == second.bit {
    expect fault is none
  } else {
    expect fault is some(text) and text.contains("1.1 wrote") and text.contains("1.2 wrote")
  }
}

test "children whose stores cover separate bytes never conflict" (
  spot: Spot,
  first: Writer,
  second: Writer,
) {
  address = spot.address()
  beside = address + each(-9, -8, 8, 9)
  memory = merged(first.ops(address, 0), second.ops(beside, 0))
  expect u64.wrap(memory.load_int(address)) == first.value(0)
  expect u64.wrap(memory.load_int(beside)) == second.value(0)
}
