// Runs random families of processes under many schedules, and compares each run with the plain one.
import random
import /kernel/script { Op, Script }
import /repeatable { Memory, Schedule, run }
import ./plain { Cells, Ending }

const memory_size = 1 << 25

// Some share a line, some only a page, and some not even a page table.
const addresses = [0, 1, 63, 64, 4095, 4096, 4100, 300_000, (1 << 25) - 1]

fn random_ops(edit rng: random.Rng, depth: Int) -> List<Op> {
  var ops = List<Op>(), uncollected = List<Int>(), started = 0
  if rng.chance(0.8) { ops.push(:survive) }
  for _ in 0..rng.below(3 + 7 * depth) {
    address = addresses[rng.below(addresses.size)]
    match rng.below(100) {
      0..=24 => ops.push(:store(address, u8(rng.below(3))))
      25..=34 => ops.push(:add(address, addresses[rng.below(addresses.size)]))
      35..=44 => ops.push(:print(address))
      45..=64 if not uncollected.is_empty() =>
        ops.push(:collect(uncollected.remove(rng.below(uncollected.size))))
      65 => ops.push(if rng.chance(0.5) { :give_up } else { :collect(rng.below(4)) })
      _ if depth > 0 => {
        ops.push(:start(random_ops(edit rng, rng.below(depth))))
        started += 1
        uncollected.push(started)
      }
      else => ops.push(:store(address, u8(rng.below(3))))
    }
  }

  rng.shuffle(edit uncollected)
  for child in uncollected {
    if rng.chance(0.99) { ops.push(:collect(child)) }
  }

  ops
}

fn memory_of(cells: Cells) -> Memory {
  var memory = Memory.new(memory_size)
  for address, value in cells { memory.store_byte(address, value) }
  memory
}

fn run_kernel(ops: [Op], inputs: Cells, schedule: Schedule) -> (Memory, Text, Text?) {
  memory = memory_of(inputs)
  outcome = run(Script.new(ops), memory, schedule) catch stopped {
    return (stopped.memory, stopped.output, "{stopped.fault}")
  }

  (outcome.memory, outcome.output, none)
}

fn random_family(seed: Int) -> List<Op> {
  var rng = random.new(seed)
  random_ops(edit rng, 3)
}

// One parent with many children at once, which mostly agree on one page. So its history is long,
// and a rival has to be found among the runs that sum it up.
fn random_crowd(seed: Int) -> List<Op> {
  var rng = random.new(seed), ops: List<Op> = [:survive], uncollected = List<Int>()
  for child in 1..=150 {
    value = u8(if rng.chance(0.05) { rng.below(4) } else { 1 })
    ops.push(:start([:store(64 * rng.below(3), value), :store(1000 + child, 1)]))
    uncollected.push(child)
    if rng.chance(0.1) { ops.push(:store(64 * rng.below(3), u8(rng.below(2)))) }
    while uncollected.size > 40 and rng.chance(0.5) {
      ops.push(:collect(uncollected.remove(rng.below(1 + rng.below(uncollected.size)))))
    }
  }

  rng.shuffle(edit uncollected)
  ops + uncollected.map(child => Op.collect(child))
}

// Returns how the family ended.
fn compare_with_plain(ops: [Op], schedules: [Schedule]) -> Ending {
  inputs = Map.of_pairs([(1, u8(1)), (4096, u8(2))])
  expected = plain.run("1", ops, inputs)
  for schedule in schedules {
    (memory, output, fault) = run_kernel(ops, inputs, schedule)
    expect output == expected.output and fault == expected.fault
    expect memory == memory_of(expected.cells)
  }

  expected
}

test "any family under any schedule ends as the plain kernel's does" (
  seed: Int,
  schedule: Schedule,
) {
  _ = compare_with_plain(random_family(seed), [
    schedule,
    Schedule { cores: 2, quantum: 3, order: :shuffled(seed) },
  ])
}

test "two hundred families agree with the plain kernel, and end in every way" {
  set_time_limit(120s)
  schedules = [Schedule {}, Schedule { cores: 1, quantum: 1, order: :oldest_first }]
  endings = List.filled_by(200, seed => compare_with_plain(random_family(seed), schedules))
  expect endings.count(ending => ending.fault is none) > 100
  expect endings.count(ending => ending.output.contains("; conflict")) > 20
  for words in ["conflict", "gave up", "has no child", "without collecting"] {
    expect endings.any(ending => ending.fault is some(fault) and fault.contains(words))
  }
}

test "a crowd of children ends as the plain kernel's does" {
  set_time_limit(120s)
  ending = compare_with_plain(random_crowd(each(0..8)), [Schedule {}])
  expect ending.fault is none and ending.output.contains("conflict")
  expect ending.cells.count((address, _) => 1000 < address <= 1150) > 10
}

// A short life on two bytes with three values, in which children often fault. So what a parent
// writes is often undone, or matches a child's, with any kind of call in between.
fn random_squabble(edit rng: random.Rng, depth: Int) -> List<Op> {
  var ops: List<Op> = [:survive], uncollected = List<Int>(), started = 0
  for _ in 0..(if depth == 0 { 1 } else { 8 * depth }) {
    if depth > 0 and rng.chance(0.3) {
      ops.push(:start(random_squabble(edit rng, rng.below(depth))))
      started += 1
      uncollected.push(started)
    } else if not uncollected.is_empty() and rng.chance(0.3) {
      ops.push(:collect(uncollected.remove(rng.below(uncollected.size))))
    } else {
      ops.push(:store(4095 + rng.below(2), u8(rng.below(3))))
    }
  }

  for child in uncollected { ops.push(:collect(child)) }
  if rng.chance(0.3) { ops.push(:give_up) }
  ops
}

test "families that squabble over two bytes end as the plain kernel's do" {
  set_time_limit(120s)
  var rng = random.new(each(0..1000))
  _ = compare_with_plain(random_squabble(edit rng, 2), [Schedule {}])
}

// A store of any kind near `edge`. Nearly all of its bytes are 0, so that a number is often stored
// as it was, or differs in just one byte.
fn random_store(edit rng: random.Rng, edge: Int) -> Op {
  address = max(edge + if rng.chance(0.5) { 4 * rng.below(4) - 8 } else { rng.below(20) - 12 }, 0)
  bits = List.filled_by(3, _ => rng.below(2) << (8 * rng.below(8)))
  match rng.below(6) {
    0 => :store(address, u8(rng.below(2)))
    1 => :store_bytes(address, copy u64(bits[0]).le_bytes()[..rng.below(9)])
    2 => :store_float(address, F64.from_bits(u64(bits[0])))
    3 => :store_floats(address, bits[..rng.below(4)].map(each => F64.from_bits(u64(each))))
    else => :store_int(address, bits[0])
  }
}

// A family whose numbers and bytes overlap in every way, around one address.
fn random_overlaps(edit rng: random.Rng, edge: Int, depth: Int) -> List<Op> {
  var ops: List<Op> = [:survive], uncollected = List<Int>(), started = 0
  for _ in 0..(if depth == 0 { 1 + rng.below(2) } else { 2 + rng.below(4 * depth) }) {
    if depth > 0 and rng.chance(0.45) {
      ops.push(:start(random_overlaps(edit rng, edge, rng.below(depth))))
      started += 1
      uncollected.push(started)
    } else if not uncollected.is_empty() and rng.chance(0.4) {
      ops.push(:collect(uncollected.remove(rng.below(uncollected.size))))
    } else {
      ops.push(random_store(edit rng, edge))
    }
  }

  for child in uncollected { ops.push(:collect(child)) }
  if rng.chance(0.05) { ops.push(:give_up) }
  ops
}

test "families whose numbers overlap end as the plain kernel's do" {
  set_time_limit(120s)
  edge = each(0, 64, 4096, 1 << 24)
  var rng = random.new(edge + each(0..500))
  _ = compare_with_plain(random_overlaps(edit rng, edge, 3), [Schedule {}])
}
