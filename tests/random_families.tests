// Runs random families of processes under many schedules, and compares each run with the plain one.
import random
import /kernel/script { Op, Script, spelled }
import /repeatable { Declarations, Memory, Outcome, Schedule, Stopped, Totals, run }
import ./plain { Cells, Ending, Inherited }

const memory_size = 1 << 25

// Some share a line, some only a page, and some not even a page table.
const addresses = [0, 1, 63, 64, 4095, 4096, 4100, 300_000, (1 << 25) - 1]

// One process's operations so far, and the children that those leave uncollected.
type Plan { ops: List<Op> = [], started: Int = 0, uncollected: List<Int> = [] }

fn Plan.add(edit self, take op: Op) { @ops.push(op) }

fn Plan.start(edit self, take child: List<Op>) {
  @add(:start(child))
  @started += 1
  @uncollected.push(@started)
}

fn Plan.can_collect(self) -> Bool { not @uncollected.is_empty() }

// Collects the child at this position among the uncollected ones.
fn Plan.collect_at(edit self, at: Int) { @add(:collect(@uncollected.remove(at))) }

fn Plan.collect_any(edit self, edit rng: random.Rng) { @collect_at(rng.below(@uncollected.size)) }

fn Plan.collect_all(edit self) {
  while @can_collect() { @collect_at(0) }
}

fn random_ops(edit rng: random.Rng, depth: Int) -> List<Op> {
  var plan = Plan {}
  if rng.chance(0.8) { plan.add(:survive) }
  for _ in 0..rng.below(3 + 7 * depth) {
    address = addresses[rng.below(addresses.size)]
    match rng.below(100) {
      0..=24 => plan.add(:store(address, u8(rng.below(3))))
      25..=34 => plan.add(:add(address, addresses[rng.below(addresses.size)]))
      35..=44 => plan.add(:print(address))
      45..=64 if plan.can_collect() => plan.collect_any(edit rng)
      65 => plan.add(if rng.chance(0.5) { :give_up } else { :collect(rng.below(4)) })
      _ if depth > 0 => plan.start(random_ops(edit rng, rng.below(depth)))
      else => plan.add(:store(address, u8(rng.below(3))))
    }
  }

  rng.shuffle(edit plan.uncollected)
  plan.uncollected.retain(_ => rng.chance(0.99))  // Now and then it forgets a child.
  plan.collect_all()
  plan.ops
}

fn memory_of(cells: Cells) -> Memory {
  var memory = Memory.new(memory_size)
  for address, value in cells { memory.store_byte(address, value) }
  memory
}

// What a run gave, whether it succeeded or stopped. `message` is the text of a Stopped.
data Results { memory: Memory, totals: Totals, output: Text, steps: Int, message: Text? }

fn run_kernel(
  ops: [Op],
  inputs: Cells,
  schedule: Schedule,
  declared: Inherited,
  limit: Int?,
) -> Results {
  var declarations = Declarations.new()
  for name, edges in declared.edges { declarations.add(name, edges) }
  outcome = run(
    Script.new(ops),
    memory_of(inputs),
    schedule,
    declarations,
    limit,
  ) catch Stopped(stopped) {
    Stopped { memory, totals, output, steps, .. } = stopped
    return Results { memory, totals, output, steps, message: "{stopped}" }
  }

  Outcome { memory, totals, output, steps, .. } = outcome
  Results { memory, totals, output, steps, message: none }
}

fn random_family(seed: Int) -> List<Op> {
  var rng = random.new(seed)
  random_ops(edit rng, 3)
}

// One parent with many children at once, which mostly agree on one page. So its history is long,
// and a rival has to be found among the spans that sum it up.
fn random_crowd(seed: Int) -> List<Op> {
  var rng = random.new(seed), plan = Plan { ops: [:survive] }
  for child in 1..=150 {
    value = u8(if rng.chance(0.05) { rng.below(4) } else { 1 })
    plan.start([:store(64 * rng.below(3), value), :store(1000 + child, 1)])
    if rng.chance(0.1) { plan.add(:store(64 * rng.below(3), u8(rng.below(2)))) }
    while plan.uncollected.size > 40 and rng.chance(0.5) {
      plan.collect_at(rng.below(1 + rng.below(plan.uncollected.size)))
    }
  }

  rng.shuffle(edit plan.uncollected)
  plan.collect_all()
  plan.ops
}

// Returns how the family ended.
fn compare_with_plain(
  ops: [Op],
  schedules: [Schedule],
  declared: Inherited = Inherited {},
  limit: Int? = none,
) -> Ending {
  inputs = Map.of_pairs([(1, u8(1)), (4096, u8(2))])
  expected = plain.run(ops, inputs, declared, limit)
  readings = declared.edges.map((name, _) => declared.read(expected.added, name))
  for schedule in schedules {
    actual = run_kernel(ops, inputs, schedule, declared, limit)
    expect actual.output == expected.output and actual.message == expected.message()
    expect actual.steps == expected.steps and actual.memory == memory_of(expected.cells)
    expect declared.edges.map((name, _) => spelled(actual.totals.read(name))) == readings
  }

  expected
}

test "any family under any schedule ends as the plain kernel's does" (
  seed: Int,
  schedule: Schedule,
) {
  _ = compare_with_plain(random_family(seed), [
    schedule,
    Schedule { cores: 2, quantum: 3, order: :shuffled(seed) },
  ])
}

test "two hundred families agree with the plain kernel, and end in every way" {
  set_time_limit(120s)
  schedules = [Schedule {}, Schedule { cores: 1, quantum: 1, order: :oldest_first }]
  endings = List.filled_by(200, seed => compare_with_plain(random_family(seed), schedules))
  expect endings.count(ending => ending.fault is none) > 100
  expect endings.count(ending => ending.output.contains("; conflict")) > 20
  for words in ["conflict", "gave up", "has no child", "without collecting"] {
    expect endings.any(ending => ending.fault is some(fault) and fault.contains(words))
  }
}

test "a crowd of children ends as the plain kernel's does" {
  set_time_limit(120s)
  ending = compare_with_plain(random_crowd(each(0..8)), [Schedule {}])
  expect ending.fault is none and ending.output.contains("conflict")
  expect ending.cells.count((address, _) => 1000 < address <= 1150) > 10
}

// A short life on two bytes with three values, in which children often fault. So what a parent
// writes is often undone, or matches a child's, with any kind of call in between.
fn random_squabble(edit rng: random.Rng, depth: Int) -> List<Op> {
  var plan = Plan { ops: [:survive] }
  for _ in 0..(if depth == 0 { 1 } else { 8 * depth }) {
    if depth > 0 and rng.chance(0.3) {
      plan.start(random_squabble(edit rng, rng.below(depth)))
    } else if plan.can_collect() and rng.chance(0.3) {
      plan.collect_any(edit rng)
    } else {
      plan.add(:store(4095 + rng.below(2), u8(rng.below(3))))
    }
  }

  plan.collect_all()
  if rng.chance(0.3) { plan.add(:give_up) }
  plan.ops
}

test "families that squabble over two bytes end as the plain kernel's do" {
  set_time_limit(120s)
  var rng = random.new(each(0..1000))
  _ = compare_with_plain(random_squabble(edit rng, 2), [Schedule {}])
}

// A store of any kind near `edge`. Nearly all of its bytes are 0, so that a number is often stored
// as it was, or differs in just one byte.
fn random_store(edit rng: random.Rng, edge: Int) -> Op {
  address = max(edge + if rng.chance(0.5) { 4 * rng.below(4) - 8 } else { rng.below(20) - 12 }, 0)
  bits = List.filled_by(3, _ => rng.below(2) << (8 * rng.below(8)))
  match rng.below(6) {
    0 => :store(address, u8(rng.below(2)))
    1 => :store_bytes(address, copy u64(bits[0]).le_bytes()[..rng.below(9)])
    2 => :store_float(address, F64.from_bits(u64(bits[0])))
    3 => :store_floats(address, bits[..rng.below(4)].map(each => F64.from_bits(u64(each))))
    else => :store_int(address, bits[0])
  }
}

// A family whose numbers and bytes overlap in every way, around one address.
fn random_overlaps(edit rng: random.Rng, edge: Int, depth: Int) -> List<Op> {
  var plan = Plan { ops: [:survive] }
  for _ in 0..(if depth == 0 { 1 + rng.below(2) } else { 2 + rng.below(4 * depth) }) {
    if depth > 0 and rng.chance(0.45) {
      plan.start(random_overlaps(edit rng, edge, rng.below(depth)))
    } else if plan.can_collect() and rng.chance(0.4) {
      plan.collect_any(edit rng)
    } else {
      plan.add(random_store(edit rng, edge))
    }
  }

  plan.collect_all()
  if rng.chance(0.05) { plan.add(:give_up) }
  plan.ops
}

test "families whose numbers overlap end as the plain kernel's do" {
  set_time_limit(120s)
  edge = each(0, 64, 4096, 1 << 24)
  var rng = random.new(edge + each(0..500))
  _ = compare_with_plain(random_overlaps(edit rng, edge, 3), [Schedule {}])
}

// They cancel, overflow, round to nothing, tie with each other and lie on edges.
const values = [0.0, -0.0, 0.1, 1.0, -1.0, 3.0, 1e16, -1e16, 5e-324, -5e-324, 1.5e308, -1.5e308]

// The nth has n edges. There are enough totals, and bands, to need several levels of a trie.
fn twelve_totals() -> Inherited {
  edges = [0.0, 0.1, 0.5, 1.0, 2.0, 3.0, 4.0, 5.0, 6.0, 1e16, 1e300]
  Inherited { edges: Map.of_pairs(List.filled_by(12, n => ("total {n}", copy edges[..n]))) }
}

// An add or a read, mostly of one total. A few are refused.
fn random_use(edit rng: random.Rng) -> Op {
  name = "total {if rng.chance(0.6) { 11 } else { rng.below(13) }}"
  value = if rng.chance(0.02) { F64.nan() } else { values[rng.below(values.size)] }
  if rng.chance(0.2) { :print_total(name) } else { :add_to_total(name, value, rng.below(5) - 2) }
}

// The same family, with every process using totals between its steps.
fn with_totals(edit rng: random.Rng, ops: [Op]) -> List<Op> {
  var mixed = List<Op>()
  for op in ops {
    while rng.chance(0.4) { mixed.push(random_use(edit rng)) }
    mixed.push(if op is :start(child) { :start(with_totals(edit rng, child)) } else { op })
  }

  mixed + [random_use(edit rng)]
}

fn compare_totals(seed: Int, schedules: [Schedule]) -> Ending {
  var rng = random.new(seed)
  family = if seed % 2 == 0 { random_ops(edit rng, 3) } else { random_squabble(edit rng, 2) }
  compare_with_plain(with_totals(edit rng, family), schedules, twelve_totals())
}

test "any family's totals under any schedule read as the plain kernel's do" (
  seed: Int,
  schedule: Schedule,
) {
  set_time_limit(120s)
  _ = compare_totals(seed, [schedule])
}

test "two hundred families' totals agree with the plain kernel's, through every kind of ending" {
  set_time_limit(120s)
  schedules = [Schedule {}, Schedule { cores: 2, quantum: 2, order: :shuffled(1) }]
  endings = List.filled_by(200, seed => compare_totals(seed, schedules))
  expect endings.count(ending => ending.fault is none and ending.added.size > 10) > 50
  for words in ["conflict", "gave up", "wasn't declared", "a NaN"] {
    expect endings.any(ending => ending.output.contains(words))
    expect endings.any(ending => ending.fault is some(fault) and fault.contains(words))
  }
}

// A small family of several generations, whose processes often give up before they've collected.
fn random_deserters(edit rng: random.Rng, depth: Int) -> List<Op> {
  var ops: List<Op> = [:survive, :store(rng.below(2), u8(rng.below(3)))], children = List<Int>()
  for child in 1..=rng.below(if depth == 0 { 1 } else { 4 }) {
    ops.push(:start(random_deserters(edit rng, depth - 1)))
    children.push(child)
  }

  rng.shuffle(edit children)
  for child in children {
    ops.push(if rng.chance(0.3) { :give_up } else { :collect(child) })
  }

  ops + [:print(0)]
}

test "small families end as the plain kernel's do, at every limit" {
  set_time_limit(120s)
  seed = each(0..30)
  var rng = random.new(seed)
  family = random_deserters(edit rng, 3)
  schedules = [
    Schedule {},
    Schedule { cores: 1, quantum: 1 },
    Schedule { cores: 3, quantum: 4, order: :shuffled(seed) },
  ]

  unlimited = compare_with_plain(family, schedules)
  expect compare_with_plain(family, schedules, limit: unlimited.steps) == unlimited
  for limit in 1..unlimited.steps {
    ending = compare_with_plain(family, schedules, limit: limit)
    expect ending.steps == limit and ending.fault is some(fault) and fault.contains("refused")
    expect ending.earlier_fault is none or ending.earlier_fault == unlimited.fault
  }
}

test "a hundred families that are one step short agree with the plain kernel, often on two faults" {
  set_time_limit(120s)
  var reported = 0
  for seed in 0..100 {
    var rng = random.new(seed)
    family = random_deserters(edit rng, 3)
    unlimited = compare_with_plain(family, [])
    schedules = [Schedule {}, Schedule { cores: 2, quantum: 2, order: :shuffled(seed) }]
    ending = compare_with_plain(family, schedules, limit: unlimited.steps - 1)
    if ending.earlier_fault is not none { reported += 1 }
  }

  expect reported > 20
}

test "any family under any schedule and limit ends as the plain kernel's does" (
  seed: Int,
  schedule: Schedule,
) {
  set_time_limit(120s)
  var rng = random.new(seed)
  family = with_totals(edit rng, random_family(seed))
  needed = compare_with_plain(family, [], twelve_totals()).steps
  for limit in [1 + rng.below(needed), needed] {
    _ = compare_with_plain(family, [schedule], twelve_totals(), limit)
  }
}
