// What a caller sees of totals, case by case, under every kind of schedule.
import /kernel/script { Op, Script }
import /repeatable { Declarations, Memory, Outcome, Reading, Schedule, Tagged, run }
import ./helpers { each_schedule, fan, rate_total, stop_of }

// Runs with one total, "rate".
fn run_ops(ops: [Op], schedule: Schedule, edges: [F64] = []) -> Outcome {
  run(Script.new(ops), Memory.new(8), schedule, rate_total(edges))
}

fn add(value: F64, tag: Int = 0) -> Op { :add_to_total("rate", value, tag) }

fn look() -> Op { :print_total("rate") }

fn figures(reading: Reading) -> (Size, F64, F64?) { (reading.count, reading.sum, reading.mean) }

test "three children that each add 1 make 3, with no conflict" {
  outcome = run_ops(fan([[add(1.0)], [add(1.0)], [add(1.0)]]), each_schedule())
  expect figures(outcome.totals.read("rate")) == (3, 3.0, 1.0)
  expect outcome.memory == Memory.new(8)
}

// The values have to give equal totals in one process, and in a child each, collected either way.
fn reading_of(values: [F64], schedule: Schedule) -> Reading {
  alone = run_ops(values.map(value => add(value)), schedule).totals
  children: List<List<Op>> = values.map(value => [add(value)])
  for is_backwards in [false, true] {
    expect run_ops(fan(children, is_backwards), schedule).totals == alone
  }

  alone.read("rate")
}

test "sums and means are exact, however the values are split" {
  schedule = each_schedule()
  expect figures(reading_of(List.filled(10, 0.1), schedule)) == (10, 1.0, 0.1)
  expect figures(reading_of([0.1, 0.1, 0.1], schedule)) == (3, 0.30000000000000004, 0.1)
  expect figures(reading_of([1e16, 1.0, -1e16, 1.0], schedule)) == (4, 2.0, 0.5)
  expect reading_of([9_007_199_254_740_992.0, 1.0], schedule).sum == 9_007_199_254_740_992.0
  expect reading_of([9_007_199_254_740_992.0, 1.0, 1e-300], schedule).sum == 9_007_199_254_740_994.0
}

test "a child sees what it inherited, and brings in only what it added or merged" {
  outcome = run_ops(
    [
      add(1.0),
      :start([add(2.0), :start([add(16.0), look()]), :collect(1)]),
      :start([add(4.0), look()]),
      add(8.0),
      look(),
      :collect(1),
      look(),
      :collect(2),
      look(),
      :start([look()]),
      :collect(3),
    ],
    each_schedule(),
  )
  expect outcome.output.lines().map(line => copy line.cut_text(" from ").0)
    == ["1 reads 9", "1.1.1 reads 19", "1 reads 27", "1.2 reads 5", "1 reads 31", "1.3 reads 31"]
  expect figures(outcome.totals.read("rate")) == (5, 31.0, 6.2)
}

// The second child conflicts with the first, and the third gives up after a merge of its own.
fn troubled_family() -> List<Op> {
  fan([
    [add(1.0), :store(0, 1)],
    [add(2.0), :store(0, 2)],
    [:start([add(4.0)]), :collect(1), :give_up],
    [add(8.0)],
  ])
}

test "a child that conflicts or faulted brings in nothing, even from its own children" {
  reading = run_ops([Op.survive] + troubled_family(), each_schedule()).totals.read("rate")
  expect reading.count == 2 and reading.sum == 9.0 and reading.highest?.value == 8.0
}

test "a run that stops at a conflict gives the totals as they were before it" {
  stopped = stop_of(() => run_ops(troubled_family(), each_schedule()))
  expect "{stopped}" == "conflict at byte 0: process 1.1 wrote 1 and process 1.2 wrote 2"
  expect figures(stopped.totals.read("rate")) == (1, 1.0, 1.0)
}

test "bands, the lowest and the highest are the same in either order of collection" {
  first: List<Op> = [add(2.0, 7), add(-0.0, 6), add(3.5, 9)]
  second: List<Op> = [add(3.5, 4), add(0.0, 5), add(1.5, 1)]
  outcome = run_ops(fan([first, second], each(false, true)), each_schedule(), [0.0, 2.0, 3.0])
  expect outcome.totals.read("rate") == Reading {
    count: 6,
    sum: 10.5,
    mean: 1.75,
    lowest: Tagged { value: 0.0, tag: 5 },
    highest: Tagged { value: 3.5, tag: 4 },
    bands: [0, 3, 1, 2],
  }
}

test "a sum that's too large reads as infinity, until later values bring it back" {
  schedule = each_schedule()
  starts: List<Op> = [:start([add(1.5e308), add(1.5e308)]), :start([add(-1.5e308)])]
  outcome = run_ops(starts + [Op.collect(1), look(), Op.collect(2)], schedule)
  expect outcome.output.starts_with("1 reads {F64.infinity()} from 2 in [2], mean {1.5e308},")
  expect figures(outcome.totals.read("rate")) == (3, 1.5e308, 5e307)
}

// Something that a process can't do with totals, and what the fault says of it.
fn each_misuse() -> (Op, Str) {
  not_finite = `the total "rate" can't take a NaN or an infinity`
  undeclared = `the total "rates" wasn't declared`
  each(
    (add(F64.nan()), not_finite),
    (add(F64.infinity()), not_finite),
    (add(-F64.infinity()), not_finite),
    (Op.add_to_total("rates", 1.0, 0), undeclared),
    (Op.print_total("rates"), undeclared),
  )
}

fn empty() -> Reading {
  Reading { count: 0, sum: 0.0, mean: none, lowest: none, highest: none, bands: [0] }
}

test "a bad value or name is a fault that names the process and the total" {
  (misuse, message) = each_misuse()
  stopped = stop_of(() => run_ops(fan([[add(1.0), misuse]]), each_schedule()))
  expect "{stopped}" == "in process 1.1, {message}" and stopped.totals.read("rate") == empty()
}

test "a parent can recover from a child's bad value or name" {
  (misuse, message) = each_misuse()
  outcome = run_ops([Op.survive] + fan([[add(1.0), misuse]]), each_schedule())
  expect outcome.output == "in process 1.1, {message}\n" and outcome.totals.read("rate") == empty()
}

test "process 1's own fault leaves what it had added" {
  (misuse, message) = each_misuse()
  stopped = stop_of(() => run_ops([add(1.0), misuse, add(2.0)], each_schedule()))
  expect "{stopped}" == "in process 1, {message}"
  expect figures(stopped.totals.read("rate")) == (1, 1.0, 1.0)
}

test "a repeated name or bad edges are refused before anything runs" {
  var declared = Declarations.new()
  expect declared.add("rate", [2.0, 2.0]) fails :bad_edges("rate")
  expect declared.add("rate", [F64.infinity()]) fails :bad_edges("rate")
  declared.add("rate")
  expect declared.add("rate") fails :repeated_name("rate")
}

test "a name may be empty and is matched byte for byte, and a tag may be any Int" {
  names: List<Text> = ["", "\u{e9}", "e\u{301}"]
  var declared = Declarations.new()
  for name in names { declared.add(name) }
  script = Script.new([
    :add_to_total("", 1.0, Int.max_value()),
    :add_to_total("", 1.0, Int.min_value()),
    :add_to_total("\u{e9}", 4.0, 0),
  ])

  totals = run(script, Memory.new(0), each_schedule(), declared).totals
  expect names.map(name => totals.read(name).count) == [2, 1, 0]
  unnamed = totals.read("")
  expect unnamed.lowest?.tag == Int.min_value() and unnamed.highest?.tag == Int.min_value()
}

test "a run on another's memory inherits none of its numbers or totals, and leaves it as it was" {
  schedule = each_schedule()
  first = run_ops([:store_int(0, 1), add(2.5)], schedule)
  script = Script.new(fan([[:store(0, 2)], [:store(1, 1)]]))
  second = run(script, first.memory, schedule, rate_total())
  expect second.memory.load_int(0) == 258 and second.totals.read("rate").count == 0
  expect first.memory.load_int(0) == 1
}
