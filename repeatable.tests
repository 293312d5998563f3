import ./kernel/script { Op, Script }
import ./tests/helpers { each_schedule, rate_total, stop_of }

fn run_ops(ops: [Op]) -> Outcome { run(Script.new(ops), Memory.new(4), each_schedule()) }

test "a child sees its snapshot, and the parent sees the child's work only by collecting it" {
  outcome = run_ops([
    :store(0, 1),
    :start([:print(0), :store(1, 5)]),
    :store(0, 2),
    :print(1),
    :collect(1),
    :print(1),
  ])
  expect outcome.output == "1 sees 0\n1.1 sees 1\n1 sees 5\n"
  expect outcome.memory.load_bytes(0, 4) == [2, 5, 0, 0]
}

test "numbers follow the order of starting, and output the order of collecting" {
  outcome = run_ops([
    :start([:start([:print(0)]), :start([:print(0)]), :collect(1), :print(0), :collect(2)]),
    :start([:start([:print(0)]), :collect(1)]),
    :collect(2),
    :collect(1),
  ])

  expect outcome.output == "1.2.1 sees 0\n1.1.1 sees 0\n1.1 sees 0\n1.1.2 sees 0\n"
}

test "a conflict stops the run, names both children and leaves the memory as it was" {
  stopped = stop_of(() => run_ops([
    :start([:store(2, 1)]),
    :start([:store(0, 9), :store(2, 2), :print(2)]),
    :collect(1),
    :collect(2),
  ]))
  expect "{stopped}" == "conflict at byte 2: process 1.1 wrote 1 and process 1.2 wrote 2"
  expect stopped.memory.load_bytes(0, 4) == [0, 0, 1, 0]
  expect stopped.output == "1.2 sees 2\n"
}

test "cousins conflict through the children that collected them" {
  stopped = stop_of(() => run_ops([
    :start([:start([:store(0, 1)]), :collect(1)]),
    :start([:start([:store(0, 2)]), :collect(1)]),
    :collect(2),
    :collect(1),
  ]))

  expect "{stopped}" == "conflict at byte 0: process 1.2 wrote 2 and process 1.1 wrote 1"
}

test "a parent can recover from a conflict, and run the child again" {
  outcome = run_ops([
    :survive,
    :start([:store(0, 1)]),
    :start([:store(0, 2)]),
    :collect(1),
    :collect(2),
    :start([:store(0, 2)]),
    :collect(3),
  ])

  expect outcome.output == "conflict at byte 0: process 1.1 wrote 1 and process 1.2 wrote 2\n"
  expect outcome.memory.load_byte(0) == 2
}

test "a grandchild's fault reaches the caller, and none of its branch's writes do" {
  stopped = stop_of(() => run_ops([
    :start([:store(0, 1), :start([:store(1, 1), :store(4, 1)]), :start([]), :collect(1)]),
    :collect(1),
  ]))
  expect "{stopped}" == "in process 1.1.1, an access of 1 byte at 4 is outside the memory"
  expect stopped.memory == Memory.new(4)
}

test "the parent's writes count as they stand when it collects a child that faulted" {
  outcome = run_ops([
    :survive,
    :start([:store(0, 1)]),
    :start([:give_up]),
    :store(0, 2),
    :collect(2),
    :store(0, 0),
    :collect(1),
  ])

  expect outcome.output.lines() == [
    "process 1.2 gave up: as scripted",
    "conflict at byte 0: process 1 wrote 0 and process 1.1 wrote 1",
  ]
  expect outcome.memory.load_byte(0) == 0
}

test "a child can be collected only once" {
  stopped = stop_of(() => run_ops([:start([]), :collect(1), :collect(1)]))
  expect stopped.fault.problem == :no_such_child(1)
}

test "a smaller quantum preempts more often" {
  script = Script.new([:print(0), :print(0), :print(0), :print(0), :print(0)])
  expect run(script, Memory.new(1), Schedule { quantum: 2 }).turns == 3
  expect run(script, Memory.new(1)).turns == 1
}

type Accessor {}

Accessor is Program {
  fn step(edit self, edit process: Process) -> Call<Accessor> {
    process.store_int(8, process.load_int(0) + process.memory_size())
    process.store_float(16, 0.5)
    process.store_floats(24, [process.load_float(16), 2.0])
    process.store_bytes(40, process.load_bytes(8, 1))
    process.print("{process.load_floats(16, 3)}")
    :return_to_parent
  }
}

test "a process reads its inputs and writes every kind of value" {
  var inputs = Memory.new(41)
  inputs.store_int(0, 100)
  outcome = run(Accessor {}, inputs)
  expect outcome.memory.load_int(8) == 141 and outcome.memory.load_byte(40) == 141
  expect outcome.output == "[0.5, 0.5, 2]\n"
}

test "a child whose parent has faulted still runs to its end" {
  turns = [0, 20].map(steps => {
    orphan = List.filled(steps, Op.print(0))
    script = Script.new([:survive, :start([:start(orphan), :give_up]), :collect(1)])
    outcome = run(script, Memory.new(1), Schedule { cores: 1, quantum: 1, order: :oldest_first })
    expect outcome.output == "process 1.1 gave up: as scripted\n"
    outcome.turns
  })

  expect turns[1] == turns[0] + 20
}

// Process 1 starts a child and collects it. The child adds two values, and catches a refused third.
type Adder { calls: Int = 0, is_child: Bool = false }

Adder is Program {
  fn step(edit self, edit process: Process) -> Call<Adder> {
    if @is_child {
      process.add_to_total("rate", 1.0)
      process.add_to_total("rate", 4.0, tag: 7)
      process.add_to_total("rate", F64.nan()) catch refusal { process.print("{refusal}") }
      process.print("{process.read_total("rate").sum}")
      return :return_to_parent
    }

    @calls += 1
    match @calls {
      1 => :start(Adder { is_child: true })
      2 => :collect(1)
      else => :return_to_parent
    }
  }
}

test "a child's values reach the run's totals, and a step can catch a refused one" {
  outcome = run(Adder {}, Memory.new(0), each_schedule(), rate_total([3.0]))
  expect outcome.output.lines() == [`the total "rate" can't take a NaN or an infinity`, "5"]
  expect outcome.totals.read("rates") fails :undeclared("rates")
  expect outcome.totals.read("rate") == Reading {
    count: 2,
    sum: 5.0,
    mean: 2.5,
    lowest: Tagged { value: 1.0, tag: 0 },
    highest: Tagged { value: 4.0, tag: 7 },
    bands: [1, 1],
  }
}

test "every step counts, even one that fails, or whose process conflicts or is left behind" {
  (child, steps): (List<Op>, Int) = each(
    ([], 1),
    ([:print(0), :give_up, :print(0)], 2),
    ([:store(0, 1)], 2),
    ([:start([:print(0), :print(0)])], 5),
  )

  ops: List<Op> = [:start(child), :store(0, 2), :collect(1)]
  expect run_ops([Op.survive] + ops).steps == 5 + steps
  if not child.is_empty() { expect stop_of(() => run_ops(ops)).steps == 3 + steps }
}
