// Times the kernel on the shapes of work that strain it, and checks each answer. Each is timed with
// no limit on its steps, and then with one that it just fits.
import repeatable {
  BadAddress, BadTotal, Call, Declarations, Memory, Outcome, Process, Program, run,
}
import ./harness { TooSlow, WrongAnswer, print_row, print_times }

// `fan` starts `count` children, collects them all, and does that `rounds` times over.
type Work = fan(Fan) | tree(Tree) | straggler(Straggler) | leaf(Leaf)

data Fan { job: Job, count: Int, rounds: Int = 1, started: Int = 0, collected: Int = 0 }

// Splits a range of slots between two children, down to single ones, which store their index.
// If it's lopsided, the first child gets just one.
data Tree { from: Int, to: Int, is_lopsided: Bool = false, calls: Int = 0 }

// Starts one child, sets byte 0 to 2, and starts `count` more that set it to 1. The first child is
// collected last, so the 2 stays in the history, though the others all saw it.
data Straggler { count: Int, calls: Int = 0 }

// Does a job, in one step unless it's `compute_in_steps`.
data Leaf { job: Job, index: Int, steps: Int = 0, x: F64 = 0.0 }

// What each child of a fan does, given its index.
type Job =
  | fill_slot
  | read_argument
  | raise_flag
  | scatter
  | grow_block
  | grow_block_singly
  | compute
  | compute_in_steps
  | add_tenths
  | add_to_own_total
  | add_to_own_band

const argument_at = (1 << 56) - 8
const block_floats = 1 << 19
const many = 100_000
const compute_steps = 20_000_000

Work is Program {
  fn step(edit self, edit process: Process) -> Call<Work> {
    match edit self {
      :fan(fan) => fan.step(edit process)
      :tree(tree) => tree.step(edit process)
      :straggler(straggler) => straggler.step(edit process)
      :leaf(leaf) => leaf.step(edit process)
    }
  }
}

fn Fan.step(edit self, edit process: Process) -> Call<Work> {
  if @collected == @count * @rounds { return :return_to_parent }
  if @started - @collected == @count or @collected % @count != 0 {
    @collected += 1
    return :collect(@collected)
  }

  index = @started % @count
  @started += 1
  @job.prepare(index, edit process)
  :start(:leaf(Leaf { job: @job, index }))
}

fn Tree.step(edit self, edit process: Process) -> Call<Work> {
  if @to - @from == 1 {
    process.store_int(8 * @from, @from)
    return :return_to_parent
  }

  middle = if @is_lopsided { @from + 1 } else { (@from + @to) / 2 }
  @calls += 1
  match @calls {
    1 => :start(:tree(Tree { from: @from, to: middle }))
    2 => :start(:tree(Tree { from: middle, to: @to, is_lopsided: @is_lopsided }))
    3 | 4 => :collect(@calls - 2)
    else => :return_to_parent
  }
}

fn Straggler.step(edit self, edit process: Process) -> Call<Work> {
  @calls += 1
  if @calls == 1 { return :start(:leaf(Leaf { job: :fill_slot, index: 1 })) }
  if @calls == 2 { process.store_byte(0, 2) }
  if @calls <= @count + 1 { return :start(:leaf(Leaf { job: :raise_flag, index: 0 })) }
  if @calls <= 2 * @count + 1 { return :collect(@calls - @count) }
  if @calls == 2 * @count + 2 { :collect(1) } else { :return_to_parent }
}

// The parent's part of a job, just before it starts the child with this index.
fn Job.prepare(self, index: Int, edit process: Process) {
  match self {
    :read_argument => process.store_int(argument_at, index)
    :add_to_own_total if index == 0 => for n in 1..=many { process.add_to_total("total {n}", 1.0) }
    :add_to_own_band => process.add_to_total("rate", F64(index))
    else => {}
  }
}

fn Leaf.step(edit self, edit process: Process) -> Call<Work> {
  index = @index
  block = 8 * index * block_floats
  match @job {
    :fill_slot => process.store_int(8 * index, index)
    :read_argument => process.store_int(8 * index, process.load_int(argument_at))
    :raise_flag => process.store_byte(64 * (index % 2), 1)
    :scatter => process.store_int(index << 26, index)
    :grow_block => for at in block..block + 8 * block_floats by 4096 {
      process.store_floats(at, process.load_floats(at, 512).map(x => x + 1.0))
    }
    :grow_block_singly => for at in block..block + 8 * block_floats by 8 {
      process.store_float(at, process.load_float(at) + 1.0)
    }
    :compute => process.store_float(8 * index, computed(F64(index)))
    :compute_in_steps => {
      @x = computed(if @steps == 0 { F64(index) } else { @x }, compute_steps / many)
      @steps += 1
      if @steps < many { return :keep_running }
      process.store_float(8 * index, @x)
    }
    :add_tenths => for _ in 0..many { process.add_to_total("rate", 0.1) }
    :add_to_own_total => process.add_to_total("total {index + 1}", F64(index + 1))
    :add_to_own_band => process.add_to_total("rate", F64(index))
  }

  :return_to_parent
}

fn computed(start: F64, times: Int = compute_steps) -> F64 {
  var x = start
  for _ in 0..times { x = x * 0.999_999_99 + 1.0 }
  x
}

// Each workload takes under 5 s on one core, and a minute or more if its cost becomes quadratic.
const time_limit = 30s

data Workload {
  name: Text,
  first: Work,
  inputs: Memory = Memory.new(0),
  totals: Declarations = Declarations.new(),
}

// Runs a workload with no limit and then with one, prints both times and checks both answers.
fn time(take workload: Workload, is_right: fn(Outcome) -> Bool fails BadAddress | BadTotal) {
  Workload { name, first, inputs, totals } = take workload
  var memory = inputs
  start = Clock.monotonic()
  free = run(first, memory.snapshot(), totals: totals)
  taken = Clock.monotonic() - start
  limited = run(first, memory, totals: totals, step_limit: free.steps)
  taken_limited = Clock.monotonic() - start - taken
  print_times([taken, taken_limited], name)
  if max(taken, taken_limited) > time_limit { fail TooSlow { workload: name } }
  if limited.memory != free.memory or limited.totals != free.totals or not is_right(free) {
    fail WrongAnswer { workload: name }
  }
}

fn with_every_page_written(size: Size) -> Memory {
  var memory = Memory.new(size)
  for address in 0..size by 4096 { memory.store_int(address, -1) }
  memory
}

fn has_indexes(memory: Memory, count: Int, stride: Int) -> Bool {
  for index in 0..count {
    if memory.load_int(stride * index) != index { return false }
  }

  true
}

fn one_total(edges: [F64]) -> Declarations {
  var declared = Declarations.new()
  declared.add("rate", edges)
  declared
}

fn heavy_children() {
  time(
    Workload {
      name: "64 children that compute",
      first: :fan(Fan { job: :compute, count: 64 }),
      inputs: Memory.new(512),
    },
    outcome => outcome.memory.load_float(8 * 63) == computed(63.0),
  )
  time(
    Workload {
      name: "the same, in 100,000 steps each",
      first: :fan(Fan { job: :compute_in_steps, count: 64 }),
      inputs: Memory.new(512),
    },
    outcome => outcome.steps == 6_400_129 and outcome.memory.load_float(8 * 63) == computed(63.0),
  )

  for (how, job) in [("a page", Job.grow_block), ("a float", Job.grow_block_singly)] {
    time(
      Workload {
        name: "64 children rewrite 256 MiB 4 times, {how} at a time",
        first: :fan(Fan { job, count: 64, rounds: 4 }),
        inputs: Memory.new(1 << 28),
      },
      outcome => outcome.memory.load_floats(0, 1 << 25).all(x => x == 4.0),
    )
  }
}

fn many_children() {
  time(
    Workload {
      name: "100,000 children store a number each",
      first: :fan(Fan { job: :fill_slot, count: 100_000 }),
      inputs: Memory.new(800_000),
    },
    outcome => has_indexes(outcome.memory, 100_000, 8),
  )
  time(
    Workload {
      name: "the same, where each inherits 256 MiB of written pages",
      first: :fan(Fan { job: :fill_slot, count: 100_000 }),
      inputs: with_every_page_written(1 << 28),
    },
    outcome => has_indexes(outcome.memory, 100_000, 8),
  )
  time(
    Workload {
      name: "100,000 children raise the same two flags",
      first: :fan(Fan { job: :raise_flag, count: 100_000 }),
      inputs: Memory.new(128),
    },
    outcome => outcome.memory.load_byte(0) == 1 and outcome.memory.load_byte(64) == 1,
  )
  time(
    Workload {
      name: "100,000 children overwrite a byte that an older one hasn't seen",
      first: :straggler(Straggler { count: 100_000 }),
      inputs: Memory.new(16),
    },
    outcome => outcome.memory.load_byte(0) == 1 and outcome.memory.load_int(8) == 1,
  )
}

fn huge_memories() {
  time(
    Workload {
      name: "16,384 children write all over 1 TiB",
      first: :fan(Fan { job: :scatter, count: 1 << 14 }),
      inputs: Memory.new(1 << 40),
    },
    outcome => has_indexes(outcome.memory, 1 << 14, 1 << 26),
  )
  time(
    Workload {
      name: "100,000 children are each passed a number at the end of 64 PiB",
      first: :fan(Fan { job: :read_argument, count: 100_000 }),
      inputs: Memory.new(1 << 56),
    },
    outcome => has_indexes(outcome.memory, 100_000, 8),
  )
}

fn deep_families() {
  time(
    Workload {
      name: "a binary tree of 524,287 processes",
      first: :tree(Tree { from: 0, to: 1 << 18 }),
      inputs: Memory.new(8 << 18),
    },
    outcome => has_indexes(outcome.memory, 1 << 18, 8),
  )
  time(
    Workload {
      name: "a family of 20,000 generations",
      first: :tree(Tree { from: 0, to: 20_000, is_lopsided: true }),
      inputs: Memory.new(160_000),
    },
    outcome => has_indexes(outcome.memory, 20_000, 8),
  )
}

fn busy_totals() {
  time(
    Workload {
      name: "64 children each add 0.1 to a total 100,000 times",
      first: :fan(Fan { job: :add_tenths, count: 64 }),
      totals: one_total([0.0, 0.1, 1.0]),
    },
    outcome => {
      rate = outcome.totals.read("rate")
      (rate.count, rate.sum, rate.mean) == (6_400_000, 640_000.0, 0.1)
        and rate.bands == [0, 0, 6_400_000, 0]
    },
  )

  var declared = Declarations.new()
  for n in 1..=many { declared.add("total {n}") }
  time(
    Workload {
      name: "100,000 children each add to one of 100,000 totals",
      first: :fan(Fan { job: :add_to_own_total, count: many }),
      totals: declared,
    },
    outcome => List.filled_by(many, i => i + 1).all(n => {
      reading = outcome.totals.read("total {n}")
      reading.count == 2 and reading.sum == F64(n + 1)
    }),
  )
  time(
    Workload {
      name: "100,000 children, and their parent before each start, add to a total with 100,000 edges",
      first: :fan(Fan { job: :add_to_own_band, count: many }),
      totals: one_total(List.filled_by(many, i => F64(i))),
    },
    outcome => outcome.totals.read("rate").bands == [0] + List.filled(many, 2),
  )
}

fn main() {
  print_row(["no limit", "limited"])
  heavy_children()
  many_children()
  huge_memories()
  deep_families()
  busy_totals()
}
