// Times the kernel on the shapes of work that strain it, and checks each answer. Each is timed with
// no limit on its steps, and then with one that it just fits.
import repeatable { Call, Declarations, Memory, Outcome, Process, Program, Schedule, Totals, run }
import ./harness { TooSlow, WrongAnswer, print_row, print_times }

// `fan` starts `count` children, collects them all, and does that `rounds` times over.
type Work = fan(Fan) | tree(Tree) | straggler(Straggler) | leaf(Job, Int) | steps(Steps)

data Fan {
  job: Job,
  count: Int,
  rounds: Int = 1,
  in_steps: Bool = false,
  started: Int = 0,
  collected: Int = 0,
}

// Splits a range of slots between two children, down to single ones, which store their index.
// If it's lopsided, the first child gets just one.
data Tree { from: Int, to: Int, is_lopsided: Bool = false, calls: Int = 0 }

// Starts one child, sets byte 0 to 2, and starts `count` more that set it to 1. The first child is
// collected last, so the 2 stays in the history, though the others all saw it.
data Straggler { count: Int, calls: Int = 0 }

// Does the job `compute`, a little in each of many steps.
data Steps { index: Int, x: F64, done: Int = 0 }

// What each child of a fan does, given its index.
type Job =
  | fill_slot
  | read_argument
  | raise_flag
  | scatter
  | grow_block
  | grow_block_singly
  | compute
  | add_tenths
  | add_to_own_total
  | add_to_own_band

const argument_at = (1 << 56) - 8
const block_floats = 1 << 19
const many = 100_000
const compute_steps = 20_000_000

Work is Program {
  fn step(edit self, edit process: Process) -> Call<Work> {
    match edit self {
      :fan(fan) => fan.step(edit process)
      :tree(tree) => tree.step(edit process)
      :straggler(straggler) => straggler.step(edit process)
      :steps(steps) => steps.step(edit process)
      :leaf(job, index) => {
        do_job(job, index, edit process)
        :return_to_parent
      }
    }
  }
}

fn Fan.step(edit self, edit process: Process) -> Call<Work> {
  if @collected == @count * @rounds { return :return_to_parent }
  if @started - @collected == @count or @collected % @count != 0 {
    @collected += 1
    return :collect(@collected)
  }

  if @job is :read_argument { process.store_int(argument_at, @started) }
  if @job is :add_to_own_total and @started == 0 {
    for n in 1..=@count { process.add_to_total("total {n}", 1.0) }
  }

  if @job is :add_to_own_band { process.add_to_total("rate", F64(@started)) }
  @started += 1
  index = (@started - 1) % @count
  if @in_steps { return :start(:steps(Steps { index, x: F64(index) })) }
  :start(:leaf(@job, index))
}

fn Steps.step(edit self, edit process: Process) -> Call<Work> {
  @x = computed(@x, compute_steps / many)
  @done += 1
  if @done < many { return :keep_running }
  process.store_float(8 * @index, @x)
  :return_to_parent
}

fn Tree.step(edit self, edit process: Process) -> Call<Work> {
  if @to - @from == 1 {
    process.store_int(8 * @from, @from)
    return :return_to_parent
  }

  middle = if @is_lopsided { @from + 1 } else { (@from + @to) / 2 }
  @calls += 1
  match @calls {
    1 => :start(:tree(Tree { from: @from, to: middle }))
    2 => :start(:tree(Tree { from: middle, to: @to, is_lopsided: @is_lopsided }))
    3 | 4 => :collect(@calls - 2)
    else => :return_to_parent
  }
}

fn Straggler.step(edit self, edit process: Process) -> Call<Work> {
  @calls += 1
  if @calls == 1 { return :start(:leaf(:fill_slot, 1)) }
  if @calls == 2 { process.store_byte(0, 2) }
  if @calls <= @count + 1 { return :start(:leaf(:raise_flag, 0)) }
  if @calls <= 2 * @count + 1 { return :collect(@calls - @count) }
  if @calls == 2 * @count + 2 { :collect(1) } else { :return_to_parent }
}

fn do_job(job: Job, index: Int, edit process: Process) {
  block = 8 * index * block_floats
  match job {
    :fill_slot => process.store_int(8 * index, index)
    :read_argument => process.store_int(8 * index, process.load_int(argument_at))
    :raise_flag => process.store_byte(64 * (index % 2), 1)
    :scatter => process.store_int(index << 26, index)
    :grow_block => for at in block..block + 8 * block_floats by 4096 {
      process.store_floats(at, process.load_floats(at, 512).map(x => x + 1.0))
    }
    :grow_block_singly => for at in block..block + 8 * block_floats by 8 {
      process.store_float(at, process.load_float(at) + 1.0)
    }
    :compute => process.store_float(8 * index, computed(F64(index)))
    :add_tenths => for _ in 0..many { process.add_to_total("rate", 0.1) }
    :add_to_own_total => process.add_to_total("total {index + 1}", F64(index + 1))
    :add_to_own_band => process.add_to_total("rate", F64(index))
  }
}

fn computed(start: F64, times: Int = compute_steps) -> F64 {
  var x = start
  for _ in 0..times { x = x * 0.999_999_99 + 1.0 }
  x
}

// Each workload takes under 5 s on one core, and a minute or more if its cost becomes quadratic.
const time_limit = 30s

fn time(
  workload: Str,
  work: Work,
  take inputs: Memory,
  is_right: fn(Memory) -> Bool fails repeatable.BadAddress,
) {
  if not is_right(timed(workload, work, inputs, Declarations.new()).memory) {
    fail WrongAnswer { workload }
  }
}

// Times a fan of children that use only totals.
fn time_totals(
  workload: Str,
  fan: Fan,
  take declared: Declarations,
  is_right: fn(Totals) -> Bool fails repeatable.BadTotal,
) {
  if not is_right(timed(workload, :fan(fan), Memory.new(0), declared).totals) {
    fail WrongAnswer { workload }
  }
}

fn timed(workload: Str, work: Work, take inputs: Memory, take declared: Declarations) -> Outcome {
  start = Clock.monotonic()
  outcome = run(work, inputs.snapshot(), totals: declared)
  taken = Clock.monotonic() - start
  limited = run(work, inputs, totals: declared, step_limit: outcome.steps)
  taken_limited = Clock.monotonic() - start - taken
  print_times([taken, taken_limited], workload)
  if max(taken, taken_limited) > time_limit { fail TooSlow { workload } }
  if limited.memory != outcome.memory or limited.totals != outcome.totals {
    fail WrongAnswer { workload }
  }

  outcome
}

fn time_small_steps() {
  workload = "the same, in 100,000 steps each"
  fan = Fan { job: :compute, count: 64, in_steps: true }
  outcome = timed(workload, :fan(fan), Memory.new(512), Declarations.new())
  if outcome.steps != 6_400_129 or outcome.memory.load_float(8 * 63) != computed(63.0) {
    fail WrongAnswer { workload }
  }
}

fn with_every_page_written(size: Size) -> Memory {
  var memory = Memory.new(size)
  for address in 0..size by 4096 { memory.store_int(address, -1) }
  memory
}

fn has_indexes(memory: Memory, count: Int, stride: Int) -> Bool {
  for index in 0..count {
    if memory.load_int(stride * index) != index { return false }
  }

  true
}

fn one_total(edges: [F64]) -> Declarations {
  var declared = Declarations.new()
  declared.add("rate", edges)
  declared
}

fn time_all_totals() {
  time_totals(
    "64 children each add 0.1 to a total 100,000 times",
    Fan { job: :add_tenths, count: 64 },
    one_total([0.0, 0.1, 1.0]),
    totals => {
      rate = totals.read("rate")
      (rate.count, rate.sum, rate.mean) == (6_400_000, 640_000.0, 0.1)
        and rate.bands == [0, 0, 6_400_000, 0]
    },
  )

  var declared = Declarations.new()
  for n in 1..=many { declared.add("total {n}") }
  time_totals(
    "100,000 children each add to one of 100,000 totals",
    Fan { job: :add_to_own_total, count: many },
    declared,
    totals => List.filled_by(many, i => i + 1).all(n => {
      reading = totals.read("total {n}")
      reading.count == 2 and reading.sum == F64(n + 1)
    }),
  )
  time_totals(
    "100,000 children, and their parent before each start, add to a total with 100,000 edges",
    Fan { job: :add_to_own_band, count: many },
    one_total(List.filled_by(many, i => F64(i))),
    totals => totals.read("rate").bands == [0] + List.filled(many, 2),
  )
}

fn main() {
  print_row(["no limit", "limited"])
  time(
    "64 children that compute",
    :fan(Fan { job: :compute, count: 64 }),
    Memory.new(512),
    memory => memory.load_float(8 * 63) == computed(63.0),
  )
  time_small_steps()

  for (how, job) in [("a page", Job.grow_block), ("a float", Job.grow_block_singly)] {
    time(
      "64 children rewrite 256 MiB 4 times, {how} at a time",
      :fan(Fan { job, count: 64, rounds: 4 }),
      Memory.new(1 << 28),
      memory => memory.load_floats(0, 1 << 25).all(x => x == 4.0),
    )
  }

  time(
    "100,000 children store a number each",
    :fan(Fan { job: :fill_slot, count: 100_000 }),
    Memory.new(800_000),
    memory => has_indexes(memory, 100_000, 8),
  )
  time(
    "the same, where each inherits 256 MiB of written pages",
    :fan(Fan { job: :fill_slot, count: 100_000 }),
    with_every_page_written(1 << 28),
    memory => has_indexes(memory, 100_000, 8),
  )
  time(
    "100,000 children raise the same two flags",
    :fan(Fan { job: :raise_flag, count: 100_000 }),
    Memory.new(128),
    memory => memory.load_byte(0) == 1 and memory.load_byte(64) == 1,
  )
  time(
    "100,000 children overwrite a byte that an older one hasn't seen",
    :straggler(Straggler { count: 100_000 }),
    Memory.new(16),
    memory => memory.load_byte(0) == 1 and memory.load_int(8) == 1,
  )
  time(
    "16,384 children write all over 1 TiB",
    :fan(Fan { job: :scatter, count: 1 << 14 }),
    Memory.new(1 << 40),
    memory => has_indexes(memory, 1 << 14, 1 << 26),
  )
  time(
    "100,000 children are each passed a number at the end of 64 PiB",
    :fan(Fan { job: :read_argument, count: 100_000 }),
    Memory.new(1 << 56),
    memory => has_indexes(memory, 100_000, 8),
  )
  time(
    "a binary tree of 524,287 processes",
    :tree(Tree { from: 0, to: 1 << 18 }),
    Memory.new(8 << 18),
    memory => has_indexes(memory, 1 << 18, 8),
  )
  time(
    "a family of 20,000 generations",
    :tree(Tree { from: 0, to: 20_000, is_lopsided: true }),
    Memory.new(160_000),
    memory => has_indexes(memory, 20_000, 8),
  )
  time_all_totals()
}
