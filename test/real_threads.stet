// Stet's tests run a round's processes one after another, so this is what checks them on real
// threads. Large random families fight over a few pages and add to the same totals, and every
// schedule has to end as one core does, even if it runs out of steps halfway.
import random
import repeatable {
  Call, Declarations, Fault, Memory, Outcome, Process, Program, Schedule, Stopped, run,
}

const memory_size = 64 * 1024
const generations = 3
const total_count = 20

type Churn {
  rng: random.Rng,
  depth: Int,
  steps_left: Int = 60,
  started: Int = 0,
  uncollected: List<Int> = [],
  unprinted: Fault? = none,
}

Churn is Program {
  fn step(edit self, edit process: Process) -> Call<Churn> {
    if @unprinted.take() is some(fault) { process.print("{fault}") }
    if @steps_left == 0 { return @collect_any() else :return_to_parent }

    @steps_left -= 1
    if @rng.chance(0.1) { return @collect_any() else :keep_running }
    if @depth < generations and @rng.chance(0.25) {
      @started += 1
      @uncollected.push(@started)
      return :start(Churn { rng: random.new(@rng.next()), depth: @depth + 1 })
    }

    seen = process.load_byte(@rng.below(memory_size))
    if @rng.chance(0.1) {
      process.store_byte(@rng.below(memory_size), seen +% u8.wrap(@rng.next()))
    }

    if @rng.chance(0.05) {
      process.store_int(@rng.below(memory_size - 7), Int(seen) + 1)
    }

    total = "total {@rng.below(total_count)}"
    process.add_to_total(total, @rng.normal(), @steps_left)
    if @steps_left == 0 {
      process.print("{process.id} sees {seen} and {process.read_total(total).sum}")
    }

    :keep_running
  }

  fn recover(edit self, fault: Fault) -> Bool {
    @unprinted = fault
    true
  }
}

fn Churn.collect_any(edit self) -> Call<Churn>? {
  if @uncollected.is_empty() { return none }
  :collect(@uncollected.swap_remove(@rng.below(@uncollected.size)))
}

fn run_family(seed: Int, schedule: Schedule, limit: Int? = none) -> Outcome {
  var declared = Declarations.new()
  for n in 0..total_count {
    declared.add("total {n}", List.filled_by(n, i => F64(i) / 8.0))
  }

  run(Churn { rng: random.new(seed), depth: 0 }, Memory.new(memory_size), schedule, declared, limit)
}

data Failed { why: Text }

fn stop_family(seed: Int, schedule: Schedule, limit: Int) -> Stopped {
  _ = run_family(seed, schedule, limit) catch Stopped(stopped) { return stopped }
  fail Failed { why: "family {seed} should have run out of steps" }
}

fn main() {
  for seed in 0..10 {
    alone = run_family(seed, Schedule { cores: 1 })
    if not alone.output.contains("conflict") or alone.memory == Memory.new(memory_size) {
      fail Failed { why: "family {seed} needs both a conflict and a merge to be a fair test" }
    }

    for cores in [2, 4, 64, 1000] {
      together = run_family(seed, Schedule { cores, quantum: 20, order: :shuffled(seed + cores) })
      if together.memory != alone.memory
          or together.output != alone.output
          or together.totals != alone.totals
          or together.steps != alone.steps {
        fail Failed { why: "family {seed} ended differently on {cores} cores" }
      }
    }

    limit = alone.steps / 2
    shuffled = Schedule { quantum: 20, order: :shuffled(seed) }
    if stop_family(seed, shuffled, limit) != stop_family(seed, Schedule { cores: 1 }, limit) {
      fail Failed { why: "family {seed} ran out of steps differently on many cores" }
    }
  }
}
