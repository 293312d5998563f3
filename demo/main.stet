// A Monte Carlo forecast of inflation. Each quarter, the bank starts a child for each batch of
// paths, collects them all, and prints the spread and what the quarter's total says. The demo runs
// it under several schedules to show that the bytes don't change, and then shows what happens when
// two children's batches overlap.
import random
import repeatable { Call, Declarations, Memory, Process, Program, Reading, Schedule, Stopped, run }

const quarters = 4
const batches = 8
const batch_size = 1000
const paths = batches * batch_size
const high_rate = 3.0

// The memory holds the two inputs, and then each path's rate of inflation. All are floats.
const target_at = 0
const volatility_at = 8
const rates_at = 16

// Batches begin `stride` paths apart, so they overlap if that's less than their size.
type Forecast = bank(Bank) | batch(Batch)
data Bank { stride: Int, quarter: Int = 0, started: Int = 0, collected: Int = 0 }
data Batch { quarter: Int, next_path: Int, end: Int, rng: random.Rng }

// Each quarter has a total of its rates, which are tagged with their paths' numbers.
fn total_for(quarter: Int) -> Text { "Q{quarter}" }

fn quarterly_totals() -> Declarations {
  var declared = Declarations.new()
  for quarter in 1..=quarters { declared.add(total_for(quarter), edges: [high_rate]) }
  declared
}

Forecast is Program {
  fn step(edit self, edit process: Process) -> Call<Forecast> {
    match edit self {
      :bank(bank) => bank.step(edit process)
      :batch(batch) => batch.step(edit process)
    }
  }
}

fn Bank.step(edit self, edit process: Process) -> Call<Forecast> {
  if @started < (@quarter + 1) * batches {
    first_path = @started % batches * @stride
    @started += 1
    return :start(:batch(Batch {
      quarter: @quarter + 1,
      next_path: first_path,
      end: first_path + batch_size,
      rng: random.new(@started),
    }))
  }

  if @collected < @started {
    @collected += 1
    return :collect(@collected)
  }

  @quarter += 1
  rates = process.load_floats(rates_at, paths).sorted_by(rate => rate)
  low = rates[paths / 20].to_fixed(2)
  median = rates[paths / 2].to_fixed(2)
  high = rates[paths - paths / 20].to_fixed(2)
  process.print("Q{@quarter}: inflation {median}%, and 9 paths in 10 are from {low}% to {high}%")
  process.print("    {summary(process.read_total(total_for(@quarter)))}")
  if @quarter == quarters { :return_to_parent } else { :keep_running }
}

fn summary(rates: Reading) -> Text {
  (some(mean), some(highest)) = (rates.mean, rates.highest) else panic("every quarter has paths")
  share = 100.0 * F64(rates.bands[1]) / F64(rates.count)
  "mean {mean.to_fixed(2)}%, highest {highest.value.to_fixed(2)}% on path {highest.tag}, "
    + "and {share.to_fixed(1)}% of paths at {high_rate}% or more"
}

// Each step moves one path a fifth of the way to the target, and gives it a random shock.
fn Batch.step(edit self, edit process: Process) -> Call<Forecast> {
  if @next_path == @end { return :return_to_parent }

  at = rates_at + 8 * @next_path
  rate = process.load_float(at)
  shock = process.load_float(volatility_at) * @rng.normal()
  next_rate = rate + 0.2 * (process.load_float(target_at) - rate) + shock
  process.store_float(at, next_rate)
  process.add_to_total(total_for(@quarter), next_rate, tag: @next_path)
  @next_path += 1
  :keep_running
}

fn starting_memory() -> Memory {
  var inputs = Memory.new(rates_at + 8 * paths)
  inputs.store_float(target_at, 2.0)
  inputs.store_float(volatility_at, 0.4)
  inputs.store_floats(rates_at, List.filled(paths, 5.0))
  inputs
}

fn main() {
  var inputs = starting_memory()
  forecast = Forecast.bank(Bank { stride: batch_size })
  first = run(forecast, inputs.snapshot(), totals: quarterly_totals())
  Console.print(first.output)

  schedules = [
    Schedule { cores: 1, quantum: 1, order: :oldest_first },
    Schedule { cores: 3, quantum: 50, order: :shuffled(1) },
    Schedule { cores: 16, quantum: 7, order: :shuffled(2) },
  ]

  for schedule in schedules {
    again = run(forecast, inputs.snapshot(), schedule, quarterly_totals())
    verdict = if again.memory == first.memory
        and again.output == first.output
        and again.totals == first.totals {
      "the same"
    } else {
      "DIFFERENT"
    }

    Console.print(
      "{schedule.cores.with_noun("core", "cores")}, {again.turns} turns: {verdict} bytes"
    )
  }

  overlapping = Forecast.bank(Bank { stride: batch_size - 1 })
  _ = run(overlapping, inputs, totals: quarterly_totals()) catch Stopped(stopped) {
    Console.print("\nWith batches that overlap by one path: {stopped}")
  }
}
