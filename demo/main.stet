// A Monte Carlo forecast of inflation. Each quarter, the bank starts a child for each batch of
// paths, collects them all, and prints the spread. The demo runs it under several schedules to show
// that the bytes don't change, and then shows what happens when two children's batches overlap.
import random
import repeatable { Call, Memory, Process, Program, Schedule, Stopped, run }

const quarters = 4
const batches = 8
const batch_size = 1000
const paths = batches * batch_size

// The memory holds the two inputs, and then each path's rate of inflation. All are floats.
const target_at = 0
const volatility_at = 8
const rates_at = 16

// Batches begin `stride` paths apart, so they overlap if that's less than their size.
type Forecast = bank(Bank) | batch(Batch)
data Bank { stride: Int, quarter: Int = 0, started: Int = 0, collected: Int = 0 }
data Batch { next_path: Int, end: Int, rng: random.Rng }

Forecast is Program {
  fn step(edit self, edit process: Process) -> Call<Forecast> {
    match edit self {
      :bank(bank) => bank.step(edit process)
      :batch(batch) => batch.step(edit process)
    }
  }
}

fn Bank.step(edit self, edit process: Process) -> Call<Forecast> {
  if @started < (@quarter + 1) * batches {
    first_path = @started % batches * @stride
    @started += 1
    return :start(:batch(Batch {
      next_path: first_path,
      end: first_path + batch_size,
      rng: random.new(@started),
    }))
  }

  if @collected < @started {
    @collected += 1
    return :collect(@collected)
  }

  @quarter += 1
  rates = process.load_floats(rates_at, paths).sorted_by(rate => rate)
  low = rates[paths / 20].to_fixed(2)
  median = rates[paths / 2].to_fixed(2)
  high = rates[paths - paths / 20].to_fixed(2)
  process.print("Q{@quarter}: inflation {median}%, and 9 paths in 10 are from {low}% to {high}%")
  if @quarter == quarters { :return_to_parent } else { :keep_running }
}

// Each step moves one path a fifth of the way to the target, and gives it a random shock.
fn Batch.step(edit self, edit process: Process) -> Call<Forecast> {
  if @next_path == @end { return :return_to_parent }

  at = rates_at + 8 * @next_path
  rate = process.load_float(at)
  shock = process.load_float(volatility_at) * @rng.normal()
  process.store_float(at, rate + 0.2 * (process.load_float(target_at) - rate) + shock)
  @next_path += 1
  :keep_running
}

fn main() {
  var inputs = Memory.new(rates_at + 8 * paths)
  inputs.store_float(target_at, 2.0)
  inputs.store_float(volatility_at, 0.4)
  inputs.store_floats(rates_at, List.filled(paths, 5.0))

  forecast = Forecast.bank(Bank { stride: batch_size })
  first = run(forecast, inputs.snapshot())
  Console.print(first.output)

  schedules = [
    Schedule { cores: 1, quantum: 1, order: :oldest_first },
    Schedule { cores: 3, quantum: 50, order: :shuffled(1) },
    Schedule { cores: 16, quantum: 7, order: :shuffled(2) },
  ]

  for schedule in schedules {
    again = run(forecast, inputs.snapshot(), schedule)
    verdict = if again.memory == first.memory and again.output == first.output {
      "the same"
    } else {
      "DIFFERENT"
    }

    Console.print(
      "{schedule.cores.with_noun("core", "cores")}, {again.turns} turns: {verdict} bytes"
    )
  }

  _ = run(Forecast.bank(Bank { stride: batch_size - 1 }), inputs) catch Stopped(stopped) {
    Console.print("\nWith batches that overlap by one path: {stopped}")
  }
}
