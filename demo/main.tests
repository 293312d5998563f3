import math
import system { FakeLog, FakeStdout }

test "the forecast prints the bytes that it always has, under every schedule" {
  var stdout = FakeStdout.new()
  code = with Console = edit stdout, Log = FakeLog.new() { main() }
  expect code == 0
  expect stdout.out.utf8_lossy() == """
    Q1: inflation 4.41%, and 9 paths in 10 are from 3.76% to 5.07%
        mean 4.41%, highest 6.05% on path 6571, and 100.0% of paths at 3% or more
    Q2: inflation 3.93%, and 9 paths in 10 are from 3.07% to 4.77%
        mean 3.93%, highest 5.80% on path 4116, and 96.3% of paths at 3% or more
    Q3: inflation 3.54%, and 9 paths in 10 are from 2.59% to 4.49%
        mean 3.54%, highest 5.75% on path 5646, and 82.9% of paths at 3% or more
    Q4: inflation 3.23%, and 9 paths in 10 are from 2.24% to 4.21%
        mean 3.23%, highest 5.67% on path 3911, and 64.8% of paths at 3% or more

    1 core, 32100 turns: the same bytes
    3 cores, 1255 turns: the same bytes
    16 cores, 8024 turns: the same bytes

    With batches that overlap by one path: conflict at byte 8008: process 1.1 wrote 166 and process 1.2 wrote 49

    """
}

test "the last quarter's total agrees with the rates in the memory" {
  outcome =
    run(Forecast.bank(Bank { stride: batch_size }), starting_memory(), totals: quarterly_totals())
  rates = outcome.memory.load_floats(rates_at, paths)
  reading = outcome.totals.read("Q4")
  expect reading.count == paths and reading.sum == math.exact_sum(rates)
  expect reading.highest?.tag == rates.find_max_by(rate => rate)
  expect reading.bands[1] == rates.count(rate => rate >= 3.0)
}
