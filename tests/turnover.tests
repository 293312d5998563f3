// Parents that keep a fixed number of children going. bench/footprint.stet has the large ones.
import tasks
import /bench/turnover { Turnover, slot }
import ./helpers { stop_of }

test "keeping 64 children going takes little memory, however many there are in all" {
  set_time_limit(120s)
  count = 30_000
  outcome = tasks.isolated(limits: tasks.Limits { memory: 8 << 20 }, () => {
    Turnover { width: 64, count }.run()
  })

  expect outcome.steps == 3 * count + 1
  for child in 1..=count { expect outcome.memory.load_int(slot(child)) == child }
}

test "a child conflicts with the oldest that was uncollected when it started" {
  set_time_limit(120s)
  stopped = stop_of(() => Turnover { width: 512, count: 10_000, victim: 4489 }.run())
  expect "{stopped}"
    == "conflict at byte 35904: process 1.4489 wrote 137 and process 1.5000 wrote 7"
}

test "a child may overwrite the last that was collected before it started" {
  set_time_limit(120s)
  outcome = Turnover { width: 512, count: 10_000, victim: 4488 }.run()
  for child in 1..=10_000 {
    expect outcome.memory.load_int(slot(child)) == if child == 4488 { 7 } else { child }
  }
}
