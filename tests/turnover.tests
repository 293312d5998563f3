// Parents that keep a fixed number of children going. The benchmark has the large ones.
import tasks
import /repeatable { Call, Memory, Outcome, Process, Program, run }
import ./helpers { stop_of }

// The parent starts `width` children, and then another each time it collects the oldest. Each
// stores its number in its own slot. Child 5,000 also stores 7 in the slot of the `victim`.
type Turnover = parent(Parent) | child(Int?)
data Parent { width: Int, count: Int, victim: Int? = none, started: Int = 0, collected: Int = 0 }

fn slot(child: Int) -> Int { 8 * (child - 1) }

Turnover is Program {
  fn step(edit self, edit process: Process) -> Call<Turnover> {
    match edit self {
      :parent(parent) => parent.next_call()
      :child(victim) => {
        number = process.id.number()
        process.store_int(slot(number), number)
        if number == 5000 and victim is some(other) { process.store_int(slot(other), 7) }
        :return_to_parent
      }
    }
  }
}

fn Parent.next_call(edit self) -> Call<Turnover> {
  if @collected == @count { return :return_to_parent }
  if @started < min(@collected + @width, @count) {
    @started += 1
    return :start(:child(@victim))
  }

  @collected += 1
  :collect(@collected)
}

fn run_turnover(parent: Parent) -> Outcome {
  run(Turnover.parent(parent), Memory.new(8 * parent.count))
}

test "keeping 64 children going takes little memory, however many there are in all" {
  set_time_limit(120s)
  count = 30_000
  outcome = tasks.isolated(limits: tasks.Limits { memory: 8 << 20 }, () => {
    run_turnover(Parent { width: 64, count })
  })

  expect outcome.steps == 3 * count + 1
  for child in 1..=count { expect outcome.memory.load_int(slot(child)) == child }
}

test "a child conflicts with the oldest that was uncollected when it started" {
  set_time_limit(120s)
  stopped = stop_of(() => run_turnover(Parent { width: 512, count: 10_000, victim: 4489 }))
  expect "{stopped}"
    == "conflict at byte 35904: process 1.4489 wrote 137 and process 1.5000 wrote 7"
}

test "a child may overwrite the last that was collected before it started" {
  set_time_limit(120s)
  outcome = run_turnover(Parent { width: 512, count: 10_000, victim: 4488 })
  for child in 1..=10_000 {
    expect outcome.memory.load_int(slot(child)) == if child == 4488 { 7 } else { child }
  }
}
