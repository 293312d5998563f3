// Measures the memory of long runs, which shouldn't grow with their length, and checks each answer.
// Only the program's peak so far can be read, so the workloads that need least come first.
import repeatable { Call, Memory, Process, Program, Schedule, run }
import unix

// The parent starts `width` children, and then another each time it collects the oldest. Each
// stores its number in its own slot.
type Turnover = parent(Parent) | child
data Parent { width: Int, count: Int, started: Int = 0, collected: Int = 0 }

Turnover is Program {
  fn step(edit self, edit process: Process) -> Call<Turnover> {
    if edit self is :parent(parent) { return parent.next_call() }
    process.store_int(8 * (process.id.number() - 1), process.id.number())
    :return_to_parent
  }
}

fn Parent.next_call(edit self) -> Call<Turnover> {
  if @collected == @count { return :return_to_parent }
  if @started < min(@collected + @width, @count) {
    @started += 1
    return :start(:child)
  }

  @collected += 1
  :collect(@collected)
}

fn keep_going(width: Int) -> Bool {
  count = 1_000_000
  outcome = run(Turnover.parent(Parent { width, count }), Memory.new(8 * count))
  for child in 1..=count {
    if outcome.memory.load_int(8 * (child - 1)) != child { return false }
  }

  outcome.steps == 3 * count + 1
}

// The parent starts 100 scenarios and collects them in order. Each starts a helper and collects it,
// ten times, but the 37th goes on for ever. They count their steps.
type Forecast = parent(Int) | scenario(Int) | helper

Forecast is Program {
  fn step(edit self, edit process: Process) -> Call<Forecast> {
    match edit self {
      :parent(steps) => {
        steps += 1
        match steps {
          1..=100 => :start(:scenario(0))
          101..=200 => :collect(steps - 100)
          else => :return_to_parent
        }
      }
      :scenario(steps) => {
        steps += 1
        if steps > 20 and process.id.number() != 37 { return :return_to_parent }
        if steps % 2 == 1 { :start(:helper) } else { :collect(steps / 2) }
      }
      :helper => :return_to_parent
    }
  }
}

fn is_refused(id: Str, limit: Int, schedule: Schedule) -> Bool {
  _ = run(Forecast.parent(0), Memory.new(0), schedule, step_limit: limit) catch stopped {
    return stopped.fault.problem == :out_of_steps(limit) and "{stopped.fault.process}" == id
  }

  false
}

data WrongAnswer { workload: Text }
data TooLarge { workload: Text }

fn report(workload: Str, is_right: Bool, most_megabytes: Int) {
  :ok(_, _, peak) = unix.Process.resource_usage() else panic("a process can read its own usage")
  megabytes = peak / 1_000_000
  Console.print("{"{megabytes} MB".pad_start(9)}  {workload}")
  if not is_right { fail WrongAnswer { workload } }
  if megabytes >= most_megabytes { fail TooLarge { workload } }
}

fn main() {
  for schedule in [Schedule {}, Schedule { cores: 1, order: :oldest_first }] {
    for (limit, id) in [(10_000_000, "1.37.3332916"), (30_000_000, "1.37")] {
      workload = "a runaway with a limit of {limit.with_commas()}, {schedule.order}"
      report(workload, is_refused(id, limit, schedule), most_megabytes: 50)
    }
  }

  for width in [64, 512] {
    report("1,000,000 children, {width} at a time", keep_going(width), most_megabytes: 100)
  }
}
