// Measures the memory of long runs, which shouldn't grow with their length, and checks each answer.
// Only the program's peak so far can be read, so the workloads that need least come first.
import repeatable { Call, Memory, Process, Program, Schedule, run }
import ./harness { TooLarge, WrongAnswer, peak_megabytes, print_row }
import ./turnover { Turnover, slot }

fn keep_going(width: Int) -> Bool {
  count = 1_000_000
  outcome = Turnover { width, count }.run()
  for child in 1..=count {
    if outcome.memory.load_int(slot(child)) != child { return false }
  }

  outcome.steps == 3 * count + 1
}

// The parent starts 100 scenarios and collects them in order. Each starts a helper and collects it,
// ten times, but the 37th goes on for ever. They count their steps.
type Forecast = parent(Int) | scenario(Int) | helper

Forecast is Program {
  fn step(edit self, edit process: Process) -> Call<Forecast> {
    match edit self {
      :parent(steps) => {
        steps += 1
        match steps {
          1..=100 => :start(:scenario(0))
          101..=200 => :collect(steps - 100)
          else => :return_to_parent
        }
      }
      :scenario(steps) => {
        steps += 1
        if steps > 20 and process.id.number() != 37 { return :return_to_parent }
        if steps % 2 == 1 { :start(:helper) } else { :collect(steps / 2) }
      }
      :helper => :return_to_parent
    }
  }
}

fn is_refused(id: Str, limit: Int, schedule: Schedule) -> Bool {
  _ = run(Forecast.parent(0), Memory.new(0), schedule, step_limit: limit) catch stopped {
    return stopped.fault.problem == :out_of_steps(limit) and "{stopped.fault.process}" == id
  }

  false
}

fn report(workload: Str, is_right: Bool, most_megabytes: Int) {
  megabytes = peak_megabytes()
  print_row(["{megabytes} MB"], workload)
  if not is_right { fail WrongAnswer { workload } }
  if megabytes >= most_megabytes { fail TooLarge { workload } }
}

fn main() {
  for schedule in [Schedule {}, Schedule { cores: 1, order: :oldest_first }] {
    for (limit, id) in [(10_000_000, "1.37.3332916"), (30_000_000, "1.37")] {
      workload = "a runaway with a limit of {limit.with_commas()}, {schedule.order}"
      report(workload, is_refused(id, limit, schedule), most_megabytes: 50)
    }
  }

  for width in [64, 512] {
    report("1,000,000 children, {width} at a time", keep_going(width), most_megabytes: 100)
  }
}
