// Times families that would never end, to see that a limit stops each, and names the right process.
import repeatable { Call, Memory, Pid, Process, Program, Schedule, run }
import ./harness { WrongAnswer, print_times }

const limit = 300_000

// `cycle` never returns. `fan` starts that many children that cycle, and collects the first. `bomb`
// starts more bombs for ever. `recurse` starts its like and collects it, and `desert` starts its
// like and leaves it behind.
type Runaway = cycle | fan(Int) | bomb | recurse | collect | desert | leave

Runaway is Program {
  fn step(edit self, edit _process: Process) -> Call<Runaway> {
    (next, call): (Runaway, Call<Runaway>) = match self {
      :cycle => (:cycle, :keep_running)
      :fan(0) | :collect => (:leave, :collect(1))
      :fan(left) => (:fan(left - 1), :start(:cycle))
      :bomb => (:bomb, :start(:bomb))
      :recurse => (:collect, :start(:recurse))
      :desert => (:leave, :start(:desert))
      :leave => (:leave, :return_to_parent)
    }

    self = next
    call
  }
}

fn time(workload: Str, first: Runaway, is_refused: fn(Pid) -> Bool) {
  schedules = [
    Schedule {},
    Schedule { cores: 1, quantum: 1 },
    Schedule { cores: 100_000, quantum: 1 << 50, order: :oldest_first },
  ]

  var times = List<Duration>()
  for schedule in schedules {
    start = Clock.monotonic()
    _ = run(first, Memory.new(0), schedule, step_limit: limit) catch stopped {
      times.push(Clock.monotonic() - start)
      fault = stopped.fault
      if fault.problem == :out_of_steps(limit) and is_refused(fault.process) { continue }
    }

    fail WrongAnswer { workload }
  }

  print_times(times, workload)
}

fn main() {
  time("one child cycles", :fan(1), id => "{id}" == "1.1")
  time("100,000 children cycle", :fan(100_000), id => "{id}" == "1.1")
  time("every step starts a child", :bomb, id => "{id}" == "1")
  time("each generation waits for the next", :recurse, id => id.path().size == limit / 2 + 1)
  time("each generation leaves the next behind", :desert, id => id.path().size == limit / 2 + 1)
}
