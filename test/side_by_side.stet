// A run that fits in its limit has to share its steps among the real cores, as one with none does.
// Other scripts run beside this one, so it goes by the processor time of the thread that calls
// `run`, which is a round's only thread if that has one turn.
import cores
import io
import repeatable { Call, Memory, Process, Program, Schedule, run }
import unix

const children = 64
const steps_each = 100_000
const steps_in_all = 6_400_129

// Each counts its steps.
type Work = parent(Int) | child(Int)

Work is Program {
  fn step(edit self, edit process: Process) -> Call<Work> {
    match edit self {
      :parent(steps) => {
        steps += 1
        if steps <= children { return :start(:child(0)) }
        if steps <= 2 * children { :collect(steps - children) } else { :return_to_parent }
      }
      :child(steps) => {
        address = 8 * (process.id.number() - 1)
        var x = process.load_float(address)
        for _ in 0..200 { x = x * 0.999_999_99 + 1.0 }
        process.store_float(address, x)
        steps += 1
        if steps < steps_each { :keep_running } else { :return_to_parent }
      }
    }
  }
}

data Failed { why: Text }

// Returns the milliseconds that this thread worked.
fn own_time(schedule: Schedule, limit: Int?) -> Int {
  start = unix.Process.read_clock(:thread)
  outcome = run(Work.parent(0), Memory.new(8 * children), schedule, step_limit: limit)
  if outcome.steps != steps_in_all { fail Failed { why: "the run took {outcome.steps} steps" } }
  (unix.Process.read_clock(:thread) - start) / 1_000_000
}

fn main() {
  if cores.count() == 1 {
    if Env.get("SKIP_FILE") is some(path) { io.save("{path}", "this machine has one core") }
    return
  }

  alone = own_time(Schedule { cores: 1 }, none)
  limited = own_time(Schedule {}, steps_in_all)
  Console.print("this thread did {limited} ms of the {alone} ms of work")

  // Its share is a half on two cores, and less on more.
  if 4 * limited > 3 * alone { fail Failed { why: "the limited run kept to one core" } }
}
