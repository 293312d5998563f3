// Measures the memory of long runs, which shouldn't grow with their length, and checks each answer.
// Only the program's peak so far can be read, so the workloads that need least come first.
import repeatable { Call, Memory, Process, Program, run }
import unix

// The parent starts `width` children, and then another each time it collects the oldest. Each
// stores its number in its own slot.
type Turnover = parent(Parent) | child
data Parent { width: Int, count: Int, started: Int = 0, collected: Int = 0 }

Turnover is Program {
  fn step(edit self, edit process: Process) -> Call<Turnover> {
    if edit self is :parent(parent) { return parent.next_call() }
    process.store_int(8 * (process.id.number() - 1), process.id.number())
    :return_to_parent
  }
}

fn Parent.next_call(edit self) -> Call<Turnover> {
  if @collected == @count { return :return_to_parent }
  if @started < min(@collected + @width, @count) {
    @started += 1
    return :start(:child)
  }

  @collected += 1
  :collect(@collected)
}

fn keep_going(width: Int) -> Bool {
  count = 1_000_000
  outcome = run(Turnover.parent(Parent { width, count }), Memory.new(8 * count))
  for child in 1..=count {
    if outcome.memory.load_int(8 * (child - 1)) != child { return false }
  }

  outcome.steps == 3 * count + 1
}

data WrongAnswer { workload: Text }
data TooLarge { workload: Text }

fn report(workload: Str, is_right: Bool, most_megabytes: Int) {
  :ok(_, _, peak) = unix.Process.resource_usage() else panic("a process can read its own usage")
  megabytes = peak / 1_000_000
  Console.print("{"{megabytes} MB".pad_start(9)}  {workload}")
  if not is_right { fail WrongAnswer { workload } }
  if megabytes >= most_megabytes { fail TooLarge { workload } }
}

fn main() {
  for width in [64, 512] {
    report("1,000,000 children, {width} at a time", keep_going(width), most_megabytes: 100)
  }
}
