// What the benchmarks have in common: how they measure, check and print.
import unix

pub data WrongAnswer { workload: Text }
pub data TooSlow { workload: Text }
pub data TooLarge { workload: Text }

// The processor time that the program has used, on all its threads. Two runs are compared by this
// and not by the clock, since other scripts run beside a benchmark.
pub fn processor_time() -> Duration {
  :ok(user, system, _) =
    unix.Process.resource_usage() else panic("a process can read its own usage")
  1us * (user + system)
}

// The most memory that the program has held so far.
pub fn peak_megabytes() -> Int {
  :ok(_, _, peak) = unix.Process.resource_usage() else panic("a process can read its own usage")
  peak / 1_000_000
}

// Prints a line of a table, with its figures in columns ahead of what they measure.
pub fn print_row(figures: [Text], workload: Str = "") {
  columns = figures.map(figure => figure.pad_start(9)).join("")
  Console.print("{columns}  {workload}".trim_end())
}

pub fn print_times(times: [Duration], workload: Str) {
  print_row(times.map(taken => "{taken.ms()} ms"), workload)
}
