// What the tests of whole runs have in common.
import /kernel/script { Op }
import /repeatable { Declarations, Outcome, Schedule, Stopped }

// A test that calls this runs once under each of twelve schedules, in all three orders.
pub fn each_schedule() -> Schedule {
  Schedule {
    cores: each(1, 3),
    quantum: each(1, 100),
    order: each(:newest_first, :oldest_first, :shuffled(7)),
  }
}

// Returns how a run stopped. The test fails if it didn't.
pub fn stop_of(attempt: fn() -> Outcome fails Stopped) -> Stopped {
  _ = attempt() catch stopped { return stopped }
  panic("the run should have failed")
}

// Starts these children, and then collects them.
pub fn fan(children: [List<Op>], is_backwards: Bool = false) -> List<Op> {
  collects = List.filled_by(children.size, i => Op.collect(i + 1))
  children.map(child => Op.start(child)) + if is_backwards { collects.reversed() } else { collects }
}

// Declares one total, "rate".
pub fn rate_total(edges: [F64] = []) -> Declarations {
  var declared = Declarations.new()
  declared.add("rate", edges) catch _ { panic("a test's edges are finite and rising") }
  declared
}
