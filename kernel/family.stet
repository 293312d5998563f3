// Runs a whole family of processes, and builds the result from the first one's.
import ./address_space { AddressSpace }
import ./declarations { Declarations }
import ./fault { Fault, StepLimit }
import ./limit { Overrun, run_within }
import ./memory { Memory }
import ./pid { Pid }
import ./program { Process, Program }
import ./schedule { Schedule }
import ./scheduler { Scheduler }
import ./task { State, Task }
import ./totals { Ledger, Totals }

// The first process's memory, totals and output when it returned. `steps` counts the steps of every
// process. `turns` counts the times that any process was given a core, and is the one thing here
// that depends on the schedule.
pub data Outcome { memory: Memory, totals: Totals, output: Text, steps: Size, turns: Size }

// The first process ended with a fault, its own or a descendant's, or the run was out of steps.
// These are the first process's results so far. If it had already ended with a fault when the steps
// ran out, that's the `earlier_fault`.
pub data Stopped {
  fault: Fault,
  memory: Memory,
  totals: Totals,
  output: Text,
  steps: Size,
  earlier_fault: Fault? = none,
}

pub Stopped is Shown {
  fn text(self) -> Text {
    earlier = @earlier_fault else return "{@fault}"
    "{@fault}; process 1 had already ended with this fault: {earlier}"
  }
}

pub fn run<P: Program>(
  take program: P,
  take memory: Memory,
  schedule: Schedule,
  take declared: Declarations,
  step_limit: StepLimit?,
) -> Outcome fails Stopped {
  process = Process.new(Pid.first(), AddressSpace.new(memory), Ledger.new(declared))
  var scheduler = Scheduler.new(Task.new(program, process), schedule)
  var overrun: Overrun? = none
  if step_limit is some(most) {
    overrun = run_within(edit scheduler, most)
  } else {
    scheduler.run_to_end()
  }

  result_of(scheduler, overrun)
}

fn result_of<P: Program>(take scheduler: Scheduler<P>, overrun: Overrun?) -> Outcome fails Stopped {
  steps = overrun?.limit else scheduler.steps_taken
  turns = scheduler.turns
  first = scheduler.into_first()
  memory = first.process.space.memory
  totals = first.process.ledger.totals
  output = first.process.output
  (fault, earlier_fault) = faults_of(first.state, overrun)
    else return Outcome { memory, totals, output, steps, turns }
  fail Stopped { fault, memory, totals, output, steps, earlier_fault }
}

// The run's fault and any earlier one, given the state that the first process was left in.
fn faults_of(first: State, overrun: Overrun?) -> (Fault, Fault?)? {
  if overrun is some(Overrun { process, limit }) {
    // The first process's allowance is always exact, so it never ends on a step that doesn't count.
    earlier = if first is :ended(own) { own } else { none }
    return (Fault { process, problem: :out_of_steps(limit) }, earlier)
  }

  :ended(ending) = first else panic("a process waits only for a child that can go on")
  (try ending, none)
}
