// A kernel whose processes work on private snapshots and merge changes only at declared meetings,
// so preemption and core count can't change their answers.
//
// Give your own type a `step` function by making it a Program, put the inputs in a Memory, and call
// `run`. README.md has an example.

pub module

import ./kernel/declarations
import ./kernel/family
import ./kernel/fault
import ./kernel/memory
import ./kernel/pid
import ./kernel/positive
import ./kernel/program
import ./kernel/schedule
import ./kernel/tally
import ./kernel/totals

pub type Positive = positive.Positive
pub type StepLimit = fault.StepLimit

pub trait Program = program.Program
pub type Call<P: Owned> = program.Call<P>
pub type Process = program.Process
pub type Pid = pid.Pid
pub type Memory = memory.Memory

pub type Declarations = declarations.Declarations
pub type Totals = totals.Totals
pub type Reading = tally.Reading
pub type Tagged = tally.Tagged

pub type Schedule = schedule.Schedule
pub type Order = schedule.Order
pub type Outcome = family.Outcome

pub type Stopped = family.Stopped
pub type Fault = fault.Fault
pub type Problem = fault.Problem
pub type Clash = fault.Clash
pub type BadAddress = memory.BadAddress
pub type BadDeclaration = declarations.BadDeclaration
pub type BadTotal = declarations.BadTotal
pub type GaveUp = fault.GaveUp

// Runs `first` as process 1, on this memory, until it and all its descendants have ended. The
// totals start empty. If the processes need more than `step_limit` steps between them, the run
// stops with the fault `out_of_steps`. The final memory, totals, output and number of steps, and
// any faults, are the same under every schedule.
pub fn run<P: Program>(
  take first: P,
  take inputs: Memory,
  under: Schedule = Schedule {},
  take totals: Declarations = Declarations.new(),
  step_limit: StepLimit? = none,
) -> Outcome fails Stopped {
  family.run(first, inputs, under, totals, step_limit)
}
