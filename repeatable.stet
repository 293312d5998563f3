// A kernel whose processes work on private snapshots and merge changes only at declared meetings,
// so preemption and core count can't change their answers.

pub module

import ./kernel/memory

pub type Memory = memory.Memory
pub type BadAddress = memory.BadAddress
