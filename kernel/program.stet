// What a process runs, and all that it can reach.
import ./address_space { AddressSpace }
import ./declarations { BadTotal }
import ./fault { Fault, GaveUp }
import ./memory { BadAddress }
import ./pid { Pid }
import ./tally { Reading }
import ./totals { Ledger }

// A value of your type is one process's code and its local state, as registers would be. Neither
// member can use a port, so the compiler keeps clocks, files and shared counters out of a process.
pub trait Program: Owned {
  // Does a piece of work, and says what the kernel is to do next. The process can be preempted
  // after any step. If a step fails, the process ends with that fault.
  step(edit self, edit process: Process) -> Call<Self>
    fails BadAddress | BadTotal | GaveUp uses nothing

  // Is called in place of a merge when a collected child failed or conflicts. Return true to go on
  // to the next step without that child's changes. Otherwise this process ends with the same fault.
  recover(edit self, _fault: Fault) -> Bool uses nothing { false }
}

// How a step ends: with one of the kernel's three calls, or with none.
//
// - `start` runs a program as a child, on a snapshot of this process's memory and totals. A
//   process's children are numbered from 1, in the order that it starts them.
// - `collect` waits for the child with that number to end, adds its output to this process's, and
//   merges its changes and the values that it added to totals.
// - `return_to_parent` ends the process. It has to have collected every child.
pub type Call<P: Owned> = start(P) | collect(Int) | return_to_parent | keep_running

// A step's view of its own process. It's unique, and has no constructor that a program can reach,
// so a program can't swap it for another and hide its writes from the merge.
pub unique type Process {
  pub readonly id: Pid,
  internal space: AddressSpace,
  internal ledger: Ledger,
  internal output: Text,
}

// Adds a line to this process's output.
pub fn Process.print(edit self, line: Str) { @output.add("{line}\n") }

// Adds a finite value to a total. If it's the lowest or the highest, a reading gives its tag too.
pub fn Process.add_to_total(edit self, name: Str, value: F64, tag: Int = 0) fails BadTotal {
  claim fails == not (@ledger.totals.declared.edges.has(name) and value.is_finite())
  claim if fails {
    identical(@ledger, old @ledger)
  } else {
    @ledger.has_added(old @ledger, name, value, tag)
  }

  @ledger.add(name, value, tag)
}

// Reads a total as the parent saw it at this process's start, with what this one has added or
// merged since.
pub fn Process.read_total(self, name: Str) -> Reading fails BadTotal {
  claim fails == not @ledger.totals.declared.edges.has(name)
  claim if succeeds { identical(result, @ledger.totals.read(name)) }

  @ledger.totals.read(name)
}

// The rest are Memory's methods of the same names, on this process's private snapshot.

pub fn Process.memory_size(self) -> Size { @space.memory.size }

pub fn Process.load_byte(self, address: Int) -> u8 fails BadAddress {
  @space.memory.load_byte(address)
}

pub fn Process.store_byte(edit self, address: Int, value: u8) fails BadAddress {
  @space.store_byte(address, value)
}

pub fn Process.load_int(self, address: Int) -> Int fails BadAddress {
  @space.memory.load_int(address)
}

pub fn Process.store_int(edit self, address: Int, value: Int) fails BadAddress {
  @space.store_int(address, value)
}

pub fn Process.load_float(self, address: Int) -> F64 fails BadAddress {
  @space.memory.load_float(address)
}

pub fn Process.store_float(edit self, address: Int, value: F64) fails BadAddress {
  @space.store_float(address, value)
}

pub fn Process.load_bytes(self, address: Int, count: Size) -> List<u8> fails BadAddress {
  @space.memory.load_bytes(address, count)
}

pub fn Process.store_bytes(edit self, address: Int, bytes: [u8]) fails BadAddress {
  @space.store_bytes(address, bytes)
}

pub fn Process.load_floats(self, address: Int, count: Size) -> List<F64> fails BadAddress {
  @space.memory.load_floats(address, count)
}

pub fn Process.store_floats(edit self, address: Int, floats: [F64]) fails BadAddress {
  @space.store_floats(address, floats)
}

internal fn Process.new(take id: Pid, take space: AddressSpace, take ledger: Ledger) -> Process {
  Process { id, space, ledger, output: "" }
}
