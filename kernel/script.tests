// A program for tests, which takes one step for each operation in a list and then returns.
import ./fault { Fault, GaveUp }
import ./program { Call, Process, Program }
import ./tally { Reading }

// After `survive`, a process recovers from its children's faults, and prints them.
pub type Op =
  | store(Int, u8)
  | store_bytes(Int, List<u8>)
  | store_int(Int, Int)
  | store_float(Int, F64)
  | store_floats(Int, List<F64>)
  | add(Int, Int)
  | print(Int)
  | add_to_total(Text, F64, Int)
  | print_total(Text)
  | start(List<Op>)
  | collect(Int)
  | survive
  | give_up

pub type Script { ops: List<Op>, next: Size = 0, survives: Bool = false, unprinted: Fault? = none }

pub fn Script.new(ops: [Op]) -> Script { Script { ops } }

// This one recovers from the start, with no step for it.
pub fn Script.surviving(ops: [Op]) -> Script { Script { ops, survives: true } }

pub Script is Program {
  fn step(edit self, edit process: Process) -> Call<Script> {
    if @unprinted.take() is some(fault) { process.print("{fault}") }
    op = @ops.get(@next) else return :return_to_parent
    @next += 1
    match op {
      :store(address, value) => process.store_byte(address, value)
      :store_bytes(address, bytes) => process.store_bytes(address, bytes)
      :store_int(address, value) => process.store_int(address, value)
      :store_float(address, value) => process.store_float(address, value)
      :store_floats(address, floats) => process.store_floats(address, floats)
      :add(to, from) => process.store_byte(to, process.load_byte(to) +% process.load_byte(from))
      :print(address) => process.print("{process.id} sees {process.load_byte(address)}")
      :add_to_total(name, value, tag) => process.add_to_total(name, value, tag)
      :print_total(name) => process.print("{process.id} reads {spelled(process.read_total(name))}")
      :start(ops) => return :start(Script.new(ops))
      :collect(child) => return :collect(child)
      :survive => @survives = true
      :give_up => fail GaveUp { reason: "as scripted" }
    }

    :keep_running
  }

  fn recover(edit self, fault: Fault) -> Bool {
    @unprinted = fault
    @survives
  }
}

// All of a reading. Unlike `==`, this tells minus zero from zero.
pub fn spelled(reading: Reading) -> Text {
  Reading { count, sum, mean, lowest, highest, bands } = reading
  var text = "{signed(sum)} from {count} in {bands}"
  if mean is some(value) { text.add(", mean {signed(value)}") }
  if lowest is some(tagged) { text.add(", lowest {signed(tagged.value)} of {tagged.tag}") }
  if highest is some(tagged) { text.add(", highest {signed(tagged.value)} of {tagged.tag}") }
  text
}

fn signed(value: F64) -> Text {
  if value.bits() == 1 << 63 { "-0" } else { "{value}" }
}

expect signed(-0.0) != signed(0.0)
