// The kernel at its plainest, written from the spec's words. It has no pages and no scheduler: a
// child gets a whole copy of its parent's bytes, and runs to its end when it's collected. One
// that's left behind runs after process 1 has ended.
import /kernel/script { Op, spelled }
import /repeatable { Tagged }
import ./plain_totals

// The bytes that aren't here are 0.
pub type Cells = Map<Int, u8>

// The addresses at which numbers start.
pub type Numbers = Set<Int>

// Every value that has reached some totals, each with its total's name.
pub type Values = List<(Text, Tagged)>

// The totals' names and edges, and the values that a process inherits.
pub data Inherited { edges: Map<Text, List<F64>> = Map(), values: Values = [] }

// What a process that has added or merged `added` reads in a total.
pub fn Inherited.read(self, added: Values, name: Str) -> Text {
  values = (@values + added).filter(each => each.0 == name).map(each => each.1)
  spelled(plain_totals.read(values, @edges[name]))
}

// `numbers` has those that the process stored, or that a merge passed on to it, and `added` has the
// values that it added or merged. `steps` is how many the whole run had taken. If that ran out of
// steps after process 1 had ended with a fault, `earlier_fault` is that one.
pub data Ending {
  cells: Cells,
  numbers: Numbers,
  added: Values,
  output: Text,
  fault: Text?,
  earlier_fault: Text? = none,
  steps: Int,
}

// The text of the run's result, if it failed.
pub fn Ending.message(self) -> Text? {
  fault = try @fault
  earlier = @earlier_fault else return fault
  "{fault}; process 1 had already ended with this fault: {earlier}"
}

// `rivals` has what others changed while this child was uncollected, by their numbers. The parent's
// is 0.
data Child {
  id: Text,
  ops: List<Op>,
  cells: Cells,
  inherited: Inherited,
  rivals: List<(Int, Cells)> = [],
}

// What all the processes share. `overrun` is the fault, once a step has been refused.
data Family { limit: Int?, steps: Int = 0, overrun: Text? = none, left_behind: List<Child> = [] }

type Plain {
  id: Text,
  cells: Cells,
  at_last_meeting: Cells,
  numbers: Numbers = Set(),
  numbers_since_meeting: Numbers = Set(),
  inherited: Inherited,
  added: Values = [],
  output: Text = "",
  children: List<Child?> = [],
  survives: Bool = false,
  unprinted: Text? = none,
}

pub fn run(ops: [Op], cells: Cells, inherited: Inherited, limit: Int?) -> Ending {
  var family = Family { limit }
  first = Child { id: "1", ops, cells, inherited }
  ending = first.run(edit family)
  if family.overrun is not none { return ending }

  while not family.left_behind.is_empty() and family.overrun is none {
    child = family.left_behind.remove(0)
    _ = child.run(edit family)
  }

  overrun = family.overrun else return Ending { ..ending, steps: family.steps }
  Ending { ..ending, fault: overrun, earlier_fault: ending.fault, steps: family.steps }
}

fn Child.run(self, edit family: Family) -> Ending {
  var process = Plain { id: @id, cells: @cells, at_last_meeting: @cells, inherited: @inherited }
  fault = process.run(@ops, edit family)
  family.left_behind.append(process.children.filter_map(child => child))
  Ending {
    cells: process.cells,
    numbers: process.numbers,
    added: process.added,
    output: process.output,
    fault,
    steps: family.steps,
  }
}

// Returns false if the step is refused. A Script begins one by printing any fault that it survived.
fn Plain.begin_step(edit self, edit family: Family) -> Bool {
  if family.steps == family.limit {
    family.overrun =
      "process {@id} was refused a step, as the run had reached its limit of {family.steps}"
    return false
  }

  family.steps += 1
  if @unprinted.take() is some(fault) { @output.add("{fault}\n") }
  true
}

fn Plain.run(edit self, ops: [Op], edit family: Family) -> Text? {
  for op in ops {
    if not @begin_step(edit family) { return family.overrun }
    match op {
      :store(address, value) => @cells[address] = value
      :store_bytes(address, bytes) => @store_bytes(address, bytes)
      :store_int(address, value) => @store_number(address, u64.wrap(value))
      :store_float(address, value) => @store_number(address, value.bits())
      :store_floats(address, floats) => for i, value in floats {
        @store_number(address + 8 * i, value.bits())
      }
      :add(to, from) => @cells[to] = byte(@cells, to) +% byte(@cells, from)
      :print(address) => @output.add("{@id} sees {byte(@cells, address)}\n")
      :add_to_total(name, _, _) | :print_total(name) if not @inherited.edges.has(name) =>
        return "in process {@id}, the total \"{name}\" wasn't declared"
      :add_to_total(name, value, _) if not value.is_finite() =>
        return "in process {@id}, the total \"{name}\" can't take a NaN or an infinity"
      :add_to_total(name, value, tag) => @added.push((name, Tagged { value: value + 0.0, tag }))
      :print_total(name) => @output.add("{@id} reads {@inherited.read(@added, name)}\n")
      :survive => @survives = true
      :give_up => return "process {@id} gave up: as scripted"
      :start(program) => {
        @meet()
        inherited = Inherited { ..@inherited, values: @inherited.values + @added }
        id = "{@id}.{@children.size + 1}"
        @children.push(Child { id, ops: program, cells: @cells, inherited })
      }
      :collect(number) => {
        if not (1 <= number <= @children.size) or @children[number - 1] is none {
          return "process {@id} has no child {number} to collect"
        }

        fault = @collect(number, edit family) else continue
        if not @survives or family.overrun is not none { return fault }
        @unprinted = fault
      }
    }
  }

  if not @begin_step(edit family) { return family.overrun }
  left = try @children.find_where(child => child is not none)
  "process {@id} returned without collecting its child {left + 1}"
}

fn Plain.store_bytes(edit self, address: Int, bytes: [u8]) {
  for i, value in bytes { @cells[address + i] = value }
}

fn Plain.store_number(edit self, address: Int, bits: u64) {
  @store_bytes(address, bits.le_bytes())
  @numbers.add(address)
  @numbers_since_meeting.add(address)
}

fn Plain.collect(edit self, number: Int, edit family: Family) -> Text? {
  @meet()
  child = @children[number - 1].take() else panic("the caller checked")
  ending = child.run(edit family)
  if family.overrun is some(fault) { return fault }
  @output.add(ending.output)
  if ending.fault is some(fault) { return fault }
  changed = changes(child.cells, ending.cells, ending.numbers)
  @tell_children(number, changed)

  var clashes = List<Text>()
  for rival in 0..=@children.size {
    if @clash(number, child, changed, rival) is some(clash) { clashes.push(clash) }
  }

  if not clashes.is_empty() { return clashes.join("; ") }
  for address, value in changed { @cells[address] = value }
  @numbers.add_all(changed_numbers(child.cells, ending.cells, ending.numbers))
  @added.extend(ending.added)
  @at_last_meeting = @cells
  none
}

fn Plain.clash(self, number: Int, child: Child, its_changes: Cells, rival: Int) -> Text? {
  name = if rival == 0 { "{@id}" } else { "{@id}.{rival}" }
  for address in its_changes.keys().sorted() {
    value = byte(its_changes, address)
    for (author, changed) in reverse child.rivals {
      if author == rival and changed.get(address) is some(theirs) and theirs != value {
        return "conflict at byte {address}: process {name} wrote {theirs} and process {@id}.{number} wrote {value}"
      }
    }
  }

  none
}

fn Plain.meet(edit self) {
  @tell_children(0, changes(@at_last_meeting, @cells, @numbers_since_meeting))
  @at_last_meeting = @cells
  @numbers_since_meeting = Set()
}

fn Plain.tell_children(edit self, author: Int, changed: Cells) {
  for edit slot in @children {
    if edit slot is some(child) { child.rivals.push((author, changed)) }
  }
}

fn byte(cells: Cells, address: Int) -> u8 { cells.get(address) else 0 }

fn changes(before: Cells, after: Cells, numbers: Numbers) -> Cells {
  var changed = after.filter((address, value) => value != byte(before, address))
  for start in changed_numbers(before, after, numbers) {
    for address in start..start + 8 { changed[address] = byte(after, address) }
  }

  changed
}

fn changed_numbers(before: Cells, after: Cells, numbers: Numbers) -> Numbers {
  numbers.filter(start => number(before, start) != number(after, start))
}

fn number(cells: Cells, start: Int) -> List<u8> { List.filled_by(8, i => byte(cells, start + i)) }
