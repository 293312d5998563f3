import ./address_space { AddressSpace }
import ./declarations { Declarations }
import ./fault { Problem }
import ./memory { BadAddress, Memory }
import ./pid { Pid }
import ./program { Process }
import ./script { Op, Script }
import ./totals { Ledger }

fn first_runner(ops: [Op], allowance: Allowance = :unlimited) -> Runner<Script> {
  process =
    Process.new(Pid.first(), AddressSpace.new(Memory.new(8)), Ledger.new(Declarations.new()))
  Runner.new(Task.new(Script.new(ops), process), allowance)
}

test "a report changes nothing until its child is collected" {
  var parent =
    first_runner([:start([:store(0, 1)]), :start([:store(1, 2)]), :collect(1), :collect(2)])
  var children = List<Task<Script>>(), grandchildren = List<Task<Script>>()
  parent.run(100, edit children)
  expect parent.task.state == :collecting(1) and not parent.can_run()

  var runners = List<Runner<Script>>()
  while children.pop() is some(child) { runners.insert(0, Runner.new(child)) }
  for edit child in runners { child.run(100, edit grandchildren) }
  parent.receive(runners.remove(1).finish())
  expect not parent.can_run() and parent.task.process.load_bytes(0, 2) == [0, 0]

  parent.receive(runners.remove(0).finish())
  expect parent.can_run()
  parent.run(100, edit children)
  expect parent.task.state == :ended(none) and parent.task.process.load_bytes(0, 2) == [1, 2]
}

test "a task takes no more steps than it's given" {
  var runner = first_runner([:store(0, 1), :store(1, 1), :store(2, 1)])
  var children = List<Task<Script>>()
  runner.run(2, edit children)
  expect runner.can_run() and runner.task.process.load_bytes(0, 3) == [1, 1, 0]
}

fn problem_in(ops: [Op]) -> Problem? {
  var runner = first_runner(ops), children = List<Task<Script>>()
  runner.run(100, edit children)
  if runner.task.state is :ended(some(fault)) { fault.problem } else { none }
}

test problem_in {
  [:store(8, 1)]            => some(:bad_address(BadAddress { address: 8, size: 1 }))
  [:give_up]                => some(:gave_up("as scripted"))
  [:collect(-1)]            => some(:no_such_child(-1))
  [:start([]), :collect(0)] => some(:no_such_child(0))
  [:start([]), :collect(2)] => some(:no_such_child(2))
  [:start([])]              => some(:uncollected_child(1))
}

fn refused_name(runner: Runner<Script>) -> Text { runner.refused().map(id => "{id}") else "nobody" }

// A parent whose two steps are followed by its child's two, and then by its return.
fn parent_of_one(allowance: Allowance) -> Runner<Script> {
  var parent = first_runner([:start([:store(0, 1)]), :collect(1)], allowance)
  var started = List<Task<Script>>()
  parent.run(100, edit started)
  var child = Runner.new(started.remove(0))
  child.run(100, edit started)
  parent.receive(child.finish())
  parent.run(100, edit started)
  parent
}

test "a task stops at its allowance, and merges a child only if all its steps fit" {
  (allowed, refused, byte) =
    each((1, "1", 0), (2, "1.1", 0), (3, "1.1", 0), (4, "1", 1), (5, "nobody", 1))
  parent = parent_of_one(:exactly(allowed))
  expect refused_name(parent) == refused and parent.task.process.load_byte(0) == byte
}

test "a task that ran too far names the same process, once its allowance is known" {
  allowed = each(1..=5)
  var parent = parent_of_one(:at_most(100))
  parent.allowance = :exactly(allowed)
  expect refused_name(parent) == refused_name(parent_of_one(:exactly(allowed)))
}
