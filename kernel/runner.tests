import ./address_space { AddressSpace }
import ./declarations { Declarations }
import ./fault { Problem }
import ./memory { BadAddress, Memory }
import ./pid { Pid }
import ./program { Process }
import ./script { Op, Script }
import ./totals { Ledger }

fn first_runner(ops: [Op]) -> Runner<Script> {
  process =
    Process.new(Pid.first(), AddressSpace.new(Memory.new(8)), Ledger.new(Declarations.new()))
  Runner.new(Task.new(Script.new(ops), process))
}

test "a report changes nothing until its child is collected" {
  var parent =
    first_runner([:start([:store(0, 1)]), :start([:store(1, 2)]), :collect(1), :collect(2)])
  var children = List<Task<Script>>(), grandchildren = List<Task<Script>>()
  parent.run(100, edit children)
  expect parent.task.state == :collecting(1) and not parent.can_run()

  var runners = List<Runner<Script>>()
  while children.pop() is some(child) { runners.insert(0, Runner.new(child)) }
  for edit child in runners { child.run(100, edit grandchildren) }
  parent.receive(runners.remove(1).into_report())
  expect not parent.can_run() and parent.task.process.load_bytes(0, 2) == [0, 0]

  parent.receive(runners.remove(0).into_report())
  expect parent.can_run()
  parent.run(100, edit children)
  expect parent.task.state == :ended(none) and parent.task.process.load_bytes(0, 2) == [1, 2]
}

test "a task takes no more steps than it's given" {
  var runner = first_runner([:store(0, 1), :store(1, 1), :store(2, 1)])
  var children = List<Task<Script>>()
  runner.run(2, edit children)
  expect runner.can_run() and runner.task.process.load_bytes(0, 3) == [1, 1, 0]
}

fn problem_in(ops: [Op]) -> Problem? {
  var runner = first_runner(ops), children = List<Task<Script>>()
  runner.run(100, edit children)
  if runner.task.state is :ended(some(fault)) { fault.problem } else { none }
}

test problem_in {
  [:store(8, 1)]            => some(:bad_address(BadAddress { address: 8, size: 1 }))
  [:give_up]                => some(:gave_up("as scripted"))
  [:collect(-1)]            => some(:no_such_child(-1))
  [:start([]), :collect(0)] => some(:no_such_child(0))
  [:start([]), :collect(2)] => some(:no_such_child(2))
  [:start([])]              => some(:uncollected_child(1))
}
