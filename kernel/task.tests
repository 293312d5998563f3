import ./address_space { AddressSpace }
import ./memory { Memory }
import ./script { Op, Script }

fn first_task(ops: [Op]) -> Task<Script> {
  Task.new(Script.new(ops), Process.new(Pid.first(), AddressSpace.new(Memory.new(8))))
}

test "a report changes nothing until its child is collected" {
  var parent =
    first_task([:start([:store(0, 1)]), :start([:store(1, 2)]), :collect(1), :collect(2)])
  var children = List<Task<Script>>(), grandchildren = List<Task<Script>>()
  parent.run(100, edit children)
  expect parent.state == :collecting(1) and not parent.can_run()

  for edit child in children { child.run(100, edit grandchildren) }
  parent.receive(children.remove(1).into_report())
  expect not parent.can_run() and parent.process.load_bytes(0, 2) == [0, 0]

  parent.receive(children.remove(0).into_report())
  expect parent.can_run()
  parent.run(100, edit children)
  expect parent.state == :ended(none) and parent.process.load_bytes(0, 2) == [1, 2]
}

test "a task takes no more steps than it's given" {
  var task = first_task([:store(0, 1), :store(1, 1), :store(2, 1)]), children = List<Task<Script>>()
  task.run(2, edit children)
  expect task.can_run() and task.process.load_bytes(0, 3) == [1, 1, 0]
}

fn problem_in(ops: [Op]) -> Problem? {
  var task = first_task(ops), children = List<Task<Script>>()
  task.run(100, edit children)
  if task.state is :ended(some(fault)) { fault.problem } else { none }
}

test problem_in {
  [:store(8, 1)]            => some(:bad_address(BadAddress { address: 8, size: 1 }))
  [:give_up]                => some(:gave_up("as scripted"))
  [:collect(-1)]            => some(:no_such_child(-1))
  [:start([]), :collect(0)] => some(:no_such_child(0))
  [:start([]), :collect(2)] => some(:no_such_child(2))
  [:start([])]              => some(:uncollected_child(1))
}
