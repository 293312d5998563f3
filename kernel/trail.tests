fn of_steps(count: Size) -> Trail {
  var trail = Trail.new()
  for _ in 0..count { trail.add_step() }
  trail
}

fn Trail.takers(self) -> Text {
  List.filled_by(@steps, index => "{@taker(Pid.first(), index)}").join(" ")
}

test "a child's steps come where it's collected, at any depth" {
  var child = of_steps(1)
  child.add_child(3, of_steps(2))
  child.add_step()

  var trail = of_steps(2)
  trail.add_child(2, child)
  trail.add_step()
  trail.add_child(1, of_steps(1))
  expect trail.takers() == "1 1 1.2 1.2.3 1.2.3 1.2 1 1.1"
}

test "children that were left behind are passed up in order, and add no steps" {
  var child = of_steps(2), trail = of_steps(1)
  child.leave_behind(Place { parent_key: 5, child: 1 })
  trail.add_child(1, child)
  trail.forget_takers()
  trail.leave_behind(Place { parent_key: 0, child: 2 })
  expect trail.steps == 3
  expect trail.left_behind
    == Deque.of([Place { parent_key: 5, child: 1 }, Place { parent_key: 0, child: 2 }])
}

test "appending keeps the order, whichever side is longer" (
  earlier: List<Place>,
  later: List<Place>,
) {
  var places = Deque.of(earlier)
  append(edit places, Deque.of(later))
  expect places.into_list() == earlier + later
}
