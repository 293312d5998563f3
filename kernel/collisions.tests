import ./history { change_to, the_parent }

test "one dissenter is found in a crowd, wherever it stands" {
  dissenter = each(1..=70)
  var history = History.new()
  for _ in 0..71 { _ = history.add_child() }
  for child in 1..=70 {
    history.record(child, 0, change_to(if child == dissenter { 3 } else { 1 }))
  }

  collisions = find_collisions(history, 71, Map.of_pairs([(0, change_to(1))]))
  expect collisions == [Collision { rival: dissenter, address: 0, value: 1, rival_value: 3 }]
}

// If each child were compared with all the others, this would pass the tests' time limit many times
// over.
test "a crowd that agrees is passed over quickly, whether or not it saw the one dissenter" {
  saw_it = each(true, false)
  count = 20_000
  agreed = change_to(1)
  changes: Changes = Map.of_pairs([(0, agreed)])
  var history = History.new()
  for _ in 0..(if saw_it { 1 } else { count }) { _ = history.add_child() }
  history.record(the_parent, 0, change_to(2))
  while history.children.last < count { _ = history.add_child() }
  for child in 2..=count {
    expect find_collisions(history, child, changes).size == if saw_it { 0 } else { 1 }
    history.remove_child(child)
    history.record(child, 0, agreed)
  }
}
