test "the oldest uncollected child is known, in whatever order they're collected" {
  var children = Children.new()
  for number in 1..=3 { expect children.add() == number }
  order = each([1, 2, 3], [2, 1, 3], [3, 2, 1], [2, 3, 1])
  for done, child in order {
    expect children.is_uncollected(child) and children.oldest_uncollected() == order[done..].min()
    children.remove(child)
    expect not children.is_uncollected(child)
  }

  expect children.oldest_uncollected() is none
}
