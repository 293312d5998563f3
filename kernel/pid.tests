test "a number spells out the path from the first process" {
  pid = Pid.first().child(4).child(12)
  expect "{pid}" == "1.4.12" and pid.path() == [1, 4, 12] and pid.number() == 12
  expect pid == Pid.first().child(4).child(12) and pid != Pid.first().child(5).child(12)
}

test "a long line of descent doesn't overflow the stack" {
  var pid = Pid.first()
  for _ in 0..200_000 { pid = pid.child(1) }
  expect pid.child(1) != pid.child(2)
}
