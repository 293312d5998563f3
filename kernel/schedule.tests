fn rounds(schedule: Schedule, count: Size) -> List<List<Turn>> {
  var ready = ReadyQueue.new(schedule), found = List<List<Turn>>()
  for key in 0..count { ready.add(key) }
  while not ready.is_empty() { found.push(ready.next_round()) }
  found
}

fn keys_by_round(order: Order) -> List<List<Int>> {
  rounds(Schedule { cores: 2, order }, 5).map(round => round.map(turn => turn.key))
}

test "each order fills the cores from its own end of the queue" {
  expect "{keys_by_round(:oldest_first)}" == "[[0, 1], [2, 3], [4]]"
  expect "{keys_by_round(:newest_first)}" == "[[4, 3], [2, 1], [0]]"
}

test "every process gets one turn, of at most the quantum" (schedule: Schedule, count: u8) {
  turns = rounds(schedule, count).flatten()
  expect turns.map(turn => turn.key).sorted() == List.filled_by(count, key => key)
  expect turns.all(turn => turn.length <= schedule.quantum)
}

test "seeds reach every order and every length of turn" {
  var orders = Set<List<Int>>(), lengths = Set<Int>()
  for seed in 0..100 {
    turns = rounds(Schedule { quantum: 4, order: :shuffled(seed) }, 3).flatten()
    orders.add(turns.map(turn => turn.key))
    for turn in turns { lengths.add(turn.length) }
  }

  expect orders.size == 6 and lengths.size == 4
}
