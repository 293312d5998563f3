// Chooses which processes run, and for how long. None of it can change a run's answer.
import random
import ./positive { Positive }

// In each round, up to `cores` processes run side by side, each for up to `quantum` steps. These
// cores are simulated, and share however many the machine has. So a number above the machine's
// evens out the load when some processes have more to do than others.
pub data Schedule { cores: Positive = 64, quantum: Positive = 1000, order: Order = :newest_first }

// Which of the ready processes get the cores. `newest_first` goes down one branch of the family
// tree at a time, which needs the least memory. `oldest_first` is round robin. `shuffled` takes a
// seed, and picks both the processes and the lengths of their turns at random.
pub type Order = newest_first | oldest_first | shuffled(Int)

// The processes that are ready to run, by the scheduler's keys for them.
internal type ReadyQueue { schedule: Schedule, keys: Deque<Int>, rng: random.Rng }

// The process with this key may take up to `length` steps.
internal data Turn { key: Int, length: Positive }

internal fn ReadyQueue.new(schedule: Schedule) -> ReadyQueue {
  seed = if schedule.order is :shuffled(given) { given } else { 0 }
  ReadyQueue { schedule, keys: Deque(), rng: random.new(seed) }
}

internal fn ReadyQueue.is_empty(self) -> Bool { @keys.is_empty() }

internal fn ReadyQueue.add(edit self, key: Int) { @keys.push_back(key) }

internal fn ReadyQueue.clear(edit self) { @keys.clear() }

// Removes the processes that run in the next round.
internal fn ReadyQueue.next_round(edit self) -> List<Turn> {
  var turns = List<Turn>()
  while turns.size < @schedule.cores and @next_turn() is some(turn) { turns.push(turn) }
  turns
}

fn ReadyQueue.next_turn(edit self) -> Turn? {
  match @schedule.order {
    :newest_first => Turn { key: try @keys.pop_back(), length: @schedule.quantum }
    :oldest_first => Turn { key: try @keys.pop_front(), length: @schedule.quantum }
    :shuffled(_) => {
      newest = try @keys.pop_back()
      at = @rng.below(@keys.size + 1)
      key = if at == @keys.size { newest } else { replace(edit @keys[at], newest) }
      Turn { key, length: 1 + @rng.below(@schedule.quantum) }
    }
  }
}
