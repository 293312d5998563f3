// Maps numbers to items, in a tree whose levels are shared. So copying one takes constant time, and
// changing a copy duplicates only the path to the changed item.
//
// Unlike a PageTable, it's tiny while it has few items, and needs no memory of its own for item 0.

const fanout = 8

// `first` is item 0. The others are dealt out in turn to the tries `below`, each of which numbers
// its share from 0 again.
internal type Trie<T: Owned + Copy> { first: T? = none, below: Frozen<[Trie<T>; fanout]>? = none }

// Which of the tries below has an item that isn't the first.
inline fn branch_for(number: Int) -> Int { (number - 1) % fanout }

// The number that it has there.
inline fn number_below(number: Int) -> Int { (number - 1) / fanout }

internal fn Trie.new() -> Trie<T> { Trie {} }

internal fn Trie.get(self, number: Size) -> T? {
  var trie: read Trie<T> = self, rest = number
  while rest > 0 {
    branches = try trie.below
    trie = branches[branch_for(rest)]
    rest = number_below(rest)
  }

  trie.first
}

// Puts `item` under this number, and returns what was there.
// allow(deep-input): each level takes 3 bits off the number.
internal fn Trie.exchange(edit self, number: Size, take item: T?) -> T? {
  decreases number
  claim terminates

  if number == 0 { return replace(edit @first, item) }

  var branches = @below.take() else Frozen.of([Trie<T>.new(); fanout])
  replaced =
    branches.edit_value(tries => tries[branch_for(number)].exchange(number_below(number), item))
  @below = branches
  replaced
}

// Returns the numbers that have an item.
internal fn Trie.numbers(self) -> List<Size> {
  var numbers = List<Size>()
  if @first is not none { numbers.push(0) }
  branches = @below else return numbers
  for branch, trie in branches {
    for number in trie.numbers() { numbers.push(number * fanout + branch + 1) }
  }

  numbers
}
