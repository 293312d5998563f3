// Maps numbers to items, in a tree whose levels are shared. So copying one takes constant time, and
// changing a copy duplicates only the path to the changed item.
//
// Unlike a PageTable, it's tiny while it has few items, and needs no memory of its own for item 0.
import ./positive { Positive }

const fanout = 8

// `first` is item 0. The others are dealt out in turn to the tries `below`, each of which numbers
// its share from 0 again.
internal type Trie<T: Owned + Copy> { first: T? = none, below: Frozen<[Trie<T>; fanout]>? = none }

// Which of the tries below has an item that isn't the first.
inline fn branch_for(number: Positive) -> Int { (number - 1) % fanout }

// The number that it has there.
inline fn number_below(number: Positive) -> Size { (number - 1) / fanout }

// The item that the trie has under this number.
internal spec fn Trie.entry(self, number: Size) -> T? {
  if number == 0 { return @first }
  branches = try @below
  branches[branch_for(number)].entry(number_below(number))
}

internal fn Trie.new() -> Trie<T> {
  claim every number: Size { result.entry(number) is none }

  Trie {}
}

internal fn Trie.get(self, number: Size) -> T? {
  claim identical(result, @entry(number))

  var trie: read Trie<T> = self, rest = number
  while rest > 0 {
    branches = try trie.below
    trie = branches[branch_for(rest)]
    rest = number_below(rest)
  }

  trie.first
}

// Puts `item` under this number, and returns what was there.
// allow(deep-input): each level takes 3 bits off the number.
internal fn Trie.exchange(edit self, number: Size, take item: T?) -> T? {
  decreases number
  claim identical(result, (old self).entry(number)) and identical(@entry(number), item)
  claim every other: Size {
    other == number or identical(@entry(other), (old self).entry(other))
  }

  claim terminates

  if number == 0 { return replace(edit @first, item) }

  var branches = @below.take() else Frozen.of([Trie<T>.new(); fanout])
  replaced =
    branches.edit_value(tries => tries[branch_for(number)].exchange(number_below(number), item))
  @below = branches
  replaced
}

// Returns the numbers that have an item, each once.
internal fn Trie.numbers(self) -> List<Size> {
  claim every number: Size {
    result.count_of(number) == if @entry(number) is none { 0 } else { 1 }
  }

  var numbers = List<Size>()
  if @first is not none { numbers.push(0) }
  branches = @below else return numbers
  for branch, trie in branches {
    invariant every number: Size {
      numbers.count_of(number)
        == if @entry(number) is not none and (number == 0 or branch_for(number) < branch) {
          1
        } else {
          0
        }
    }

    found = trie.numbers()
    spec earlier = numbers
    for done, number in found {
      invariant every other: Size {
        numbers.count_of(other)
          == earlier.count_of(other)
            + if other > 0 and branch_for(other) == branch {
              found[..done].count_of(number_below(other))
            } else {
              0
            }
      }

      numbers.push(number * fanout + branch + 1)
    }
  }

  numbers
}
