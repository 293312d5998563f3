// A tally for each total, by its number. Copying them takes constant time, and a total that has no
// values takes no room.
import ./tally { Sample, Tally }
import ./trie { Trie }

internal type Tallies { trie: Trie<Frozen<Tally>> }

internal fn Tallies.new() -> Tallies { Tallies { trie: Trie.new() } }

internal fn Tallies.get(self, number: Size) -> Frozen<Tally> { or_empty(@trie.get(number)) }

internal fn Tallies.add(edit self, number: Size, sample: Sample) {
  @edit_tally(number, tally => tally.add(sample))
}

// Looks only at the totals that have values in `other`.
internal fn Tallies.merge(edit self, other: Tallies) {
  for number in other.trie.numbers() {
    @edit_tally(number, tally => tally.merge(other.get(number).value))
  }
}

// The tally is taken out while it's changed, so that it's copied only if a snapshot shares it.
fn Tallies.edit_tally(edit self, number: Size, change: nonblocking fn(edit Tally)) {
  var tally = or_empty(@trie.exchange(number, none))
  tally.edit_value(change)
  _ = @trie.exchange(number, tally)
}

fn or_empty(take tally: Frozen<Tally>?) -> Frozen<Tally> { tally else Frozen.of(Tally.new()) }
