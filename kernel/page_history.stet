// The changes that a parent keeps for one page, with summaries that make them quick to search.
import ./page { page_size }
import ./page_change { PageChange }
import ./summary { Summary }

// An author's change to one byte.
internal data Write { author: Size, address: Size, value: u8 }

// The children numbered up to `last_child` had their snapshots by then, so they didn't see this.
internal data Entry { author: Size, last_child: Size, change: PageChange, span: Box<Span>? }

// Sums up the `length` entries that end with the one that holds it, so that a child which clashes
// with none of them can pass them all at once. Otherwise each of n children that raise the same
// flag would be compared with all the others. Some of those entries may have been forgotten, so a
// span can rule a collision out but can't confirm one.
internal data Span { length: Size where it >= 1, summary: Summary }

// Every 32nd entry ends a span of 32, every 64th a span of 64, and so on. So few spans cover any
// stretch of entries, wherever it starts, and one entry that differs spoils few of them.
const shortest_span = 32

// A Summary takes the room of two pages, and has to be kept up. Most pages have just an entry or
// two, which are about as quick to compare one by one. By four, the summary is small beside the
// pages that the entries hold. No answer depends on the value.
const crowded = 4

// The entries are in the order in which they were recorded. `added` counts forgotten ones too. Once
// the page is crowded, `whole` sums them all up, which is the one test that most children need.
internal type PageHistory {
  internal readonly entries: Deque<Entry> = Deque(),
  added: Size = 0,
  internal readonly whole: Box<Summary>? = none,
}
  claim if @whole is some(whole) {
    every i in 0..@entries.size { whole.covers(@entries[i].change) }
  }
  claim every i in 0..@entries.size {
    every j in 0..i { @entries[j].last_child <= @entries[i].last_child }
  }
  claim every i in 0..@entries.size {
    if @entries[i].span is some(span) {
      every j in 0..=i {
        j <= i - span.length or span.summary.covers(@entries[j].change)
      }
    }
  }

internal spec fn Entry.has(self, write: Write) -> Bool {
  @author == write.author and @change.new_value(write.address % page_size) == write.value
}

// Whether it has this write, from after the child took its snapshot.
internal spec fn PageHistory.has_since(self, child: Size, write: Write) -> Bool {
  any i in 0..@entries.size { @entries[i].last_child >= child and @entries[i].has(write) }
}

// Whether it has a change that was recorded while this child was the newest.
internal spec fn PageHistory.has_entry(self, newest: Size) -> Bool {
  any i in 0..@entries.size { @entries[i].last_child == newest }
}

internal fn PageHistory.new() -> PageHistory { PageHistory {} }

internal fn PageHistory.add(edit self, author: Size, last_child: Size, take change: PageChange) {
  proved require every i in 0..@entries.size { @entries[i].last_child <= last_child }
  claim every i in 0..@entries.size { @entries[i].last_child <= last_child }
  claim every child: Size {
    every write: Write {
      @has_since(child, write)
        == ((old self).has_since(child, write)
          or (child <= last_child
            and write.author == author
            and change.new_value(write.address % page_size) == write.value))
    }
  }

  if @whole is none and @entries.size >= crowded { @whole = Box.of(@sum_up_from(0)) }
  if edit @whole is some(whole) { whole.add(change) }

  @added += 1
  length = span_length(@added)
  var span: Box<Span>? = none
  if min(length, @entries.size + 1) >= shortest_span {
    var summary = @sum_up_from(max(@entries.size + 1 - length, 0))
    summary.add(change)
    span = Box.of(Span { length, summary })
  }

  @entries.push_back(Entry { author, last_child, change, span })
  prove @entries[@entries.size - 1].last_child == last_child
}

// The length of the span that the nth entry ends. It's the largest power of two that divides n,
// which is n's lowest set bit.
inline fn span_length(n: Size) -> Int { n & -n }

fn PageHistory.sum_up_from(self, start: Size) -> Summary {
  claim every i in start..@entries.size { result.covers(@entries[i].change) }

  var summary = Summary.new(), end = @entries.size
  while end > start {
    invariant every i in start..@entries.size { i < end or summary.covers(@entries[i].change) }

    entry = @entries[end - 1]
    if entry.span is some(span) {
      summary.add_all(span.summary)
      end -= span.length
    } else {
      summary.add(entry.change)
      end -= 1
    }
  }

  summary
}

// Forgets the changes from before this child took its snapshot.
internal fn PageHistory.forget_seen_by(edit self, oldest_child: Size) {
  claim every newest: Size {
    @has_entry(newest) == ((old self).has_entry(newest) and newest >= oldest_child)
  }

  claim every child: Size {
    every write: Write {
      child < oldest_child or @has_since(child, write) == (old self).has_since(child, write)
    }
  }

  while @entries.first() is some(oldest) and oldest.last_child < oldest_child {
    invariant every newest: Size {
      if newest >= oldest_child { @has_entry(newest) == (old self).has_entry(newest) }
    }

    spec earlier = @entries
    @entries.pop_front()
    prove every i in 1..earlier.size { identical(earlier[i], @entries[i - 1]) }
  }
}
