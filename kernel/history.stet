// A parent's record of who changed which pages while it had children to collect.
//
// Comparing a child's bytes with the parent's present ones wouldn't be enough. That can't say whose
// value is there, and it misses a sibling's that has since been overwritten or was itself refused.
import ./page { page_size }
import ./page_change { PageChange, Summary }

// The pages that a process changed, by their numbers.
internal type Changes = Map<Size, PageChange>

// An author is a child's number, which counts from 1, or else this.
internal const the_parent = 0

// The children numbered up to `last_child` had their snapshots by then, so they didn't see this.
type Entry { author: Size, last_child: Size, change: PageChange, run: Box<Run>? }

// Sums up the `length` entries that end with the one that holds it, so that a child which clashes
// with none of them can pass them all at once. Otherwise each of n children that raise the same
// flag would be compared with all the others. Some of those entries may have been forgotten, so a
// run can rule a collision out but can't confirm one.
type Run { length: Size where it >= 1, summary: Summary }

// Every 16th entry ends a run of 16, every 32nd a run of 32, and so on. So few runs cover any
// stretch of entries, wherever it starts, and one entry that differs spoils few of them.
const shortest_run = 16

// The entries are in the order in which they were recorded. `added` counts forgotten ones too.
type PageHistory { entries: Deque<Entry> = Deque(), added: Size = 0 }
  claim every i in 0..@entries.size {
    every j in 0..i { @entries[j].last_child <= @entries[i].last_child }
  }
  claim every i in 0..@entries.size {
    if @entries[i].run is some(run) {
      every j in 0..=i {
        j <= i - run.length or run.summary.covers(@entries[j].change)
      }
    }
  }

// No child with a number below `oldest_child` is uncollected.
internal type History {
  last_child: Size = 0,
  oldest_child: Size = 1,
  uncollected: Set<Size> = Set(),
  pages: Map<Size, PageHistory> = Map(),
}
  claim every _, past in @pages {
    every i in 0..past.entries.size { past.entries[i].last_child <= @last_child }
  }

// A byte that a child changed to `value`, and that the author `rival` changed to another.
internal data Collision { rival: Size, address: Size, value: u8, rival_value: u8 }

internal fn History.new() -> History { History {} }

// Notes that a child has taken its snapshot, and returns its number.
internal fn History.add_child(edit self) -> Size {
  @last_child += 1
  @uncollected.add(@last_child)
  @last_child
}

internal fn History.is_uncollected(self, child: Int) -> Bool {
  Size.of(child) is some(number) and @uncollected.has(number)
}

internal fn History.oldest_uncollected(self) -> Size? {
  if @uncollected.is_empty() { none } else { @oldest_child }
}

internal fn History.remove_child(edit self, child: Size) {
  _ = @uncollected.swap_remove(child)
  while @oldest_child <= @last_child and not @uncollected.has(@oldest_child) { @oldest_child += 1 }
  if @uncollected.is_empty() { @pages = Map() }
}

// Keeps a change for the children that are still uncollected, and forgets the ones to that page
// which all of those have seen.
internal fn History.record(edit self, author: Size, page: Size, take change: PageChange) {
  if @uncollected.is_empty() { return }

  edit past = @pages.get_or_insert_by(page, () => PageHistory {})
  past.forget_before(@oldest_child)
  past.add(author, @last_child, change)
}

fn PageHistory.forget_before(edit self, oldest_child: Size) {
  spec var forgotten = 0
  while @entries.first() is some(oldest) and oldest.last_child < oldest_child {
    invariant forgotten >= 0 and @entries.size + forgotten == (old self).entries.size
    invariant every i in 0..@entries.size {
      identical(@entries[i], (old self).entries[i + forgotten])
    }

    @entries.pop_front()
    spec forgotten += 1
  }
}

fn PageHistory.add(edit self, author: Size, last_child: Size, take change: PageChange) {
  proved require every i in 0..@entries.size { @entries[i].last_child <= last_child }

  @added += 1
  length = @added & -@added
  var run: Box<Run>? = none
  if min(length, @entries.size + 1) >= shortest_run {
    var summary = @sum_up_from(max(@entries.size + 1 - length, 0))
    summary.add(change)
    run = Box.of(Run { length, summary })
  }

  @entries.push_back(Entry { author, last_child, change, run })
}

fn PageHistory.sum_up_from(self, start: Size) -> Summary {
  claim every i in start..@entries.size { result.covers(@entries[i].change) }

  var summary = Summary.new(), end = @entries.size
  while end > start {
    invariant end <= @entries.size
    invariant every i in start..@entries.size { i < end or summary.covers(@entries[i].change) }

    entry = @entries[end - 1]
    if entry.run is some(run) {
      summary.add_all(run.summary)
      end -= run.length
    } else {
      summary.add(entry.change)
      end -= 1
    }
  }

  summary
}

// Whether anyone has changed this page since the child took its snapshot.
internal fn History.has_changed_since(self, child: Size, page: Size) -> Bool {
  @pages.get(page) is some(past)
    and past.entries.last() is some(newest)
    and newest.last_child >= child
}

// Returns one collision for each author that the child competes with, in the order of their
// numbers. It's at the lowest such address, and has the last value of the rival's that differs.
internal fn History.collisions(self, child: Size, changes: Changes) -> List<Collision> {
  claim every rival: Size {
    if @competes(child, changes, rival) { result.any(collision => collision.rival == rival) }
  }

  var lowest = Map<Size, Collision>()
  for page, change in changes {
    invariant every done, earlier in changes {
      if not _rest.has(done) and @pages.get(done) is some(past) {
        past.rivals_are_in(lowest, child, earlier)
      }
    }

    if @pages.get(page) is some(past) { past.add_collisions(child, page, change, edit lowest) }
  }

  lowest.values().sorted_by(collision => collision.rival)
}

fn PageHistory.add_collisions(
  self,
  child: Size,
  page: Size,
  change: PageChange,
  edit lowest: Map<Size, Collision>,
) {
  proved require is_by_rival(lowest)
  claim is_by_rival(lowest) and @rivals_are_in(lowest, child, change)
  claim every rival, _ in old lowest { lowest.has(rival) }

  var end = @entries.size
  while end > 0 and @entries[end - 1].last_child >= child {
    invariant is_by_rival(lowest) and every rival, _ in old lowest { lowest.has(rival) }
    invariant end <= @entries.size and every i in 0..@entries.size {
      if i >= end and @entries[i].competes_with(child, change) { lowest.has(@entries[i].author) }
    }

    entry = @entries[end - 1]
    if entry.run is some(run) and not run.summary.clashes_with(change) {
      end -= run.length
      continue
    }

    end -= 1
    found = entry.collision(page, change) else continue
    edit kept = lowest.get_or_insert(found.rival, found)
    if found.address < kept.address { kept = found }
  }
}

fn Entry.collision(self, page: Size, change: PageChange) -> Collision? {
  claim if result is some(found) {
    found.rival == @author
  } else {
    every at in 0..page_size { not change.clashes_at(@change, at) }
  }

  offset = try change.first_clash(@change)
  Collision {
    rival: @author,
    address: page * page_size + offset,
    value: change.after[offset],
    rival_value: @change.after[offset],
  }
}

// Whether the child didn't see this entry, and changed one of its bytes to another value.
spec fn Entry.competes_with(self, child: Size, change: PageChange) -> Bool {
  @last_child >= child and any at in 0..page_size { change.clashes_at(@change, at) }
}

// Whether the history has an entry of this rival's that one of the child's changes competes with.
internal spec fn History.competes(self, child: Size, changes: Changes, rival: Size) -> Bool {
  any page, change in changes {
    @pages.get(page) is some(past) and any i in 0..past.entries.size {
      past.entries[i].author == rival and past.entries[i].competes_with(child, change)
    }
  }
}

spec fn PageHistory.rivals_are_in(
  self,
  found: Map<Size, Collision>,
  child: Size,
  change: PageChange,
) -> Bool {
  every i in 0..@entries.size {
    if @entries[i].competes_with(child, change) { found.has(@entries[i].author) }
  }
}

spec fn is_by_rival(found: Map<Size, Collision>) -> Bool {
  every rival, collision in found { collision.rival == rival }
}
