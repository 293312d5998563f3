// A parent's record of who changed which pages while it had children to collect.
//
// Comparing a child's bytes with the parent's present ones wouldn't be enough. That can't say whose
// value is there, and it misses a sibling's that has since been overwritten or was itself refused.
import ./page { page_size }
import ./page_change { PageChange, Summary }

// The pages that a process changed, by their numbers.
internal type Changes = Map<Size, PageChange>

// An author is a child's number, which counts from 1, or else this.
internal const the_parent = 0

// The children numbered up to `last_child` had their snapshots by then, so they didn't see this.
type Entry { author: Size, last_child: Size, change: PageChange }

// A page with this many entries gets a summary. Without one, each of n children that raise the same
// flag would be compared with all the others.
const crowded = 4

// The entries are in the order in which they were recorded. The summary covers them all, and may
// cover forgotten ones too, so it can rule a collision out but can't confirm one.
type PageHistory { entries: Deque<Entry> = Deque(), summary: Box<Summary>? = none }

// No child with a number below `oldest_child` is uncollected.
internal type History {
  last_child: Size = 0,
  oldest_child: Size = 1,
  uncollected: Set<Size> = Set(),
  pages: Map<Size, PageHistory> = Map(),
}

// A byte that a child changed to `value`, and that the author `rival` changed to another.
internal data Collision { rival: Size, address: Size, value: u8, rival_value: u8 }

internal fn History.new() -> History { History {} }

// Notes that a child has taken its snapshot, and returns its number.
internal fn History.add_child(edit self) -> Size {
  @last_child += 1
  @uncollected.add(@last_child)
  @last_child
}

internal fn History.is_uncollected(self, child: Int) -> Bool {
  Size.of(child) is some(number) and @uncollected.has(number)
}

internal fn History.oldest_uncollected(self) -> Size? {
  if @uncollected.is_empty() { none } else { @oldest_child }
}

internal fn History.remove_child(edit self, child: Size) {
  _ = @uncollected.swap_remove(child)
  while @oldest_child <= @last_child and not @uncollected.has(@oldest_child) { @oldest_child += 1 }
  if @uncollected.is_empty() { @pages = Map() }
}

// Keeps a change for the children that are still uncollected, and forgets the ones to that page
// which all of those have seen.
internal fn History.record(edit self, author: Size, page: Size, take change: PageChange) {
  if @uncollected.is_empty() { return }

  edit past = @pages.get_or_insert_by(page, () => PageHistory {})
  while past.entries.first() is some(oldest) and oldest.last_child < @oldest_child {
    past.entries.pop_front()
  }

  past.add(Entry { author, last_child: @last_child, change })
}

fn PageHistory.add(edit self, take entry: Entry) {
  if @summary is none and @entries.size + 1 >= crowded {
    var summary = Box.of(Summary.new())
    for earlier in @entries { summary.add(earlier.change) }
    @summary = summary
  }

  if edit @summary is some(summary) { summary.add(entry.change) }
  @entries.push_back(entry)
}

// Whether anyone has changed this page since the child took its snapshot.
internal fn History.has_changed_since(self, child: Size, page: Size) -> Bool {
  @pages.get(page) is some(past)
    and past.entries.last() is some(newest)
    and newest.last_child >= child
}

// Returns one collision for each author that the child competes with, in the order of their
// numbers. It's at the lowest such address, and has the last value of the rival's that differs.
internal fn History.collisions(self, child: Size, changes: Changes) -> List<Collision> {
  var lowest = Map<Size, Collision>()
  for page, change in changes {
    past = @pages.get(page) else continue
    if past.summary is some(summary) and not summary.clashes_with(change) { continue }

    for at in reverse 0..past.entries.size {
      entry = past.entries[at]
      if entry.last_child < child { break }

      found = entry.collision(page, change) else continue
      edit kept = lowest.get_or_insert(found.rival, found)
      if found.address < kept.address { kept = found }
    }
  }

  lowest.values().sorted_by(collision => collision.rival)
}

fn Entry.collision(self, page: Size, change: PageChange) -> Collision? {
  offset = try change.first_clash(@change)
  Collision {
    rival: @author,
    address: page * page_size + offset,
    value: change.after[offset],
    rival_value: @change.after[offset],
  }
}
