// Searches a parent's history for the changes that a child's own collide with.
import ./changes { Changes, new_value }
import ./history { History }
import ./page { page_size }
import ./page_change { PageChange }
import ./page_history { Entry, PageHistory, Write }

// A byte that a child changed to `value`, and that the author `rival` changed to another.
internal data Collision { rival: Size, address: Size, value: u8, rival_value: u8 }

internal spec fn Collision.rival_write(self) -> Write {
  Write { author: @rival, address: @address, value: @rival_value }
}

// Whether the child missed this write, and changed the same byte to another value.
spec fn competes(history: History, child: Size, changes: Changes, write: Write) -> Bool {
  history.missed(child, write)
    and new_value(changes, write.address) is some(value)
    and value != write.value
}

// Returns one collision for each author that the child competes with, in the order of their
// numbers. It's at the lowest such address, and has the last value of the rival's that differs.
internal fn find_collisions(history: History, child: Size, changes: Changes) -> List<Collision> {
  claim are_the_collisions(history, child, changes, result)

  var lowest = Map<Size, Collision>()
  for page_index, change in changes {
    invariant is_by_rival(lowest)
    invariant every _, found in lowest { is_real(history, child, changes, found) }
    invariant every write: Write {
      if not _rest.has(write.address / page_size) and competes(history, child, changes, write) {
        is_named(lowest, write)
      }
    }

    if history.pages.get(page_index) is some(past) {
      add_collisions(past, child, page_index, change, edit lowest)
    }
  }

  lowest.values().sorted_by(collision => collision.rival)
}

// Whether the list leaves out no rival, and has nothing that didn't happen.
spec fn are_the_collisions(
  history: History,
  child: Size,
  changes: Changes,
  collisions: [Collision],
) -> Bool {
  (every found in collisions { is_real(history, child, changes, found) }) and every write: Write {
    if competes(history, child, changes, write) {
      any found in collisions {
        found.rival == write.author and found.address <= write.address
      }
    }
  }
}

spec fn is_real(history: History, child: Size, changes: Changes, found: Collision) -> Bool {
  competes(history, child, changes, found.rival_write())
    and new_value(changes, found.address) == found.value
}

// Goes back through the entries that the child missed, and keeps each rival's lowest collision.
fn add_collisions(
  past: PageHistory,
  child: Size,
  page_index: Size,
  change: PageChange,
  edit lowest: Map<Size, Collision>,
) {
  proved require is_by_rival(lowest)
  claim is_by_rival(lowest)
    and only_adds_real_ones(past, child, page_index, change, old lowest, lowest)
  claim every write: Write {
    if past.has_since(child, write) and differs(page_index, change, write) {
      is_named(lowest, write)
    }
  }

  if past.whole is some(whole) and not whole.clashes_with(change) { return }

  var end = past.entries.size
  while end > 0 and past.entries[end - 1].last_child >= child {
    invariant is_by_rival(lowest)
      and only_adds_real_ones(past, child, page_index, change, old lowest, lowest)
    invariant every i in 0..past.entries.size {
      every write: Write {
        if i >= end and past.entries[i].has(write) and differs(page_index, change, write) {
          is_named(lowest, write)
        }
      }
    }

    entry = past.entries[end - 1]
    if entry.span is some(span) and not span.summary.clashes_with(change) {
      end -= span.length
      continue
    }

    end -= 1
    found = collision_with(entry, page_index, change) else continue
    edit kept = lowest.get_or_insert(found.rival, found)
    if found.address < kept.address { kept = found }
  }
}

fn collision_with(entry: Entry, page_index: Size, change: PageChange) -> Collision? {
  claim if result is some(found) {
    entry.has(found.rival_write()) and is_own(page_index, change, found)
  }

  claim every write: Write {
    if entry.has(write) and differs(page_index, change, write) {
      result is some(found) and found.address <= write.address
    }
  }

  offset = try change.first_clash(entry.change)
  Collision {
    rival: entry.author,
    address: page_index * page_size + offset,
    value: change.after[offset],
    rival_value: entry.change.after[offset],
  }
}

// Whether this change to a page gives the write's byte another value.
spec fn differs(page_index: Size, change: PageChange, write: Write) -> Bool {
  write.address / page_size == page_index
    and change.new_value(write.address % page_size) is some(value)
    and value != write.value
}

// Whether the child's side of the collision is this change.
spec fn is_own(page_index: Size, change: PageChange, found: Collision) -> Bool {
  differs(page_index, change, found.rival_write())
    and change.new_value(found.address % page_size) == found.value
}

spec fn only_adds_real_ones(
  past: PageHistory,
  child: Size,
  page_index: Size,
  change: PageChange,
  earlier: Map<Size, Collision>,
  lowest: Map<Size, Collision>,
) -> Bool {
  (every rival, was in earlier {
    lowest.get(rival) is some(now) and now.address <= was.address
  })
    and every rival, found in lowest {
      earlier.get(rival) == found
        or (past.has_since(child, found.rival_write()) and is_own(page_index, change, found))
    }
}

spec fn is_named(lowest: Map<Size, Collision>, write: Write) -> Bool {
  lowest.get(write.author) is some(found) and found.address <= write.address
}

spec fn is_by_rival(found: Map<Size, Collision>) -> Bool {
  every rival, collision in found { collision.rival == rival }
}
