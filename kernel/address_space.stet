// One process's memory, with what it takes to hand out snapshots of it and merge them back.
import ./changes { Changes, changes_between, changes_number, is_rewritten, new_value }
import ./collisions { Collision, find_collisions }
import ./history { History, the_parent }
import ./memory { BadAddress, Memory }
import ./numbers { Start }
import ./page { Page, bytes_of, page_size, word_size }
import ./page_change { PageChange }
import ./page_history { Write }
import ./page_table { PageTable }
import ./private_pages { Written }

// `origin` is the snapshot that the process started with. `touched` has the latest version of each
// page that it has written or merged since, up to its last meeting, with all the numbers that it
// has stored or merged there.
internal type AddressSpace {
  internal readonly memory: Memory,
  internal readonly history: History,
  origin: PageTable,
  touched: Map<Size, Written>,
}
  // So the pages that weren't touched needn't be compared.
  claim every page_index: Size {
    bytes_of(@memory.shared.entry(page_index)) == bytes_of(
      if @touched.has(page_index) { @touched[page_index].page } else { @origin.entry(page_index) }
    )
  }
  claim every method { identical(@origin, old @origin) }
  claim every pub method except [fork, collect, discard] { identical(@touched, old @touched) }

  // A number is never forgotten.
  claim every method {
    every page_index: Size {
      every start: Start {
        if (old self).has_number(page_index, start) { @has_number(page_index, start) }
      }
    }
  }

  // Between meetings, nothing changes what a child missed.
  claim every pub method except [fork, collect, discard] {
    identical(@history, old @history) and identical(@memory.shared, old @memory.shared)
  }

// A byte of the snapshot that the process started with.
internal spec fn AddressSpace.original_byte(self, address: Size) -> u8 {
  bytes_of(@origin.entry(address / page_size))[address % page_size]
}

// Whether the process has stored or merged a number that starts here in this page.
internal spec fn AddressSpace.has_number(self, page_index: Size, start: Start) -> Bool {
  @memory.has_number(page_index, start) or has_number_in(@touched, page_index, start)
}

spec fn has_number_in(pages: Map<Size, Written>, page_index: Size, start: Start) -> Bool {
  pages.get(page_index) is some(written) and written.numbers.has(start)
}

// Whether it has the number at this address in each page that it lies on.
internal spec fn AddressSpace.has_whole_number(self, address: Int) -> Bool {
  every page_index: Size {
    every start: Start {
      if page_index * page_size + start == address { @has_number(page_index, start) }
    }
  }
}

// Whether it has the number at this address, and that isn't what the process started with.
internal spec fn AddressSpace.changed_whole_number(self, address: Size) -> Bool {
  @has_whole_number(address) and any at: Size {
    address <= at < address + word_size and @memory.byte_at(at) != @original_byte(at)
  }
}

// Whether it has that number, and some byte of it isn't the one that the process started with.
internal spec fn AddressSpace.changed_number(self, page_index: Size, start: Start) -> Bool {
  @has_number(page_index, start)
    and @memory.number_differs_from(@origin, page_index * page_size + start)
}

// The value that a byte has now, if it isn't the one that the process started with, or is part of a
// number that isn't.
internal spec fn AddressSpace.changed_byte(self, address: Size) -> u8? {
  at = address % page_size
  is_changed = @memory.byte_at(address) != @original_byte(address)
    or any start in at - word_size + 1..=at { @changed_number(address / page_size, start) }
  if is_changed { @memory.byte_at(address) } else { none }
}

// The same, of what the process has stored since its last meeting.
spec fn AddressSpace.lately_changed_byte(self, address: Size) -> u8? {
  page_index = address / page_size
  at = address % page_size
  is_changed = @memory.differs_from(@memory.shared, address)
    or any start in at - word_size + 1..=at {
      @memory.has_number(page_index, start)
        and @memory.number_differs_from(@memory.shared, page_index * page_size + start)
    }

  if is_changed { @memory.byte_at(address) } else { none }
}

// Whether the process has just the numbers that it had.
internal spec fn AddressSpace.has_same_numbers(self, earlier: AddressSpace) -> Bool {
  every page_index: Size {
    every start: Start {
      @has_number(page_index, start) == earlier.has_number(page_index, start)
    }
  }
}

// Whether it has those, and the ones that a child changed.
internal spec fn AddressSpace.has_merged_numbers(
  self,
  earlier: AddressSpace,
  changes: Changes,
) -> Bool {
  every page_index: Size {
    every start: Start {
      @has_number(page_index, start)
        == (earlier.has_number(page_index, start) or changes_number(changes, page_index, start))
    }
  }
}

// Whether the process has stored to this page, or merged a change to it.
spec fn AddressSpace.has_touched(self, page_index: Size) -> Bool {
  @touched.has(page_index) or @memory.private.entry(page_index) is not none
}

// Whether a child missed this write, which may be one of the parent's since its last meeting.
internal spec fn AddressSpace.missed(self, child: Size, write: Write) -> Bool {
  @history.missed(child, write)
    or (write.author == the_parent and @lately_changed_byte(write.address) == write.value)
}

// Whether the child missed this write, and changed the same byte to another value.
internal spec fn AddressSpace.competes(self, child: Size, changes: Changes, write: Write) -> Bool {
  @missed(child, write)
    and new_value(changes, write.address) is some(value)
    and value != write.value
}

// Whether the process has a child's changes on top of the bytes that it had, and nothing else.
internal spec fn AddressSpace.has_merged(self, earlier: Memory, changes: Changes) -> Bool {
  every address: Size {
    @memory.byte_at(address) == (new_value(changes, address) else earlier.byte_at(address))
  }
}

internal fn AddressSpace.new(take memory: Memory) -> AddressSpace {
  claim result.memory.has_same_bytes(memory)
  claim result.history.children.last == 0 and result.history.children.uncollected.is_empty()
  claim every address: Size { result.original_byte(address) == memory.byte_at(address) }
  claim every page_index: Size { not result.has_touched(page_index) }

  origin = memory.snapshot().shared
  AddressSpace { memory, history: History.new(), origin, touched: Map() }
}

// Stores go through here, where they have to keep the type's claim. So nothing can hide one from
// the merge, as a snapshot of `memory` would.

internal inline fn AddressSpace.store_byte(edit self, address: Int, value: u8) fails BadAddress {
  @memory.store_byte(address, value)
}

internal inline fn AddressSpace.store_int(edit self, address: Int, value: Int) fails BadAddress {
  claim if succeeds { @has_whole_number(address) }

  @memory.store_int(address, value)
}

internal inline fn AddressSpace.store_float(edit self, address: Int, value: F64) fails BadAddress {
  claim if succeeds { @has_whole_number(address) }

  @memory.store_float(address, value)
}

internal inline fn AddressSpace.store_bytes(edit self, address: Int, bytes: [u8]) fails BadAddress {
  @memory.store_bytes(address, bytes)
}

internal inline fn AddressSpace.store_floats(edit self, address: Int, floats: [F64])
    fails BadAddress {
  claim if succeeds {
    every i in 0..floats.size { @has_whole_number(address + i * word_size) }
  }

  @memory.store_floats(address, floats)
}

// Returns a new child's number and its snapshot.
internal fn AddressSpace.fork(edit self) -> (Size, AddressSpace) {
  claim result.0 == @history.children.last == old @history.children.last + 1
  claim @memory.has_same_bytes(old @memory) and result.1.memory.has_same_bytes(old @memory)
  claim every address: Size {
    result.1.original_byte(address) == (old @memory).byte_at(address)
  }

  claim @has_same_numbers(old self)

  // The new child has missed nothing, and the others have missed the parent's latest writes.
  claim every child: Size {
    @history.children.uncollected.has(child)
      == (child == result.0 or (old @history).children.uncollected.has(child))
  }

  claim every write: Write { not @missed(result.0, write) }
  claim every child in old @history.children.uncollected {
    every write: Write {
      @history.missed(child, write) == (old self).missed(child, write)
    }
  }

  claim every page_index: Size {
    not result.1.has_touched(page_index)
      and if @has_touched(page_index) { (old self).has_touched(page_index) }
  }

  claim PageChange.between.calls.size <= old @memory.private.count

  @record_own_writes()
  (@history.add_child(), AddressSpace.new(@memory.snapshot()))
}

// Compares the pages that were touched with the snapshot, and returns those that differ.
internal fn AddressSpace.into_changes(take self) -> Changes {
  claim every address: Size { new_value(result, address) == @changed_byte(address) }
  claim every page_index: Size {
    every start: Start {
      changes_number(result, page_index, start) == @changed_number(page_index, start)
    }
  }

  claim every page_index, _ in result { @has_touched(page_index) }
  claim PageChange.between.calls.size <= @touched.size + @memory.private.count

  spec whole = self
  AddressSpace { memory, origin, touched, .. } = take self
  var own = memory, latest = touched
  pages = own.take_private_pages()
  for page_index, written in pages {
    invariant latest.size + _rest.size() <= whole.touched.size + whole.memory.private.count
    invariant every other: Size {
      if pages.has(other) and not _rest.has(other) {
        latest.get(other) is some(kept)
          and kept.page.value == whole.memory.contents(other)
          and every start: Start {
            has_number_in(latest, other, start) == whole.has_number(other, start)
          }
      } else {
        identical(latest.get(other), whole.touched.get(other))
      }
    }

    touch(edit latest, page_index, written)
  }

  changes = changes_between(origin, latest)
  prove every page_index: Size {
    whole.memory.contents(page_index)
      == if latest.get(page_index) is some(kept) {
        kept.page.value
      } else {
        bytes_of(origin.entry(page_index))
      }
  }

  prove every address: Int {
    is_rewritten(origin, latest, address) == whole.memory.differs_from(origin, address)
  }

  prove every page_index: Size {
    every start: Start {
      changes_number(changes, page_index, start) == whole.changed_number(page_index, start)
    }
  }

  changes
}

// Brings in all of a child's changes, or none of them if any collides. Returns the collisions.
internal fn AddressSpace.collect(edit self, child: Size, take changes: Changes) -> List<Collision> {
  require @history.children.is_uncollected(child)

  claim if result.is_empty() {
    @has_merged(old @memory, changes) and @has_merged_numbers(old self, changes)
  } else {
    @memory.has_same_bytes(old @memory) and @has_same_numbers(old self)
  }

  // Every rival is named, and a child that has none is merged.
  claim every write: Write {
    if (old self).competes(child, changes, write) {
      any found in result {
        found.rival == write.author and found.address <= write.address
      }
    }
  }

  claim every found in result {
    (old self).competes(child, changes, found.rival_write())
      and new_value(changes, found.address) == found.value
  }

  // The other children have now missed this one's writes, whether or not they were merged.
  claim @history.children.last == old @history.children.last and every other: Size {
    @history.children.uncollected.has(other)
      == (other != child and (old @history).children.uncollected.has(other))
  }

  claim every other in @history.children.uncollected {
    every write: Write {
      @missed(other, write) == @history.missed(other, write)
        and @history.missed(other, write)
          == ((old self).missed(other, write)
            or (write.author == child and new_value(changes, write.address) == write.value))
    }
  }

  claim every page_index: Size {
    if @has_touched(page_index) {
      (old self).has_touched(page_index) or changes.has(page_index)
    }
  }

  claim PageChange.between.calls.size <= old @memory.private.count

  @record_own_writes()
  collisions = find_collisions(@history, child, changes)
  if collisions.is_empty() { @merge(changes) }

  // Refused changes are recorded too, or of three children that differ, the last two would never be
  // named together.
  @history.remove_child(child)
  @history.record_all(child, changes)
  collisions
}

// Forgets a child that failed, and so has no changes to offer.
internal fn AddressSpace.discard(edit self, child: Size) {
  claim @memory.has_same_bytes(old @memory) and @has_same_numbers(old self)
  claim @history.children.last == old @history.children.last and every other: Size {
    @history.children.uncollected.has(other)
      == (other != child and (old @history).children.uncollected.has(other))
  }

  claim every other in @history.children.uncollected {
    every write: Write {
      @history.missed(other, write) == (old self).missed(other, write)
    }
  }

  claim every page_index: Size {
    if @has_touched(page_index) { (old self).has_touched(page_index) }
  }

  claim PageChange.between.calls.size <= old @memory.private.count

  @record_own_writes()
  @history.remove_child(child)
}

fn AddressSpace.merge(edit self, changes: Changes) {
  proved require @memory.private.count == 0
  claim @has_merged(old @memory, changes) and @memory.private.count == 0
  claim @has_merged_numbers(old self, changes)
  claim identical(@history, old @history) and @memory.size == old @memory.size
  claim every page_index, _ in @touched {
    (old @touched).has(page_index) or changes.has(page_index)
  }

  for page_index, change in changes {
    invariant @memory.private.count == 0
    invariant every other, _ in @touched { (old @touched).has(other) or changes.has(other) }
    invariant every other: Size {
      every start: Start {
        has_number_in(@touched, other, start)
          == (has_number_in(old @touched, other, start)
            or (not _rest.has(other) and changes_number(changes, other, start)))
      }
    }

    invariant every address: Size {
      @memory.byte_at(address)
        == if _rest.has(address / page_size) {
          (old @memory).byte_at(address)
        } else {
          new_value(changes, address) else (old @memory).byte_at(address)
        }
    }

    // If this page is still as the child first saw it, the child's version is the merged one. It's
    // then nearly always the very same Frozen, which `==` sees without reading it.
    if @memory.shared.get(page_index) == change.before {
      @put_page(page_index, Written { page: change.after, numbers: change.numbers })
    } else {
      var merged: Page = @memory.shared.bytes(page_index)
      change.apply_to(edit merged)
      @put_page(page_index, Written { page: Frozen.of(merged), numbers: change.numbers })
    }
  }
}

// Every meeting begins with this, so that the parent's writes compete as a child's do.
fn AddressSpace.record_own_writes(edit self) {
  claim @memory.has_same_bytes(old @memory) and @memory.private.count == 0
  claim @has_same_numbers(old self)
  claim @history.children.last == old @history.children.last
  claim identical(@history.children.uncollected, old @history.children.uncollected)
  claim every child in @history.children.uncollected {
    every write: Write {
      @history.missed(child, write) == (old self).missed(child, write)
    }
  }

  claim every page_index, _ in @touched { (old self).has_touched(page_index) }
  claim PageChange.between.calls.size <= old @memory.private.count

  pages = @memory.take_private_pages()
  changes = changes_between(@memory.shared, pages)
  prove every address: Int {
    is_rewritten(@memory.shared, pages, address)
      == (old @memory).differs_from((old @memory).shared, address)
  }

  prove every page_index: Size {
    every start: Start {
      changes_number(changes, page_index, start)
        == ((old @memory).has_number(page_index, start)
          and (old @memory).number_differs_from(
            (old @memory).shared,
            page_index * page_size + start,
          ))
    }
  }

  prove every address: Size {
    new_value(changes, address) == (old self).lately_changed_byte(address)
  }

  @history.record_all(the_parent, changes)
  for page_index, written in pages {
    invariant @memory.private.count == 0
    invariant every other, _ in @touched { (old self).has_touched(other) }
    invariant every other: Size {
      bytes_of(@memory.shared.entry(other))
        == if _rest.has(other) {
          bytes_of((old @memory).shared.entry(other))
        } else {
          (old @memory).contents(other)
        }
    }

    invariant every other: Size {
      every start: Start {
        has_number_in(@touched, other, start)
          == (has_number_in(old @touched, other, start)
            or (not _rest.has(other) and has_number_in(pages, other, start)))
      }
    }

    if changes.has(page_index) {
      @put_page(page_index, written)
    } else if not written.numbers.is_empty() {
      touch(edit @touched, page_index, written)  // A later store may yet change one of its numbers.
    }
  }
}

fn AddressSpace.put_page(edit self, page_index: Size, take written: Written) {
  @memory.put_shared_page(page_index, written.page)
  touch(edit @touched, page_index, written)
}

// Keeps a page's latest bytes, and the numbers of all its versions.
fn touch(edit touched: Map<Size, Written>, page_index: Size, take written: Written) {
  claim touched.size <= old touched.size + 1
  claim every other: Size {
    other == page_index or identical(touched.get(other), (old touched).get(other))
  }

  claim touched.get(page_index) is some(kept) and identical(kept.page, (old written).page)
  claim every start: Start {
    has_number_in(touched, page_index, start)
      == (has_number_in(old touched, page_index, start) or (old written).numbers.has(start))
  }

  if edit touched.get(page_index) is some(kept) {
    kept.page = written.page
    kept.numbers.add_all(written.numbers)
  } else {
    touched[page_index] = written
  }
}
