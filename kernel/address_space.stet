// One process's memory, with what it takes to hand out snapshots of it and merge them back.
import ./changes { Changes, changes_between, new_value }
import ./history { Collision, History, Write, the_parent }
import ./memory { BadAddress, Memory }
import ./page { Page, bytes_of, page_size }
import ./page_change { PageChange }
import ./page_table { PageTable }
import ./private_pages { Written }

// `origin` is the snapshot that the process started with. `touched` has the latest version of each
// page that it has written or merged since, up to its last meeting, with all the numbers that it
// has stored or merged there.
internal type AddressSpace {
  internal readonly memory: Memory,
  internal readonly history: History,
  origin: PageTable,
  touched: Map<Size, Written>,
}
  // So the pages that weren't touched needn't be compared.
  claim every number: Size {
    bytes_of(@memory.shared.entry(number))
      == bytes_of(if @touched.has(number) { @touched[number].page } else { @origin.entry(number) })
  }
  claim every method { identical(@origin, old @origin) }
  claim every pub method except [fork, collect, discard] { identical(@touched, old @touched) }

  // Between meetings, nothing changes what a child missed.
  claim every pub method except [fork, collect, discard] {
    identical(@history, old @history) and identical(@memory.shared, old @memory.shared)
  }

// A byte of the snapshot that the process started with.
internal spec fn AddressSpace.original_byte(self, address: Size) -> u8 {
  bytes_of(@origin.entry(address / page_size))[address % page_size]
}

// The value that a byte has now, if it isn't the one that the process started with.
internal spec fn AddressSpace.changed_byte(self, address: Size) -> u8? {
  if @memory.byte_at(address) != @original_byte(address) { @memory.byte_at(address) } else { none }
}

// Whether the process has stored to this page, or merged a change to it.
spec fn AddressSpace.has_touched(self, number: Size) -> Bool {
  @touched.has(number) or @memory.private.entry(number) is not none
}

// Whether a child missed this write, which may be one of the parent's since its last meeting.
internal spec fn AddressSpace.missed(self, child: Size, write: Write) -> Bool {
  @history.missed(child, write)
    or (write.author == the_parent
      and write.value == @memory.byte_at(write.address)
      and write.value
        != bytes_of(@memory.shared.entry(write.address / page_size))[write.address % page_size])
}

// Whether the child missed this write, and changed the same byte to another value.
internal spec fn AddressSpace.competes(self, child: Size, changes: Changes, write: Write) -> Bool {
  @missed(child, write)
    and new_value(changes, write.address) is some(value)
    and value != write.value
}

// Whether the process has a child's changes on top of the bytes that it had, and nothing else.
internal spec fn AddressSpace.has_merged(self, earlier: Memory, changes: Changes) -> Bool {
  every address: Size {
    @memory.byte_at(address) == (new_value(changes, address) else earlier.byte_at(address))
  }
}

internal fn AddressSpace.new(take memory: Memory) -> AddressSpace {
  claim result.memory.has_same_bytes(memory)
  claim result.history.last_child == 0 and result.history.uncollected.is_empty()
  claim every address: Size { result.original_byte(address) == memory.byte_at(address) }
  claim every number: Size { not result.has_touched(number) }

  origin = memory.snapshot().shared
  AddressSpace { memory, history: History.new(), origin, touched: Map() }
}

// Stores go through here, where they have to keep the type's claim. So nothing can hide one from
// the merge, as a snapshot of `memory` would.

internal inline fn AddressSpace.store_byte(edit self, address: Int, value: u8) fails BadAddress {
  @memory.store_byte(address, value)
}

internal inline fn AddressSpace.store_int(edit self, address: Int, value: Int) fails BadAddress {
  @memory.store_int(address, value)
}

internal inline fn AddressSpace.store_float(edit self, address: Int, value: F64) fails BadAddress {
  @memory.store_float(address, value)
}

internal inline fn AddressSpace.store_bytes(edit self, address: Int, bytes: [u8]) fails BadAddress {
  @memory.store_bytes(address, bytes)
}

internal inline fn AddressSpace.store_floats(edit self, address: Int, floats: [F64])
    fails BadAddress {
  @memory.store_floats(address, floats)
}

// Returns a new child's number and its snapshot.
internal fn AddressSpace.fork(edit self) -> (Size, AddressSpace) {
  claim result.0 == @history.last_child == old @history.last_child + 1
  claim @memory.has_same_bytes(old @memory) and result.1.memory.has_same_bytes(old @memory)
  claim every address: Size {
    result.1.original_byte(address) == (old @memory).byte_at(address)
  }

  // The new child has missed nothing, and the others have missed the parent's latest writes.
  claim every child: Size {
    @history.uncollected.has(child) == (child == result.0 or (old @history).uncollected.has(child))
  }

  claim every write: Write { not @missed(result.0, write) }
  claim every child in old @history.uncollected {
    every write: Write {
      @history.missed(child, write) == (old self).missed(child, write)
    }
  }

  claim every number: Size {
    not result.1.has_touched(number) and if @has_touched(number) { (old self).has_touched(number) }
  }

  claim PageChange.between.calls.size <= old @memory.private.count

  @record_own_writes()
  (@history.add_child(), AddressSpace.new(@memory.snapshot()))
}

// Compares the pages that were touched with the snapshot, and returns those that differ.
internal fn AddressSpace.into_changes(take self) -> Changes {
  claim every address: Size { new_value(result, address) == @changed_byte(address) }
  claim every number, _ in result { @has_touched(number) }
  claim PageChange.between.calls.size <= @touched.size + @memory.private.count

  AddressSpace { memory, origin, touched, .. } = take self
  var own = memory, latest = touched
  for number, written in own.take_private_pages() { touch(edit latest, number, written) }
  changes_between(origin, latest)
}

// Brings in all of a child's changes, or none of them if any collides. Returns the collisions.
internal fn AddressSpace.collect(edit self, child: Size, take changes: Changes) -> List<Collision> {
  require @history.is_uncollected(child)

  claim if result.is_empty() {
    @has_merged(old @memory, changes)
  } else {
    @memory.has_same_bytes(old @memory)
  }

  // Every rival is named, and a child that has none is merged.
  claim every write: Write {
    if (old self).competes(child, changes, write) {
      any found in result {
        found.rival == write.author and found.address <= write.address
      }
    }
  }

  claim every found in result {
    (old self).competes(child, changes, found.rival_write())
      and new_value(changes, found.address) == found.value
  }

  // The other children have now missed this one's writes, whether or not they were merged.
  claim @history.last_child == old @history.last_child and every other: Size {
    @history.uncollected.has(other) == (other != child and (old @history).uncollected.has(other))
  }

  claim every other in @history.uncollected {
    every write: Write {
      @missed(other, write) == @history.missed(other, write)
        and @history.missed(other, write)
          == ((old self).missed(other, write)
            or (write.author == child and new_value(changes, write.address) == write.value))
    }
  }

  claim every number: Size {
    if @has_touched(number) { (old self).has_touched(number) or changes.has(number) }
  }

  claim PageChange.between.calls.size <= old @memory.private.count

  @record_own_writes()
  collisions = @history.collisions(child, changes)
  if collisions.is_empty() { @merge(changes) }

  // Refused changes are recorded too, or of three children that differ, the last two would never be
  // named together.
  @history.remove_child(child)
  @history.record_all(child, changes)
  collisions
}

// Forgets a child that failed, and so has no changes to offer.
internal fn AddressSpace.discard(edit self, child: Size) {
  claim @memory.has_same_bytes(old @memory)
  claim @history.last_child == old @history.last_child and every other: Size {
    @history.uncollected.has(other) == (other != child and (old @history).uncollected.has(other))
  }

  claim every other in @history.uncollected {
    every write: Write {
      @history.missed(other, write) == (old self).missed(other, write)
    }
  }

  claim every number: Size {
    if @has_touched(number) { (old self).has_touched(number) }
  }

  claim PageChange.between.calls.size <= old @memory.private.count

  @record_own_writes()
  @history.remove_child(child)
}

fn AddressSpace.merge(edit self, changes: Changes) {
  proved require @memory.private.count == 0
  claim @has_merged(old @memory, changes) and @memory.private.count == 0
  claim identical(@history, old @history) and @memory.size == old @memory.size
  claim every number, _ in @touched { (old @touched).has(number) or changes.has(number) }

  for number, change in changes {
    invariant @memory.private.count == 0
    invariant every other, _ in @touched { (old @touched).has(other) or changes.has(other) }
    invariant every address: Size {
      @memory.byte_at(address)
        == if _rest.has(address / page_size) {
          (old @memory).byte_at(address)
        } else {
          new_value(changes, address) else (old @memory).byte_at(address)
        }
    }

    // If this page is still as the child first saw it, the child's version is the merged one. It's
    // then nearly always the very same Frozen, which `==` sees without reading it.
    if @memory.shared.get(number) == change.before {
      @put_page(number, Written { page: change.after, numbers: change.numbers })
    } else {
      var page: Page = @memory.shared.bytes(number)
      change.apply_to(edit page)
      @put_page(number, Written { page: Frozen.of(page), numbers: change.numbers })
    }
  }
}

// Every meeting begins with this, so that the parent's writes compete as a child's do.
fn AddressSpace.record_own_writes(edit self) {
  claim @memory.has_same_bytes(old @memory) and @memory.private.count == 0
  claim @history.last_child == old @history.last_child
  claim identical(@history.uncollected, old @history.uncollected)
  claim every child in @history.uncollected {
    every write: Write {
      @history.missed(child, write) == (old self).missed(child, write)
    }
  }

  claim every number, _ in @touched { (old self).has_touched(number) }
  claim PageChange.between.calls.size <= old @memory.private.count

  pages = @memory.take_private_pages()
  changes = changes_between(@memory.shared, pages)
  @history.record_all(the_parent, changes)
  for number, written in pages {
    if changes.has(number) {
      @put_page(number, written)
    } else if not written.numbers.is_empty() {
      touch(edit @touched, number, written)  // A later store may yet change one of its numbers.
    }
  }
}

fn AddressSpace.put_page(edit self, number: Size, take written: Written) {
  @memory.put_shared_page(number, written.page)
  touch(edit @touched, number, written)
}

// Keeps a page's latest bytes, and the numbers of all its versions.
fn touch(edit touched: Map<Size, Written>, number: Size, take written: Written) {
  if edit touched.get(number) is some(kept) {
    kept.page = written.page
    kept.numbers.add_all(written.numbers)
  } else {
    touched[number] = written
  }
}
