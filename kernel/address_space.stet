// One process's memory, with what it takes to hand out snapshots of it and merge them back.
import ./history { Changes, Collision, History, the_parent }
import ./memory { Memory }
import ./page { Page }
import ./page_change { PageChange }
import ./page_table { PageTable }

// `origin` is the snapshot that the process started with. `touched` has the latest version of each
// page that it has written or merged since, up to its last meeting.
internal type AddressSpace {
  internal memory: Memory,
  internal readonly history: History,
  origin: PageTable,
  touched: Map<Size, Frozen<Page>>,
}

internal fn AddressSpace.new(take memory: Memory) -> AddressSpace {
  origin = memory.snapshot().shared
  AddressSpace { memory, history: History.new(), origin, touched: Map() }
}

// Returns a new child's number and its snapshot.
internal fn AddressSpace.fork(edit self) -> (Size, AddressSpace) {
  @record_own_writes()
  (@history.add_child(), AddressSpace.new(@memory.snapshot()))
}

// Compares the pages that were touched with the snapshot, and returns those that differ.
internal fn AddressSpace.into_changes(take self) -> Changes {
  for number, page in take @memory.take_private_pages() { @touched[number] = page }

  var changes = Changes()
  for number, page in @touched {
    if PageChange.between(@origin.get(number), page) is some(change) { changes[number] = change }
  }

  changes
}

// Brings in all of a child's changes, or none of them if any collides. Returns the collisions.
internal fn AddressSpace.collect(edit self, child: Size, take changes: Changes) -> List<Collision> {
  require @history.is_uncollected(child)

  @record_own_writes()
  collisions = @merge(child, changes)

  // Refused changes are recorded too, or of three children that differ, the last two would never be
  // named together.
  @history.remove_child(child)
  for number, change in take changes { @history.record(child, number, change) }
  collisions
}

// Forgets a child that failed, and so has no changes to offer.
internal fn AddressSpace.discard(edit self, child: Size) { @history.remove_child(child) }

fn AddressSpace.merge(edit self, child: Size, changes: Changes) -> List<Collision> {
  claim (old @history).are_the_collisions(child, changes, result)
  claim if not result.is_empty() { identical(self, old self) }

  collisions = @history.collisions(child, changes)
  if not collisions.is_empty() { return collisions }

  for number, change in changes {
    if @history.has_changed_since(child, number) {
      var page: Page = @memory.shared.bytes(number)
      change.apply_to(edit page)
      @put_page(number, Frozen.of(page))
    } else {
      // This page is still as the child first saw it, so the child's version is the merged one.
      @put_page(number, change.after)
    }
  }

  collisions
}

// Every meeting begins with this, so that the parent's writes compete as a child's do.
fn AddressSpace.record_own_writes(edit self) {
  for number, page in take @memory.take_private_pages() {
    change = PageChange.between(@memory.shared.get(number), page) else continue
    @history.record(the_parent, number, change)
    @put_page(number, page)
  }
}

fn AddressSpace.put_page(edit self, number: Size, take page: Frozen<Page>) {
  @memory.put_shared_page(number, page)
  @touched[number] = page
}
