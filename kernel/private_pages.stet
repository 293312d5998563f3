// The pages that a memory has written since its last snapshot. Nothing else refers to them, so a
// write needs no reference count.
//
// Every load and store looks here, which is why this is a hash table of its own. A store through
// std's Map took three times as long.
import ./page { Page }

const first_capacity = 8
const golden_ratio: u64 = 0x9e37_79b9_7f4a_7c15

type Slot { number: Size = 0, page: Box<Page>? = none }

// The number of slots is a power of two, and at most half of them are in use.
internal type PrivatePages { slots: List<Slot>, internal readonly count: Size }

internal fn PrivatePages.new() -> PrivatePages {
  PrivatePages { slots: List.filled(first_capacity, Slot {}), count: 0 }
}

// Returns the slot that has this page, or else the empty one where it belongs.
inline fn PrivatePages.slot_of(self, number: Size) -> Size {
  mask = @slots.size - 1
  var at = Int((u64(number) *% golden_ratio) >> 32) & mask
  while @slots[at].page is not none and @slots[at].number != number { at = (at + 1) & mask }
  at
}

internal inline fn PrivatePages.get(self, number: Size) -> edit Page? {
  if @count == 0 { return none }
  edit page = try @slots[@slot_of(number)].page
  page.value
}

internal fn PrivatePages.numbers(self) -> List<Size> {
  @slots.filter_map(slot => if slot.page is none { none } else { slot.number })
}

internal fn PrivatePages.add(edit self, number: Size, take page: Box<Page>) {
  if 2 * (@count + 1) > @slots.size { @grow() }
  edit slot = @slots[@slot_of(number)]
  if slot.page is not none { panic("a page is made private only once") }
  slot = Slot { number, page }
  @count += 1
}

fn PrivatePages.grow(edit self) {
  smaller = replace(edit @slots, List.filled(2 * @slots.size, Slot {}))
  for slot in take smaller {
    if slot.page is not none { @slots[@slot_of(slot.number)] = take slot }
  }
}

// Removes all the pages, and returns them with their numbers, ready to be shared.
internal fn PrivatePages.freeze_all(edit self) -> List<(Size, Frozen<Page>)> {
  var frozen = List<(Size, Frozen<Page>)>()
  if @count == 0 { return frozen }

  PrivatePages { slots, .. } = replace(edit self, PrivatePages.new())
  for slot in take slots {
    if slot.page is some(page) { frozen.push((slot.number, Frozen.of(page.value))) }
  }

  frozen
}
