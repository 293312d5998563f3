// The pages that a memory has written since its last snapshot. Nothing else refers to them, so a
// write needs no reference count.
//
// Every load and store looks here, which is why this is a hash table of its own. A store through
// std's Map took three times as long.
import ./numbers { Numbers }
import ./page { Page }

const first_capacity = 8
const golden_ratio: u64 = 0x9e37_79b9_7f4a_7c15

// A private page, with the numbers that have been stored in it.
internal data Draft { bytes: Box<Page>, numbers: Numbers }

// The same, once it's ready to be shared.
internal data Written { page: Frozen<Page>, numbers: Numbers = Numbers.new() }

internal spec fn Written.draft(self) -> Draft {
  Draft { bytes: Box.of(@page.value), numbers: @numbers }
}

type Slot { page_index: Size = 0, page: Draft? = none }

// At most a quarter of the slots are in use, so that a search seldom looks at a second. `places`
// says which slot has each page.
internal type PrivatePages {
  slots: List<Slot>,
  internal readonly count: Size,
  places: ProofOnly<SpecMap<Size, Size>>,
}
  claim is_power_of_two(@slots.size) and @count == in_use(@slots)
  claim every page_index, at in @places {
    at < @slots.size and @slots[at].page is not none and @slots[at].page_index == page_index
  }
  claim every at in 0..@slots.size {
    @slots[at].page is none or @places.get(@slots[at].page_index) == at
  }
  // A search meets no empty slot before it gets to its page.
  claim every page_index, at in @places {
    every passed in 0..@slots.size {
      if is_on_the_way(first_slot(page_index, @slots.size), passed, at) {
        @slots[passed].page is not none
      }
    }
  }

spec fn in_use(slots: [Slot]) -> Int { slots.count(slot => slot.page is not none) }

spec fn is_power_of_two(size: Size) -> Bool { size > 0 and size & (size - 1) == 0 }

// Whether a search that goes from one slot to another, around the end if need be, passes this one.
spec fn is_on_the_way(from: Int, passed: Int, to: Int) -> Bool {
  if from <= to { from <= passed < to } else { from <= passed or passed < to }
}

// The page that the table has at this index.
internal spec fn PrivatePages.entry(self, page_index: Size) -> Draft? {
  if @places.get(page_index) is some(at)
      and @slots.get(at) is some(slot)
      and slot.page is some(page) {
    page
  } else {
    none
  }
}

internal fn PrivatePages.new(capacity: Size = first_capacity) -> PrivatePages {
  proved require is_power_of_two(capacity)
  claim result.count == 0 and every page_index: Size { result.entry(page_index) is none }

  PrivatePages {
    slots: List.filled(capacity, Slot {}),
    count: 0,
    places: proof_only(SpecMap<Size, Size>()),
  }
}

// One multiplication isn't enough. It takes evenly spaced pages to evenly spaced slots, and for
// some spacings those bunch together. Folding the high bits in, and multiplying again, breaks the
// pattern.
inline fn first_slot(page_index: Size, capacity: Size) -> Int {
  spread = u64(page_index) *% golden_ratio
  Int(((spread ^ (spread >> 32)) *% golden_ratio) >> 32) & (capacity - 1)
}

// Returns the slot that has this page, or else the empty one where it belongs.
inline fn PrivatePages.slot_of(self, page_index: Size) -> Size {
  spec first = first_slot(page_index, @slots.size)

  claim result < @slots.size
  claim if @places.get(page_index) is some(at) { result == at } else { @slots[result].page is none }
  claim every passed in 0..@slots.size {
    if is_on_the_way(first, passed, result) { @slots[passed].page is not none }
  }

  mask = @slots.size - 1
  var at = first_slot(page_index, @slots.size)
  while @slots[at].page is not none and @slots[at].page_index != page_index {
    invariant 0 <= at < @slots.size and every passed in 0..@slots.size {
      if is_on_the_way(first, passed, at) {
        @slots[passed].page is not none and @slots[passed].page_index != page_index
      }
    }

    prove (at + 1) & mask == if at == mask { 0 } else { at + 1 } by bits
    at = (at + 1) & mask
  }

  at
}

internal inline fn PrivatePages.get(self, page_index: Size) -> edit Draft? {
  if @count == 0 { return none }
  try @slots[@slot_of(page_index)].page
}

internal fn PrivatePages.page_indexes(self) -> List<Size> {
  claim every page_index: Size { result.has(page_index) == (@entry(page_index) is not none) }

  @slots.filter_map(slot => if slot.page is none { none } else { slot.page_index })
}

internal fn PrivatePages.add(edit self, page_index: Size, take page: Draft) {
  claim @entry(page_index) == page and @count == old @count + 1
  claim every other: Size {
    other == page_index or @entry(other) == (old self).entry(other)
  }

  if 4 * (@count + 1) > @slots.size { @grow() }
  @insert(page_index, page)
}

fn PrivatePages.insert(edit self, page_index: Size, take page: Draft) {
  claim @entry(page_index) == page and @count == old @count + 1
  claim every other: Size {
    other == page_index or @entry(other) == (old self).entry(other)
  }

  at = @slot_of(page_index)
  if @slots[at].page is not none { panic("a page is made private only once") }
  @slots[at] = Slot { page_index, page }
  @places = proof_only(@places.with_entry(page_index, at))
  @count += 1
}

fn PrivatePages.grow(edit self) {
  claim @count == old @count
    and every page_index: Size { @entry(page_index) == (old self).entry(page_index) }

  PrivatePages { slots, .. } = replace(edit self, PrivatePages.new(2 * @slots.size))
  for at, slot in take slots {
    invariant @count == in_use((old @slots)[..at])
    invariant every page_index: Size {
      @entry(page_index)
        == if (old @places).get(page_index) is some(place) and place < at {
          (old self).entry(page_index)
        } else {
          none
        }
    }

    Slot { page_index, page } = take slot
    if take page is some(present) { @insert(page_index, present) }
  }
}

// Removes all the pages, and returns them by their indexes, ready to be shared.
internal fn PrivatePages.freeze_all(edit self) -> Map<Size, Written> {
  claim @count == 0 and every page_index: Size { @entry(page_index) is none }
  claim result.size == old @count
  claim every page_index: Size {
    if result.get(page_index) is some(page) {
      (old self).entry(page_index) == page.draft()
    } else {
      (old self).entry(page_index) is none
    }
  }

  var frozen = Map<Size, Written>()
  if @count == 0 { return frozen }

  PrivatePages { slots, .. } = replace(edit self, PrivatePages.new())
  for at, slot in take slots {
    invariant frozen.size == in_use((old @slots)[..at])
    invariant every page_index: Size {
      if frozen.get(page_index) is some(page) {
        (old self).entry(page_index) == page.draft() and (old @places)[page_index] < at
      } else {
        not ((old @places).get(page_index) is some(place) and place < at)
      }
    }

    if slot.page is some(page) {
      frozen[slot.page_index] = Written { page: Frozen.of(page.bytes.value), numbers: page.numbers }
    }
  }

  frozen
}
