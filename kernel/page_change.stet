// What one process did to one page, and how that combines with what another did.
import masks
import ./numbers { Numbers, Surroundings, is_marked }
import ./page { Line, Page, SharedPage, bytes_of, line_size, lines_per_page, page_size, word_size }
import ./private_pages { Written }

internal type Offset = Int where 0 <= it < page_size

// `numbers` has those that count as changed, which makes all of their bytes count.
internal type PageChange {
  internal readonly before: SharedPage,
  internal readonly after: Frozen<Page>,
  internal readonly numbers: Numbers,
  internal readonly changed_lines: u64,
}
  claim every at in 0..page_size {
    if @changes(at) { has_bit(@changed_lines, at / line_size) }
  }

internal spec fn PageChange.changes(self, at: Offset) -> Bool {
  @after[at] != bytes_of(@before)[at] or @numbers.covers(at)
}

// The value that this byte was changed to, if it was changed.
internal spec fn PageChange.new_value(self, at: Offset) -> u8? {
  if @changes(at) { @after[at] } else { none }
}

// Whether both changed this byte, to different values.
internal spec fn PageChange.clashes_at(self, other: PageChange, at: Offset) -> Bool {
  @changes(at) and other.changes(at) and @after[at] != other.after[at]
}

// The bytes that differ in the lines on either side of a page, where a number may have its rest.
internal data Edges { previous: u64 = 0, next: u64 = 0 }

// Whether a byte of the page differs, or one of the lines on either side.
internal spec fn Edges.differs(self, before: SharedPage, after: Written, at: Int) -> Bool {
  if at < 0 {
    at >= -line_size and has_bit(@previous, at + line_size)
  } else if at >= page_size {
    at < page_size + line_size and has_bit(@next, at - page_size)
  } else {
    after.page[at] != bytes_of(before)[at]
  }
}

// Whether a number was stored here, and has a byte that differs.
internal spec fn Edges.counts(self, before: SharedPage, after: Written, start: Int) -> Bool {
  after.numbers.has(start) and any at in start..start + word_size { @differs(before, after, at) }
}

// Returns none if no byte counts as changed.
internal simd fn PageChange.between(
  take before: SharedPage,
  after: Written,
  edges: Edges,
) -> PageChange? {
  claim if result is some(change) {
    identical(change.before, old before)
      and identical(change.after, after.page)
      and every start: Int {
        change.numbers.has(start) == edges.counts(old before, after, start)
      }
  } else {
    (every at in 0..page_size { after.page[at] == bytes_of(old before)[at] })
      and every start in 1 - word_size..page_size { not edges.counts(old before, after, start) }
  }

  var differing: Surroundings = [0; lines_per_page + 2]
  differing[0] = edges.previous
  differing[lines_per_page + 1] = edges.next
  for line in 0..lines_per_page {
    invariant every at in 0..line * line_size {
      is_marked(differing, at) == (after.page[at] != bytes_of(before)[at])
    }

    differing[line + 1] = differing_bytes(bytes_of(before), after.page.value, line)
  }

  prove every at: Int { is_marked(differing, at) == edges.differs(before, after, at) }
  numbers = after.numbers.with_any_of(differing)
  changed_lines = masks.bitmask_x64(line => differing[line + 1] != 0) | numbers.lines()
  prove every start in 1 - word_size..page_size {
    if numbers.has(start) { numbers.covers(max(start, 0)) }
  }

  if changed_lines == 0 { return none }

  PageChange { before, after: after.page, numbers, changed_lines }
}

// Returns a bit for each byte of a line in which two pages differ.
internal inline fn differing_bytes(one: Page, other: Page, line: Line) -> u64 {
  claim every k in 0..line_size {
    has_bit(result, k) == (one[line * line_size + k] != other[line * line_size + k])
  }

  masks.bitmask_x64(k => one[line * line_size + k] != other[line * line_size + k])
}

// Returns a bit for each byte of a line that counts as changed.
internal inline fn PageChange.changed_bytes(self, line: Line) -> u64 {
  claim every k in 0..line_size { has_bit(result, k) == @changes(line * line_size + k) }

  @rewritten_bytes(line) | @numbers.bytes_in(line)
}

inline fn PageChange.rewritten_bytes(self, line: Line) -> u64 {
  differing_bytes(bytes_of(@before), @after.value, line)
}

internal inline fn is_set(bits: u64, k: masks.Lane64) -> Bool {
  claim result == has_bit(bits, k)

  (bits >> k) & 1 != 0
}

// Returns the first byte that both changed, to different values.
internal simd fn PageChange.first_clash(self, other: PageChange) -> Offset? {
  claim if result is some(at) { @clashes_at(other, at) }
  claim every at in 0..(result else page_size) { not @clashes_at(other, at) }

  var left = @changed_lines & other.changed_lines
  while left != 0 {
    invariant every at in 0..page_size {
      if @clashes_at(other, at) { has_bit(left, at / line_size) }
    }

    line = masks.first_set_bit(left)
    var clashes = differing_bytes(@after.value, other.after.value, line)

    // The numbers matter only if the two disagree on a byte that one of them left as it was.
    if clashes & ~(@rewritten_bytes(line) & other.rewritten_bytes(line)) != 0 {
      clashes &= @changed_by_both(other, line)
    }

    if clashes != 0 { return line * line_size + masks.first_set_bit(clashes) }
    left = masks.clear_first_set_bit(left)
  }

  none
}

// This is seldom needed, and `first_clash` is quicker without it inlined.
simd fn PageChange.changed_by_both(self, other: PageChange, line: Line) -> u64 {
  @changed_bytes(line) & other.changed_bytes(line)
}

// Writes the bytes that changed into another version of the page, and leaves its others alone.
internal simd fn PageChange.apply_to(self, edit page: Page) {
  claim every at in 0..page_size {
    page[at] == if @changes(at) { @after[at] } else { (old page)[at] }
  }

  var left = @changed_lines
  while left != 0 {
    invariant every at in 0..page_size {
      if @changes(at) {
        page[at] == @after[at] or has_bit(left, at / line_size)
      } else {
        page[at] == (old page)[at]
      }
    }

    line = masks.first_set_bit(left)
    changed = @changed_bytes(line)
    for k in 0..line_size {
      at = line * line_size + k
      page[at] = if is_set(changed, k) { @after[at] } else { page[at] }
    }

    left = masks.clear_first_set_bit(left)
  }
}
