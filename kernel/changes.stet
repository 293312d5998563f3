// Judges what a process changed, against the pages that it had before.
import ./numbers { Start }
import ./page { Line, bytes_of, line_size, lines_per_page, page_size, word_size }
import ./page_change { Edges, PageChange, differing_bytes }
import ./page_table { PageTable }
import ./private_pages { Written }

// The pages that a process changed, by their indexes.
internal type Changes = Map<Size, PageChange>

// The value that these changes give a byte, if they change it.
internal spec fn new_value(changes: Changes, address: Size) -> u8? {
  if changes.get(address / page_size) is some(change) {
    change.new_value(address % page_size)
  } else {
    none
  }
}

// Whether a number that starts here in this page counts as changed.
internal spec fn changes_number(changes: Changes, page_index: Size, start: Start) -> Bool {
  changes.get(page_index) is some(change) and change.numbers.has(start)
}

// Whether a byte has been written with another value than it had before.
internal spec fn is_rewritten(
  before: PageTable,
  written: Map<Size, Written>,
  address: Int,
) -> Bool {
  address >= 0
    and Size.of(address / page_size) is some(page_index)
    and written.get(page_index) is some(after)
    and after.page[address % page_size] != bytes_of(before.entry(page_index))[address % page_size]
}

// Whether these are the numbers that were stored and differ, and each page is as it was written.
internal spec fn is_judged(
  before: PageTable,
  written: Map<Size, Written>,
  changes: Changes,
  page_index: Size,
) -> Bool {
  (every start: Start {
    first = page_index * page_size + start
    changes_number(changes, page_index, start)
      == (written.get(page_index) is some(after)
        and after.numbers.has(start)
        and any address in first..first + word_size { is_rewritten(before, written, address) })
  })
    and if changes.get(page_index) is some(change) {
      written.get(page_index) is some(after)
        and identical(change.after, after.page)
        and identical(change.before, before.entry(page_index))
    } else {
      if written.get(page_index) is some(after) {
        after.page.value == bytes_of(before.entry(page_index))
      }
    }
}

// Compares each written page with what was there before, and looks at no others.
internal fn changes_between(before: PageTable, written: Map<Size, Written>) -> Changes {
  claim every page_index: Size { is_judged(before, written, result, page_index) }
  claim PageChange.between.calls.size == written.size

  var changes = Changes()
  for page_index, after in written {
    invariant PageChange.between.calls.size + _rest.size() == written.size
    invariant every other: Size {
      if _rest.has(other) {
        not changes.has(other)
      } else {
        is_judged(before, written, changes, other)
      }
    }

    edges = edges_of(before, written, page_index)
    if PageChange.between(before.get(page_index), after, edges) is some(change) {
      changes[page_index] = change
    }
  }

  changes
}

// Looks at the pages on either side only if a number reaches one.
fn edges_of(before: PageTable, written: Map<Size, Written>, page_index: Size) -> Edges {
  require written.has(page_index)
  claim every start: Start {
    first = page_index * page_size + start
    result.counts(before.entry(page_index), written[page_index], start)
      == (written[page_index].numbers.has(start)
        and any address in first..first + word_size { is_rewritten(before, written, address) })
  }

  var edges = Edges {}
  is_reached = written[page_index].numbers.crosses_an_edge()
  if is_reached {
    edges.previous = rewritten_in(before, written, page_index - 1, lines_per_page - 1)
    edges.next = rewritten_in(before, written, page_index + 1, 0)
  }

  spec reach = if is_reached { line_size } else { 0 }
  prove every at in -reach..page_size + reach {
    edges.differs(before.entry(page_index), written[page_index], at)
      == is_rewritten(before, written, page_index * page_size + at)
  }

  edges
}

fn rewritten_in(
  before: PageTable,
  written: Map<Size, Written>,
  page_index: Int,
  line: Line,
) -> u64 {
  claim every k in 0..line_size {
    has_bit(result, k)
      == is_rewritten(before, written, page_index * page_size + line * line_size + k)
  }

  valid_index = Size.of(page_index) else return 0
  after = written.get(valid_index) else return 0
  differing_bytes(before.bytes(valid_index), after.page.value, line)
}
