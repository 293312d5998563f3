import ./page { page_size, zeros }

// The mean number of other pages that a search passes, in a process that has written the first page
// of each row. The rows are `stride` bytes apart. It looks for as many rows again that aren't
// there.
fn mean_search(rows: Int, stride: Int, first: Int = 0) -> F64 {
  page_indexes = List.filled_by(2 * rows, row => (first + row * stride) / page_size)
  var pages = PrivatePages.new(), passed = 0
  for page_index in page_indexes[..rows] {
    pages.add(page_index, Draft { bytes: Box.of(zeros), numbers: Numbers.new() })
  }

  capacity = pages.slots.size
  for page_index in page_indexes {
    passed += (pages.slot_of(page_index) - first_slot(page_index, capacity)).floor_mod(capacity)
  }

  F64(passed) / F64(page_indexes.size)
}

// Pages that were placed at random would give about 0.3, when the table is at its fullest.
const longest_mean = 1.0

test "searches are short for every width of a table, up to 10,000 floats" {
  set_time_limit(120s)
  for width in 512..=10_000 { expect mean_search(250, 8 * width) < longest_mean }
}

test "searches are short for rows that are any whole number of pages apart" {
  set_time_limit(120s)
  for pages in 1..=1000 { expect mean_search(1000, pages * page_size) < longest_mean }
}

test "searches are short for rows that are far apart, at round distances" {
  set_time_limit(120s)
  for shift in 12..=42 {
    for odd in 1..8 by 2 { expect mean_search(1000, odd << shift) < longest_mean }
  }
}

type Rows = Int where 500 <= it <= 5000
type Stride = Int where page_size <= it <= 1 << 42

test "searches are short in a table of any shape, at any address" (
  rows: Rows,
  stride: Stride,
  first: u32,
) {
  expect mean_search(rows, stride, first) < longest_mean
}
