// Where numbers were stored in a page. A number is the 8 bytes of one Int or float.
import masks
import ./page { Line, line_size, lines_per_page, page_size, word_size }

// Where a number starts, counted from the start of a page that it lies on. That's negative if it
// reaches in from the page before, so a number that lies across two pages is noted in both.
internal type Start = Int where -word_size < it < page_size

// Where a number ends, counted likewise.
type End = Int where -word_size < it < page_size + word_size

// A bit for each byte at which a number starts. The first row is for the last line of the page
// before, and the others are for this page's lines.
type Starts = [u64; lines_per_page + 1]
type Row = Int where 0 <= it <= lines_per_page

const no_starts: Starts = [0; lines_per_page + 1]

// A bit for each byte of a page, with the line before it and the line after.
internal type Surroundings = [u64; lines_per_page + 2]

// Most pages get one number, or a run of them that lie end to end, as those from `first` to `end`
// do. Only the `others` take room. With a bit for every number, bench/main.stet took 40% longer.
internal type Numbers { first: Start = 0, end: End = 0, others: Box<Starts>? = none }
  claim is_run(@first, @end)

// Whether a number starts here.
internal spec fn Numbers.has(self, start: Int) -> Bool {
  is_in_run(start, @first, @end) or (@others is some(others) and is_marked(others.value, start))
}

// Whether this byte of the page is part of a number.
internal spec fn Numbers.covers(self, at: Int) -> Bool {
  any start in at - word_size + 1..=at { @has(start) }
}

spec fn is_run(first: Int, end: Int) -> Bool { first <= end and (end - first) % word_size == 0 }

// Whether one of the numbers that lie end to end from `first` to `end` starts here.
internal spec fn is_in_run(start: Int, first: Int, end: Int) -> Bool {
  first <= start < end and (start - first) % word_size == 0
}

// Whether these rows have the bit for a byte of the page, or of a line beside it.
internal spec fn is_marked(rows: [u64], at: Int) -> Bool {
  0 <= at + line_size < rows.size * line_size
    and has_bit(rows[(at + line_size) / line_size], (at + line_size) % line_size)
}

spec fn has_bit_of_two(low: u64, high: u64, k: Int) -> Bool {
  if k < 64 { has_bit(low, k) } else { has_bit(high, k - 64) }
}

internal fn Numbers.new() -> Numbers {
  claim every start: Int { not result.has(start) }

  Numbers {}
}

internal fn Numbers.is_empty(self) -> Bool {
  claim if result {
    every start: Int { not @has(start) }
  }

  @first == @end and @others is none
}

internal inline fn Numbers.add(edit self, start: Start) {
  claim every other: Int { @has(other) == ((old self).has(other) or other == start) }

  if not @join(start, start + word_size) {
    at = start + line_size
    @edit_others()[at / line_size] |= u64(1) << (at % line_size)
  }
}

// Adds the numbers that lie end to end between these two.
internal fn Numbers.add_run(edit self, first: Start, end: End) {
  proved require is_run(first, end)
  claim every start: Int {
    @has(start) == ((old self).has(start) or is_in_run(start, first, end))
  }

  if not @join(first, end) { Numbers { first, end }.add_to(edit @edit_others()) }
}

internal fn Numbers.add_all(edit self, other: Numbers) {
  claim every start: Int { @has(start) == ((old self).has(start) or other.has(start)) }

  if other.others is not none or not @join(other.first, other.end) {
    other.add_to(edit @edit_others())
  }
}

// Makes a run of numbers part of this one. Returns false if they wouldn't lie end to end.
inline fn Numbers.join(edit self, first: Start, end: End) -> Bool {
  proved require is_run(first, end)
  claim every start: Int {
    @has(start) == ((old self).has(start) or (result and is_in_run(start, first, end)))
  }

  if @first == @end {
    @first = first
    @end = end
  } else if @first <= first <= @end and (first - @first) % word_size == 0 {
    @end = max(@end, end)
  } else {
    return first == end
  }

  true
}

inline fn Numbers.edit_others(edit self) -> edit Starts {
  if @others is none { @others = Box.of(no_starts) }
  edit others = @others else panic("it was just made")
  others.value
}

// Sets the bit of each number.
inline fn Numbers.add_to(self, edit starts: Starts) {
  claim every start: Int {
    is_marked(starts, start) == (is_marked(old starts, start) or @has(start))
  }

  if @others is some(others) {
    for row in 0..starts.size { starts[row] |= others[row] }
  }

  for row in (@first + line_size) / line_size..=(@end - word_size + line_size) / line_size {
    starts[row] |= @run_in(row)
  }
}

inline fn Numbers.starts_in(self, row: Row) -> u64 {
  claim every k in 0..64 { has_bit(result, k) == @has((row - 1) * line_size + k) }

  if @others is some(others) { @run_in(row) | others[row] } else { @run_in(row) }
}

inline fn Numbers.run_in(self, row: Row) -> u64 {
  claim every k in 0..64 {
    has_bit(result, k) == is_in_run((row - 1) * line_size + k, @first, @end)
  }

  from = (row - 1) * line_size
  every_eighth = u64(0x0101_0101_0101_0101) << ((@first + word_size) % word_size)
  every_eighth & bits_from(@first - from) & ~bits_from(@end - from)
}

inline fn bits_from(first: Int) -> u64 {
  claim every k in 0..64 { has_bit(result, k) == (k >= first) }

  if first >= 64 { 0 } else { u64.max_value() <<% max(first, 0) }
}

// Returns just the numbers that have one of these bytes.
internal simd fn Numbers.with_any_of(self, bytes: Surroundings) -> Numbers {
  claim every start: Int {
    result.has(start)
      == (@has(start) and any at in start..start + word_size { is_marked(bytes, at) })
  }

  if @is_empty() { return self }

  var kept = no_starts, dropped: u64 = 0
  @add_to(edit kept)
  spec all = kept
  for row in 0..kept.size {
    // The rows that are still to do are as they were.
    invariant every later in row..kept.size { kept[later] == all[later] }

    // The rows that are done have lost just the unwanted starts.
    invariant every done in 0..row {
      kept[done] == all[done] & starts_over(bytes[done], bytes[done + 1])
    }

    invariant if dropped == 0 {
      every done in 0..row { kept[done] == all[done] }
    }

    wanted = starts_over(bytes[row], bytes[row + 1])
    dropped |= kept[row] & ~wanted
    kept[row] &= wanted
  }

  prove every start: Int {
    is_marked(kept, start)
      == (@has(start) and any at in start..start + word_size { is_marked(bytes, at) })
  } by {
    if -line_size <= start < page_size { starts_over_is(bytes, start) }
  }

  if dropped == 0 { self } else { Numbers { others: Box.of(kept) } }
}

proof fn starts_over_is(bytes: Surroundings, start: Int) {
  spec row = (start + line_size) / line_size

  require -line_size <= start < page_size

  claim has_bit(starts_over(bytes[row], bytes[row + 1]), (start + line_size) % line_size)
    == any at in start..start + word_size { is_marked(bytes, at) }

  prove every at in start..start + word_size {
    is_marked(bytes, at) == has_bit_of_two(bytes[row], bytes[row + 1], at - (row - 1) * line_size)
  }
}

// Where in a line a number could start to have one of these bytes, of that line or the next.
inline fn starts_over(line: u64, next: u64) -> u64 {
  claim every k in 0..64 {
    has_bit(result, k) == any at in k..k + word_size { has_bit_of_two(line, next, at) }
  }

  var starts = line
  for k in 1..word_size { starts |= (line >> k) | (next <<% (64 - k)) }
  starts
}

// Returns a bit for each byte of this line that's part of a number.
internal inline fn Numbers.bytes_in(self, line: Line) -> u64 {
  claim every k in 0..64 { has_bit(result, k) == @covers(line * line_size + k) }

  bytes_under(@starts_in(line), @starts_in(line + 1))
}

// Returns a bit for each line that has part of a number.
internal simd fn Numbers.lines(self) -> u64 {
  claim every at in 0..page_size {
    if @covers(at) { has_bit(result, at / line_size) }
  }

  if @is_empty() { return 0 }

  var starts = no_starts
  @add_to(edit starts)
  masks.bitmask_x64(line => starts[line + 1] | reaching_on(starts[line]) != 0)
}

// Those of a line's starts whose numbers reach into the next line.
inline fn reaching_on(starts: u64) -> u64 {
  claim every k in line_size - word_size + 1..64 {
    if has_bit(starts, k) { result != 0 }
  }

  starts >> (line_size - word_size + 1)
}

// The bytes of a line that are part of numbers with these starts, in the line before or that line.
inline fn bytes_under(previous: u64, line: u64) -> u64 {
  claim every k in 0..64 {
    has_bit(result, k)
      == any start in k - word_size + 1..=k { has_bit_of_two(previous, line, start + 64) }
  }

  var bytes = line
  for k in 1..word_size { bytes |= (line <<% k) | (previous >> (64 - k)) }
  bytes
}

// Whether a number reaches in from the page before, or out into the next.
internal fn Numbers.crosses_an_edge(self) -> Bool {
  claim result or every start: Int {
    if @has(start) { 0 <= start <= page_size - word_size }
  }

  @starts_in(0) != 0 or reaching_on(@starts_in(lines_per_page)) != 0
}
