// What one total keeps of its values: enough to read it, and to merge it with another.
import big { Integer }
import ./exact { rounded, units_of }
import ./trie { Trie }

// A value, and the tag that it was added with.
pub data Tagged { value: F64, tag: Int }

// The sum and the mean are the exact results, rounded once. A sum that's too large for a float is
// an infinity. Of equal values, `lowest` and `highest` have the one with the smallest tag. `bands`
// has the count below the first edge, and then from each edge up to the next.
pub data Reading {
  count: Size,
  sum: F64,
  mean: F64?,
  lowest: Tagged?,
  highest: Tagged?,
  bands: List<Size>,
}

// A value on its way into a tally. It's finite, and isn't minus zero.
internal data Sample { tagged: Tagged, band: Size }

// `units` is the exact sum. `bands` has only those that aren't empty, so a merge costs no more for
// there being more edges.
internal type Tally {
  count: Size = 0,
  units: Integer,
  lowest: Tagged? = none,
  highest: Tagged? = none,
  bands: Trie<Size>,
}

internal fn Tally.new() -> Tally { Tally { units: Integer.from_int(0), bands: Trie.new() } }

internal fn Tally.add(edit self, sample: Sample) {
  @count += 1
  @units = @units.add(units_of(sample.tagged.value))
  @lowest = lower(@lowest, sample.tagged)
  @highest = higher(@highest, sample.tagged)
  add_to_band(edit @bands, sample.band, 1)
}

internal fn Tally.merge(edit self, other: Tally) {
  @count += other.count
  @units = @units.add(other.units)
  if other.lowest is some(tagged) { @lowest = lower(@lowest, tagged) }
  if other.highest is some(tagged) { @highest = higher(@highest, tagged) }
  for band in other.bands.numbers() { add_to_band(edit @bands, band, count_in(other.bands, band)) }
}

internal fn Tally.read(self, band_count: Size) -> Reading {
  Reading {
    count: @count,
    sum: rounded(@units, 1),
    mean: if @count == 0 { none } else { rounded(@units, @count) },
    lowest: @lowest,
    highest: @highest,
    bands: List.filled_by(band_count, band => count_in(@bands, band)),
  }
}

fn count_in(bands: Trie<Size>, band: Size) -> Size { bands.get(band) else 0 }

fn add_to_band(edit bands: Trie<Size>, band: Size, count: Size) {
  _ = bands.exchange(band, count_in(bands, band) + count)
}

fn lower(so_far: Tagged?, next: Tagged) -> Tagged {
  kept = so_far else return next
  if next.value < kept.value or wins_tie(next, kept) { next } else { kept }
}

fn higher(so_far: Tagged?, next: Tagged) -> Tagged {
  kept = so_far else return next
  if next.value > kept.value or wins_tie(next, kept) { next } else { kept }
}

fn wins_tie(one: Tagged, other: Tagged) -> Bool { one.value == other.value and one.tag < other.tag }
