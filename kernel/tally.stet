// What one total keeps of its values: enough to read it, and to merge it with another.
import big { Integer }
import ./exact { exact_units, rounded, units_of }
import ./trie { Trie }

// A value, and the tag that it was added with.
pub data Tagged { value: F64, tag: Int }

// The sum and the mean are the exact results, rounded once. A sum that's too large for a float is
// an infinity. Of equal values, `lowest` and `highest` have the one with the smallest tag. `bands`
// has the count below the first edge, and then from each edge up to the next.
pub data Reading {
  count: Size,
  sum: F64,
  mean: F64?,
  lowest: Tagged?,
  highest: Tagged?,
  bands: List<Size>,
}

// A value on its way into a tally.
internal data Sample { tagged: Tagged, band: Size }

// Whether it's finite and isn't minus zero. Two such values that are equal are the very same float.
internal spec fn Sample.is_proper(self) -> Bool {
  @tagged.value.is_finite() and not identical(@tagged.value, -0.0)
}

// `units` is the exact sum. `bands` has only those that aren't empty, so a merge costs no more for
// there being more edges. `samples` has all that have reached it, but only in proofs.
internal type Tally {
  count: Size = 0,
  units: Integer,
  lowest: Tagged? = none,
  highest: Tagged? = none,
  bands: Trie<Size>,
  internal readonly samples: ProofOnly<List<Sample>> = proof_only([]),
}
  claim every sample in @samples { sample.is_proper() }
  claim @count == @samples.size and @units.value() == units_in(@samples)
  claim is_lowest(@lowest, @samples) and is_highest(@highest, @samples)
  claim every band: Size {
    (@bands.entry(band) else 0) == @samples.count(sample => sample.band == band)
  }

// The exact sum.
internal spec fn units_in(samples: [Sample]) -> Int {
  samples.sum(sample => exact_units(sample.tagged.value))
}

// Whether this is one of the samples, and each of the others is higher, or equal with no smaller
// tag.
internal spec fn is_lowest(found: Tagged?, samples: [Sample]) -> Bool {
  lowest = found else return samples.size == 0
  (any sample in samples { identical(sample.tagged, lowest) }) and every sample in samples {
    sample.tagged.value > lowest.value
      or (sample.tagged.value == lowest.value and sample.tagged.tag >= lowest.tag)
  }
}

internal spec fn is_highest(found: Tagged?, samples: [Sample]) -> Bool {
  highest = found else return samples.size == 0
  (any sample in samples { identical(sample.tagged, highest) }) and every sample in samples {
    sample.tagged.value < highest.value
      or (sample.tagged.value == highest.value and sample.tagged.tag >= highest.tag)
  }
}

internal fn Tally.new() -> Tally {
  claim result.samples.size == 0

  Tally { units: Integer.from_int(0), bands: Trie.new() }
}

internal fn Tally.add(edit self, sample: Sample) {
  proved require sample.is_proper()
  claim identical(@samples, old @samples + [sample])

  @samples = proof_only(@samples + [sample])
  @count += 1
  @units = @units.add(units_of(sample.tagged.value))
  @lowest = lower(@lowest, sample.tagged)
  @highest = higher(@highest, sample.tagged)
  add_to_band(edit @bands, sample.band, 1)
}

internal fn Tally.merge(edit self, other: Tally) {
  claim identical(@samples, old @samples + other.samples)

  @samples = proof_only(@samples + other.samples)
  @count += other.count
  @units = @units.add(other.units)
  if other.lowest is some(tagged) { @lowest = lower(@lowest, tagged) }
  if other.highest is some(tagged) { @highest = higher(@highest, tagged) }
  merge_bands(edit @bands, other.bands)
}

internal fn Tally.read(self, band_count: Size) -> Reading {
  claim result.count == @samples.size and (result.mean is none) == (@samples.size == 0)
  claim is_lowest(result.lowest, @samples) and is_highest(result.highest, @samples)
  claim result.bands.size == band_count
    and every band, count in result.bands { count == @samples.count(sample => sample.band == band) }

  claim every exact: Integer {
    if exact.value() == units_in(@samples) {
      identical(result.sum, rounded(exact, 1))
        and if result.count > 0 { identical(result.mean, some(rounded(exact, result.count))) }
    }
  } by {
    exact.equals_by_value(@units)
  }

  claim not identical(result.sum, -0.0) and not identical(result.mean, some(-0.0))

  Reading {
    count: @count,
    sum: rounded(@units, 1),
    mean: if @count == 0 { none } else { rounded(@units, @count) },
    lowest: @lowest,
    highest: @highest,
    bands: List.filled_by(band_count, band => count_in(@bands, band)),
  }
}

fn count_in(bands: Trie<Size>, band: Size) -> Size { bands.get(band) else 0 }

fn add_to_band(edit bands: Trie<Size>, band: Size, count: Size) {
  _ = bands.exchange(band, count_in(bands, band) + count)
}

fn merge_bands(edit bands: Trie<Size>, other: Trie<Size>) {
  claim every band: Size {
    (bands.entry(band) else 0) == ((old bands).entry(band) else 0) + (other.entry(band) else 0)
  }

  numbers = other.numbers()
  for done, number in numbers {
    invariant every band: Size {
      (bands.entry(band) else 0)
        == ((old bands).entry(band) else 0)
          + if numbers[..done].has(band) { other.entry(band) else 0 } else { 0 }
    }

    add_to_band(edit bands, number, count_in(other, number))
  }
}

// Two tallies of the same samples read the same, whatever order those came in and however they were
// merged.
internal proof fn reads_the_same(one: Tally, other: Tally, band_count: Size) {
  require is_permutation(one.samples, other.samples)
  claim identical(one.read(band_count), other.read(band_count))
}

fn lower(so_far: Tagged?, next: Tagged) -> Tagged {
  kept = so_far else return next
  if next.value < kept.value or wins_tie(next, kept) { next } else { kept }
}

fn higher(so_far: Tagged?, next: Tagged) -> Tagged {
  kept = so_far else return next
  if next.value > kept.value or wins_tie(next, kept) { next } else { kept }
}

fn wins_tie(one: Tagged, other: Tagged) -> Bool { one.value == other.value and one.tag < other.tag }
