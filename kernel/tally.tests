import random

fn sample(value: F64, tag: Int, band: Size) -> Sample {
  Sample { tagged: Tagged { value, tag }, band }
}

fn tally_of(samples: [Sample]) -> Tally {
  var tally = Tally.new()
  for next in samples { tally.add(next) }
  tally
}

test "an empty tally has a sum of 0, and no mean, lowest or highest" {
  expect Tally.new().read(2)
    == Reading { count: 0, sum: 0.0, mean: none, lowest: none, highest: none, bands: [0, 0] }
}

test "of equal values, the smallest tag is both the lowest and the highest" {
  reading = tally_of([sample(2.0, 5, 1), sample(2.0, -3, 1), sample(2.0, 4, 1)]).read(3)
  winner = Tagged { value: 2.0, tag: -3 }
  expect reading
    == Reading { count: 3, sum: 6.0, mean: 2.0, lowest: winner, highest: winner, bands: [0, 3, 0] }
}

test "a smaller tag doesn't beat a more extreme value" {
  reading =
    tally_of([sample(1.0, 0, 0), sample(-1.0, 8, 0), sample(3.0, 9, 0), sample(2.0, 0, 0)]).read(1)
  expect reading.lowest == Tagged { value: -1.0, tag: 8 }
  expect reading.highest == Tagged { value: 3.0, tag: 9 }
}

// Splits the samples at random, again and again, and merges the parts.
fn tally_in_parts(edit rng: random.Rng, samples: [Sample]) -> Tally {
  if rng.chance(0.55) { return tally_of(samples) }

  middle = rng.below(samples.size + 1)
  var tally = tally_in_parts(edit rng, samples[..middle])
  tally.merge(tally_in_parts(edit rng, samples[middle..]))
  tally
}

test "a reading doesn't depend on the order of the samples, or on how they're split" (seed: Int) {
  values = [0.0, 0.1, -0.1, 1.0, 1e16, -1e16, 5e-324, 1.5e308, -1.5e308]
  var rng = random.new(seed)
  var samples = List.filled_by(
    rng.below(20),
    _ => sample(values[rng.below(values.size)], rng.below(3), rng.below(12)),
  )
  expected = tally_of(samples).read(12)
  rng.shuffle(edit samples)
  expect tally_in_parts(edit rng, samples).read(12) == expected
}
