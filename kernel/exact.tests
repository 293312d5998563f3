import math
import random

const tiny = 5e-324
const huge = F64.max_value()

fn total_units(values: [F64]) -> Integer {
  var units = Integer.from_int(0)
  for value in values { units = units.add(units_of(value)) }
  units
}

fn sum(values: [F64]) -> F64 { rounded(total_units(values), 1) }

fn mean(values: [F64]) -> F64 { rounded(total_units(values), values.size) }

test "a sum is rounded once, with ties to even" {
  expect sum([0.1, 0.1, 0.1]) == 0.30000000000000004
  expect sum([1e16, 1.0, -1e16, 1.0]) == 2.0
  expect sum([9007199254740992.0, 1.0]) == 9007199254740992.0
  expect sum([9007199254740994.0, 1.0]) == 9007199254740996.0
  expect sum([9007199254740992.0, 1.0, tiny]) == 9007199254740994.0
  expect sum([F64.smallest_normal(), -tiny]) == F64.smallest_normal().nextafter(0.0)
}

test "a sum is an infinity only while it rounds to more than any float" {
  half_step = (huge - huge.nextafter(0.0)) / 2.0
  expect sum([huge, half_step]) == F64.infinity() and sum([-huge, -half_step]) == -F64.infinity()
  expect sum([huge, half_step, -tiny]) == huge
  expect sum([huge, huge, tiny, -huge, -huge]) == tiny
}

test "a mean is rounded once, with ties to even" {
  expect mean([0.1, 0.1, 0.1]) == 0.1 and mean([huge, huge, huge]) == huge
  expect mean([9007199254740992.0, 1.0, 0.0]) == 3002399751580331.0
  expect mean([tiny, 0.0]) == 0.0 and mean([3.0 * tiny, 0.0]) == 2.0 * tiny
  expect mean([tiny, tiny, 0.0]) == tiny
}

test "nothing is rounded to minus zero" {
  expect sum([-0.0]).bits() == 0 and sum([-1.0, 1.0]).bits() == 0
  expect mean([-tiny, 0.0]).bits() == 0 and mean([-tiny, 0.0, 0.0]).bits() == 0
}

test "a float of any exponent comes back from its units as it was" {
  for exponent in 0..2047 {
    for fraction in [0, 1, (1 << 52) - 1] {
      value = F64.from_bits(u64((exponent << 52) + fraction))
      expect sum([value]) == value and sum([-value]) == -value
    }
  }
}

// Their exponents are close enough that they cancel and carry, and their digits often end early, so
// that there are ties.
fn random_values(edit rng: random.Rng) -> List<F64> {
  lowest = rng.below(1900) - 1130
  List.filled_by(1 + rng.below(6), _ => {
    digits = rng.below(1 << (1 + rng.below(53)))
    F64(if rng.chance(0.5) { digits } else { -digits }).ldexp(lowest + rng.below(60))
  })
}

// The sign of the values' exact mean less the point halfway between `a` and `b`.
fn side_of_middle(values: [F64], a: F64, b: F64) -> F64 {
  math.exact_sum(values.flat_map(value => [value, value, -a, -b])).sign()
}

test "sums agree with the math package's, and no float is nearer to a mean" {
  var rng = random.new(each(0..20))
  for _ in 0..100 {
    values = random_values(edit rng)
    expect sum(values) == math.exact_sum(values)

    found = mean(values)
    below = side_of_middle(values, found, found.nextafter(-huge))
    above = side_of_middle(values, found, found.nextafter(huge))
    expect below >= 0.0 and above <= 0.0
    expect found.bits() % 2 == 0 or (below != 0.0 and above != 0.0)
  }
}
