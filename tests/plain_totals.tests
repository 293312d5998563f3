// A total at its plainest, written from the spec's words: it keeps every value, and works out a
// reading from all of them. It rounds by the math package, which the kernel doesn't use.
import math
import /repeatable { Reading, Tagged }

pub fn read(added: [Tagged], edges: [F64]) -> Reading {
  values = added.map(each => each.value)
  Reading {
    count: values.size,
    sum: math.exact_sum(values) + 0.0,
    mean: if values.is_empty() { none } else { mean_of(values) + 0.0 },
    lowest: added.sorted_by(each => (each.value, each.tag)).first(),
    highest: added.sorted_by(each => (-each.value, each.tag)).first(),
    bands: List.filled_by(edges.size + 1, band => values.count(value => {
      (band == 0 or edges[band - 1] <= value) and (band == edges.size or value < edges[band])
    })),
  }
}

// Closes in on the two floats that the mean lies between, and takes the nearer, or else the even
// one.
fn mean_of(values: [F64]) -> F64 {
  var low = F64.min_value().ordered_bits(), high = F64.max_value().ordered_bits()
  while high - low > 1 {
    middle = low + (high - low) / 2
    guess = F64.from_ordered_bits(middle)
    if excess(values, guess, guess) < 0.0 { high = middle } else { low = middle }
  }

  below = F64.from_ordered_bits(low)
  above = F64.from_ordered_bits(high)
  side = excess(values, below, above)
  if side < 0.0 or (side == 0.0 and below.bits() % 2 == 0) { below } else { above }
}

// Has the sign of the values' exact mean less the point halfway between `a` and `b`.
fn excess(values: [F64], a: F64, b: F64) -> F64 {
  math.exact_sum(values.flat_map(value => [value, value, -a, -b]))
}
