// Floats as whole numbers, so that they add up without rounding, and so in any order.
//
// A *unit* is 2^-1074, the smallest float above 0. Every finite float is a whole number of units.
import big { Integer }
import ./schedule { Positive }

const fraction_bits = 52
const unit_exponent = 1074

internal fn units_of(value: F64) -> Integer {
  require value.is_finite()

  exponent = Int((value.bits() >> fraction_bits) & 0x7ff)
  fraction = Int(value.bits() & ((1 << fraction_bits) - 1))

  // The smallest floats have no leading 1.
  digits = if exponent == 0 { fraction } else { fraction + (1 << fraction_bits) }
  Integer.from_int(if value < 0.0 { -digits } else { digits }).shl(max(exponent - 1, 0))
}

// Divides so many units by `divisor`, and rounds once to the nearest float, with ties to even. A
// result that's too large is an infinity.
internal fn rounded(units: Integer, divisor: Positive) -> F64 {
  quotient = units.divide_to_float(Integer.from_int(divisor).shl(unit_exponent))
  without_minus_zero(quotient else if units.negative { -F64.infinity() } else { F64.infinity() })
}

internal fn without_minus_zero(value: F64) -> F64 {
  if value == 0.0 { 0.0 } else { value }
}
