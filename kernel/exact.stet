// Floats as whole numbers, so that they add up without rounding, and so in any order.
//
// A *unit* is 2^-1074, the smallest float above 0. Every finite float is a whole number of units.
import big { Integer }
import ./positive { Positive }

const fraction_bits = 52
const unit_exponent = 1074

// What IEEE 754 says that a finite float's bits stand for, in units.
internal spec fn exact_units(value: F64) -> Int {
  bits = value.bits()
  exponent = Int(bits / 0x10_0000_0000_0000 % 2048)
  fraction = Int(bits % 0x10_0000_0000_0000)
  size = if exponent == 0 {
    fraction
  } else {
    (0x10_0000_0000_0000 + fraction) * big.power(2, exponent - 1)
  }

  if value < 0.0 { -size } else { size }
}

internal fn units_of(value: F64) -> Integer {
  require value.is_finite()
  claim result.value() == exact_units(value)

  exponent = Int((value.bits() >> fraction_bits) & 0x7ff)
  fraction = Int(value.bits() & ((1 << fraction_bits) - 1))

  // The smallest floats have no leading 1.
  digits = if exponent == 0 { fraction } else { fraction + (1 << fraction_bits) }
  Integer.from_int(if value < 0.0 { -digits } else { digits }).shl(max(exponent - 1, 0))
}

// Divides so many units by `divisor`, and rounds once to the nearest float, with ties to even. A
// result that's too large is an infinity.
internal fn rounded(units: Integer, divisor: Positive) -> F64 {
  claim not identical(result, -0.0)

  quotient = units.divide_to_float(Integer.from_int(divisor).shl(unit_exponent))
  without_minus_zero(quotient else if units.negative { -F64.infinity() } else { F64.infinity() })
}

internal fn without_minus_zero(value: F64) -> F64 {
  claim not identical(result, -0.0) and (result == value or value.is_nan())

  if value == 0.0 { 0.0 } else { value }
}
