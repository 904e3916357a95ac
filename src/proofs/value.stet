// Facts of decimal arithmetic, for the proofs about numbers.
part of value

// These digits have no zero at either end.
pub spec fn is_trimmed(digits: [u8]) -> Bool {
  are_digits(digits) and (digits.size == 0 or digits[0] != '0' and digits[digits.size - 1] != '0')
}

// Two such strings of digits can't differ by just a power of ten. Any shift would make the first a
// multiple of ten, so it would end with a zero.
pub proof fn trimmed_is_unique(a: [u8], b: [u8], shift: Int) {
  require is_trimmed(a), is_trimmed(b), a.size > 0, b.size > 0, shift >= 0
  require value_of_digits(a, 10) == value_of_digits(b, 10) * 10.power(shift)
  claim shift == 0 and a == b

  one_decimal(a)
  one_decimal(b)
}

pub proof fn leading_zeros(digits: [u8], count: Int) {
  require 0 <= count <= digits.size, every at in 0..count { digits[at] == '0' }
  decreases digits.size
  claim value_of_digits(digits, 10) == value_of_digits(digits[count..], 10)

  if digits.size > 0 {
    leading_zeros(digits[..digits.size - 1], min(count, digits.size - 1))
  }
}

pub proof fn trailing_zeros(digits: [u8], end: Int) {
  require 0 <= end <= digits.size, every at in end..digits.size { digits[at] == '0' }
  decreases digits.size
  claim value_of_digits(digits, 10)
    == value_of_digits(digits[..end], 10) * 10.power(digits.size - end)

  if end < digits.size { trailing_zeros(digits[..digits.size - 1], end) }
}

// The text is some digits with a point among them, and has this magnitude.
pub spec fn is_pointed(text: [u8], point: Int, magnitude: Value) -> Bool {
  0 < point < text.size
    and text[point] == '.'
    and are_digits(text[..point] + text[point + 1..])
    and magnitude.equals(
      from_digits(false, text[..point] + text[point + 1..], point + 1 - text.size)
    )
}

pub proof fn spelled_by_parts(
  is_negative: Bool,
  body: [u8],
  point: Int,
  magnitude: Value,
  suffix: [u8],
  power: Int,
) {
  require is_pointed(body, point, magnitude)
  require if suffix.size == 0 {
    power == 0
  } else {
    suffix[0] == 'E' and parsed_int(suffix[1..]) == power
  }

  spec mantissa = if is_negative { "-".bytes + body } else { body }
  claim spelled(mantissa + suffix) is some(exact)
    and Value {
      units: if is_negative { -magnitude.units } else { magnitude.units },
      scale: magnitude.scale + power,
    }.equals(exact)

  digits = body[..point] + body[point + 1..]
  word = mantissa + suffix
  prove word.find_where(c => c is 'E' | 'e' | 'D' | 'd')
    == if suffix.size == 0 { none } else { some(mantissa.size) }
  prove spelled(word) == signed(mantissa, power)
  prove signed(mantissa, power) == unsigned(is_negative, body, power)
  prove unsigned(is_negative, body, power)
    == from_digits(is_negative, digits, power + point + 1 - body.size)
}

pub proof fn equals_is_transitive(a: Value, b: Value, c: Value) {
  require a.equals(b), b.equals(c)
  claim a.equals(c)

  finest = min(a.scale, min(b.scale, c.scale))

  // At the finest of the three scales, they all have the same units.
  equals_at(a, c, finest)
}

// Two values can be compared at any scale that's fine enough for both.
pub proof fn equals_at(a: Value, b: Value, scale: Int) {
  require scale <= a.scale, scale <= b.scale
  claim a.equals(b) == (a.units_at(scale) == b.units_at(scale))

  finer = min(a.scale, b.scale)
  power_of_sum(10, a.scale - finer, finer - scale)
  power_of_sum(10, b.scale - finer, finer - scale)
}

pub proof fn equal_factors(a: Value, b: Value, factor: Value) {
  require a.equals(b)
  claim factor.times(a).equals(factor.times(b))
}
