// Facts of decimal arithmetic, for the proofs about numbers.
part of value

// These digits have no zero at either end.
pub spec fn is_trimmed(digits: [u8]) -> Bool {
  are_digits(digits) and (digits.size == 0 or digits[0] != '0' and digits[digits.size - 1] != '0')
}

pub proof fn trimmed_digits(digits: [u8]) {
  require is_trimmed(digits), digits.size > 0
  claim value_of_digits(digits, 10) > 0 and value_of_digits(digits, 10) % 10 != 0

  one_decimal(digits)
}

// At a finer scale, the other's units would end in a zero.
pub proof fn trimmed_is_unique(a: [u8], b: [u8], shift: Int) {
  require is_trimmed(a), is_trimmed(b), a.size > 0, b.size > 0, shift >= 0
  require value_of_digits(a, 10) == value_of_digits(b, 10) * 10.power(shift)
  claim shift == 0 and a == b

  trimmed_digits(a)
  if shift > 0 {
    prove value_of_digits(a, 10) == 10 * (value_of_digits(b, 10) * 10.power(shift - 1))
  }

  one_decimal(a)
  one_decimal(b)
}

pub proof fn leading_zeros(digits: [u8], count: Int) {
  require 0 <= count <= digits.size, every at in 0..count { digits[at] == '0' }
  decreases digits.size
  claim value_of_digits(digits, 10) == value_of_digits(digits[count..], 10)

  if digits.size > 0 {
    leading_zeros(digits[..digits.size - 1], min(count, digits.size - 1))
  }
}

pub proof fn trailing_zeros(digits: [u8], end: Int) {
  require 0 <= end <= digits.size, every at in end..digits.size { digits[at] == '0' }
  decreases digits.size
  claim value_of_digits(digits, 10)
    == value_of_digits(digits[..end], 10) * 10.power(digits.size - end)

  if end < digits.size { trailing_zeros(digits[..digits.size - 1], end) }
}
