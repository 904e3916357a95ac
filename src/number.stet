// Exact decimal numbers of any length. Nothing in this program is ever a float.
import big { Nat }
import ./value { Value }

const digit = ascii_set("0123456789")
const exponent_marker = ascii_set("EeDd")  // Fortran writes a D for double precision.

// Each value has one form, so `==` compares values and not spellings: 0.50 equals 5.0D-01.
pub type Number {
  is_negative: Bool,
  power: i32,    // The power of ten that the first digit stands for.
  digits: Text,  // It neither starts nor ends with a 0, so it's empty for zero.
}
  claim value.is_trimmed(@digits)
  claim if @digits.is_empty() { not @is_negative and @power == 0 }

pub spec fn Number.value(self) -> Value {
  value.from_digits(@is_negative, @digits, @power - @digits.size + 1)
}

// Two numbers are `==` exactly when their values are equal.
pub proof fn equal_by_value(a: Number, b: Number) {
  claim (a == b) == a.value().equals(b.value())

  if a.value().equals(b.value()) and not a.is_zero() and not b.is_zero() {
    shift = b.value().scale - a.value().scale

    // Either one may have the finer scale.
    if shift >= 0 {
      value.trimmed_is_unique(a.digits, b.digits, shift)
    } else {
      value.trimmed_is_unique(b.digits, a.digits, -shift)
    }
  }
}

// These two tests agree with arithmetic.
pub proof fn sign_by_value(number: Number) {
  claim number.is_zero() == (number.value().units == 0)
  claim number.is_positive() == (number.value().units > 0)
}

// The fields are compared in order, which sorts positive numbers by value. Other numbers get an
// arbitrary but fixed order.
Number is Ordered

pub fn Number.zero() -> Number { Number { is_negative: false, power: 0, digits: "" } }

pub fn Number.one() -> Number {
  claim result.value() == Value { units: 1, scale: 0 }

  Number { is_negative: false, power: 0, digits: "1" }
}

pub fn Number.is_zero(self) -> Bool { @digits.is_empty() }
pub fn Number.is_positive(self) -> Bool { not @is_zero() and not @is_negative }

// Reads a number such as 12, -.5, 1.25E+03 or 0.3D-01. Returns none for anything else, or if its
// power of ten is beyond two billion.
pub fn Number.parse(word: Str) -> Number? {
  // It gives exactly the value that's spelled, and so refuses a word that spells none.
  claim if result is some(number) {
    value.spelled(word) is some(exact) and number.value().equals(exact)
  }

  // It refuses no number whose power of ten is clear of two billion by the word's length.
  claim if value.spelled(word) is some(exact) and is_in_range(exact.scale, word.size) {
    result is not none
  }

  (mantissa, exponent) = word.cut_in(exponent_marker)
  prove (exponent is none) == (word.bytes.find_where(c => c is 'E' | 'e' | 'D' | 'd') is none)
  prove exponent is none or word.bytes.find_where(c => c is 'E' | 'e' | 'D' | 'd') == mantissa.size
  power = try (exponent else "0").to_int()
  prove value.spelled(word) == value.signed(mantissa, power)
  unsigned = mantissa.strip_prefix("-") else mantissa.trim_prefix("+")
  prove value.spelled(word) == value.unsigned(mantissa.starts_with("-"), unsigned, power)
  (whole, after_point) = unsigned.cut('.')
  fraction = after_point else ""
  digits = "{whole}{fraction}"
  prove whole.size == (unsigned.bytes.find_where(c => c == '.') else unsigned.size)
  prove value.are_digits(digits) == (digits.bytes.skip(0, digit) == digits.size)
  if digits.is_empty() or digits.bytes.skip(0, digit) < digits.size { return none }
  from_integer(mantissa.starts_with("-"), digits, try power.checked_sub(fraction.size))
}

pub spec fn is_in_range(scale: Int, digit_count: Int) -> Bool {
  -2_000_000_000 <= scale and scale + digit_count <= 2_000_000_000
}

// Returns the integer that `digits` spells, times ten to the power `scale`.
fn from_integer(is_negative: Bool, digits: Str, scale: Int) -> Number? {
  proved require value.are_digits(digits)
  claim if result is some(number) {
    number.value().equals(value.from_digits(is_negative, digits, scale))
  }

  claim if is_in_range(scale, digits.size) { result is not none }

  significant = digits.trim_start_chars("0")
  proof value.leading_zeros(digits, digits.size - significant.size)
  proof value.trailing_zeros(significant, significant.trim_end_chars("0").size)
  if significant.is_empty() { return Number.zero() }
  power = try i32.of(try scale.checked_add(significant.size - 1))
  Number { is_negative, power, digits: significant.trim_end_chars("0") }
}

// Returns the exact product, or none if its power of ten is beyond two billion.
pub fn Number.times(self, other: Number) -> Number? {
  claim if result is some(product) { product.value().equals(@value().times(other.value())) }

  digits = @integer().mul(other.integer()).decimal()
  from_integer(@is_negative != other.is_negative, digits, @scale() + other.scale())
}

// A number's magnitude is `integer` times ten to the power `scale`.
fn Number.integer(self) -> Nat {
  claim result.value() == value_of_digits(@digits, 10)

  if @is_zero() { return Nat.zero() }
  Nat.parse_decimal(@digits, max_digits: @digits.size) else panic("a number has only digits")
}

fn Number.scale(self) -> Int { Int(@power) - @digits.size + 1 }

Number is Shown {
  // Writes every digit, and always a decimal point, which Fortran programs need. Only very large
  // and very small numbers get an exponent.
  fn text(self) -> Text {
    claim value.spelled(result) is some(exact) and @value().equals(exact)

    sign = if @is_negative { "-" } else { "" }
    power = Int(@power)
    match power {
      0..=9 => sign + with_point(@digits, power + 1)
      -6..=-1 => {
        padded = "0".repeat(-power) + @digits
        proof value.leading_zeros(padded, -power)
        sign + with_point(padded, 1)
      }
      else => {
        body = with_point(@digits, 1)
        suffix = power_suffix(power)
        proof value.spelled_by_parts(
          @is_negative,
          body,
          1,
          value.from_digits(false, @digits, 1 - @digits.size),
          suffix,
          power,
        )
        sign + body + suffix
      }
    }
  }
}

// What's printed can't be read as any other number.
pub proof fn reads_back(number: Number) {
  claim if Number.parse(number.text()) is some(again) { again == number }

  if Number.parse(number.text()) is some(again) and value.spelled(number.text()) is some(exact) {
    value.equals_is_transitive(again.value(), exact, number.value())
    equal_by_value(again, number)
  }
}

fn with_point(digits: Str, whole_size: Int) -> Text {
  proved require value.are_digits(digits) and whole_size > 0
  claim value.is_pointed(
    result,
    whole_size,
    value.from_digits(false, digits, whole_size - digits.size),
  )

  padded = digits.pad_end(whole_size + 1, '0')
  proof value.trailing_zeros(padded, digits.size)
  prove value.are_digits(padded)
  "{padded[..whole_size]}.{padded[whole_size..]}"
}

fn power_suffix(power: Int) -> Text {
  claim result.size > 0 and result[0] == 'E' and parsed_int(result.bytes[1..]) == power

  "E{if power < 0 { "-" } else { "+" }}{power.abs().zero_pad(2)}"
}
