// What a number means in ordinary arithmetic. Only claims use this, and it shares nothing with the
// code that they judge.
part proofs/value

// The number `units` times ten to the power `scale`. Neither has a limit.
pub spec data Value { units: Int, scale: Int }

// How many units of a scale that's no larger the value comes to.
pub spec fn Value.units_at(self, scale: Int) -> Int { @units * 10.power(@scale - scale) }

pub spec fn Value.equals(self, other: Value) -> Bool {
  finer = min(@scale, other.scale)
  @units_at(finer) == other.units_at(finer)
}

pub spec fn Value.times(self, other: Value) -> Value {
  Value { units: @units * other.units, scale: @scale + other.scale }
}

pub spec fn are_digits(text: [u8]) -> Bool {
  every c in text { '0' <= c <= '9' }
}

pub spec fn from_digits(is_negative: Bool, digits: [u8], scale: Int) -> Value {
  magnitude = value_of_digits(digits, 10)
  Value { units: if is_negative { -magnitude } else { magnitude }, scale }
}

// The value that a word spells: a sign, digits with a point anywhere among them, and then a power
// of ten after an E or a D. All but the digits are optional.
pub spec fn spelled(word: [u8]) -> Value? {
  marker = word.find_where(c => c is 'E' | 'e' | 'D' | 'd') else return signed(word, 0)
  signed(word[..marker], try parsed_int(word[marker + 1..]))
}

pub spec fn signed(word: [u8], power: Int) -> Value? {
  match word.first() {
    some('-') => unsigned(true, word[1..], power)
    some('+') => unsigned(false, word[1..], power)
    else => unsigned(false, word, power)
  }
}

pub spec fn unsigned(is_negative: Bool, word: [u8], power: Int) -> Value? {
  point = word.find_where(c => c == '.') else word.size
  fraction = word[min(point + 1, word.size)..]
  digits = word[..point] + fraction
  if digits.size == 0 or not are_digits(digits) { return none }
  from_digits(is_negative, digits, power - fraction.size)
}
