// What a number means in ordinary arithmetic. Only claims use this, and it shares nothing with the
// code that they judge.
part proofs/value

// The number `units` times ten to the power `scale`. Neither has a limit.
pub spec data Value { units: Int, scale: Int }

// How many units of a scale that's no larger the value comes to.
pub spec fn Value.units_at(self, scale: Int) -> Int { @units * 10.power(@scale - scale) }

pub spec fn Value.equals(self, other: Value) -> Bool {
  finer = min(@scale, other.scale)
  @units_at(finer) == other.units_at(finer)
}

pub spec fn are_digits(text: [u8]) -> Bool {
  every c in text { '0' <= c <= '9' }
}

pub spec fn from_digits(is_negative: Bool, digits: [u8], scale: Int) -> Value {
  magnitude = value_of_digits(digits, 10)
  Value { units: if is_negative { -magnitude } else { magnitude }, scale }
}
