// An effective core potential, which stands in for an element's inner electrons.
import big { Nat }
import ./basis { Exponent }
import ./number { Number }

// `power` is the power of r, as the files give it.
pub data Term { power: Nat, exponent: Exponent, coefficient: Number }

// Unlike a function's terms, these stay as they were read, in order and with any zeros.
pub type Part = List<Term> where it.size > 0

pub const highest_lmax = 6

// `parts` has one for each orbital type below lmax, from s upward.
pub data Potential { core: Size, local: Part, parts: List<Part> } where parts.size <= highest_lmax

pub fn Potential.lmax(self) -> Size { @parts.size }
