// What a basis set means, apart from how any file lays it out.
import ./elements { Element }
import ./number { Number }

// The orbital types, in order of angular momentum.
pub type Orbital = s | p | d | f | g | h | i | k

pub type Exponent = Number where it.is_positive()

// One term of a function.
pub data Primitive { exponent: Exponent, weight: Number }

Primitive is Ordered

// A weighted sum of Gaussians. Its terms are kept in one order, largest exponent first, and none
// has a zero weight. So `==` says whether two functions are the same, however they were written.
pub type Function { pub readonly orbital: Orbital, pub readonly primitives: List<Primitive> }

pub fn Function.new(orbital: Orbital, terms: [Primitive]) -> Function {
  primitives = terms.filter(term => not term.weight.is_zero()).sorted().reversed()
  Function { orbital, primitives }
}

pub fn Function.exponents(self) -> List<Exponent> { @primitives.map(term => term.exponent) }

// One element's part of a basis set.
pub data Entry { functions: List<Function> }

pub type BasisSet = Map<Element, Entry>
