// What a basis set means, apart from how any file lays it out.
import ./elements { Element }
import ./number { Number }
import ./potential { Potential }

// The orbital types, in order of angular momentum.
pub type Orbital = s | p | d | f | g | h | i | k

pub type Exponent = Number where it.is_positive()

// One term of a function.
pub data Primitive { exponent: Exponent, weight: Number }

Primitive is Ordered

// A weighted sum of Gaussians. Its terms are kept in one order, largest exponent first, and none
// has a zero weight. So `==` says whether two functions are the same, however they were written.
pub type Function { pub readonly orbital: Orbital, pub readonly primitives: List<Primitive> }
  claim every term in @primitives { not term.weight.is_zero() }
  claim @primitives.sorted((a, b) => a > b)

pub fn Function.new(orbital: Orbital, terms: [Primitive]) -> Function {
  // Every term with a nonzero weight is kept as it is.
  claim result.orbital == orbital
  claim is_permutation(result.primitives, nonzero(terms))

  primitives = terms.filter(term => not term.weight.is_zero()).sorted().reversed()
  Function { orbital, primitives }
}

pub spec fn nonzero(terms: [Primitive]) -> [Primitive] {
  terms.filter(term => not term.weight.is_zero())
}

// The function with these terms, for claims. A proof's lists can be longer than a real one.
pub spec fn sum_of(orbital: Orbital, terms: [Primitive]) -> Function? {
  if terms.size > Size.max_items() { return none }
  Function { orbital, primitives: nonzero(terms).sorted().reversed() }
}

pub proof fn sum_is_unique(function: Function, terms: [Primitive]) {
  require terms.size <= Size.max_items(), is_permutation(function.primitives, nonzero(terms))
  claim sum_of(function.orbital, terms) == function

  if sum_of(function.orbital, terms) is some(sum) { equal_by_terms(sum, function) }
}

// Two functions are equal exactly when they have the same type and the same terms, in any order.
pub proof fn equal_by_terms(a: Function, b: Function) {
  claim (a == b) == (a.orbital == b.orbital and is_permutation(a.primitives, b.primitives))

  if is_permutation(a.primitives, b.primitives) {
    permutation_sorted(a.primitives, b.primitives, (x, y) => x > y)
  }
}

pub fn Function.exponents(self) -> List<Exponent> { @primitives.map(term => term.exponent) }

// Whether a d function has five components or six, and so on for the higher types.
pub type Harmonics = spherical | cartesian

// One element's part of a basis set. `harmonics` is none if its file didn't say, or if it has only
// s and p functions, which are the same either way. The potential is kept here so that it goes
// wherever the functions do.
pub data Entry {
  functions: List<Function>,
  harmonics: Harmonics? = none,
  potential: Potential? = none,
}

pub type BasisSet = Map<Element, Entry>

pub fn with_harmonics(take set: BasisSet, stated: Harmonics?) -> BasisSet {
  // Only words change, and this one goes to just the elements with a d function or higher.
  claim result.keys() == (old set).keys()
  claim every element, was in old set {
    result.get(element) is some(entry)
      and entry.functions == was.functions
      and entry.potential == was.potential
      and entry.harmonics
        == if stated is not none and has_d_or_higher(was) { stated } else { was.harmonics }
  }

  if stated is none { return set }
  for _, edit entry in set {
    if entry.depends_on_harmonics() { entry.harmonics = stated }
  }

  set
}

fn Entry.depends_on_harmonics(self) -> Bool {
  @functions.any(function => function.orbital is not :s | :p)
}

spec fn has_d_or_higher(entry: Entry) -> Bool {
  any function in entry.functions { Int(function.orbital) >= 2 }
}

// Returns the elements that are said to be of this kind, in the set's order.
pub fn stated_in(set: BasisSet, kind: Harmonics) -> List<Element> {
  claim result == set.keys().filter(element => set.get(element)?.harmonics == kind)

  set.keys().filter(element => set[element].harmonics == kind)
}

// Returns the elements that could be spherical or cartesian, though nobody has said which.
pub fn unstated_in(set: BasisSet) -> List<Element> {
  claim result == set.keys().filter(element => is_unstated(element, set))

  set.keys()
    .filter(element => set[element].harmonics is none and set[element].depends_on_harmonics())
}

pub spec fn is_unstated(element: Element, set: BasisSet) -> Bool {
  set.get(element) is some(entry) and entry.harmonics is none and has_d_or_higher(entry)
}

// Returns the elements that have a potential, in the set's order.
pub fn with_potential_in(set: BasisSet) -> List<Element> {
  claim result == set.keys().filter(element => set.get(element)?.potential is not none)

  set.keys().filter(element => set[element].potential is not none)
}

// Returns each orbital type in which some function occurs more than once, from s upward.
pub fn Entry.repeated_orbitals(self) -> List<Orbital> {
  claim result == Orbital.all.filter(orbital => has_repeat(@functions, orbital))

  var seen = Set<Function>(), repeated = Set<Orbital>()
  for at, function in @functions {
    invariant every other: Function { seen.has(other) == @functions[..at].has(other) }
    invariant every orbital: Orbital {
      repeated.has(orbital) == has_repeat(@functions[..at], orbital)
    }

    if not seen.add(function) { repeated.add(function.orbital) }
  }

  Orbital.all.filter(orbital => repeated.has(orbital))
}

pub spec fn has_repeat(functions: [Function], orbital: Orbital) -> Bool {
  any at, function in functions {
    function.orbital == orbital and functions[..at].has(function)
  }
}
