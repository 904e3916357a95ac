// Says whether two basis sets define the same functions and potentials, and where they don't.
import ./basis { BasisSet, Function, Harmonics, Orbital }
import ./elements { Element }
import ./potential { Potential, Term }

pub type Side = first | second

pub type Difference =
  | element_only_in(Side, Element)
  | function_only_in(Side, Element, Function)
  | harmonics(Element, first: Harmonics, second: Harmonics)
  | potential_only_in(Side, Element)
  | potentials(Element, List<Aspect>)

// What two potentials may differ in.
pub type Aspect = core | lmax | local | part(Orbital)

// The order of elements and of functions doesn't matter, but how often a function occurs does.
pub fn differences(first: BasisSet, second: BasisSet) -> List<Difference> {
  claim result.is_empty() == every element: Element { agree_on(element, first, second) }

  var found = List<Difference>()
  for at, element in Element.all {
    invariant found.is_empty()
      == every done: Element { Int(done) >= at or agree_on(done, first, second) }

    found.append(differences_in(element, first, second))
  }

  found
}

// Neither set has the element, or both have the same functions and potential for it, and they don't
// contradict each other about being spherical or cartesian.
pub spec fn agree_on(element: Element, first: BasisSet, second: BasisSet) -> Bool {
  a = first.get(element) else return not second.has(element)
  b = second.get(element) else return false
  is_permutation(a.functions, b.functions)
    and (a.harmonics is none or b.harmonics is none or a.harmonics == b.harmonics)
    and are_same_potential(a.potential, b.potential)
}

spec fn are_same_potential(first: Potential?, second: Potential?) -> Bool {
  a = first else return second is none
  b = second else return false
  a.core == b.core
    and a.parts.size == b.parts.size
    and are_same_part(a.local, b.local)
    and every l in 0..a.parts.size { are_same_part(a.parts[l], b.parts[l]) }
}

spec fn are_same_part(a: [Term], b: [Term]) -> Bool {
  every term: Term {
    term.coefficient.is_zero() or a.count_of(term) == b.count_of(term)
  }
}

fn differences_in(element: Element, first: BasisSet, second: BasisSet) -> List<Difference> {
  claim result.is_empty() == agree_on(element, first, second)

  a = first.get(element) else {
    return if second.has(element) { [:element_only_in(:second, element)] } else { [] }
  }

  b = second.get(element) else return [:element_only_in(:first, element)]
  var found = List<Difference>()
  if a.harmonics is some(one) and b.harmonics is some(other) and one != other {
    found.push(:harmonics(element, one, other))
  }

  for function in unmatched(a.functions, b.functions) {
    found.push(:function_only_in(:first, element, function))
  }

  for function in unmatched(b.functions, a.functions) {
    found.push(:function_only_in(:second, element, function))
  }

  if potential_difference(element, a.potential, b.potential) is some(difference) {
    found.push(difference)
  }

  found
}

fn potential_difference(element: Element, first: Potential?, second: Potential?) -> Difference? {
  claim (result is none) == are_same_potential(first, second)

  a = first else return second.map(_ => Difference.potential_only_in(:second, element))
  b = second else return :potential_only_in(:first, element)
  aspects = differing_aspects(a, b)
  if aspects.is_empty() { none } else { :potentials(element, aspects) }
}

// Only the parts that both have are compared.
fn differing_aspects(a: Potential, b: Potential) -> List<Aspect> {
  claim result.is_empty() == are_same_potential(a, b)

  var aspects = List<Aspect>()
  if a.core != b.core { aspects.push(:core) }
  if a.lmax() != b.lmax() { aspects.push(:lmax) }
  if not have_same_terms(a.local, b.local) { aspects.push(:local) }
  for l in 0..min(a.lmax(), b.lmax()) {
    if not have_same_terms(a.parts[l], b.parts[l]) { aspects.push(:part(Orbital.all[l])) }
  }

  aspects
}

fn have_same_terms(a: [Term], b: [Term]) -> Bool {
  claim result == are_same_part(a, b)

  nonzero_counts(a) == nonzero_counts(b)
}

fn nonzero_counts(terms: [Term]) -> Map<Term, Int> {
  claim are_counts(result, terms)

  var counts = Map<Term, Int>()
  for term in terms {
    if not term.coefficient.is_zero() { counts.increment(term) }
  }

  counts
}

spec fn are_counts(counts: Map<Term, Int>, terms: [Term]) -> Bool {
  every term: Term {
    if term.coefficient.is_zero() or terms.count_of(term) == 0 {
      not counts.has(term)
    } else {
      counts.get(term) is some(count) and count == terms.count_of(term)
    }
  }
}

// Returns the functions that are left when each of `others` has canceled one that's equal to it.
fn unmatched(functions: [Function], others: [Function]) -> List<Function> {
  claim every function: Function {
    result.count_of(function) == max(functions.count_of(function) - others.count_of(function), 0)
  }

  var left = functions.list()
  for other in others {
    if left.find(other) is some(at) { left.remove(at) }
  }

  left
}

pub fn Difference.describe(self, first_name: Str, second_name: Str) -> Text {
  match self {
    :element_only_in(side, element) =>
      "{element.symbol}: only in {side.choose(first_name, second_name)}"
    :harmonics(element, first, second) =>
      "{element.symbol}: {first.name} in {first_name}, but {second.name} in {second_name}"
    :function_only_in(side, element, function) => {
      "{element.symbol}: only in {side.choose(first_name, second_name)}: {formula(function)}"
    }
    :potential_only_in(side, element) =>
      "{element.symbol}: potential only in {side.choose(first_name, second_name)}"
    :potentials(element, aspects) =>
      "{element.symbol}: potentials differ in {aspects.map(aspect => aspect.word()).join(", ")}"
  }
}

fn Aspect.word(self) -> Text {
  match self {
    :core => "core"
    :lmax => "lmax"
    :local => "local"
    :part(orbital) => orbital.name
  }
}

fn Side.choose(self, first: Str, second: Str) -> Str {
  if self is :first { first } else { second }
}

fn formula(function: Function) -> Text {
  terms = function.primitives.map(term => "({term.exponent}, {term.weight})")
  "{function.orbital.name} {terms.join(" ")}"
}
