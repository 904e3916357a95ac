// Says whether two basis sets define the same functions, and where they don't.
import ./basis { BasisSet, Function, Harmonics }
import ./elements { Element }

pub type Side = first | second

pub type Difference =
  | element_only_in(Side, Element)
  | function_only_in(Side, Element, Function)
  | harmonics(Element, first: Harmonics, second: Harmonics)

// The order of elements and of functions doesn't matter, but how often a function occurs does.
pub fn differences(first: BasisSet, second: BasisSet) -> List<Difference> {
  claim result.is_empty() == every element: Element { agree_on(element, first, second) }

  var found = List<Difference>()
  for at, element in Element.all {
    invariant found.is_empty()
      == every done: Element { Int(done) >= at or agree_on(done, first, second) }

    found.append(differences_in(element, first, second))
  }

  found
}

// Neither set has the element, or both have the same functions for it, and they don't contradict
// each other about being spherical or cartesian.
pub spec fn agree_on(element: Element, first: BasisSet, second: BasisSet) -> Bool {
  a = first.get(element) else return not second.has(element)
  b = second.get(element) else return false
  is_permutation(a.functions, b.functions)
    and (a.harmonics is none or b.harmonics is none or a.harmonics == b.harmonics)
}

fn differences_in(element: Element, first: BasisSet, second: BasisSet) -> List<Difference> {
  claim result.is_empty() == agree_on(element, first, second)

  a = first.get(element) else {
    return if second.has(element) { [:element_only_in(:second, element)] } else { [] }
  }

  b = second.get(element) else return [:element_only_in(:first, element)]
  var found = List<Difference>()
  if a.harmonics is some(one) and b.harmonics is some(other) and one != other {
    found.push(:harmonics(element, one, other))
  }

  for function in unmatched(a.functions, b.functions) {
    found.push(:function_only_in(:first, element, function))
  }

  for function in unmatched(b.functions, a.functions) {
    found.push(:function_only_in(:second, element, function))
  }

  found
}

// Returns the functions that are left when each of `others` has canceled one that's equal to it.
fn unmatched(functions: [Function], others: [Function]) -> List<Function> {
  claim every function: Function {
    result.count_of(function) == max(functions.count_of(function) - others.count_of(function), 0)
  }

  var left = functions.list()
  for other in others {
    if left.find(other) is some(at) { left.remove(at) }
  }

  left
}

pub fn Difference.describe(self, first_name: Str, second_name: Str) -> Text {
  match self {
    :element_only_in(side, element) =>
      "{element.symbol}: only in {side.choose(first_name, second_name)}"
    :harmonics(element, first, second) =>
      "{element.symbol}: {first.name} in {first_name}, but {second.name} in {second_name}"
    :function_only_in(side, element, function) => {
      "{element.symbol}: only in {side.choose(first_name, second_name)}: {formula(function)}"
    }
  }
}

fn Side.choose(self, first: Str, second: Str) -> Str {
  if self is :first { first } else { second }
}

fn formula(function: Function) -> Text {
  terms = function.primitives.map(term => "({term.exponent}, {term.weight})")
  "{function.orbital.name} {terms.join(" ")}"
}
