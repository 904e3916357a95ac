// What a file's lines mean, in terms that the dialects share. Only claims use this. Each dialect
// builds a plain grammar on it, which gives none for a malformed file, and its reader is proved to
// accept nothing else and to return just the functions and potentials that the grammar gives.
import big { Nat }
import ../basis { BasisSet, Exponent, Function, Orbital, Primitive }
import ../blocks { Block, Row }
import ../elements { Element }
import ../number { Number }
import ../potential { Part, Potential, Term }
import ../value
import ./potentials { Found, Labeled, TermOrder, TitlePlace }
import ./reading { Line }

// Some functions, and the position of the line after theirs.
pub spec data Parsed { functions: [Function], end: Int }

// The position after a first line that says just spherical or cartesian, if there is one.
pub spec fn after_harmonics(lines: [Line]) -> Int {
  if lines.first() is some(line) and (line.is_only("spherical") or line.is_only("cartesian")) {
    1
  } else {
    0
  }
}

// All of the rows that follow the line at `at`.
pub spec fn rows_under(lines: [Line], at: Int) -> [Line] {
  require 0 <= at < lines.size

  rest = lines[at + 1..]
  rest[..rest.find_where(line => not line.is_row()) else rest.size]
}

// The same, but none if `count` doesn't spell how many there are.
pub spec fn counted_rows_under(lines: [Line], at: Int, count: Str) -> [Line]? {
  require 0 <= at < lines.size

  rows = rows_under(lines, at)
  if value_of_digits(count, 10) == rows.size and value.are_digits(count) { rows } else { none }
}

pub spec fn numbers_in(words: [Str]) -> [Number?] { words.map(word => Number.parse(word)) }

// Each row has an exponent, and then a weight for each orbital. Each column is a function.
pub spec fn columns_of(orbitals: [Orbital], rows: [[Number?]]) -> [Function]? {
  if any row in rows { row.size != orbitals.size + 1 } { return none }
  all_of(
    range_list(0, orbitals.size)
      .map(column => function_of(orbitals[column], terms_in(rows, column)))
  )
}

spec fn terms_in(rows: [[Number?]], column: Int) -> [Primitive?] {
  rows.map(row => term_of(try row.get(0), try row.get(column + 1)))
}

pub spec fn term_of(exponent: Number?, weight: Number?) -> Primitive? {
  Primitive { exponent: try Exponent.of(try exponent), weight: try weight }
}

// A function needs a nonzero weight.
pub spec fn function_of(orbital: Orbital, terms: [Primitive?]) -> Function? {
  function = try basis.sum_of(orbital, try all_of(terms))
  if function.primitives.is_empty() { none } else { function }
}

// The items, or none if any is missing.
pub spec fn all_of<T: Exact>(items: [T?]) -> [T]? {
  claim (result is not none) == every item in items { item is not none }
  claim if result is some(all) {
    all.size == items.size and every at in 0..all.size { identical(items[at], some(all[at])) }
  }

  if items.size == 0 { return [] }
  (try all_of(items[..items.size - 1])) + [try items[items.size - 1]]
}

pub spec fn joined<T: Exact>(first: [T], rest: [T]?) -> [T]? { first + try rest }

pub spec fn Parsed.after(self, first: [Function]) -> Parsed {
  Parsed { functions: first + @functions, end: @end }
}

pub spec fn functions_for(set: BasisSet, element: Element) -> [Function] {
  if set.get(element) is some(entry) { entry.functions } else { [] }
}

// All that a file gives one element. A set has room for only one potential.
pub spec data Share { functions: [Function], potentials: [Potential] }

pub spec fn Share.after(self, functions: [Function], potentials: [Potential]) -> Share {
  Share { functions: functions + @functions, potentials: potentials + @potentials }
}

pub spec fn only_potentials(potentials: [Potential]?) -> Share? {
  Share { functions: [], potentials: try potentials }
}

pub spec fn share_of(set: BasisSet, element: Element) -> Share {
  entry = set.get(element) else return Share { functions: [], potentials: [] }
  Share {
    functions: entry.functions,
    potentials: if entry.potential is some(own) { [own] } else { [] },
  }
}

pub spec fn potentials_for(found: Found, element: Element) -> [Potential] {
  if found.get(element) is some(placed) { [placed.1] } else { [] }
}

pub spec fn has_no_empty_entry(set: BasisSet) -> Bool {
  every _, entry in set { entry.functions.size > 0 }
}

// The element has these functions after any that it had, and nothing else has changed.
pub spec fn is_extended(
  before: BasisSet,
  after: BasisSet,
  element: Element,
  functions: [Function],
) -> Bool {
  functions_for(after, element) == functions_for(before, element) + functions
    and every other: Element { other == element or after.get(other) == before.get(other) }
}

// The value of a word of digits, if it's no more than `most`.
pub spec fn whole_in(word: [u8], most: Int) -> Size? {
  if word.size == 0 or not value.are_digits(word) { return none }
  number = value_of_digits(word, 10)
  if number <= most { Size.of(number) } else { none }
}

pub spec fn core_in(word: [u8], element: Element) -> Size? { whole_in(word, Int(element) + 1) }
pub spec fn lmax_in(word: [u8]) -> Size? { whole_in(word, 6) }

pub spec fn term_in(row: Line, order: TermOrder) -> Term? {
  if row.words.size != 3 { return none }
  (power, exponent, coefficient) = if order is :coefficient_first { (1, 2, 0) } else { (0, 1, 2) }
  Term {
    power: try Nat.parse_decimal(row.words[power], row.words[power].size),
    exponent: try Exponent.of(try Number.parse(row.words[exponent])),
    coefficient: try Number.parse(row.words[coefficient]),
  }
}

pub spec fn part_in(rows: [Line], order: TermOrder) -> Part? {
  terms = try all_of(rows.map(row => term_in(row, order)))
  if 1 <= terms.size <= Size.max_items() { terms } else { none }
}

// What some lines spell, and the position of the line after them.
pub spec data PartRead { terms: Part, end: Int }
pub spec data PartsRead { parts: [Part], end: Int }
pub spec data PotentialRead { potential: Potential, end: Int }

// That many counted parts, one after another.
pub spec fn parts_from(
  lines: [Line],
  at: Int,
  count: Int,
  title: TitlePlace,
  order: TermOrder,
) -> PartsRead? {
  decreases count
  claim if result is some(parsed) { at <= parsed.end }

  if count <= 0 { return PartsRead { parts: [], end: at } }
  earlier = try parts_from(lines, at, count - 1, title, order)
  last = try part_at(lines, earlier.end, title, order)
  PartsRead { parts: earlier.parts + [last.terms], end: last.end }
}

// A count has its line to itself, unless the title is beside it.
pub spec fn part_at(lines: [Line], at: Int, title: TitlePlace, order: TermOrder) -> PartRead? {
  claim if result is some(part) { at < part.end }

  if title is :beside_count { return counted_terms_at(lines, at, order) }
  has_title = title is :above_count
    and not potentials.is_count(lines.get(at - 1)?.number, try lines.get(at), lines.get(at + 1))
  count_at = if has_title { at + 1 } else { at }
  if (try lines.get(count_at)).words.size > 1 { return none }
  counted_terms_at(lines, count_at, order)
}

// The line at `at` begins with a count. That many terms follow it, and then no more numbers.
pub spec fn counted_terms_at(lines: [Line], at: Int, order: TermOrder) -> PartRead? {
  claim if result is some(part) { at < part.end <= lines.size }

  count = try whole_in((try lines.get(at)).words[0], lines.size - at - 1)
  end = at + 1 + count
  if lines.get(end) is some(next) and potentials.has_only_numbers(next) { return none }
  PartRead { terms: try part_in(lines[at + 1..end], order), end }
}

// The local part is the first, and the others go from s upward.
pub spec fn PartsRead.with_core(self, core: Size) -> PotentialRead? {
  if not 1 <= @parts.size <= 7 { return none }
  PotentialRead { potential: Potential { core, local: @parts[0], parts: @parts[1..] }, end: @end }
}

// The parts may come in any order, but each has to be there once.
pub spec fn labeled_potential(core: Size, lmax: Int, labeled: [Labeled]) -> Potential? {
  if not 0 <= lmax <= 6 { return none }
  if any part in labeled { part.orbital is some(orbital) and Int(orbital) >= lmax } { return none }
  parts = try all_of(Orbital.all[..lmax].map(orbital => part_labeled(labeled, orbital)))
  Potential { core, local: try part_labeled(labeled, none), parts }
}

pub spec fn part_labeled(labeled: [Labeled], orbital: Orbital?) -> Part? {
  matching = labeled.filter(part => part.orbital == orbital)
  if matching.size == 1 { matching[0].terms } else { none }
}

// A block's rows, as a file has them.
pub spec fn cells_of(block: Block) -> [[Number?]] { block.rows.map(row => cells_in(row)) }

pub spec fn cells_in(row: Row) -> [Number?] {
  exponent: Number? = row.exponent
  [exponent] + row.weights.map(weight => some(weight))
}

pub proof fn function_of_terms(function: Function, terms: [Primitive]) {
  require terms.size <= Size.max_items(), function.primitives.size > 0
  require is_permutation(function.primitives, basis.nonzero(terms))
  claim function_of(function.orbital, terms.map(term => some(term))) == function

  basis.sum_is_unique(function, terms)
}

pub proof fn columns_of_block(block: Block, functions: [Function]) {
  require functions.size == block.columns.size
  require every column, function in functions {
    block.holds(column, function) and function.primitives.size > 0
  }

  claim columns_of(block.columns, cells_of(block)) == some(functions)

  rows = cells_of(block)
  prove every column in 0..functions.size {
    function_of(block.columns[column], terms_in(rows, column)) == some(functions[column])
  } by {
    terms = block.rows.map(row => Primitive { exponent: row.exponent, weight: row.weights[column] })
    prove every at in 0..rows.size { terms_in(rows, column)[at] == some(terms[at]) }
    prove all_of(terms_in(rows, column)) == some(terms)
    basis.sum_is_unique(functions[column], terms)
  }
}
