// What the dialects' readers have in common for effective core potentials.
import big { Nat }
import ../basis { BasisSet, Orbital }
import ../elements { Element }
import ../number { Number }
import ../potential { Part, Potential, Term, highest_lmax }
import ./meaning { PartRead, PartsRead, Share }
import ./reading { Line, LineNumber, Lines, Refusal }

// A term's line has its power and then its exponent, and the coefficient at one end.
pub type TermOrder = coefficient_last | coefficient_first

fn read_term(line: Line, order: TermOrder) -> Term {
  claim if succeeds { meaning.term_in(line, order) == result }

  (power, exponent, coefficient) = match (order, line.words[..]) {
    (:coefficient_last, [a, b, c]) => (a, b, c)
    (:coefficient_first, [a, b, c]) => (b, c, a)
    (:coefficient_last, _) => fail line.unexpected("a power, an exponent and a coefficient")
    (:coefficient_first, _) => fail line.unexpected("a coefficient, a power and an exponent")
  }

  Term {
    power: Nat.parse_decimal(power, max_digits: power.size)
      else fail line.refusal("\"{power}\" isn't a whole power of r, 0 or more"),
    exponent: line.read_exponent(exponent),
    coefficient: line.read_number(coefficient),
  }
}

pub fn read_part(header: Line, rows: [Line], order: TermOrder) -> Part {
  claim if succeeds { meaning.part_in(rows, order) == some(result) }

  if rows.is_empty() { fail header.refusal("the part has no terms") }
  rows.map(row => read_term(row, order))
}

// Gaussian, GAMESS and Molpro give each part a count of terms, and differ in where its title is.
pub type TitlePlace = above_count | beside_count | nowhere

// Reads the local part, and then one for each orbital type below lmax.
pub fn read_counted_parts(
  edit lines: Lines,
  core: Size,
  lmax: Size,
  title: TitlePlace,
  order: TermOrder,
) -> Potential {
  require lmax <= highest_lmax
  claim lines.all == old lines.all
  claim if succeeds {
    result.core == core
      and meaning.parts_from(lines.all, old lines.position, lmax + 1, title, order)
        == PartsRead { parts: [result.local] + result.parts, end: lines.position }
  }

  local = read_counted_part(edit lines, title, order)
  var parts = List<Part>()
  while parts.size < lmax {
    invariant meaning.parts_from(lines.all, old lines.position, parts.size + 1, title, order)
      == PartsRead { parts: [local] + parts, end: lines.position }

    parts.push(read_counted_part(edit lines, title, order))
  }

  Potential { core, local, parts }
}

fn read_counted_part(edit lines: Lines, title: TitlePlace, order: TermOrder) -> Part {
  claim lines.all == old lines.all
  claim if succeeds {
    meaning.part_at(lines.all, old lines.position, title, order)
      == PartRead { terms: result, end: lines.position }
  }

  previous_number = lines.all.get(lines.position - 1)?.number
  first = lines.next("a part of the potential")
  is_title = title is :above_count and not is_count(previous_number, first, lines.peek())
  header = if is_title { lines.next("a count of terms") } else { first }
  if title is not :beside_count and header.words.size > 1 {
    fail header.unexpected("a count of terms")
  }

  read_counted_terms(edit lines, header, order)
}

// A title that's blank, or only a comment, isn't among the lines. Then a part's first line is its
// count, which has a gap before it and a term after it.
pub fn is_count(previous_number: Int?, first: Line, next: Line?) -> Bool {
  previous_number is some(before)
    and before + 1 < first.number
    and next is some(after)
    and has_only_numbers(after)
}

// Reads the terms under a line that begins with their count.
fn read_counted_terms(edit lines: Lines, header: Line, order: TermOrder) -> Part {
  proved require lines.position > 0 and identical(header, lines.all[lines.position - 1])
  claim lines.all == old lines.all
  claim if succeeds {
    meaning.counted_terms_at(lines.all, old lines.position - 1, order)
      == PartRead { terms: result, end: lines.position }
  }

  declared = header.words[0].to_u64() else fail header.unexpected("a count of terms")
  var rows = List<Line>()

  // Where a term is due, one with a typo is taken too, so that the refusal points at the typo.
  while lines.peek() is some(line)
      and (has_only_numbers(line)
        or rows.size < declared and line.is_row() and line.words.size == 3) {
    rows.push(lines.next("a term"))
  }

  if rows.size != declared {
    fail header.refusal(
      "the part's count is {declared}, but it has {rows.size.with_noun("term", "terms")}"
    )
  }

  read_part(header, rows, order)
}

// This tells a term from a title, which may begin with a number, and from a count.
pub fn has_only_numbers(line: Line) -> Bool {
  line.words.size > 1 and line.words.all(word => Number.parse(word) is not none)
}

pub fn read_core(line: Line, word: Str, element: Element) -> Size {
  claim if succeeds { meaning.core_in(word, element) == result }

  electrons = Int(element) + 1
  if word.to_u64() is some(core) and core <= electrons { return Int(core) }
  fail line.refusal("{element.symbol} can have 0 to {electrons} core electrons, but not \"{word}\"")
}

pub fn read_lmax(line: Line, word: Str) -> Size {
  claim if succeeds { meaning.lmax_in(word) == result and result <= highest_lmax }

  if word.to_u64() is some(lmax) and lmax <= highest_lmax { return Int(lmax) }
  fail line.refusal("lmax can be 0 to {highest_lmax}, but not \"{word}\"")
}

// A part in a dialect that labels them. `orbital` is none for the local part.
pub data Labeled { line_number: LineNumber, orbital: Orbital?, terms: Part }

// Puts the parts in order. There has to be one local part, one for each orbital type below lmax,
// and no others.
pub fn from_labeled(header: Line, core: Size, lmax: Int, labeled: [Labeled]) -> Potential {
  require 0 <= lmax <= highest_lmax
  claim if succeeds { meaning.labeled_potential(core, lmax, labeled) == result }

  // No part that the file has is left out, or put in another's place.
  claim if succeeds {
    every part in labeled {
      if part.orbital is some(orbital) {
        result.parts.get(Int(orbital)) == some(part.terms)
      } else {
        result.local == part.terms
      }
    }
  }

  local = only_part(header, labeled, none)
  parts = Orbital.all[..lmax].map(orbital => only_part(header, labeled, orbital))
  for part in labeled {
    if part.orbital is some(orbital) and Int(orbital) >= lmax {
      message = "lmax is {lmax}, so the {orbital.name} part is extra"
      fail Refusal { line_number: part.line_number, message }
    }
  }

  Potential { core, local, parts }
}

fn only_part(header: Line, labeled: [Labeled], orbital: Orbital?) -> Part {
  claim if succeeds { meaning.part_labeled(labeled, orbital) == some(result) }

  name = orbital?.name else "local"
  matching = labeled.filter(part => part.orbital == orbital)
  if matching.get(1) is some(again) {
    fail Refusal { line_number: again.line_number, message: "the {name} part is given twice" }
  }

  first = matching.first() else fail header.refusal("the potential has no {name} part")
  first.terms
}

// A file's potentials, each with the line where it begins.
pub type Found = Map<Element, (LineNumber, Potential)>

pub fn add(edit found: Found, header: Line, element: Element, potential: Potential) {
  claim if succeeds {
    every other: Element {
      meaning.potentials_for(found, other)
        == meaning.potentials_for(old found, other)
          + if other == element { [potential] } else { [] }
    }
  }

  if found.has(element) { fail defined_twice(header, element) }
  found[element] = (header.number, potential)
}

pub fn defined_twice(header: Line, element: Element) -> Refusal {
  header.refusal("{element.symbol} has two potentials")
}

pub fn spin_orbit(line: Line) -> Refusal { line.refusal("spin-orbit parts aren't supported") }

// With no closing line, a last term that's cut inside a number would look whole.
pub fn cut_short(lines: Lines, ending: Str) -> Refusal {
  last = lines.all.last() else panic("a potential has lines")
  last.refusal("the last term has no {ending}, so the potential may be cut short")
}

// Gives each element its potential, once all of the file's functions have been read.
pub fn attach(take set: BasisSet, found: Found) -> BasisSet {
  claim if succeeds and meaning.has_no_empty_entry(old set) { meaning.has_no_empty_entry(result) }
  claim if succeeds {
    every element: Element {
      meaning.share_of(result, element) == Share {
        functions: meaning.functions_for(old set, element),
        potentials: meaning.potentials_for(found, element),
      }
    }
  }

  for element, (line_number, _) in found {
    if not set.has(element) {
      fail Refusal { line_number, message: "{element.symbol} has a potential but no functions" }
    }
  }

  for element, edit entry in set { entry.potential = found.get(element).map(placed => placed.1) }
  set
}
