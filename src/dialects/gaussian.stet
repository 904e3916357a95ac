// Gaussian's dialect, which is also called Gaussian94 or .gbs:
//
//     C     0
//     SP    1   1.00
//           0.1687144   1.0   1.0
//     ****
//
//     Na     0
//     Na-ECP 0 10
//     s potential
//       1
//          1    175.550259    -10.0
import ../basis { BasisSet, Exponent, Function, Orbital }
import ../blocks { Block, Row }
import ../elements { Element }
import ../number { Number }
import ../potential { Potential }
import ../value
import ./meaning { Parsed, PotentialRead, Share }
import ./potentials { Found }
import ./reading { Line, Lines }
import ./writing { Section }

const letters = "SPDFGHIJ"
const separator = "****"

pub fn begins_with(line: Line) -> Bool { line.is_only(separator) or line.words.last() == "0" }

pub fn read(text: Str) -> BasisSet {
  claim if succeeds {
    meaning.has_no_empty_entry(result) and every element: Element {
      file_gives(Lines(text, "!").all, element) == meaning.share_of(result, element)
    }
  }

  var lines = Lines(text, comment: "!"), set = BasisSet()
  spec all = lines.all
  harmonics = lines.harmonics()  // Psi4 adds this line, which Gaussian itself doesn't accept.
  _ = lines.skip(separator)
  while lines.peek() is not none and not is_at_potential(lines) {
    invariant lines.all == all and meaning.has_no_empty_entry(set)
    invariant every element: Element {
      file_gives(all, element) == sections_from(all, lines.position, element)
        ?.after(meaning.functions_for(set, element), [])
    }

    header = lines.next("an element")
    named = read_elements(header)
    add_elements(edit set, header, named, read_blocks(edit lines))
  }

  found = read_potentials(edit lines)
  if not found.is_empty() and not reading.unended_line(text).cut('!').0.is_blank() {
    fail potentials.cut_short(lines, "line ending")
  }

  potentials.attach(basis.with_harmonics(set, harmonics), found)
}

fn add_elements(edit set: BasisSet, header: Line, named: [Element], functions: [Function]) {
  proved require meaning.has_no_empty_entry(set)
  claim if succeeds { meaning.has_no_empty_entry(set) }
  claim if succeeds { is_shared(old set, set, named, functions) }

  for at, element in named {
    invariant meaning.has_no_empty_entry(set) and is_shared(old set, set, named[..at], functions)

    reading.add_element(edit set, header, element, functions)
  }
}

spec fn is_shared(
  before: BasisSet,
  after: BasisSet,
  named: [Element],
  functions: [Function],
) -> Bool {
  every element: Element {
    meaning.functions_for(after, element)
      == meaning.functions_for(before, element) + if named.has(element) { functions } else { [] }
  }
}

// Several elements may share a section. In a library file, each symbol has a minus sign before it.
fn read_elements(header: Line) -> List<Element> {
  claim if succeeds { elements_in(header) == some(result) }

  symbols = header.words[..header.words.size - 1]
  if symbols.is_empty() or header.words.last() != "0" {
    fail header.unexpected("an element, as in \"H 0\"")
  }

  symbols.map(symbol => header.read_symbol(symbol.trim_prefix("-")))
}

fn read_blocks(edit lines: Lines) -> List<Function> {
  claim lines.all == old lines.all
  claim if succeeds {
    blocks_from(lines.all, old lines.position) == Parsed { functions: result, end: lines.position }
  }

  var functions = List<Function>()
  while not lines.skip(separator) {
    invariant blocks_from(lines.all, old lines.position)
      == blocks_from(lines.all, lines.position)?.after(functions)

    functions.append(read_block(edit lines))
  }

  functions
}

fn read_block(edit lines: Lines) -> List<Function> {
  claim lines.all == old lines.all
  claim if succeeds {
    block_at(lines.all, old lines.position) == Parsed { functions: result, end: lines.position }
  }

  header = lines.next(separator)
  [kind, count, scale_word, ..] =
    header.words else fail header.unexpected("a block, as in \"S 3 1.00\", or {separator}")

  // Gaussian's own listings put a zero after the scale factor.
  if header.words[3..].any(word => Number.parse(word) != Number.zero()) {
    fail header.unexpected("nothing after the scale factor")
  }

  columns = read_columns(header, kind)
  scale = header.read_number(scale_word)
  if not scale.is_positive() {
    fail header.refusal("the scale factor {scale_word} isn't positive")
  }

  block = reading.read_block(header, columns, lines.counted_rows(header, count))
  reading.functions_of(header, scale_block(header, block, scale))
}

fn read_columns(header: Line, kind: Str) -> List<Orbital> {
  claim if succeeds { orbitals_in(kind) == some(result) }

  match kind.upper_ascii() {
    "SP" => [:s, :p]
    "SPD" => [:s, :p, :d]
    else => [header.read_orbital(kind, letters)]
  }
}

fn scale_block(header: Line, block: Block, scale: Number) -> Block {
  claim if succeeds { result.columns == block.columns }
  claim if succeeds {
    meaning.cells_of(result) == meaning.cells_of(block).map(row => scaled_row(row, scale))
  }

  rows = block.rows.map(row => {
    exponent =
      scaled(row.exponent, scale) else fail header.refusal("a scaled exponent is out of range")
    Row { exponent, weights: row.weights }
  })

  Block { columns: block.columns, rows }
}

// A scale factor multiplies the exponents by its square. The other dialects have no such thing, so
// it's applied as the file is read.
fn scaled(exponent: Exponent, scale: Number) -> Exponent? {
  claim if result is some(product) {
    product.value().equals(exponent.value().times(scale.value().times(scale.value())))
  }

  square = try scale.times(scale)
  product = try exponent.times(square)
  spec exact_square = scale.value().times(scale.value())

  // `square` is the exact square, though perhaps at another scale.
  proof value.equal_factors(square.value(), exact_square, exponent.value())
  proof value.equals_is_transitive(
    product.value(),
    exponent.value().times(square.value()),
    exponent.value().times(exact_square),
  )
  Exponent.of(product)
}

// Functions and a potential have the same first line, so the next two decide. A potential's name
// may be any word, even S, but no row of numbers follows it, as one does a block's header.
fn is_potential(second: Line?, third: Line?) -> Bool {
  counts = second else return false
  if counts.words[0].upper_ascii().contains("ECP") { return true }
  [_, _, core] = counts.words else return false
  core.to_u64() is not none and not (third is some(line) and potentials.has_only_numbers(line))
}

fn is_at_potential(lines: Lines) -> Bool {
  is_potential(lines.all.get(lines.position + 1), lines.all.get(lines.position + 2))
}

// Reads the rest of the file.
fn read_potentials(edit lines: Lines) -> Found {
  claim if succeeds {
    every element: Element {
      potentials_from(old lines.all, old lines.position, element)
        == some(meaning.potentials_for(result, element))
    }
  }

  var found = Found()
  while lines.peek() is not none {
    invariant every element: Element {
      potentials_from(lines.all, old lines.position, element) == meaning.joined(
        meaning.potentials_for(found, element),
        potentials_from(lines.all, lines.position, element),
      )
    }

    header = lines.next("an element")
    named = read_elements(header)
    add_potential(edit found, header, named, read_potential(edit lines, named))
  }

  found
}

fn add_potential(edit found: Found, header: Line, named: [Element], potential: Potential) {
  claim if succeeds { is_shared_potential(old found, found, named, potential) }

  for element in named { potentials.add(edit found, header, element, potential) }
}

spec fn is_shared_potential(
  before: Found,
  after: Found,
  named: [Element],
  potential: Potential,
) -> Bool {
  every element: Element {
    meaning.potentials_for(after, element)
      == meaning.potentials_for(before, element) + if named.has(element) { [potential] } else { [] }
  }
}

fn read_potential(edit lines: Lines, named: [Element]) -> Potential {
  claim lines.all == old lines.all
  claim if succeeds {
    potential_at(lines.all, old lines.position, named)
      == PotentialRead { potential: result, end: lines.position }
  }

  counts = lines.next("a potential")
  if counts.words.size != 3 or not is_potential(counts, lines.peek()) {
    fail counts.unexpected("a potential, as in \"Na-ECP 2 10\"")
  }

  lmax = potentials.read_lmax(counts, counts.words[1])
  lightest = named.min_by(element => Int(element)) else panic("a header names an element")
  core = potentials.read_core(counts, counts.words[2], lightest)
  potentials.read_counted_parts(edit lines, core, lmax, :above_count, :coefficient_last)
}

// The grammar. This is what the file gives the element.
spec fn file_gives(lines: [Line], element: Element) -> Share? {
  at = meaning.after_harmonics(lines)
  has_separator = lines.get(at) is some(line) and line.is_only(separator)
  sections_from(lines, if has_separator { at + 1 } else { at }, element)
}

spec fn sections_from(lines: [Line], at: Int, element: Element) -> Share? {
  decreases lines.size - at

  if at == lines.size or is_potential(lines.get(at + 1), lines.get(at + 2)) {
    return meaning.only_potentials(potentials_from(lines, at, element))
  }

  header = try lines.get(at)
  section = try blocks_from(lines, at + 1)
  own = if (try elements_in(header)).has(element) { section.functions } else { [] }
  sections_from(lines, section.end, element)?.after(own, [])
}

spec fn elements_in(header: Line) -> [Element]? {
  if header.words.size < 2 or header.words.last() != "0" { return none }
  symbols = header.words[..header.words.size - 1]
  meaning.all_of(symbols.map(symbol => elements.with_symbol(symbol.trim_prefix("-"))))
}

spec fn blocks_from(lines: [Line], at: Int) -> Parsed? {
  decreases lines.size - at
  claim if result is some(parsed) { at < parsed.end <= lines.size }

  if (try lines.get(at)).is_only(separator) { return Parsed { functions: [], end: at + 1 } }
  block = try block_at(lines, at)
  blocks_from(lines, block.end)?.after(block.functions)
}

spec fn block_at(lines: [Line], at: Int) -> Parsed? {
  [kind, count, scale_word, ..] = (try lines.get(at)).words else return none
  rows = try meaning.counted_rows_under(lines, at, count)
  scale = try Number.parse(scale_word)
  if not scale.is_positive() { return none }
  cells = rows.map(row => meaning.numbers_in(row.words)).map(row => scaled_row(row, scale))
  functions = try meaning.columns_of(try orbitals_in(kind), cells)
  Parsed { functions, end: at + 1 + rows.size }
}

spec fn orbitals_in(kind: Str) -> [Orbital]? {
  if kind.upper_ascii() == "SP" { return [:s, :p] }
  if kind.upper_ascii() == "SPD" { return [:s, :p, :d] }
  [try reading.orbital_named(kind, letters)]
}

spec fn scaled_row(row: [Number?], scale: Number) -> [Number?] {
  if row.size == 0 { row } else { [scaled_cell(row[0], scale)] + row[1..] }
}

spec fn scaled_cell(cell: Number?, scale: Number) -> Number? {
  try scaled(try Exponent.of(try cell), scale)
}

spec fn potentials_from(lines: [Line], at: Int, element: Element) -> [Potential]? {
  decreases lines.size - at

  header = lines.get(at) else return []
  named = try elements_in(header)
  parsed = try potential_at(lines, at + 1, named)
  own = if named.has(element) { [parsed.potential] } else { [] }
  meaning.joined(own, potentials_from(lines, parsed.end, element))
}

spec fn potential_at(lines: [Line], at: Int, named: [Element]) -> PotentialRead? {
  claim if result is some(parsed) { at < parsed.end }

  [_, lmax, core] = (try lines.get(at)).words else return none
  if any owner in named { meaning.core_in(core, owner) is none } { return none }
  count = (try meaning.lmax_in(lmax)) + 1
  parts = try meaning.parts_from(lines, at + 1, count, :above_count, :coefficient_last)
  parts.with_core(try meaning.core_in(core, try named.first()))
}

pub fn write(sections: [Section]) -> Text {
  var text = ""
  for section in sections {
    text.add("{section.element.symbol}     0\n")
    for block in section.blocks {
      text.add("{writing.block_kind(block, letters).pad_end(4)} {block.rows.size}   1.00\n")
      text.add(writing.row_lines(block).join(""))
    }

    text.add("{separator}\n")
  }

  for at, (element, potential) in writing.potentials_in(sections) {
    if at == 0 { text.add("\n") }  // Gaussian ends the functions at a blank line.
    text.add("{element.symbol}     0\n{element.symbol}-ECP {potential.lmax()} {potential.core}\n")
    for (label, terms) in writing.labeled_parts(potential) {
      text.add("{label} potential\n  {terms.size}\n")
      text.add(writing.term_lines(terms, :coefficient_last))
    }
  }

  text
}
