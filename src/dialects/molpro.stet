// Molpro's dialect. One card lists the exponents, and each `c` card after it gives the weights for
// a range of them:
//
//     basis={
//     s, H, 13.01, 1.962, 0.4446, 0.122
//     c, 1.3, 0.019685, 0.137977, 0.478148
//     ECP, H, 0, 0;
//     1;
//     1, 21.24, -0.5;
//     }
import ../basis { BasisSet, Exponent, Function, Harmonics, Orbital, Primitive }
import ../blocks { Block }
import ../elements { Element }
import ../number { Number }
import ../potential { Potential }
import ./meaning { Parsed, PotentialRead, Share }
import ./potentials { Found }
import ./reading { Line, Lines, Refusal }
import ./writing { Section }

const letters = "spdfghik"
const spacing = ascii_set("= \t")
const separators = ascii_set(",= \t")

// The set opens in the first card, or in the next if the first says spherical or cartesian. Each of
// those may have a line to itself, so two lines are enough. This can't ask `cards_in`, which would
// go through the whole file, and might refuse one in another dialect for its commas.
pub fn begins_with(lines: [Line]) -> Bool {
  texts = lines.first_items(2).map(line => line.words.join(" "))
  cards = texts.flat_map(text => split_cards(text).list())
  first = cards.first() else return false
  if Harmonics.from_name(first.trim().lower_ascii()) is none { return opens_set(first) }
  cards[1..].first_where(card => not card.trim().is_empty()) is some(next) and opens_set(next)
}

fn opens_set(card: Str) -> Bool {
  packed = card.replace(" ", "").lower_ascii()
  packed.starts_with("basis=") or packed.starts_with("basis\{")
}

pub fn read(text: Str) -> BasisSet {
  claim if succeeds {
    meaning.has_no_empty_entry(result) and every element: Element {
      file_gives(cards_in(with_braces_apart(text)).all, element)
        == meaning.share_of(result, element)
    }
  }

  spread = with_braces_apart(text)
  var cards = cards_in(spread), set = BasisSet(), found = Found()
  spec all = cards.all
  harmonics = cards.harmonics()
  cards.require_word("basis")
  cards.require_word("\{")
  while not cards.skip("}") {
    invariant cards.all == all and meaning.has_no_empty_entry(set)
    invariant every element: Element {
      file_gives(all, element) == blocks_from(all, cards.position, element)
        ?.after(meaning.functions_for(set, element), meaning.potentials_for(found, element))
    }

    if is_at_potential(cards) {
      spec start = cards.position
      add_potential(edit cards, edit found)
      prove every element: Element {
        potential_at(all, start, element) is some(parsed)
          and blocks_from(all, start, element)
            == blocks_from(all, cards.position, element)?.after([], parsed.own)
      }

      continue
    }

    header = next_card(edit cards)
    if header.words.size < 3 {
      fail header.unexpected("exponents, as in \"s, H, 1.2, 0.3\"")
    }

    element = header.read_symbol(header.words[1])
    reading.add_functions(edit set, element, read_functions(header, edit cards))
  }

  is_closed = not is_at_potential(cards)
  read_after_braces(edit cards, edit found)
  if not is_closed and has_unended_card(text) {
    fail potentials.cut_short(cards, "semicolon or line ending")
  }

  potentials.attach(basis.with_harmonics(set, harmonics), found)
}

fn has_unended_card(text: Str) -> Bool {
  line = reading.unended_line(text).cut('!').0
  not (line.cut_last(';').1 else line).is_blank()
}

// Each brace becomes a card of its own.
fn with_braces_apart(text: Str) -> Text { text.replace("\{", ";\{;").replace("}", ";};") }

// A card ends at a semicolon, or with its line.
fn split_cards(line: Str) -> Parts { line.split(';') }

fn cards_in(text: Str) -> Lines {
  claim if succeeds { result.position == 0 }

  lines = reading.split_lines(text)
  var cards = List<Line>(), is_after_comma = false
  for index, line in lines {
    for card in split_cards(line.cut('!').0) {
      // To Molpro an empty field is a value, so skipping it would shift the ones after it. A list
      // may go on in the next card, so the first of the two commas may be in an earlier one.
      packed = card.split_in(spacing).list().join("")
      if packed.contains(",,") or is_after_comma and packed.starts_with(",") {
        fail Refusal { line_number: index + 1, message: "there's no value between two commas" }
      }

      if not packed.is_empty() { is_after_comma = packed.ends_with(",") }
      words = card.split_in(separators).filter(word => not word.is_empty())
      if words.size > 0 { cards.push(Line { number: index + 1, words }) }
    }
  }

  Lines.of(cards, lines.size)
}

// A card goes on in any that follow it and begin with a number.
fn next_card(edit cards: Lines) -> Line {
  claim cards.all == old cards.all
  claim if succeeds {
    card_at(cards.all, old cards.position) == Card { line: result, end: cards.position }
  }

  first = cards.next("}")
  Line { number: first.number, words: first.words + cards.rows().flat_map(card => card.words) }
}

fn read_functions(header: Line, edit cards: Lines) -> List<Function> {
  require header.words.size >= 3
  claim cards.all == old cards.all
  claim if succeeds {
    block_under(header, cards.all, old cards.position)
      == Parsed { functions: result, end: cards.position }
  }

  claim if succeeds { result.size > 0 }

  orbital = header.read_orbital(header.words[0], letters)
  exponents = header.words[2..].map(word => header.read_exponent(word))
  spec cells = meaning.numbers_in(header.words[2..])
  prove are_cells(cells, exponents)
  var functions = List<Function>(), is_contracted = List.filled(exponents.size, false)
  while cards.peek() is some(next) and next.starts_with("c") {
    invariant cards.all == old cards.all and is_contracted.size == exponents.size
    invariant contractions_from(cards.all, old cards.position, orbital, cells)
      == contractions_from(cards.all, cards.position, orbital, cells)?.after(functions)
    invariant every index in 0..exponents.size {
      is_in_range(cards.all, old cards.position, index + 1)
        == (is_contracted[index] or is_in_range(cards.all, cards.position, index + 1))
    }

    invariant functions.size > 0 or not is_contracted[0]

    card = next_card(edit cards)
    (range, weights) = read_contraction(card, exponents.size)
    terms = List.filled_by(weights.size, at => {
      Primitive { exponent: exponents[range.first - 1 + at], weight: weights[at] }
    })

    functions.push(card.nonzero(Function(orbital, terms)))
    prove terms_for(cells, range.first, meaning.numbers_in(card.words[2..]))
      == terms.map(term => some(term))
    proof meaning.function_of_terms(functions[functions.size - 1], terms)
    prove contraction_in(card, orbital, cells) == functions[functions.size - 1]
    is_contracted[range.first - 1..range.last].fill(true)
  }

  // An exponent that's in no range is a function by itself.
  spec contracted = functions
  for at, exponent in exponents {
    invariant meaning.joined(
      contracted,
      uncontracted(cards.all, old cards.position, orbital, cells[..at]),
    ) == some(functions)
    invariant functions.size >= contracted.size and (functions.size > 0 or at == 0)

    if not is_contracted[at] {
      terms = [Primitive { exponent, weight: Number.one() }]
      functions.push(Function(orbital, terms))
      proof meaning.function_of_terms(functions[functions.size - 1], terms)
      prove terms.map(term => some(term)) == [meaning.term_of(cells[at], Number.one())]
    }
  }

  functions
}

spec fn are_cells(cells: [Number?], exponents: [Exponent]) -> Bool {
  cells.size == exponents.size and every at, exponent in exponents { cells[at] == exponent }
}

// Positions in a list of exponents, counted from 1.
data Range { first: Int, last: Int } where 1 <= first <= last

fn parse_range(word: Str) -> Range? {
  claim if result is some(range) { range_in(word) == (range.first, range.last) }

  (first_word, last_word) = word.cut('.')
  first = try first_word.to_int()
  last = try (try last_word).to_int()
  if 1 <= first <= last { Range { first, last } } else { none }
}

fn read_contraction(card: Line, exponent_count: Size) -> (Range, List<Number>) {
  // A range has one weight for each of its exponents, and all of those exist.
  claim if succeeds {
    result.1.size == result.0.last - result.0.first + 1 and result.1.size == card.words.size - 2
  }

  claim if succeeds { result.0.last <= exponent_count }
  claim if succeeds { range_in(card.words[1]) == (result.0.first, result.0.last) }
  claim if succeeds {
    every at, weight in result.1 { Number.parse(card.words[at + 2]) == weight }
  }

  word = card.words.get(1) else fail card.unexpected("a range, as in \"c, 1.3\"")
  range = parse_range(word) else fail card.unexpected("a range, as in \"c, 1.3\"")
  if range.last > exponent_count {
    fail card.refusal(
      "the range {word} goes past the last exponent, which is number {exponent_count}"
    )
  }

  weights = card.words[2..].map(weight => card.read_number(weight))
  declared = range.last - range.first + 1
  if weights.size != declared {
    fail card.refusal(
      "the range {word} needs {declared.with_noun("weight", "weights")}, but has {weights.size}"
    )
  }

  (range, weights)
}

fn is_at_potential(cards: Lines) -> Bool { cards.peek() is some(card) and card.starts_with("ecp") }

// Reads the rest of the file.
fn read_after_braces(edit cards: Lines, edit found: Found) {
  claim if succeeds {
    every element: Element {
      meaning.joined(
        meaning.potentials_for(old found, element),
        potentials_from(old cards.all, old cards.position, element),
      ) == some(meaning.potentials_for(found, element))
    }
  }

  while is_at_potential(cards) {
    invariant cards.all == old cards.all
    invariant every element: Element {
      meaning.joined(
        meaning.potentials_for(old found, element),
        potentials_from(cards.all, old cards.position, element),
      )
        == meaning.joined(
          meaning.potentials_for(found, element),
          potentials_from(cards.all, cards.position, element),
        )
    }

    add_potential(edit cards, edit found)
  }

  cards.require_end(after: "}")
}

fn add_potential(edit cards: Lines, edit found: Found) {
  claim cards.all == old cards.all
  claim if succeeds {
    every element: Element {
      potential_at(cards.all, old cards.position, element) is some(parsed)
        and parsed.end == cards.position
        and meaning.potentials_for(found, element)
          == meaning.potentials_for(old found, element) + parsed.own
    }
  }

  header = cards.next("a potential")
  if not 4 <= header.words.size <= 5 {
    fail header.unexpected("a potential in full, as in \"ECP, Na, 10, 2\"")
  }

  element = header.read_symbol(header.words[1])
  potentials.add(edit found, header, element, read_potential(edit cards, header, element))
}

// Here a card that begins with a number is a count or a term, and doesn't continue the one before.
fn read_potential(edit cards: Lines, header: Line, element: Element) -> Potential {
  require 4 <= header.words.size <= 5
  claim cards.all == old cards.all
  claim if succeeds {
    potential_under(header, cards.all, old cards.position, element)
      == PotentialRead { potential: result, end: cards.position }
  }

  core = potentials.read_core(header, header.words[2], element)
  lmax = potentials.read_lmax(header, header.words[3])
  if header.words.get(4) is some(word) and not header.read_number(word).is_zero() {
    fail potentials.spin_orbit(header)
  }

  potential = potentials.read_counted_parts(edit cards, core, lmax, :nowhere, :coefficient_last)
  if cards.peek() is some(card) and card.is_row() {
    fail card.refusal("lmax is {lmax}, so this part is extra")
  }

  potential
}

// The grammar. This is what the file gives the element.
spec fn file_gives(cards: [Line], element: Element) -> Share? {
  blocks_from(cards, meaning.after_harmonics(cards) + 2, element)
}

spec fn blocks_from(cards: [Line], at: Int, element: Element) -> Share? {
  decreases cards.size - at

  first = try cards.get(at)
  if first.is_only("}") {
    return meaning.only_potentials(potentials_from(cards, at + 1, element))
  }

  if first.starts_with("ecp") {
    parsed = try potential_at(cards, at, element)
    return blocks_from(cards, parsed.end, element)?.after([], parsed.own)
  }

  header = try card_at(cards, at)
  block = try block_under(header.line, cards, header.end)
  own = if (try elements.with_symbol(try header.line.words.get(1))) == element {
    block.functions
  } else {
    []
  }

  blocks_from(cards, block.end, element)?.after(own, [])
}

// A whole card, and the position after its last part.
spec data Card { line: Line, end: Int }

spec fn card_at(cards: [Line], at: Int) -> Card? {
  first = try cards.get(at)
  rest = meaning.rows_under(cards, at)
  words = first.words + rest.flat_map(part => part.words)
  if words.size > Size.max_items() { return none }
  Card { line: Line { number: first.number, words }, end: at + 1 + rest.size }
}

spec fn block_under(header: Line, cards: [Line], at: Int) -> Parsed? {
  claim if result is some(parsed) { at <= parsed.end }

  if header.words.size < 3 { return none }
  orbital = try reading.orbital_named(header.words[0], letters)
  exponents = meaning.numbers_in(header.words[2..])
  contracted = try contractions_from(cards, at, orbital, exponents)
  functions = try meaning.joined(contracted.functions, uncontracted(cards, at, orbital, exponents))
  Parsed { functions, end: contracted.end }
}

spec fn contraction_at(cards: [Line], at: Int) -> Card? {
  if (try cards.get(at)).starts_with("c") { card_at(cards, at) } else { none }
}

spec fn contractions_from(
  cards: [Line],
  at: Int,
  orbital: Orbital,
  exponents: [Number?],
) -> Parsed? {
  decreases cards.size - at
  claim if result is some(parsed) { at <= parsed.end }

  card = contraction_at(cards, at) else return Parsed { functions: [], end: at }
  function = try contraction_in(card.line, orbital, exponents)
  contractions_from(cards, card.end, orbital, exponents)?.after([function])
}

spec fn contraction_in(card: Line, orbital: Orbital, exponents: [Number?]) -> Function? {
  (first, last) = try range_in(try card.words.get(1))
  if card.words.size - 2 != last - first + 1 { return none }
  meaning.function_of(orbital, terms_for(exponents, first, meaning.numbers_in(card.words[2..])))
}

spec fn terms_for(exponents: [Number?], first: Int, weights: [Number?]) -> [Primitive?] {
  range_list(0, weights.size)
    .map(at => meaning.term_of(try exponents.get(first - 1 + at), weights[at]))
}

spec fn range_in(word: [u8]) -> (Int, Int)? {
  (first, last) = word.cut('.')
  (try parsed_int(first), try parsed_int(try last))
}

// Each exponent that's in no range of the `c` cards from `at` on, with weight 1.
spec fn uncontracted(
  cards: [Line],
  at: Int,
  orbital: Orbital,
  exponents: [Number?],
) -> [Function]? {
  decreases exponents.size

  if exponents.size == 0 { return [] }
  earlier = try uncontracted(cards, at, orbital, exponents[..exponents.size - 1])
  if is_in_range(cards, at, exponents.size) { return earlier }
  earlier + [
    try meaning.function_of(orbital, [
      meaning.term_of(exponents[exponents.size - 1], Number.one()),
    ]),
  ]
}

spec fn is_in_range(cards: [Line], at: Int, position: Int) -> Bool {
  decreases cards.size - at

  card = contraction_at(cards, at) else return false
  (card.line.words.size > 1
      and range_in(card.line.words[1]) is some((first, last))
      and first <= position <= last)
    or is_in_range(cards, card.end, position)
}

spec fn potentials_from(cards: [Line], at: Int, element: Element) -> [Potential]? {
  decreases cards.size - at

  if at == cards.size { return [] }
  if not (try cards.get(at)).starts_with("ecp") { return none }
  parsed = try potential_at(cards, at, element)
  meaning.joined(parsed.own, potentials_from(cards, parsed.end, element))
}

// A potential, if it's the element's own, and the position of the card after it.
spec data Owned { own: [Potential], end: Int }

spec fn potential_at(cards: [Line], at: Int, element: Element) -> Owned? {
  claim if result is some(parsed) { at < parsed.end }

  header = try cards.get(at)
  owner = try elements.with_symbol(try header.words.get(1))
  parsed = try potential_under(header, cards, at + 1, owner)
  Owned { own: if owner == element { [parsed.potential] } else { [] }, end: parsed.end }
}

spec fn potential_under(header: Line, cards: [Line], at: Int, owner: Element) -> PotentialRead? {
  claim if result is some(parsed) { at <= parsed.end }

  [_, _, core, lmax, ..] = header.words else return none
  if header.words.size > 5 { return none }
  if header.words.get(4) is some(word) and not (try Number.parse(word)).is_zero() { return none }
  count = (try meaning.lmax_in(lmax)) + 1
  parts = try meaning.parts_from(cards, at, count, :nowhere, :coefficient_last)
  parts.with_core(try meaning.core_in(core, owner))
}

pub fn write(sections: [Section], harmonics: Harmonics?) -> Text {
  var text = ""
  if harmonics is some(kind) { text.add("{kind.name}\n") }
  text.add("basis=\{\n")
  for section in sections {
    for block in section.blocks {
      exponents = block.rows.map(row => row.exponent.text()).join(", ")
      text.add("{writing.block_kind(block, letters)}, {section.element.symbol}, {exponents}\n")
      for column in 0..block.columns.size { text.add(contraction_card(block, column)) }
    }
  }

  for (element, potential) in writing.potentials_in(sections) {
    text.add("ECP, {element.symbol}, {potential.core}, {potential.lmax()};\n")
    for (_, terms) in writing.labeled_parts(potential) {
      text.add("{terms.size};\n")
      for term in terms {
        text.add("{term.power}, {term.exponent}, {term.coefficient};\n")
      }
    }
  }

  text + "}\n"
}

// The range leaves out the zeros at both ends of the column.
fn contraction_card(block: Block, column: Size) -> Text {
  weights = block.rows.map(row => row.weights[column])
  first = weights.find_where(weight => not weight.is_zero()) else panic("a function has a weight")
  last =
    weights.find_last_where(weight => not weight.is_zero()) else panic("a function has a weight")
  "c, {first + 1}.{last + 1}, {weights[first..=last].map(weight => weight.text()).join(", ")}\n"
}
