// Molpro's dialect. One card lists the exponents, and each `c` card after it gives the weights for
// a range of them:
//
//     basis={
//     s, H, 13.01, 1.962, 0.4446, 0.122
//     c, 1.3, 0.019685, 0.137977, 0.478148
//     }
import ../basis { BasisSet, Function, Harmonics, Primitive }
import ../blocks { Block }
import ../number { Number }
import ./reading { Line, Lines, Refusal }
import ./writing { Section }

const letters = "spdfghik"
const separators = ascii_set(",= \t")

pub fn begins_with(line: Line) -> Bool {
  joined = line.words.join("").lower_ascii()
  joined.starts_with("basis=") or joined.starts_with("basis\{")
}

pub fn read(text: Str) -> BasisSet {
  spread = text.replace("\{", ";\{;").replace("}", ";};")
  var cards = cards_in(spread), set = BasisSet()
  harmonics = cards.harmonics()
  cards.require_word("basis")
  cards.require_word("\{")
  while not cards.skip("}") {
    header = next_card(edit cards)
    if header.starts_with("ecp") { fail header.core_potential() }
    if header.words.size < 3 {
      fail header.unexpected("exponents, as in \"s, H, 1.2, 0.3\"")
    }

    element = header.read_symbol(header.words[1])
    reading.add_functions(edit set, element, read_functions(header, edit cards))
  }

  cards.require_end(after: "}")
  basis.with_harmonics(set, harmonics)
}

// A card ends at a semicolon, or with its line.
fn cards_in(text: Str) -> Lines {
  lines = text.lines()
  var cards = List<Line>()
  for index, line in lines {
    for card in line.cut('!').0.split(';') {
      // To Molpro an empty field is a value, so skipping it would shift the ones after it.
      if card.words().list().join("").contains(",,") {
        fail Refusal { line_number: index + 1, message: "there's no value between two commas" }
      }

      words = card.split_in(separators).filter(word => not word.is_empty())
      if words.size > 0 { cards.push(Line { number: index + 1, words }) }
    }
  }

  Lines.of(cards, lines.size)
}

// A card goes on in any that follow it and begin with a number.
fn next_card(edit cards: Lines) -> Line {
  first = cards.next("}")
  Line { number: first.number, words: first.words + cards.rows().flat_map(card => card.words) }
}

fn read_functions(header: Line, edit cards: Lines) -> List<Function> {
  orbital = header.read_orbital(header.words[0], letters)
  exponents = header.words[2..].map(word => header.read_exponent(word))
  var functions = List<Function>(), is_contracted = List.filled(exponents.size, false)
  while cards.peek() is some(next) and next.starts_with("c") {
    card = next_card(edit cards)
    (range, weights) = read_contraction(card, exponents.size)
    terms = List.filled_by(weights.size, at => {
      Primitive { exponent: exponents[range.first - 1 + at], weight: weights[at] }
    })

    functions.push(card.nonzero(Function(orbital, terms)))
    is_contracted[range.first - 1..range.last].fill(true)
  }

  // An exponent that's in no range is a function by itself.
  for at, exponent in exponents {
    if not is_contracted[at] {
      functions.push(Function(orbital, [Primitive { exponent, weight: Number.one() }]))
    }
  }

  functions
}

// Positions in a list of exponents, counted from 1.
data Range { first: Int, last: Int } where 1 <= first <= last

fn parse_range(word: Str) -> Range? {
  (first_word, last_word) = word.cut('.')
  first = try first_word.to_int()
  last = try (try last_word).to_int()
  if 1 <= first <= last { Range { first, last } } else { none }
}

fn read_contraction(card: Line, exponent_count: Size) -> (Range, List<Number>) {
  // A range has one weight for each of its exponents, and all of those exist.
  claim if succeeds {
    result.1.size == result.0.last - result.0.first + 1 and result.1.size == card.words.size - 2
  }

  claim if succeeds { result.0.last <= exponent_count }

  word = card.words.get(1) else fail card.unexpected("a range, as in \"c, 1.3\"")
  range = parse_range(word) else fail card.unexpected("a range, as in \"c, 1.3\"")
  if range.last > exponent_count {
    fail card.refusal(
      "the range {word} goes past the last exponent, which is number {exponent_count}"
    )
  }

  weights = card.words[2..].map(weight => card.read_number(weight))
  declared = range.last - range.first + 1
  if weights.size != declared {
    fail card.refusal(
      "the range {word} needs {declared.with_noun("weight", "weights")}, but has {weights.size}"
    )
  }

  (range, weights)
}

pub fn write(sections: [Section], harmonics: Harmonics?) -> Text {
  var text = ""
  if harmonics is some(kind) { text.add("{kind.name}\n") }
  text.add("basis=\{\n")
  for section in sections {
    for block in section.blocks {
      exponents = block.rows.map(row => row.exponent.text()).join(", ")
      text.add("{writing.block_kind(block, letters)}, {section.element.symbol}, {exponents}\n")
      for column in 0..block.columns.size { text.add(contraction_card(block, column)) }
    }
  }

  text + "}\n"
}

// The range leaves out the zeros at both ends of the column.
fn contraction_card(block: Block, column: Size) -> Text {
  weights = block.rows.map(row => row.weights[column])
  first = weights.find_where(weight => not weight.is_zero()) else panic("a function has a weight")
  last =
    weights.find_last_where(weight => not weight.is_zero()) else panic("a function has a weight")
  "c, {first + 1}.{last + 1}, {weights[first..=last].map(weight => weight.text()).join(", ")}\n"
}
