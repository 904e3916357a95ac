// Gaussian's dialect, which is also called Gaussian94 or .gbs:
//
//     C     0
//     SP    1   1.00
//           0.1687144   1.0   1.0
//     ****
import ../basis { BasisSet, Exponent, Function, Orbital }
import ../blocks { Block, Row }
import ../elements { Element }
import ../number { Number }
import ../value
import ./reading { Line, Lines }
import ./writing { Section }

const letters = "SPDFGHIJ"
const separator = "****"

pub fn begins_with(line: Line) -> Bool { line.is_only(separator) or line.words.last() == "0" }

pub fn read(text: Str) -> BasisSet {
  var lines = Lines(text, comment: "!"), set = BasisSet()
  harmonics = lines.harmonics()  // Psi4 adds this line, which Gaussian itself doesn't accept.
  _ = lines.skip(separator)
  while lines.peek() is not none {
    header = lines.next("an element")
    named = read_elements(header)
    var functions = List<Function>()
    while not lines.skip(separator) { functions.append(read_block(edit lines)) }
    for element in named { reading.add_element(edit set, header, element, functions) }
  }

  basis.with_harmonics(set, harmonics)
}

// Several elements may share a section. In a library file, each symbol has a minus sign before it.
fn read_elements(header: Line) -> List<Element> {
  symbols = header.words[..header.words.size - 1]
  if symbols.is_empty() or header.words.last() != "0" {
    fail header.unexpected("an element, as in \"H 0\"")
  }

  symbols.map(symbol => header.read_symbol(symbol.trim_prefix("-")))
}

fn read_block(edit lines: Lines) -> List<Function> {
  header = lines.next(separator)
  if header.words[0].upper_ascii().ends_with("-ECP") { fail header.core_potential() }
  [kind, count, scale_word, ..] =
    header.words else fail header.unexpected("a block, as in \"S 3 1.00\", or {separator}")

  // Gaussian's own listings put a zero after the scale factor.
  if header.words[3..].any(word => Number.parse(word) != Number.zero()) {
    fail header.unexpected("nothing after the scale factor")
  }

  columns: List<Orbital> = match kind.upper_ascii() {
    "SP" => [:s, :p]
    "SPD" => [:s, :p, :d]
    else => [header.read_orbital(kind, letters)]
  }

  scale = header.read_number(scale_word)
  if not scale.is_positive() {
    fail header.refusal("the scale factor {scale_word} isn't positive")
  }

  block = reading.read_block(header, columns, lines.counted_rows(header, count))
  rows = block.rows.map(row => {
    exponent =
      scaled(row.exponent, scale) else fail header.refusal("a scaled exponent is out of range")
    Row { exponent, weights: row.weights }
  })

  reading.functions_of(header, Block { columns, rows })
}

// A scale factor multiplies the exponents by its square. The other dialects have no such thing, so
// it's applied as the file is read.
fn scaled(exponent: Exponent, scale: Number) -> Exponent? {
  claim if result is some(product) {
    product.value().equals(exponent.value().times(scale.value().times(scale.value())))
  }

  square = try scale.times(scale)
  product = try exponent.times(square)
  spec exact_square = scale.value().times(scale.value())
  proof value.equal_factors(square.value(), exact_square, exponent.value())
  proof value.equals_is_transitive(
    product.value(),
    exponent.value().times(square.value()),
    exponent.value().times(exact_square),
  )
  Exponent.of(product)
}

pub fn write(sections: [Section]) -> Text {
  var text = ""
  for section in sections {
    text.add("{section.element.symbol}     0\n")
    for block in section.blocks {
      text.add("{writing.block_kind(block, letters).pad_end(4)} {block.rows.size}   1.00\n")
      text.add(writing.row_lines(block).join(""))
    }

    text.add("{separator}\n")
  }

  text
}
