// Gaussian's dialect, which is also called Gaussian94 or .gbs:
//
//     C     0
//     SP    1   1.00
//           0.1687144   1.0   1.0
//     ****
import ../basis { BasisSet, Function, Orbital }
import ../elements { Element }
import ../number { Number }
import ./reading { Line, Lines }

const letters = "SPDFGHIJ"
const separator = "****"

pub fn read(text: Str) -> BasisSet {
  var lines = Lines(text, comment: "!"), set = BasisSet()
  _ = lines.skip(separator)
  while lines.peek() is not none {
    header = lines.next("an element")
    named = read_elements(header)
    var functions = List<Function>()
    while not lines.skip(separator) { functions.append(read_block(edit lines)) }
    for element in named { reading.add_element(edit set, header, element, functions) }
  }

  set
}

// Several elements may share a section. In a library file, each symbol has a minus sign before it.
fn read_elements(header: Line) -> List<Element> {
  symbols = header.words[..header.words.size - 1]
  if symbols.is_empty() or header.words.last() != "0" {
    fail header.unexpected("an element, as in \"H 0\"")
  }

  symbols.map(symbol => header.read_symbol(symbol.trim_prefix("-")))
}

fn read_block(edit lines: Lines) -> List<Function> {
  header = lines.next(separator)
  if header.words[0].upper_ascii().ends_with("-ECP") { fail header.core_potential() }
  [kind, count, scale] =
    header.words else fail header.unexpected("a block, as in \"S 3 1.00\", or {separator}")

  if header.read_number(scale) != Number.one() { fail header.refusal("the scale isn't 1") }
  columns: List<Orbital> = match kind.upper_ascii() {
    "SP" => [:s, :p]
    "SPD" => [:s, :p, :d]
    else => [header.read_orbital(kind, letters)]
  }

  rows = lines.counted_rows(header, count)
  reading.functions_of(header, reading.read_block(header, columns, rows))
}
