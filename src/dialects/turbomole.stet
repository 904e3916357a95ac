// Turbomole's dialect, which has a block for each function:
//
//     $basis
//     *
//     h def2-SVP
//     *
//         1  p
//          0.8    1.0
//     *
//     $end
import ../basis { BasisSet, Function }
import ./reading { Line, Lines }
import ./writing { Section }

const letters = "spdfghik"

// Turbomole finds a set by its name. A # would start a comment.
pub type SetName = Text
  where it.size > 0 and it.bytes.all(c => c is '!'..='~' and c != '#'),
    "has to be one word of ASCII, without a #"

pub const default_name: SetName = "custom"

pub fn begins_with(line: Line) -> Bool { line.is_only("$basis") }

pub fn read(text: Str) -> BasisSet {
  var lines = Lines(text, comment: "#"), set = BasisSet()
  lines.require_word("$basis")
  lines.require_word("*")
  while not lines.skip("$end") {
    header = lines.next("$end")
    if header.starts_with("$ecp") { fail header.core_potential() }
    element = header.read_symbol(header.words[0])
    lines.require_word("*")
    var functions = List<Function>()
    while not lines.skip("*") { functions.append(read_block(edit lines)) }
    reading.add_element(edit set, header, element, functions)
  }

  lines.require_end(after: "$end")
  set
}

fn read_block(edit lines: Lines) -> List<Function> {
  header = lines.next("*")
  [count, kind] = header.words else fail header.unexpected("a block, as in \"3 s\", or *")
  orbital = header.read_orbital(kind, letters)
  reading.functions_of(
    header,
    reading.read_block(header, [orbital], lines.counted_rows(header, count)),
  )
}

pub fn write(sections: [Section], name: SetName) -> Text {
  var text = "$basis\n*\n"
  for section in sections {
    text.add("{section.element.symbol.lower_ascii()} {name}\n*\n")
    for block in section.blocks {
      text.add("   {block.rows.size}  {writing.block_kind(block, letters)}\n")
      text.add(writing.row_lines(block).join(""))
    }

    text.add("*\n")
  }

  text + "$end\n"
}
