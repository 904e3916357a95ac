// The dialect of GAMESS (US), as basis libraries export it. Rows are numbered, and L is s with p:
//
//     $DATA
//     CARBON
//     L   1
//     1     0.1687144    1.0    1.0
//     $END
import ../basis { BasisSet, Function, Orbital }
import ../elements
import ./reading { Line, Lines }
import ./writing { Section }

const letters = "SPDFGHIJ"

pub fn begins_with(line: Line) -> Bool { line.is_only("$DATA") }

pub fn read(text: Str) -> BasisSet {
  var lines = Lines(text, comment: "!"), set = BasisSet()
  lines.require_word("$DATA")
  while not lines.skip("$END") {
    header = lines.next("$END")
    element = elements.with_name(header.words.join(" "))
      else fail header.unexpected("an element's name, as in HYDROGEN")
    var functions = List<Function>()
    while lines.peek() is some(line) and line.words.size > 1 {
      functions.append(read_block(edit lines))
    }

    reading.add_element(edit set, header, element, functions)
  }

  lines.require_end(after: "$END")
  set
}

fn read_block(edit lines: Lines) -> List<Function> {
  header = lines.next("a block")
  [kind, count] = header.words else fail header.unexpected("a block, as in \"S 3\"")
  is_combined = kind.equals_no_case_ascii("L")
  columns: List<Orbital> = if is_combined { [:s, :p] } else { [header.read_orbital(kind, letters)] }
  var rows = List<Line>()
  for index, line in lines.counted_rows(header, count) {
    if line.words[0].to_int() != index + 1 or line.words.size == 1 {
      fail line.unexpected("row number {index + 1} and its values")
    }

    rows.push(Line { number: line.number, words: line.words[1..] })
  }

  reading.functions_of(header, reading.read_block(header, columns, rows))
}

pub fn write(sections: [Section]) -> Text {
  var text = "$DATA\n\n"
  for section in sections {
    text.add("{section.element.name.upper_ascii()}\n")
    for block in section.blocks {
      kind = if block.columns == [:s, :p] { "L" } else { writing.block_kind(block, letters) }
      text.add("{kind}   {block.rows.size}\n")
      for index, line in writing.row_lines(block) { text.add("{index + 1}".pad_end(2) + line) }
    }

    text.add("\n")  // GAMESS ends an element's functions at a blank line.
  }

  text + "$END\n"
}
