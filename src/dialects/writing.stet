// What the dialects' writers have in common.
import ../basis { Orbital }
import ../blocks { Block }
import ../elements { Element }
import ../potential { Part, Potential, Term }
import ./potentials { TermOrder }

// An element's functions, arranged in blocks that the dialect can write, and its potential.
pub data Section { element: Element, blocks: List<Block>, potential: Potential? }

pub fn potentials_in(sections: [Section]) -> List<(Element, Potential)> {
  sections.filter_map(section => (section.element, try section.potential))
}

// Returns the local part and then the others, with labels such as "d", "s-d" and "p-d".
pub fn labeled_parts(potential: Potential) -> List<(Text, Part)> {
  local = Orbital.all[potential.lmax()].name
  var labeled: List<(Text, Part)> = [(local, potential.local)]
  for l, part in potential.parts { labeled.push(("{Orbital.all[l].name}-{local}", part)) }
  labeled
}

// `letters` has the dialect's letter for each orbital type, in order.
pub fn letter(orbital: Orbital, letters: Str) -> Text { letters[Int(orbital)..=Int(orbital)] }

// Names a block's orbital types, as in "D" or "SP".
pub fn block_kind(block: Block, letters: Str) -> Text {
  var orbitals = block.columns.list()
  orbitals.dedup()
  orbitals.map(orbital => letter(orbital, letters)).join("")
}

// Returns an indented line for each row, with each column's decimal points lined up.
pub fn row_lines(block: Block) -> List<Text> {
  var lines: List<Text> = List.filled(block.rows.size, "")
  add_column(edit lines, block.rows.map(row => row.exponent.text()))
  for column in 0..block.columns.size {
    add_column(edit lines, block.rows.map(row => row.weights[column].text()))
  }

  lines.map(line => "{line.trim_end()}\n")
}

// Returns a line for each term, laid out as rows are.
pub fn term_lines(terms: [Term], order: TermOrder) -> Text {
  var lines: List<Text> = List.filled(terms.size, "")
  coefficients = terms.map(term => term.coefficient.text())
  if order is :coefficient_first { add_column(edit lines, coefficients) }
  add_column(edit lines, terms.map(term => term.power.decimal()))
  add_column(edit lines, terms.map(term => term.exponent.text()))
  if order is :coefficient_last { add_column(edit lines, coefficients) }
  lines.map(line => "{line.trim_end()}\n").join("")
}

fn add_column(edit lines: List<Text>, cells: [Text]) {
  // There's always room for a sign.
  point_at = max(cells.map(cell => cell.bytes.find_or_end('.')).max() else 0, 2)
  aligned = cells.map(cell => " ".repeat(point_at - cell.bytes.find_or_end('.')) + cell)
  width = aligned.map(cell => cell.size).max() else 0
  for index, cell in aligned { lines[index].add("    {cell.pad_end(width)}") }
}
