// The dialect of GAMESS (US), as basis libraries export it. Rows are numbered, and L is s with p:
//
//     $DATA
//     CARBON
//     L   1
//     1     0.1687144    1.0    1.0
//     $END
//     $ECP
//     NA-ECP GEN 10 0
//     1 ----- s potential -----
//         -10.0     1    175.550259
//     $END
import ../basis { BasisSet, Function, Orbital }
import ../elements { Element }
import ../potential { Potential }
import ./meaning { Parsed, PotentialRead, Share }
import ./potentials { Found }
import ./reading { Line, Lines }
import ./writing { Section }

const letters = "SPDFGHIJ"

pub fn begins_with(line: Line) -> Bool { line.is_only("$DATA") }

pub fn read(text: Str) -> BasisSet {
  claim if succeeds {
    meaning.has_no_empty_entry(result) and every element: Element {
      sections_from(Lines(text, "!").all, 1, element) == meaning.share_of(result, element)
    }
  }

  var lines = Lines(text, comment: "!"), set = BasisSet()
  spec all = lines.all
  lines.require_word("$DATA")
  while not lines.skip("$END") {
    invariant lines.all == all and meaning.has_no_empty_entry(set)
    invariant every element: Element {
      sections_from(all, 1, element) == sections_from(all, lines.position, element)
        ?.after(meaning.functions_for(set, element), [])
    }

    header = lines.next("$END")
    element = element_in(header) else fail header.unexpected("an element's name, as in HYDROGEN")
    reading.add_element(edit set, header, element, read_blocks(edit lines))
  }

  potentials.attach(set, read_potentials(edit lines))
}

fn element_in(header: Line) -> Element? { elements.with_name(header.words.join(" ")) }

fn read_blocks(edit lines: Lines) -> List<Function> {
  claim lines.all == old lines.all
  claim if succeeds {
    blocks_from(lines.all, old lines.position) == Parsed { functions: result, end: lines.position }
  }

  var functions = List<Function>()
  while lines.peek() is some(line) and line.words.size > 1 {
    invariant blocks_from(lines.all, old lines.position)
      == blocks_from(lines.all, lines.position)?.after(functions)

    functions.append(read_block(edit lines))
  }

  functions
}

fn read_block(edit lines: Lines) -> List<Function> {
  claim lines.all == old lines.all
  claim if succeeds {
    block_at(lines.all, old lines.position) == Parsed { functions: result, end: lines.position }
  }

  header = lines.next("a block")
  [kind, count] = header.words else fail header.unexpected("a block, as in \"S 3\"")
  is_combined = kind.equals_no_case_ascii("L")
  columns: List<Orbital> = if is_combined { [:s, :p] } else { [header.read_orbital(kind, letters)] }
  rows = without_row_numbers(lines.counted_rows(header, count))
  reading.functions_of(header, reading.read_block(header, columns, rows))
}

fn without_row_numbers(lines: [Line]) -> List<Line> {
  claim if succeeds { are_numbered(lines) }
  claim if succeeds {
    result.map(row => meaning.numbers_in(row.words))
      == lines.map(row => meaning.numbers_in(row.words[1..]))
  }

  var rows = List<Line>()
  for index, line in lines {
    if line.words[0].to_int() != index + 1 or line.words.size == 1 {
      fail line.unexpected("row number {index + 1} and its values")
    }

    rows.push(Line { number: line.number, words: line.words[1..] })
  }

  rows
}

// Reads the rest of the file, which is an $ECP group or nothing.
fn read_potentials(edit lines: Lines) -> Found {
  claim if succeeds {
    every element: Element {
      group_at(old lines.all, old lines.position, element)
        == some(meaning.potentials_for(result, element))
    }
  }

  var found = Found()
  has_group = lines.skip("$ECP")
  while has_group and not lines.skip("$END") {
    invariant lines.all == old lines.all
    invariant if not has_group { found.is_empty() and lines.position == old lines.position }
    invariant if has_group {
      every element: Element {
        potentials_from(lines.all, old lines.position + 1, element) == meaning.joined(
          meaning.potentials_for(found, element),
          potentials_from(lines.all, lines.position, element),
        )
      }
    }

    header = lines.next("$END")
    element = owner_of(header.words[0])
      else fail header.unexpected("a potential's name, as in NA-ECP, or $END")
    potentials.add(edit found, header, element, read_potential(edit lines, header, element))
  }

  lines.require_end(after: "$END")
  found
}

// A potential's name begins with its element's symbol and a hyphen.
fn owner_of(name: Str) -> Element? {
  (symbol, some(_)) = name.cut('-') else return none
  elements.with_symbol(symbol)
}

fn read_potential(edit lines: Lines, header: Line, element: Element) -> Potential {
  claim lines.all == old lines.all
  claim if succeeds {
    potential_under(header, lines.all, old lines.position, element)
      == PotentialRead { potential: result, end: lines.position }
  }

  if header.words.size != 4 or not header.words[1].equals_no_case_ascii("GEN") {
    fail header.unexpected("a potential in full, as in \"NA-ECP GEN 10 2\"")
  }

  core = potentials.read_core(header, header.words[2], element)
  lmax = potentials.read_lmax(header, header.words[3])
  potentials.read_counted_parts(edit lines, core, lmax, :beside_count, :coefficient_first)
}

// The grammar. This is what the sections from `at` to the end of the file give the element.
spec fn sections_from(lines: [Line], at: Int, element: Element) -> Share? {
  decreases lines.size - at

  header = try lines.get(at)
  if header.is_only("$END") {
    return meaning.only_potentials(group_at(lines, at + 1, element))
  }

  section = try blocks_from(lines, at + 1)
  own = if (try element_in(header)) == element { section.functions } else { [] }
  sections_from(lines, section.end, element)?.after(own, [])
}

spec fn blocks_from(lines: [Line], at: Int) -> Parsed? {
  decreases lines.size - at
  claim if result is some(parsed) { at <= parsed.end }

  if not (lines.get(at) is some(line) and line.words.size > 1) {
    return Parsed { functions: [], end: at }
  }

  block = try block_at(lines, at)
  blocks_from(lines, block.end)?.after(block.functions)
}

spec fn block_at(lines: [Line], at: Int) -> Parsed? {
  [kind, count] = (try lines.get(at)).words else return none
  rows = try meaning.counted_rows_under(lines, at, count)
  if not are_numbered(rows) { return none }
  orbitals: [Orbital] = if kind.equals_no_case_ascii("L") {
    [:s, :p]
  } else {
    [try reading.orbital_named(kind, letters)]
  }

  functions = try meaning.columns_of(orbitals, rows.map(row => meaning.numbers_in(row.words[1..])))
  Parsed { functions, end: at + 1 + rows.size }
}

spec fn are_numbered(rows: [Line]) -> Bool {
  every index, row in rows { parsed_int(row.words[0]) == index + 1 }
}

spec fn group_at(lines: [Line], at: Int, element: Element) -> [Potential]? {
  if at == lines.size { return [] }
  if (try lines.get(at)).is_only("$ECP") { potentials_from(lines, at + 1, element) } else { none }
}

spec fn potentials_from(lines: [Line], at: Int, element: Element) -> [Potential]? {
  decreases lines.size - at

  header = try lines.get(at)
  if header.is_only("$END") {
    return if at + 1 == lines.size { [] } else { none }
  }

  owner = try owner_of(header.words[0])
  parsed = try potential_under(header, lines, at + 1, owner)
  own = if owner == element { [parsed.potential] } else { [] }
  meaning.joined(own, potentials_from(lines, parsed.end, element))
}

spec fn potential_under(header: Line, lines: [Line], at: Int, owner: Element) -> PotentialRead? {
  claim if result is some(parsed) { at <= parsed.end }

  [_, kind, core, lmax] = header.words else return none
  if not kind.equals_no_case_ascii("GEN") { return none }
  count = (try meaning.lmax_in(lmax)) + 1
  parts = try meaning.parts_from(lines, at, count, :beside_count, :coefficient_first)
  parts.with_core(try meaning.core_in(core, owner))
}

pub fn write(sections: [Section]) -> Text {
  var text = "$DATA\n\n"
  for section in sections {
    text.add("{section.element.name.upper_ascii()}\n")
    for block in section.blocks {
      kind = if block.columns == [:s, :p] { "L" } else { writing.block_kind(block, letters) }
      text.add("{kind}   {block.rows.size}\n")
      for index, line in writing.row_lines(block) { text.add("{index + 1}".pad_end(2) + line) }
    }

    text.add("\n")  // GAMESS ends an element's functions at a blank line.
  }

  text + "$END\n" + potentials_group(writing.potentials_in(sections))
}

fn potentials_group(listed: [(Element, Potential)]) -> Text {
  if listed.is_empty() { return "" }
  var text = "\n$ECP\n"
  for (element, potential) in listed {
    text.add("{element.symbol.upper_ascii()}-ECP GEN {potential.core} {potential.lmax()}\n")
    for (label, terms) in writing.labeled_parts(potential) {
      text.add("{terms.size} ----- {label} potential -----\n")
      text.add(writing.term_lines(terms, :coefficient_first))
    }
  }

  text + "$END\n"
}
