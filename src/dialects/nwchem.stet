// NWChem's dialect, where a block may have any number of columns, and declares no count:
//
//     BASIS "ao basis" PRINT
//     H    S
//          0.4446    0.478148    0.0
//          0.122     0.50124     1.0
//     END
//     ECP
//     Na   nelec 10
//     Na   ul
//          1    175.550259    -10.0
//     END
import ../basis { BasisSet, Function, Harmonics, Orbital }
import ../elements { Element }
import ../potential { Potential, highest_lmax }
import ./meaning { Share }
import ./potentials { Found, Labeled }
import ./reading { Line, Lines, Refusal }
import ./writing { Section }

const letters = "SPDFGHIK"

pub fn begins_with(line: Line) -> Bool { line.starts_with("basis") or line.is_only("ecp") }

pub fn read(text: Str) -> BasisSet {
  claim if succeeds {
    meaning.has_no_empty_entry(result) and every element: Element {
      blocks_from(Lines(text, "#").all, 1, element) == meaning.share_of(result, element)
    }
  }

  var lines = Lines(text, comment: "#"), set = BasisSet()
  spec all = lines.all
  harmonics = read_opening(lines.next("BASIS"))
  while not lines.skip("end") {
    invariant lines.all == all and meaning.has_no_empty_entry(set)
    invariant every element: Element {
      blocks_from(all, 1, element)
        == blocks_from(all, lines.position, element)?.after(meaning.functions_for(set, element), [])
    }

    header = lines.next("END")
    [symbol, kind] = header.words else fail header.unexpected("a block, as in \"H S\", or END")
    element = header.read_symbol(symbol)
    reading.add_functions(edit set, element, read_block(header, kind, lines.rows()))
  }

  potentials.attach(basis.with_harmonics(set, harmonics), read_potentials(edit lines))
}

// These options don't change what the functions are.
const harmless_options: List<Text> = ["print", "noprint", "segment", "nosegment"]

fn read_opening(line: Line) -> Harmonics? {
  if line.starts_with("ecp") { fail line.refusal("potentials have to follow the functions") }
  if not line.starts_with("basis") { fail line.unexpected("BASIS") }
  var harmonics: Harmonics? = none
  for option in options_in(line) {
    if Harmonics.from_name(option) is some(kind) {
      if harmonics is some(earlier) and earlier != kind {
        fail line.refusal("the set can't be both spherical and cartesian")
      }

      harmonics = kind
    } else if not harmless_options.has(option) {
      fail unsupported(line, option)
    }
  }

  harmonics
}

fn unsupported(opening: Line, option: Str) -> Refusal {
  opening.refusal("the option \"{option}\" isn't supported")
}

// Returns every word after BASIS or ECP but the set's name, if it has one. A name in quotes may be
// anywhere, and any other has to come first.
fn options_in(opening: Line) -> List<Text> {
  rest = opening.words[1..].join(" ").lower_ascii()
  match rest.split('"').list() {
    [before, _name, after] => "{before} {after}".words().map(word => "{word}")
    [unquoted] => {
      words = unquoted.words().map(word => "{word}")
      if words.first() is some(first) and can_be_name(first) { words[1..] } else { words }
    }
    else => fail opening.refusal("the set's name needs one pair of quotes, with no # inside")
  }
}

// To NWChem a semicolon ends a line and a backslash continues it, so either may follow an option.
fn can_be_name(word: Str) -> Bool {
  Harmonics.from_name(word) is none and word != "rel" and not word.has(';') and not word.has('\\')
}

// The first row decides how many columns the block has.
fn read_block(header: Line, kind: Str, rows: [Line]) -> List<Function> {
  claim if succeeds { functions_in(kind, rows) == some(result) and result.size > 0 }

  columns: List<Orbital> = if kind.equals_no_case_ascii("SP") {
    [:s, :p]
  } else {
    width = if rows.first() is some(row) and row.words.size > 1 { row.words.size - 1 } else { 1 }
    List.filled(width, header.read_orbital(kind, letters))
  }

  reading.functions_of(header, reading.read_block(header, columns, rows))
}

// Each item of the ECP section names its element, so they may come in any order.
data Item { header: Line, element: Element, content: Content }
type Content = core(Size) | part(Labeled)

fn read_potentials(edit lines: Lines) -> Found {
  claim if succeeds {
    every element: Element {
      section_at(old lines.all, old lines.position, element)
        == some(meaning.potentials_for(result, element))
    }
  }

  if lines.peek() is some(line) and line.starts_with("ecp") {
    return gather_potentials(read_items(edit lines))
  }

  require_end(lines)
  Found()
}

fn require_end(lines: Lines) {
  if lines.peek() is some(line) and line.starts_with("so") { fail potentials.spin_orbit(line) }
  lines.require_end(after: "END")
}

// Reads the ECP section, which has to be the rest of the file.
fn read_items(edit lines: Lines) -> List<Item> {
  claim if succeeds {
    items_from(old lines.all, old lines.position + 1) == some(result)
  }

  opening = lines.next("ECP")
  for option in options_in(opening) {
    if option is not "print" | "noprint" { fail unsupported(opening, option) }
  }

  var items = List<Item>()
  while not lines.skip("end") {
    invariant lines.all == old lines.all
    invariant items_from(lines.all, old lines.position + 1)
      == meaning.joined(items, items_from(lines.all, lines.position))

    items.push(read_item(edit lines))
  }

  require_end(lines)
  items
}

fn gather_potentials(items: [Item]) -> Found {
  claim if succeeds {
    every element: Element {
      items_give(items, element) == some(meaning.potentials_for(result, element))
    }
  }

  var found = Found()
  for at, element in Element.all {
    invariant every other: Element {
      if Int(other) < at {
        items_give(items, other) == some(meaning.potentials_for(found, other))
      } else {
        meaning.potentials_for(found, other) == []
      }
    }

    own = items.filter(item => item.element == element)
    if own.first() is some(first) {
      potentials.add(edit found, first.header, element, potential_from(own))
    }
  }

  found
}

fn read_item(edit lines: Lines) -> Item {
  claim lines.all == old lines.all
  claim if succeeds {
    item_at(lines.all, old lines.position) == ItemRead { item: result, end: lines.position }
  }

  header = lines.next("END")
  content: Content = match header.words {
    [symbol, word, count] if word.equals_no_case_ascii("nelec") =>
      :core(potentials.read_core(header, count, header.read_symbol(symbol)))
    [_, label] => {
      orbital: Orbital? = if label.equals_no_case_ascii("ul") {
        none
      } else {
        header.read_orbital(label, letters)
      }

      terms = potentials.read_part(header, lines.rows(), :coefficient_last)
      :part(Labeled { line_number: header.number, orbital, terms })
    }
    else => fail header.unexpected("\"Na nelec 10\", a part, as in \"Na ul\", or END")
  }

  Item { header, element: header.read_symbol(header.words[0]), content }
}

// The items are all one element's.
fn potential_from(items: [Item]) -> Potential {
  require items.size > 0
  claim if succeeds { potential_in(items) == result }

  var core: Size? = none, labeled = List<Labeled>()
  for at, item in items {
    invariant labeled == parts_in(items[..at])
    invariant cores_in(items[..at]) == if core is some(count) { [count] } else { [] }

    match item.content {
      :core(_) if core is not none => fail potentials.defined_twice(item.header, item.element)
      :core(count) => core = count
      :part(part) => labeled.push(part)
    }
  }

  header = items[0].header
  electrons = core else fail header.refusal("the potential has no nelec")
  lmax = labeled.count(part => part.orbital is not none)
  if lmax > highest_lmax {
    fail header.refusal("the potential has more than {highest_lmax} parts besides ul")
  }

  potentials.from_labeled(header, electrons, lmax, labeled)
}

// The grammar. This is what the blocks from `at` to the end of the file give the element.
spec fn blocks_from(lines: [Line], at: Int, element: Element) -> Share? {
  decreases lines.size - at

  header = try lines.get(at)
  if header.is_only("end") {
    return meaning.only_potentials(section_at(lines, at + 1, element))
  }

  [symbol, kind] = header.words else return none
  rows = meaning.rows_under(lines, at)
  functions = try functions_in(kind, rows)
  own = if (try elements.with_symbol(symbol)) == element { functions } else { [] }
  blocks_from(lines, at + 1 + rows.size, element)?.after(own, [])
}

spec fn functions_in(kind: Str, rows: [Line]) -> [Function]? {
  cells = rows.map(row => meaning.numbers_in(row.words))
  if kind.equals_no_case_ascii("SP") { return meaning.columns_of([:s, :p], cells) }
  orbital = try reading.orbital_named(kind, letters)
  meaning.columns_of((try rows.first()).words[1..].map(_ => orbital), cells)
}

spec fn section_at(lines: [Line], at: Int, element: Element) -> [Potential]? {
  if at == lines.size { return [] }
  if not (try lines.get(at)).starts_with("ecp") { return none }
  items_give(try items_from(lines, at + 1), element)
}

spec fn items_from(lines: [Line], at: Int) -> [Item]? {
  decreases lines.size - at

  if (try lines.get(at)).is_only("end") {
    return if at + 1 == lines.size { [] } else { none }
  }

  first = try item_at(lines, at)
  meaning.joined([first.item], items_from(lines, first.end))
}

spec data ItemRead { item: Item, end: Int }

spec fn item_at(lines: [Line], at: Int) -> ItemRead? {
  claim if result is some(parsed) { at < parsed.end }

  header = try lines.get(at)
  element = try elements.with_symbol(header.words[0])
  if header.words is [_, word, count] and word.equals_no_case_ascii("nelec") {
    content: Content = :core(try meaning.core_in(count, element))
    return ItemRead { item: Item { header, element, content }, end: at + 1 }
  }

  [_, label] = header.words else return none
  orbital: Orbital? = if label.equals_no_case_ascii("ul") {
    none
  } else {
    try reading.orbital_named(label, letters)
  }

  rows = meaning.rows_under(lines, at)
  terms = try meaning.part_in(rows, :coefficient_last)
  content: Content = :part(Labeled { line_number: header.number, orbital, terms })
  ItemRead { item: Item { header, element, content }, end: at + 1 + rows.size }
}

spec fn items_give(items: [Item], element: Element) -> [Potential]? {
  own = items.filter(item => item.element == element)
  if own.size == 0 { [] } else { [try potential_in(own)] }
}

spec fn potential_in(items: [Item]) -> Potential? {
  [core] = cores_in(items) else return none
  parts = parts_in(items)
  meaning.labeled_potential(core, parts.count(part => part.orbital is not none), parts)
}

spec fn cores_in(items: [Item]) -> [Size] {
  items.filter_map(item => if item.content is :core(count) { count } else { none })
}

spec fn parts_in(items: [Item]) -> [Labeled] {
  items.filter_map(item => if item.content is :part(labeled) { labeled } else { none })
}

pub fn write(sections: [Section], harmonics: Harmonics?) -> Text {
  var text = "BASIS \"ao basis\" "
  if harmonics is some(kind) { text.add("{kind.name.upper_ascii()} ") }
  text.add("PRINT\n")
  for section in sections {
    for block in section.blocks {
      text.add("{section.element.symbol.pad_end(4)} {writing.block_kind(block, letters)}\n")
      text.add(writing.row_lines(block).join(""))
    }
  }

  text + "END\n" + potentials_section(writing.potentials_in(sections))
}

fn potentials_section(listed: [(Element, Potential)]) -> Text {
  if listed.is_empty() { return "" }
  var text = "\nECP\n"
  for (element, potential) in listed {
    symbol = element.symbol.pad_end(4)
    text.add("{symbol} nelec {potential.core}\n{symbol} ul\n")
    text.add(writing.term_lines(potential.local, :coefficient_last))
    for l, terms in potential.parts {
      text.add("{symbol} {writing.letter(Orbital.all[l], letters)}\n")
      text.add(writing.term_lines(terms, :coefficient_last))
    }
  }

  text + "END\n"
}
