// Turbomole's dialect, which has a block for each function:
//
//     $basis
//     *
//     h def2-SVP
//     *
//         1  p
//          0.8    1.0
//     *
//     $ecp
//     *
//     na def2-ecp
//     *
//       ncore = 10   lmax = 0
//     s
//         -10.0     1    175.550259
//     *
//     $end
import ../basis { BasisSet, Function, Orbital }
import ../elements { Element }
import ../potential { Potential }
import ./meaning { Parsed, PotentialRead, Share }
import ./potentials { Found, Labeled }
import ./reading { Line, Lines }
import ./writing { Section }

const letters = "spdfghik"

// Turbomole finds a set by its name. A # would start a comment.
pub type SetName = Text
  where it.size > 0 and it.bytes.all(c => c is '!'..='~' and c != '#'),
    "has to be one word of ASCII, without a #"

pub const default_name: SetName = "custom"

pub fn begins_with(line: Line) -> Bool { line.is_only("$basis") }

pub fn read(text: Str) -> BasisSet {
  claim if succeeds {
    meaning.has_no_empty_entry(result) and every element: Element {
      sections_from(Lines(text, "#").all, 2, element) == meaning.share_of(result, element)
    }
  }

  var lines = Lines(text, comment: "#"), set = BasisSet()
  spec all = lines.all
  lines.require_word("$basis")
  lines.require_word("*")
  while lines.peek() is some(line) and not line.is_only("$ecp") and not line.is_only("$end") {
    invariant lines.all == all and meaning.has_no_empty_entry(set)
    invariant every element: Element {
      sections_from(all, 2, element) == sections_from(all, lines.position, element)
        ?.after(meaning.functions_for(set, element), [])
    }

    header = lines.next("$end")
    element = header.read_symbol(header.words[0])
    lines.require_word("*")
    reading.add_element(edit set, header, element, read_blocks(edit lines))
  }

  potentials.attach(set, read_potentials(edit lines))
}

fn read_blocks(edit lines: Lines) -> List<Function> {
  claim lines.all == old lines.all
  claim if succeeds {
    blocks_from(lines.all, old lines.position) == Parsed { functions: result, end: lines.position }
  }

  var functions = List<Function>()
  while not lines.skip("*") {
    invariant blocks_from(lines.all, old lines.position)
      == blocks_from(lines.all, lines.position)?.after(functions)

    functions.append(read_block(edit lines))
  }

  functions
}

fn read_block(edit lines: Lines) -> List<Function> {
  claim lines.all == old lines.all
  claim if succeeds {
    block_at(lines.all, old lines.position) == Parsed { functions: result, end: lines.position }
  }

  header = lines.next("*")
  [count, kind] = header.words else fail header.unexpected("a block, as in \"3 s\", or *")
  orbital = header.read_orbital(kind, letters)
  reading.functions_of(
    header,
    reading.read_block(header, [orbital], lines.counted_rows(header, count)),
  )
}

// Reads the rest of the file, which is any $ecp section and then $end.
fn read_potentials(edit lines: Lines) -> Found {
  claim if succeeds {
    every element: Element {
      ending_at(old lines.all, old lines.position, element)
        == some(meaning.potentials_for(result, element))
    }
  }

  var found = Found()
  if lines.skip("$ecp") and lines.skip("*") {
    while not lines.skip("$end") {
      invariant lines.all == old lines.all
      invariant every element: Element {
        potentials_from(lines.all, old lines.position + 2, element) == meaning.joined(
          meaning.potentials_for(found, element),
          potentials_from(lines.all, lines.position, element),
        )
      }

      header = lines.next("$end")
      element = header.read_symbol(header.words[0])
      lines.require_word("*")
      potentials.add(edit found, header, element, read_potential(edit lines, element))
    }
  } else {
    lines.require_word("$end")
  }

  lines.require_end(after: "$end")
  found
}

fn read_potential(edit lines: Lines, element: Element) -> Potential {
  claim lines.all == old lines.all
  claim if succeeds {
    potential_at(lines.all, old lines.position, element)
      == PotentialRead { potential: result, end: lines.position }
  }

  header = lines.next("ncore and lmax")
  (core_word, lmax_word) =
    counts_in(header) else fail header.unexpected("counts, as in \"ncore = 10 lmax = 2\"")
  core = potentials.read_core(header, core_word, element)
  lmax = potentials.read_lmax(header, lmax_word)
  var labeled = List<Labeled>()
  while not lines.skip("*") {
    invariant lines.all == old lines.all
    invariant labeled_from(lines.all, old lines.position + 1, Orbital.all[lmax])
      == labeled_from(lines.all, lines.position, Orbital.all[lmax])?.after(labeled)

    labeled.push(read_part(edit lines, Orbital.all[lmax]))
  }

  potentials.from_labeled(header, core, lmax, labeled)
}

// Returns the words for ncore and lmax. The spaces around an equals sign are optional.
fn counts_in(header: Line) -> (Text, Text)? {
  spaced = header.words.join(" ").lower_ascii().replace("=", " = ")
  ["ncore", "=", core, "lmax", "=", lmax] = spaced.words().list() else return none
  (core, lmax)
}

// `local` is the orbital type whose l is lmax.
fn read_part(edit lines: Lines, local: Orbital) -> Labeled {
  claim lines.all == old lines.all
  claim if succeeds {
    labeled_at(lines.all, old lines.position, local)
      == LabeledRead { parts: [result], end: lines.position }
  }

  header = lines.next("*")
  var orbital: Orbital? = none
  if not header.is_only(local.name) {
    orbital = orbital_in(header, local)
      else fail header.unexpected("a part of a potential whose local part is {local.name}, or *")
  }

  terms = potentials.read_part(header, lines.rows(), :coefficient_first)
  Labeled { line_number: header.number, orbital, terms }
}

// Reads a label such as "s-d".
fn orbital_in(header: Line, local: Orbital) -> Orbital? {
  (first, rest) = header.words[0].cut('-')
  if header.words.size > 1 or reading.orbital_named(try rest, letters) != local { return none }
  reading.orbital_named(first, letters)
}

// The grammar. This is what the sections from `at` to the end of the file give the element.
spec fn sections_from(lines: [Line], at: Int, element: Element) -> Share? {
  decreases lines.size - at

  header = try lines.get(at)
  if header.is_only("$ecp") or header.is_only("$end") {
    return meaning.only_potentials(ending_at(lines, at, element))
  }

  if not (try lines.get(at + 1)).is_only("*") { return none }
  section = try blocks_from(lines, at + 2)
  own = if (try elements.with_symbol(header.words[0])) == element { section.functions } else { [] }
  sections_from(lines, section.end, element)?.after(own, [])
}

spec fn blocks_from(lines: [Line], at: Int) -> Parsed? {
  decreases lines.size - at
  claim if result is some(parsed) { at < parsed.end <= lines.size }

  if (try lines.get(at)).is_only("*") { return Parsed { functions: [], end: at + 1 } }
  block = try block_at(lines, at)
  blocks_from(lines, block.end)?.after(block.functions)
}

spec fn block_at(lines: [Line], at: Int) -> Parsed? {
  [count, kind] = (try lines.get(at)).words else return none
  rows = try meaning.counted_rows_under(lines, at, count)
  orbital = try reading.orbital_named(kind, letters)
  functions = try meaning.columns_of([orbital], rows.map(row => meaning.numbers_in(row.words)))
  Parsed { functions, end: at + 1 + rows.size }
}

spec fn ending_at(lines: [Line], at: Int, element: Element) -> [Potential]? {
  has_section = (try lines.get(at)).is_only("$ecp")
  next = if has_section { at + 1 } else { at }
  line = try lines.get(next)
  if has_section and line.is_only("*") { return potentials_from(lines, next + 1, element) }
  if line.is_only("$end") and next + 1 == lines.size { [] } else { none }
}

spec fn potentials_from(lines: [Line], at: Int, element: Element) -> [Potential]? {
  decreases lines.size - at

  header = try lines.get(at)
  if header.is_only("$end") {
    return if at + 1 == lines.size { [] } else { none }
  }

  if not (try lines.get(at + 1)).is_only("*") { return none }
  owner = try elements.with_symbol(header.words[0])
  parsed = try potential_at(lines, at + 2, owner)
  own = if owner == element { [parsed.potential] } else { [] }
  meaning.joined(own, potentials_from(lines, parsed.end, element))
}

spec fn potential_at(lines: [Line], at: Int, owner: Element) -> PotentialRead? {
  claim if result is some(parsed) { at < parsed.end }

  (core, lmax_word) = try counts_in(try lines.get(at))
  lmax = try meaning.lmax_in(lmax_word)
  parsed = try labeled_from(lines, at + 1, Orbital.all[lmax])
  potential = try meaning.labeled_potential(try meaning.core_in(core, owner), lmax, parsed.parts)
  PotentialRead { potential, end: parsed.end }
}

// Some labeled parts, and the position of the line after theirs.
spec data LabeledRead { parts: [Labeled], end: Int }

spec fn LabeledRead.after(self, first: [Labeled]) -> LabeledRead {
  LabeledRead { parts: first + @parts, end: @end }
}

spec fn labeled_from(lines: [Line], at: Int, local: Orbital) -> LabeledRead? {
  decreases lines.size - at
  claim if result is some(parsed) { at < parsed.end }

  if (try lines.get(at)).is_only("*") { return LabeledRead { parts: [], end: at + 1 } }
  first = try labeled_at(lines, at, local)
  labeled_from(lines, first.end, local)?.after(first.parts)
}

spec fn labeled_at(lines: [Line], at: Int, local: Orbital) -> LabeledRead? {
  header = try lines.get(at)
  rows = meaning.rows_under(lines, at)
  terms = try meaning.part_in(rows, :coefficient_first)
  orbital: Orbital? = if header.is_only(local.name) { none } else { try orbital_in(header, local) }
  LabeledRead {
    parts: [Labeled { line_number: header.number, orbital, terms }],
    end: at + 1 + rows.size,
  }
}

pub fn write(sections: [Section], name: SetName) -> Text {
  var text = "$basis\n*\n"
  for section in sections {
    text.add("{section.element.symbol.lower_ascii()} {name}\n*\n")
    for block in section.blocks {
      text.add("   {block.rows.size}  {writing.block_kind(block, letters)}\n")
      text.add(writing.row_lines(block).join(""))
    }

    text.add("*\n")
  }

  for at, (element, potential) in writing.potentials_in(sections) {
    if at == 0 { text.add("$ecp\n*\n") }
    text.add("{element.symbol.lower_ascii()} {name}-ecp\n*\n")
    text.add("  ncore = {potential.core}   lmax = {potential.lmax()}\n")
    for (label, terms) in writing.labeled_parts(potential) {
      text.add("{label}\n{writing.term_lines(terms, :coefficient_first)}")
    }

    text.add("*\n")
  }

  text + "$end\n"
}
