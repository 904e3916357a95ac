import ./basis { Entry, Harmonics }
import ./elements { Element }
import ./samples {
  SampleFunction, SamplePotential, set_with_potentials, potential_of, refusal_from, set_of,
  small_set,
}

fn every_style() -> List<Style> {
  Dialect.all.flat_map(dialect => dialect.layouts().map(layout => Style { dialect, layout }))
}

test "any set survives every dialect and layout in turn" (
  first: (Element, SampleFunction),
  rest: List<(Element, SampleFunction)>,
) {
  var original = BasisSet()
  for (element, sample) in [first] + rest {
    // Most of the functions go to one element, so that its blocks have several columns.
    owner = if Int(element) % 4 == 0 { element } else { :carbon }
    original.get_or_insert(owner, Entry { functions: [] }).functions.push(sample.function())
  }

  var set = original
  for style in every_style() {
    text = write(set, style)
    expect detect(text) == style.dialect
    set = read(text)
    expect set.keys() == original.keys()
    for element, entry in original {
      kept = set[element].functions
      expect kept.size == entry.functions.size
      for function in kept {
        expect kept.count(other => other == function)
          == entry.functions.count(other => other == function)
      }
    }
  }
}

test "every element can be written and read in every dialect" {
  set = set_of(Element.all.map(element => (element, ["s 1:1"])))
  for style in every_style() { expect read(write(set, style)) == set }
}

test "the check on the output notices a changed digit, a lost element and a broken file" {
  set = set_of([(:hydrogen, ["s 2:0.5"])])
  expect defines("H 0\nS 1 1.00\n2 0.5\n****", set, :gaussian)
  expect not defines("H 0\nS 1 1.00\n2 0.51\n****", set, :gaussian)
  expect not defines("He 0\nS 1 1.00\n2 0.5\n****", set, :gaussian)
  expect not defines("H 0\nS 1 1.00\n2 0.5\n", set, :gaussian)
}

test "the check on the output notices that spherical or cartesian was lost, changed or made up" {
  (dialect, template) = each(
    (Dialect.nwchem, "basis KIND\nO D\n1 1\nH S\n1 1\nend"),
    (Dialect.molpro, "KIND\nbasis=\{d,O,1;s,H,1}"),
  )
  stated: Harmonics? = each(none, Harmonics.spherical, Harmonics.cartesian)
  set = basis.with_harmonics(set_of([(:oxygen, ["d 1:1"]), (:hydrogen, ["s 1:1"])]), stated)
  word = each("", "spherical", "cartesian")
  expect defines(template.replace("KIND", word), set, dialect)
    == (Harmonics.from_name(word) == stated)
}

test "the check on the output notices that one element's word was given to another" {
  text = each("basis spherical\nO D\n1 1\nC D\n1 1\nend", "spherical\nbasis=\{d,O,1;d,C,1}")
  var set = set_of([(:oxygen, ["d 1:1"]), (:carbon, ["d 1:1"])])
  set[:oxygen].harmonics = :spherical
  expect not defines(text, set, detect(text))
  set[:carbon].harmonics = :spherical
  expect defines(text, set, detect(text))
}

test "spherical or cartesian survives just where the dialect can say it" {
  set = basis.with_harmonics(small_set(), each(Harmonics.all))
  for style in every_style() {
    expected = if style.dialect is :nwchem | :molpro { set } else { small_set() }
    expect read(write(set, style)) == expected
  }
}

// Outside a name or a comment, a reader may refuse that word, but may never pass over it.
test "spherical or cartesian is kept or refused, wherever it's put in a file" {
  // Any word beside a Turbomole element is its set's name.
  style = each(every_style().filter(style => style.dialect is not :turbomole))
  kind = each(Harmonics.all)
  word = "{kind.name}{each(" ", "\n", ";", ";\n", "\\\n")}"
  text = write(small_set(), style)
  for at in 0..=text.size {
    is_between_words = at == 0 or text[at - 1].is_space()
    if not is_between_words or text[..at].count("\"") == 1 { continue }
    set = read("{text[..at]}{word}{text[at..]}") catch Refusal(_) { continue }
    expect set == basis.with_harmonics(small_set(), kind)
  }
}

const card_endings: List<Text> = [";", "; ", " ;\n", ";;\r\n", "; ! a; b\n\n! c\n"]

test "any card of a Molpro file may end with a semicolon, even the first" {
  word = each("", "spherical\n", "Cartesian\n", " SPHERICAL\n")
  text = word + write(set_with_potentials(), Style { dialect: :molpro, layout: :general })
  ending = each(card_endings)
  for at in 0..text.size {
    if text[at] != '\n' { continue }
    expect read("{text[..at]}{ending}{text[at + 1..]}") == read(text)
  }

  expect read(text.replace("\n", ending)) == read(text)
}

test "before any other dialect's set, spherical or cartesian with a semicolon is refused" {
  style = each(every_style().filter(style => style.dialect is not :molpro))
  text = "{each(Harmonics.all).name}{each(card_endings)}{write(small_set(), style)}"
  expect read(text) fails Refusal { .. }
}

test "a Molpro set is recognized only if it opens within two lines" {
  set = "basis=\{s,H,1}"
  expect detect(each("", "cartesian\n", "cartesian\n; ;", "cartesian;;\n\n! a\n;") + set) == :molpro
  opening = each(";", "cartesian;\n;\n", "cartesian,;", "carte sian;", "cartesian;spherical;")
  expect refusal_from(() => read(opening + set)).contains("in a known dialect")
}

test "a card with only a vertical tab or a no-break space isn't an empty one" {
  text = "cartesian;{each("\u{b}", "\u{a0}")};basis=\{s,H,1}"
  expect refusal_from(() => read(text)).contains("in a known dialect")
}

test "a file that isn't a basis set is refused" {
  expect refusal_from(() => read("! Only a comment\n")) == "1: the file ends without a basis set"
  expect refusal_from(() => read("****\n")) == "1: the file defines no elements"
  expect refusal_from(() => read("\nDear Ann,\n"))
    == "2: expected the start of a basis set in a known dialect, but found \"Dear Ann,\""
}

test "a file that's cut short inside a section is refused" {
  for style in every_style() {
    text = write(small_set(), style).trim_end()
    for size in 0..text.size {
      // Gaussian's dialect marks only the end of each element, so a cut just there can't be seen.
      cut = text[..size]
      if style.dialect is :gaussian and cut.trim_end().ends_with("****") { continue }
      expect read(cut) fails Refusal { .. }
    }
  }
}

// The readers' claims start from a file's lines and words, so these tests cover finding those.
test "comments, blank lines, tabs and CR LF change nothing" {
  ending = each("\r\n", "\n\n \t\n", "COMMENT 9 9\n", "\nCOMMENT9 9; 9\n")
  space = each(" ", "\t", " \t ")
  for style in every_style() {
    comment = if style.dialect is :nwchem | :turbomole { "#" } else { "!" }
    text = write(small_set(), style).replace(" ", space)
    expect read(text.replace("\n", ending.replace("COMMENT", comment))) == small_set()
  }
}

table LineEnding | characters: Str {
  lf             | "\n"
  cr_lf          | "\r\n"
  cr             | "\r"
}

test "each line may end in its own way, with or without a comment" (
  first: (LineEnding, Bool),
  rest: List<(LineEnding, Bool)>,
) {
  endings = [first] + rest
  for style in every_style() {
    comment = if style.dialect is :nwchem | :turbomole { "# 9 9" } else { "! 9 9" }
    var text = ""
    for at, line in write(small_set(), style).lines() {
      (ending, has_comment) = endings[at % endings.size]
      text.add("{line}{if has_comment { comment } else { "" }}{ending.characters}")
    }

    expect read(text) == small_set()
  }
}

test "a CR by itself ends a row or a comment" {
  expect read("basis\nH S\n3 1\r2 1\nend") == set_of([(:hydrogen, ["s 3:1 2:1"])])
  expect read("H 0\nS 1 1.00\n1 1\n****\n! From an old Mac\rC 0\rS 1 1.00\r2 1\r****\r")
    == set_of([(:hydrogen, ["s 1:1"]), (:carbon, ["s 2:1"])])
}

test "a row that's lost or repeated is refused wherever rows are counted" {
  for style in every_style().filter(style => style.dialect is not :nwchem | :molpro) {
    text = write(small_set(), style)
    lines = text.lines()
    rows = List.filled_by(lines.size, at => at).filter(at => lines[at].count(".") > 1)
    expect rows.size >= 6
    for at in rows {
      expect read((lines[..at] + lines[at + 1..]).join("\n")) fails Refusal { .. }
      expect read((lines[..=at] + lines[at..]).join("\n")) fails Refusal { .. }
    }
  }
}

test "a refusal quotes only the start of a long line" {
  expect refusal_from(() => read("é".repeat(1000))).ends_with("found \"{"é".repeat(80)}...\"")
}

test "any potentials survive any chain of dialects and layouts" (
  entries: List<(Element, SamplePotential?)>,
  chain: List<u8>,
) {
  var original = small_set()
  for (element, sample) in entries {
    original[element] = Entry {
      functions: samples.functions(["s 1:1"]),
      potential: sample.map(drawn => drawn.potential_for(element)),
    }
  }

  styles = every_style()
  var set = original
  for style in chain.first_items(5).map(at => styles[Int(at) % styles.size]) + styles {
    set = read(write(set, style))
    expect set == original and set.keys() == original.keys()
  }
}

test "every element can have a potential, up to all of its electrons and the highest lmax" {
  var set = set_of(Element.all.map(element => (element, ["s 1:1"])))
  for at, element in Element.all {
    set[element].potential = potential_of(at + 1, List.filled(at % 7 + 1, "2:1:1"))
  }

  for style in every_style() { expect read(write(set, style)) == set }
}

test "the check on the output notices a potential that's lost, moved, reordered or tidied" {
  var set = set_of([(:hydrogen, ["s 1:1"]), (:helium, ["s 1:1"])])
  set[:helium].potential = potential_of(0, ["2:1:0 2:3:4 1:5:6"])
  text = "basis=\{s,H,1;s,He,1;ecp,He,0,0;3;2,1,0;2,3,4;1,5,6}"
  expect defines(text, set, :molpro)
  (right, wrong) = each(
    ("ecp,He,0,0;3;2,1,0;2,3,4;1,5,6", ""),
    ("ecp,He", "ecp,H"),
    ("2,3,4;1,5,6", "1,5,6;2,3,4"),
    ("3;2,1,0", "2"),
  )
  expect not defines(text.replace(right, wrong), set, :molpro)
}

// Returns `set_with_potentials` in each dialect, and in Molpro's again with its potentials after
// the braces.
fn texts_with_potentials() -> List<Text> {
  texts =
    Dialect.all.map(dialect => write(set_with_potentials(), Style { dialect, layout: :separate }))
  molpro_text = write(set_with_potentials(), Style { dialect: :molpro, layout: :separate })
  texts + [molpro_text.replace("}\n", "").replace("ECP, H", "}\nECP, H")]
}

test "a file that's cut short is refused, unless the cut is just before a potential" {
  text = each(texts_with_potentials())
  whole = set_with_potentials()
  for size in 0..text.trim_end().size {
    set = read(text[..size]) catch Refusal(_) { continue }
    next = text[size..].words().first() else ""
    expect next is "ECP" | "$ECP" | "ECP," or next is "H" | "C" and detect(text) is :gaussian
    for element, entry in set {
      expect entry.functions == whole[element].functions
      expect entry.potential is none or entry.potential == whole[element].potential
    }
  }
}

test "a line of a potential that's lost or repeated is refused" {
  text = each(texts_with_potentials())
  lines = text.lines()
  first =
    lines.find_where(line => line.lower_ascii().contains("ecp")) else panic("it has potentials")
  for at in first..lines.size {
    // These two don't count their terms, and NWChem's lmax is however many parts it has.
    if detect(text) is :nwchem | :turbomole and lines[at].contains(".") { continue }
    if lines[at] == "C    P" { continue }
    expect read((lines[..at] + lines[at + 1..]).join("\n") + "\n") fails Refusal { .. }
    expect read((lines[..=at] + lines[at..]).join("\n") + "\n") fails Refusal { .. }
  }
}

test "comments, blank lines, tabs and line endings change no potential" {
  text = each(texts_with_potentials())
  ending = each("\r\n", "\r", "\n\n \t\n", "COMMENT 9 9\n", "\nCOMMENT9 9; 9\n")
  comment = if detect(text) is :nwchem | :turbomole { "#" } else { "!" }
  expect read(text.replace(" ", " \t").replace("\n", ending.replace("COMMENT", comment)))
    == set_with_potentials()
}
