// Reads a file in whichever dialect it has, and writes a set in a chosen one.
import ./basis { BasisSet, Harmonics }
import ./compare
import ./dialects/gamess
import ./dialects/gaussian
import ./dialects/molpro
import ./dialects/nwchem
import ./dialects/reading { Line, Lines, Refusal }
import ./dialects/turbomole { SetName }
import ./dialects/writing { Section }
import ./layout { Layout }
import ./elements { Element }

pub type Dialect = gaussian | nwchem | gamess | turbomole | molpro

// Returns the layouts that the dialect can express, with its usual one first.
pub fn Dialect.layouts(self) -> List<Layout> {
  match self {
    :gaussian | :gamess => [:sp, :separate]
    :nwchem => [:general, :sp, :separate]
    :turbomole => [:separate]
    :molpro => [:general, :separate]
  }
}

// The other programs choose between spherical and cartesian functions elsewhere in a job's input.
pub fn Dialect.records_harmonics(self) -> Bool { self is :nwchem | :molpro }

// The other programs ignore a potential in the file unless the job asks for it.
pub fn Dialect.applies_potentials(self) -> Bool { self is :nwchem | :molpro }

pub fn read(text: Str) -> BasisSet {
  set = match detect(text) {
    :gaussian => gaussian.read(text)
    :nwchem => nwchem.read(text)
    :gamess => gamess.read(text)
    :turbomole => turbomole.read(text)
    :molpro => molpro.read(text)
  }

  if set.is_empty() {
    fail Refusal { line_number: 1, message: "the file defines no elements" }
  }

  set
}

const any_comment = ascii_set("!#")

// The first line decides, apart from comments and a word for spherical or cartesian. Molpro's
// "basis =" is tried before NWChem's "basis".
fn detect(text: Str) -> Dialect {
  var lines = Lines(text, any_comment)
  if molpro.begins_with(lines.all) { return :molpro }
  _ = lines.harmonics()
  first = lines.next("a basis set")
  if nwchem.begins_with(first) { return :nwchem }
  if gamess.begins_with(first) { return :gamess }
  if turbomole.begins_with(first) { return :turbomole }
  if gaussian.begins_with(first) { return :gaussian }
  fail first.unexpected("the start of a basis set in a known dialect")
}

pub data Style { dialect: Dialect, layout: Layout, name: SetName = turbomole.default_name }
  where dialect.layouts().has(layout)

// The dialect says spherical or cartesian once, for the whole set, and no choice is true of it all.
pub type MixedHarmonics = both_kinds | partly_unstated(List<Element>)

// The text is read back before it's returned, so a bug in a writer can't spoil anyone's results.
pub fn write(set: BasisSet, style: Style) -> Text {
  claim if succeeds { defines(result, set, style.dialect) }

  // It refuses just the sets that one word would be wrong for.
  claim fails == (style.dialect is :nwchem | :molpro and has_mixed_harmonics(set))

  // A set that was mixed from several files may have both kinds.
  kinds = Harmonics.all.filter(kind => not basis.stated_in(set, kind).is_empty())
  if style.dialect.records_harmonics() and not kinds.is_empty() {
    unstated = basis.unstated_in(set)
    if not unstated.is_empty() { fail MixedHarmonics.partly_unstated(unstated) }
    if kinds.size > 1 { fail MixedHarmonics.both_kinds }
  }

  sections = set.map((element, entry) => {
    blocks = layout.arrange(entry.functions, style.layout)
    Section { element, blocks, potential: entry.potential }
  })

  text = match style.dialect {
    :gaussian => gaussian.write(sections)
    :nwchem => nwchem.write(sections, kinds.first())
    :gamess => gamess.write(sections)
    :turbomole => turbomole.write(sections, style.name)
    :molpro => molpro.write(sections, kinds.first())
  }

  if not defines(text, set, style.dialect) {
    panic("the output doesn't define the functions and potentials that were read")
  }

  text
}

// One element has a word, and another has the opposite one or is unstated.
spec fn has_mixed_harmonics(set: BasisSet) -> Bool {
  any _, one in set {
    one.harmonics is some(kind) and any element, other in set {
      basis.is_unstated(element, set) or other.harmonics is some(other_kind) and other_kind != kind
    }
  }
}

fn defines(text: Str, set: BasisSet, dialect: Dialect) -> Bool {
  claim if result {
    read(text) returns written
      and every element: Element { compare.agree_on(element, written, set) }
  }

  // Where the dialect can say spherical or cartesian, no element loses that word.
  claim if result and dialect.records_harmonics() {
    read(text) returns written and every element, entry in set {
      entry.harmonics is none or written.get(element)?.harmonics == entry.harmonics
    }
  }

  // In any dialect, no element gets a word that it didn't have, not even from another element.
  claim if result {
    read(text) returns written and every element, entry in written {
      entry.harmonics is none or set.get(element)?.harmonics == entry.harmonics
    }
  }

  // Each element has just its own potential, with every term in its place.
  claim if result {
    read(text) returns written and every element, entry in set {
      written.get(element) is some(again) and again.potential == entry.potential
    }
  }

  written = read(text) catch Refusal(_) { return false }
  compare.differences(written, set).is_empty()
    and keeps_harmonics(written, set, dialect)
    and keeps_potentials(written, set)
}

// To `compare`, the order of a part's terms doesn't matter, and nor do those that are zero.
fn keeps_potentials(written: BasisSet, set: BasisSet) -> Bool {
  set.all(
    (element, entry) => written.get(element) is some(again) and again.potential == entry.potential
  )
}

// To `compare`, a set that doesn't say spherical or cartesian is the same as either kind. But an
// output mustn't lose that word, or make one up, since its program would use other functions.
fn keeps_harmonics(written: BasisSet, set: BasisSet, dialect: Dialect) -> Bool {
  if not dialect.records_harmonics() { return written.all((_, entry) => entry.harmonics is none) }
  set.all((element, entry) => written.get(element)?.harmonics == entry.harmonics)
}
