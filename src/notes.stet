// What the user has to be told about an output, though it's true to its inputs.
import ./basis { BasisSet, Harmonics, Orbital }
import ./dialect { Dialect }
import ./elements { Element, symbols_of }

// A reminder gives the kind of some elements' functions, where the dialect can't say it.
pub type Note =
  | reminder(Harmonics, List<Element>, Dialect)
  | unstated(List<Element>)
  | repeats(Element, List<Orbital>)
  | potentials(List<Element>, Dialect)
  | fallback(Element, lacking_file: Text)

// Returns the notes that a set calls for when it's written in this dialect.
pub fn due(set: BasisSet, target: Dialect) -> List<Note> {
  claim covers(result, set, target)
  claim tells_own_kinds(result, set, target)

  var notes = reminders(set, target)
  unstated = basis.unstated_in(set)
  if not unstated.is_empty() { notes.push(:unstated(unstated)) }
  for element, entry in set {
    invariant tells_own_kinds(notes, set, target)
    invariant every other, _ in set {
      not basis.is_unstated(other, set) or names_unstated(notes, other)
    }

    invariant every other, done in set {
      every orbital: Orbital {
        _rest.has(other)
          or not basis.has_repeat(done.functions, orbital)
          or names_repeat(notes, other, orbital)
      }
    }

    orbitals = entry.repeated_orbitals()
    if not orbitals.is_empty() { notes.push(:repeats(element, orbitals)) }
  }

  with_potential = basis.with_potential_in(set)
  if not with_potential.is_empty() and not target.applies_potentials() {
    notes.push(:potentials(with_potential, target))
  }

  notes
}

fn reminders(set: BasisSet, target: Dialect) -> List<Note> {
  claim tells_own_kinds(result, set, target)

  if target.records_harmonics() { return [] }
  var notes = List<Note>()
  for kind in Harmonics.all {
    stated = basis.stated_in(set, kind)
    if not stated.is_empty() { notes.push(:reminder(kind, stated, target)) }
  }

  notes
}

// No unstated element and no repeat goes without its note, and nor does a potential where the job
// has to ask for it.
pub spec fn covers(notes: [Note], set: BasisSet, target: Dialect) -> Bool {
  every element, entry in set {
    (not basis.is_unstated(element, set) or names_unstated(notes, element))
      and (every orbital: Orbital {
        not basis.has_repeat(entry.functions, orbital) or names_repeat(notes, element, orbital)
      })
      and if entry.potential is not none and target is :gaussian | :gamess | :turbomole {
        names_potential(notes, element)
      }
  }
}

// Where the output can't say spherical or cartesian, the user is told each stated element's own
// kind. No element is ever said to have any other.
pub spec fn tells_own_kinds(notes: [Note], set: BasisSet, target: Dialect) -> Bool {
  every element: Element {
    every kind: Harmonics {
      names_kind(notes, element, kind)
        == (target is :gaussian | :gamess | :turbomole and set.get(element)?.harmonics == kind)
    }
  }
}

spec fn names_kind(notes: [Note], element: Element, kind: Harmonics) -> Bool {
  any note in notes {
    note is :reminder(told, named, _) and told == kind and named.has(element)
  }
}

spec fn names_unstated(notes: [Note], element: Element) -> Bool {
  any note in notes { note is :unstated(named) and named.has(element) }
}

spec fn names_repeat(notes: [Note], element: Element, orbital: Orbital) -> Bool {
  any note in notes {
    note is :repeats(named, orbitals) and named == element and orbitals.has(orbital)
  }
}

spec fn names_potential(notes: [Note], element: Element) -> Bool {
  any note in notes { note is :potentials(named, _) and named.has(element) }
}

pub fn Note.message(self) -> Text {
  match self {
    :reminder(kind, named, target) =>
      "a {target.name} file can't say that its functions are {kind.name} for {symbols_of(named)}, "
        + "so say that in the job"
    :unstated(named) =>
      "spherical or cartesian isn't stated for {symbols_of(named)}, so the program that reads "
        + "the file will use its own default (see --harmonics)"
    :repeats(element, orbitals) => {
      letters = orbitals.map(orbital => "{orbital.name}").join(", ")
      "{element.symbol} repeats one or more functions ({letters}), and every copy was written"
    }
    :potentials(named, target) =>
      "the output has a potential for {symbols_of(named)}, and the job must ask for each "
        + "potential, or {target.name} won't use it"
    :fallback(element, lacking_file) =>
      "{lacking_file} has no {element.symbol}, so it was taken from the fallback"
  }
}
