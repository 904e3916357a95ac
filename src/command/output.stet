// Makes an output from a set, and writes a single one to a file or to standard output.
part of main

// An output that's ready to be written, and what to say once it has been.
data Converted { text: Text, notes: List<Note> }

fn Output.style(self) -> Style {
  possible = @to.layouts()
  layout = @layout else possible[0]
  if not possible.has(layout) {
    names = possible.map(other => "{other.name}").join(" or ")
    fail Trouble { message: "{@to.name} has no {layout.name} layout, so use {names}" }
  }

  Style { dialect: @to, layout, name: @name }
}

fn Output.convert(self, take given: BasisSet) -> Converted {
  // The set keeps every function and potential, and only --harmonics can give an element a new
  // word.
  claim before dialect.write(set, _) {
    set.keys() == given.keys() and every element, entry in set {
      given.get(element) is some(was)
        and entry.functions == was.functions
        and entry.potential == was.potential
        and (entry.harmonics == was.harmonics or entry.harmonics == @harmonics)
    }
  }

  // The result is that set's text, with the notes that it calls for.
  claim dialect.write.calls.size <= 1
  claim if succeeds {
    any dialect.write(set, _) returned text {
      result.text == text
        and notes.covers(result.notes, set, @to)
        and notes.tells_own_kinds(result.notes, set, @to)
    }
  }

  set = basis.with_harmonics(given, @harmonics)
  text = dialect.write(set, @style()) catch MixedHarmonics(mixed) {
    reason = match mixed {
      :both_kinds => "the set is partly spherical and partly cartesian"
      :partly_unstated(unstated) =>
        "spherical or cartesian is stated for part of the set but not for {symbols_of(unstated)}"
    }

    fail Trouble { message: "{reason}, so choose with --harmonics" }
  }

  Converted { text, notes: notes.due(set, @to) }
}

fn Output.write(self, take given: BasisSet) {
  converted = @convert(given)
  io.save_or_print(@out?.path(), add => add(converted.text))
  write_notes(converted.notes)
}

// The bytes of any file's name in a line are printed as they are, even if they aren't UTF-8.
fn print_lines(lines: [Text]) {
  io.with_stdout(add => {
    for line in lines { add(system.raw_name_bytes("{line}\n")) }
  })
}
