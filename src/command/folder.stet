// `convert` into a folder: plans every output, checks the plan, and only then saves it.
part of main

// One input's output, and its name in the folder.
data Planned { input: cli.FileOrDash, name: Text, converted: Converted }

fn Planned.note_prefix(self) -> Text { "{@input.text()}: " }

fn path_in(folder: Path, name: Str) -> Path { "{folder}/{name}" }

spec fn is_planned(target: Path, bytes: [u8], folder: Path, plan: [Planned]) -> Bool {
  any planned in plan {
    identical(target, path_in(folder, planned.name)) and bytes == planned.converted.text.bytes
  }
}

// The set that was read from its input was converted, with just this result.
spec fn is_from_its_input(planned: Planned) -> Bool {
  any Selection.read(_, input) returned set {
    identical(input, planned.input)
      and any Output.convert(_, given) returned converted {
        identical(given, set) and converted == planned.converted
      }
  }
}

// Returns the outputs' names. Their notes have been written by then, since a reader that stops
// after a few paths ends the program.
fn convert_into(folder: Path, files: Inputs, selection: Selection, output: Output) -> List<Text> {
  // Nothing is saved until every input has been converted, and the whole plan has been checked.
  claim before io.save(target, bytes, _) {
    any plan_outputs(inputs, _, _) returned plan {
      identical(inputs, files)
        and is_planned(target, bytes, folder, plan)
        and (any refuse_shared_names(checked) returned _ { identical(checked, plan[..]) })
        and any refuse_taken_places(place, checked) returned _ {
          identical(place, folder) and identical(checked, plan[..])
        }
    }
  }

  // Then every output is saved, and gets its notes.
  claim if succeeds {
    any plan_outputs(inputs, _, _) returned plan {
      identical(inputs, files)
        and (any save_all(place, outputs, _) returned _ {
          identical(place, folder) and identical(outputs, plan[..])
        })
        and any note_all(noted) returned _ { identical(noted, plan[..]) }
    }
  }

  if files.any(file => file.file() is none) {
    fail Trouble { message: "standard input has no name, so it can't be converted into a folder" }
  }

  // Every output is ready before the folder changes, since any input may be refused.
  plan = plan_outputs(files, selection, output)
  refuse_shared_names(plan)
  refuse_taken_places(folder, plan)
  var saved: Size = 0
  save_all(folder, plan, edit saved) catch e {
    // The outputs that were saved stay, so they need their notes.
    note_all(plan[..saved])
    fail e
  }

  note_all(plan)
  plan.map(planned => planned.name)
}

fn plan_outputs(files: Inputs, selection: Selection, output: Output) -> List<Planned> {
  // There's an output for each input, in order, and it's made from that input alone.
  claim if succeeds {
    result.size == files.size and every at, planned in result {
      identical(planned.input, files[at]) and is_from_its_input(planned)
    }
  }

  claim if succeeds {
    every Output.convert(_, _) returned converted {
      any planned in result { planned.converted == converted }
    }
  }

  // This spares the claim on saving, in main.stet, a long search.
  claim if succeeds { dialect.write returned _ }

  var plan = List<Planned>()
  for done, input in files {
    invariant plan.size == done

    converted = output.convert(selection.read(input))
    plan.push(Planned { input, name: naming.output_name(input.text(), output.to), converted })
  }

  plan
}

fn refuse_shared_names(plan: [Planned]) {
  claim fails == any at, planned in plan {
    any earlier in plan[..at] { earlier.name == planned.name }
  }

  var owners = Map<Text, cli.FileOrDash>()
  for at, planned in plan {
    invariant every name: Text {
      owners.has(name) == any earlier in plan[..at] { earlier.name == name }
    }

    if owners.get(planned.name) is some(owner) { fail clash(owner, planned) }
    owners[planned.name] = planned.input
  }
}

fn clash(owner: cli.FileOrDash, planned: Planned) -> Trouble {
  Trouble {
    message: "{owner.text()} and {planned.input.text()} would both be written to {planned.name}",
  }
}

// Counts the outputs in `saved` as it goes.
fn save_all(folder: Path, plan: [Planned], edit saved: Size) {
  claim if succeeds {
    every planned in plan {
      any io.save(target, bytes, _) returned _ {
        identical(target, path_in(folder, planned.name)) and bytes == planned.converted.text.bytes
      }
    }
  }

  var earlier = SavedFiles {}
  for at, planned in plan {
    path = path_in(folder, planned.name)

    // A disk that ignores case takes A.nw and a.nw for one name, which shows once the first is
    // there.
    if earlier.find(path, planned.name) is some(owner) { fail clash(plan[owner].input, planned) }
    io.save(path, planned.converted.text)
    saved = at + 1
    earlier.add(path, planned.name)
  }
}

fn note_all(plan: [Planned]) {
  claim if succeeds {
    every planned in plan {
      any write_notes(noted, prefix) returned _ {
        noted == planned.converted.notes and prefix == planned.note_prefix()
      }
    }
  }

  claim if succeeds {
    every Stderr.write(_) returned outcome { outcome is :done }
  }

  for planned in plan { write_notes(planned.converted.notes, planned.note_prefix()) }
}
