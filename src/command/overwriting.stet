// The guards that keep an output from overwriting an input.
part of main

fn Output.refuse_overwriting_inputs(self, inputs: [cli.FileOrDash]) {
  claim if succeeds and @out is some(out) {
    every input in inputs {
      io.is_same_file(out.path(), path_of(input)) returned false
        or input.file() is none and Terminal.is_terminal(:input) returned true
    }
  }

  out = @out else return
  for input in inputs {
    // Someone may type a set at the terminal that shows the output.
    if input.file() is none and Terminal.is_terminal(:input) { continue }
    if is_one_file(out.path(), path_of(input)) { fail overwrites(input) }
  }
}

spec fn is_protected(file: cli.FileOrDash) -> Bool {
  any Output.refuse_overwriting_inputs(_, inputs) returned _ {
    any input in inputs { identical(input, file) }
  }
}

// In a folder, an output's place has to be empty, or have a plain file that isn't an input. A link
// could lead to an input, or to another output.
fn refuse_taken_places(folder: Path, plan: [Planned]) {
  claim if succeeds {
    every planned in plan { is_free(path_in(folder, planned.name), plan) }
  }

  (occupants, inputs) = look_up_places(folder, plan)
  for at, planned in plan {
    invariant every done in plan[..at] { is_free(path_in(folder, done.name), plan) }

    place = path_in(folder, planned.name)
    prove was_looked_up(place, occupants[at])
    found = occupants[at] else continue
    if found.kind is not :file {
      fail Trouble { message: "{place.display()} isn't a plain file, so no output can replace it" }
    }

    if inputs.find(place, found) is some(input_at) { fail overwrites(plan[input_at].input) }
    prove every other_at, other in plan {
      not inputs.unsettled.has(other_at) or is_one_file(place, path_of(other.input)) returned false
    }

    prove every other in plan { is_told_apart(other.input, place, found) }
  }
}

// Returns what's in each output's place, and the inputs, which were watched meanwhile.
fn look_up_places(folder: Path, plan: [Planned]) -> (List<io.Stat?>, WatchedFiles) {
  claim if succeeds {
    every at, planned in plan { was_looked_up(path_in(folder, planned.name), result.0[at]) }
  }

  claim if succeeds {
    every at, planned in plan { has_file(result.1, at, path_of(planned.input)) }
  }

  paths = plan.map(planned => path_of(planned.input))
  (occupants, watched) = while_watching(
    paths,
    () => plan.map(planned => io.stat_no_follow(path_in(folder, planned.name))),
  )
  (occupants, WatchedFiles(paths, watched))
}

spec fn was_looked_up(place: Path, occupant: io.Stat?) -> Bool {
  any io.stat_no_follow(path) returned found { identical(path, place) and found == occupant }
}

// The file will be asked about, or else an identity that it had is known.
spec fn has_file(files: WatchedFiles, at: Size, file: Path) -> Bool {
  at < files.paths.size
    and identical(files.paths[at], file)
    and (files.unsettled.has(at) or any io.stat(path) returned found {
      identical(path, file) and found is some(own) and files.steady.has(identity(own))
    })
}

// The place was looked up, and has nothing, or a plain file that was told apart from every input.
spec fn is_free(place: Path, plan: [Planned]) -> Bool {
  any io.stat_no_follow(path) returned output {
    identical(path, place)
      and if output is some(there) {
        there.kind is :file and every planned in plan { is_told_apart(planned.input, place, there) }
      }
  }
}

spec fn is_told_apart(input: cli.FileOrDash, output: Path, there: io.Stat) -> Bool {
  is_one_file(output, path_of(input)) returned false or any io.stat(path) returned found {
    identical(path, path_of(input)) and found is some(own) and not there.is_same_file(own)
  }
}

fn overwrites(input: cli.FileOrDash) -> Trouble {
  named = if input.file() is none { "standard input" } else { "the input {input.text()}" }
  Trouble { message: "the output would overwrite {named}" }
}
