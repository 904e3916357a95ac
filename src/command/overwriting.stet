// The guards that keep an output from overwriting an input.
part of main

fn Output.refuse_overwriting(self, inputs: [cli.FileOrDash]) {
  claim if succeeds and @out is some(out) {
    every input in inputs {
      io.is_same_file(out.path(), path_of(input)) returned false
        or input.file() is none and Terminal.is_terminal(:input) returned true
    }
  }

  out = @out else return
  for input in inputs {
    // Someone may type a set at the terminal that shows the output.
    if input.file() is none and Terminal.is_terminal(:input) { continue }
    if is_one_file(out.path(), path_of(input)) { fail overwrites(input) }
  }
}

spec fn is_protected(file: cli.FileOrDash) -> Bool {
  any Output.refuse_overwriting(_, inputs) returned _ {
    any input in inputs { identical(input, file) }
  }
}

// An output may replace only a plain file that isn't an input. A link could lead to an input, or to
// another output.
fn refuse_replacing(folder: Path, plan: [Planned]) {
  claim if succeeds {
    every planned in plan { is_free(path_in(folder, planned.name), plan) }
  }

  before = plan.map(planned => io.stat(path_of(planned.input)))
  outputs = plan.map(planned => io.stat_no_follow(path_in(folder, planned.name)))

  // An input's identity is no use if another run replaced it while the outputs were looked up.
  var steady = Map<Identity, cli.FileOrDash>(), changed = List<cli.FileOrDash>()
  for at, planned in plan {
    invariant every done in plan[..at] {
      (any input in changed { identical(input, done.input) }) or any io.stat(path) returned found {
        identical(path, path_of(done.input)) and found is some(own) and steady.has(identity(own))
      }
    }

    if io.stat(path_of(planned.input)) is some(found) and before[at] == found {
      steady[identity(found)] = planned.input
    } else {
      changed.push(planned.input)
    }
  }

  for at, planned in plan {
    invariant every done in plan[..at] { is_free(path_in(folder, done.name), plan) }

    path = path_in(folder, planned.name)
    prove any io.stat_no_follow(asked) returned output {
      identical(asked, path) and output == outputs[at]
    }

    found = outputs[at] else continue
    if found.kind is not :file {
      fail Trouble { message: "{path.display()} isn't a plain file, so no output can replace it" }
    }

    if steady.get(identity(found)) is some(input) { fail overwrites(input) }
    for input in changed {
      if is_one_file(path, path_of(input)) { fail overwrites(input) }
    }

    prove every input in changed { is_one_file(path, path_of(input)) returned false }
    prove every other in plan { is_told_apart(other.input, path, found) }
  }
}

// The place was looked up, and has nothing, or a plain file that was told apart from every input.
spec fn is_free(place: Path, plan: [Planned]) -> Bool {
  any io.stat_no_follow(path) returned output {
    identical(path, place)
      and if output is some(there) {
        there.kind is :file and every planned in plan { is_told_apart(planned.input, place, there) }
      }
  }
}

spec fn is_told_apart(input: cli.FileOrDash, output: Path, there: io.Stat) -> Bool {
  is_one_file(output, path_of(input)) returned false or any io.stat(path) returned found {
    identical(path, path_of(input)) and found is some(own) and not there.is_same_file(own)
  }
}

fn overwrites(input: cli.FileOrDash) -> Trouble {
  named = if input.file() is none { "standard input" } else { "the input {input.text()}" }
  Trouble { message: "the output would overwrite {named}" }
}
