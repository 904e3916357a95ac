// Reads the inputs, and names them in messages.
part of main

fn name_of(file: cli.FileOrDash) -> Text {
  if file.file() is none { "standard input" } else { file.text() }
}

// Standard input may be a file too, as in `< FILE`.
fn path_of(file: cli.FileOrDash) -> Path { file.path() else "/dev/stdin" }

// A second read would find it empty, and blame the file.
fn refuse_stdin_twice(inputs: [cli.FileOrDash]) {
  if inputs.count(input => input.file() is none) > 1 {
    fail Trouble { message: "only one input can be standard input" }
  }
}

fn read_set(file: cli.FileOrDash) -> BasisSet {
  bytes = io.reader_or_stdin(file.path()).read_all()

  // Old files have authors' names in other encodings. Outside a comment, such bytes are refused.
  dialect.read(bytes.utf8_lossy()) catch refusal {
    fail Trouble { message: "{name_of(file)}:{refusal.line_number}: {refusal.message}" }
  }
}

fn Selection.read(self, file: cli.FileOrDash) -> BasisSet {
  set = read_set(file)
  wanted = @elements else return set
  requests = wanted.members.map(element => Request { element, source: 0 })
  mix.assemble(requests, [set], fallback: none) catch MixError(problem) {
    fail Trouble { message: explain(problem, [file], fallback: none) }
  }
}

fn explain(problem: MixError, files: [cli.FileOrDash], fallback: cli.FileOrDash?) -> Text {
  match problem {
    :named_twice(element) => "{element.symbol} is named in more than one --take"
    :missing(request) if fallback is some(spare) =>
      "{lacks(request, files)}, and nor has {name_of(spare)}"
    :missing(request) => lacks(request, files)
  }
}

fn lacks(request: Request, files: [cli.FileOrDash]) -> Text {
  "{name_of(files[request.source])} has no {request.element.symbol}"
}
