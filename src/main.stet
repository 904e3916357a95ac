// The command line and the files. No other module reaches the outside world.
import cli
import io
import system
import unicode
import unix { Stderr }
import ./basis { BasisSet, Harmonics }
import ./compare
import ./dialect { Dialect, MixedHarmonics, Style }
import ./dialects/turbomole { SetName }
import ./elements { ElementList, symbols_of }
import ./layout { Layout }
import ./mix { MixError, Request }
import ./naming
import ./notes { Note }

part command/folder, command/overwriting, command/same_file

// There's one way to write a single output, and one to write into a folder. Each comes after the
// read-back check, and the check that it isn't an input.
claim never uses files except [files.read, io.save_or_print, io.save]

claim before io.save_or_print(target, _) {
  dialect.write returned _
    and any Output.refuse_overwriting(checked, _) returned _ {
      identical(checked.out?.path(), target)
    }
}

claim before io.save(target, bytes, _) {
  dialect.write returned _
    and any refuse_replacing(folder, plan) returned _ { is_planned(target, bytes, folder, plan) }
}

// Converts, mixes and compares basis sets. An input's dialect is recognized from its contents.
type Command =
  // write a set in another dialect or layout, or several into the folder that --out names
  | convert(files: Inputs, Selection, Output)
  // assemble a set from several files, element by element
  | mix(Mix, Output)
  // say whether two files define the same functions and potentials
  | compare(first: cli.FileOrDash, second: cli.FileOrDash, Selection)

type Inputs = List<cli.FileOrDash> where it.size > 0, "at least one is needed"

data Selection {
  elements: ElementList?,  // use only these elements, such as H or C,N-F
}

data Mix {
  parts: Parts,               // take these elements, such as H or C,N-F, from this file
  fallback: cli.FileOrDash?,  // where to get an element that its own file lacks
}

type Parts = List<(ElementList, cli.FileOrDash)> where it.size > 0, "at least one is needed"

data Output {
  to: Dialect,  // the dialect to write
  layout: Layout?,  // how to group functions in blocks, if not in the dialect's usual way
  harmonics: Harmonics?,  // the kind of d and higher functions, whatever the inputs say
  name: SetName = turbomole.default_name,  // what to call the set in a Turbomole file
  out: cli.File?,  // where to write, in place of standard output
}

Command is cli.Cli
Selection is cli.Cli { elements as "-e --elements LIST" }
Mix is cli.Cli { parts as "-t --take ELEMENTS=FILE" }

Output is cli.Cli {
  to as "--to", layout as "--layout", harmonics as "--harmonics", out as "-o --out FILE"
}

// The exit codes are those of diff.
const different: u8 = 1
const trouble: u8 = 2

// Why the command couldn't be carried out, in words for the user.
type Trouble { message: Text }

fn name_of(file: cli.FileOrDash) -> Text {
  if file.file() is none { "standard input" } else { file.text() }
}

// Standard input may be a file too, as in `< FILE`.
fn path_of(file: cli.FileOrDash) -> Path { file.path() else "/dev/stdin" }

fn read_set(file: cli.FileOrDash) -> BasisSet {
  bytes = io.reader_or_stdin(file.path()).read_all()

  // Old files have authors' names in other encodings. Outside a comment, such bytes are refused.
  dialect.read(bytes.utf8_lossy()) catch refusal {
    fail Trouble { message: "{name_of(file)}:{refusal.line_number}: {refusal.message}" }
  }
}

fn Selection.read(self, file: cli.FileOrDash) -> BasisSet {
  set = read_set(file)
  wanted = @elements else return set
  requests = wanted.members.map(element => Request { element, source: 0 })
  mix.assemble(requests, [set], fallback: none) catch MixError(problem) {
    fail Trouble { message: explain(problem, [file], fallback: none) }
  }
}

fn Output.style(self) -> Style {
  possible = @to.layouts()
  layout = @layout else possible[0]
  if not possible.has(layout) {
    names = possible.map(other => "{other.name}").join(" or ")
    fail Trouble { message: "{@to.name} has no {layout.name} layout, so use {names}" }
  }

  Style { dialect: @to, layout, name: @name }
}

// A second read would find it empty, and blame the file.
fn refuse_stdin_twice(inputs: [cli.FileOrDash]) {
  if inputs.count(input => input.file() is none) > 1 {
    fail Trouble { message: "only one input can be standard input" }
  }
}

// An output that's ready to be written, and what to say once it has been.
data Converted { text: Text, notes: List<Note> }

fn Output.convert(self, take given: BasisSet) -> Converted {
  // The set keeps every function and potential, and only --harmonics can give an element a new
  // word.
  claim before dialect.write(set, _) {
    set.keys() == given.keys() and every element, entry in set {
      given.get(element) is some(was)
        and entry.functions == was.functions
        and entry.potential == was.potential
        and (entry.harmonics == was.harmonics or entry.harmonics == @harmonics)
    }
  }

  // The result is that set's text, with the notes that it calls for.
  claim dialect.write.calls.size <= 1
  claim if succeeds {
    any dialect.write(set, _) returned text {
      result.text == text
        and notes.covers(result.notes, set, @to)
        and notes.tells_own_kinds(result.notes, set, @to)
    }
  }

  set = basis.with_harmonics(given, @harmonics)
  text = dialect.write(set, @style()) catch MixedHarmonics(mixed) {
    reason = match mixed {
      :both_kinds => "the set is partly spherical and partly cartesian"
      :partly_unstated(unstated) =>
        "spherical or cartesian is stated for part of the set but not for {symbols_of(unstated)}"
    }

    fail Trouble { message: "{reason}, so choose with --harmonics" }
  }

  Converted { text, notes: notes.due(set, @to) }
}

fn Output.write(self, take given: BasisSet) {
  converted = @convert(given)
  io.save_or_print(@out?.path(), add => add(converted.text))
  write_notes(converted, prefix: "")
}

fn write_notes(converted: Converted, prefix: Str) {
  claim if succeeds {
    every due in converted.notes {
      any note(message) returned _ { message == prefix + due.message() }
    }
  }

  claim if succeeds {
    every Stderr.write(_) returned outcome { outcome is :done }
  }

  for due in converted.notes { note(prefix + due.message()) }
}

fn convert_files(files: Inputs, selection: Selection, output: Output) {
  if output.out is some(out) and io.stat(out.path())?.kind == :folder {
    names = convert_into(out.path(), files, selection, output)
    return print_lines(names.map(name => naming.shown_path(out.text(), name)))
  }

  [file] = files
    else fail Trouble { message: "several inputs need --out to name a folder that exists" }

  convert_file(file, selection, output)
}

fn convert_file(file: cli.FileOrDash, selection: Selection, output: Output) {
  claim before read_set(input) { is_protected(input) }

  output.refuse_overwriting([file])
  output.write(selection.read(file))
}

// The bytes of any file's name in a line are printed as they are, even if they aren't UTF-8.
fn print_lines(lines: [Text]) {
  io.with_stdout(add => {
    for line in lines { add(system.raw_name_bytes("{line}\n")) }
  })
}

fn mix_files(options: Mix, output: Output) {
  claim before read_set(input) { is_protected(input) }
  claim if succeeds {
    every Stderr.write(_) returned outcome { outcome is :done }
  }

  files = options.parts.map(part => part.1)
  var inputs = copy files
  if options.fallback is some(spare) { inputs.push(spare) }
  refuse_stdin_twice(inputs)
  output.refuse_overwriting(inputs)
  sources = files.map(file => read_set(file))
  fallback = options.fallback.map(file => read_set(file))
  var requests = List<Request>()
  for source, (wanted, _) in options.parts {
    for element in wanted.members { requests.push(Request { element, source }) }
  }

  set = mix.assemble(requests, sources, fallback) catch MixError(problem) {
    fail Trouble { message: explain(problem, files, options.fallback) }
  }

  output.write(set)
  for request in requests {
    if not sources[request.source].has(request.element) {
      note("{lacks(request, files)}, so it was taken from the fallback")
    }
  }
}

fn explain(problem: MixError, files: [cli.FileOrDash], fallback: cli.FileOrDash?) -> Text {
  match problem {
    :named_twice(element) => "{element.symbol} is named in more than one --take"
    :missing(request) if fallback is some(spare) =>
      "{lacks(request, files)}, and nor has {name_of(spare)}"
    :missing(request) => lacks(request, files)
  }
}

fn lacks(request: Request, files: [cli.FileOrDash]) -> Text {
  "{name_of(files[request.source])} has no {request.element.symbol}"
}

fn note(message: Str) {
  claim if succeeds { Stderr.write returned :done }

  if Stderr.write("basis: note: {system.unquoted_line(message)}\n") is :failed(reason) {
    fail io.Error { path: "standard error", reason }
  }
}

fn compare_files(first: cli.FileOrDash, second: cli.FileOrDash, selection: Selection) -> u8 {
  refuse_stdin_twice([first, second])
  found = compare.differences(selection.read(first), selection.read(second))
  if found.is_empty() {
    Console.print("same")
    return 0
  }

  Console.print("different")
  print_lines(found.map(difference => difference.describe(name_of(first), name_of(second))))
  different
}

fn run(command: Command) -> u8 {
  match command {
    :convert(files, selection, output) => convert_files(files, selection, output)
    :mix(options, output) => mix_files(options, output)
    :compare(first, second, selection) => return compare_files(first, second, selection)
  }

  0
}

fn run_command_line() -> u8 {
  // If `read` printed the help, it would end the program before `main` had checked the output.
  command = cli.read<Command>("basis", reject_repeats: true, prints_help: false) catch e {
    return cli.report(e)
  }

  run(command) catch e {
    message = match e {
      Trouble(problem) => problem.message
      io.Error(problem) => problem.unquoted()
    }

    report(message)
  }
}

fn report(message: Str) -> u8 { io.report(trouble, "basis: {system.unquoted_line(message)}") }

fn main() -> u8 {
  // Neither success nor a verdict is reported unless all that was printed got through.
  claim result == trouble or last Stdout.flush returned :done

  // That goes for notes too. The log hides a failed write, so it's only for reporting trouble.
  claim result == trouble or every Stderr.write(_) returned outcome { outcome is :done }
  claim never uses Log except [report, cli.report, Stderr.write]

  // And a set is never written without the notes that it calls for.
  claim never uses dialect.write except [Output.convert]
  claim result == trouble
    or after Output.convert(_, _) returned converted {
      any write_notes(noted, _) returned _ { noted == converted }
    }

  // Nor is a folder left unfinished without a failing exit code.
  claim result == trouble or convert_into never failed

  code = run_command_line()
  if code != trouble and Stdout.flush() is :failed(reason) {
    return report(io.Error { path: "standard output", reason }.unquoted())
  }

  code
}
