// The command line and the files. No other module reaches the outside world.
import cli
import io
import system
import unicode
import unix { Stderr }
import ./basis { BasisSet, Harmonics }
import ./compare
import ./dialect { Dialect, MixedHarmonics, Style }
import ./dialects/turbomole { SetName }
import ./elements { ElementList, symbols_of }
import ./layout { Layout }
import ./mix { MixError, Request }
import ./naming
import ./notes { Note }

// There's one way to write a single output, and one to write into a folder. Each comes after the
// read-back check, and the check that it isn't an input.
claim never uses files except [files.read, io.save_or_print, io.save]

claim before io.save_or_print(target, _) {
  dialect.write returned _
    and any Output.refuse_overwriting(checked, _) returned _ {
      identical(checked.out?.path(), target)
    }
}

claim before io.save(target, bytes, _) {
  dialect.write returned _
    and any refuse_replacing(folder, plan) returned _ { is_planned(target, bytes, folder, plan) }
}

// Converts, mixes and compares basis sets. An input's dialect is recognized from its contents.
type Command =
  // write a set in another dialect or layout, or several into the folder that --out names
  | convert(files: Inputs, Selection, Output)
  // assemble a set from several files, element by element
  | mix(Mix, Output)
  // say whether two files define the same functions and potentials
  | compare(first: cli.FileOrDash, second: cli.FileOrDash, Selection)

type Inputs = List<cli.FileOrDash> where it.size > 0, "at least one is needed"

data Selection {
  elements: ElementList?,  // use only these elements, such as H or C,N-F
}

data Mix {
  parts: Parts,               // take these elements, such as H or C,N-F, from this file
  fallback: cli.FileOrDash?,  // where to get an element that its own file lacks
}

type Parts = List<(ElementList, cli.FileOrDash)> where it.size > 0, "at least one is needed"

data Output {
  to: Dialect,  // the dialect to write
  layout: Layout?,  // how to group functions in blocks, if not in the dialect's usual way
  harmonics: Harmonics?,  // the kind of d and higher functions, whatever the inputs say
  name: SetName = turbomole.default_name,  // what to call the set in a Turbomole file
  out: cli.File?,  // where to write, in place of standard output
}

Command is cli.Cli
Selection is cli.Cli { elements as "-e --elements LIST" }
Mix is cli.Cli { parts as "-t --take ELEMENTS=FILE" }

Output is cli.Cli {
  to as "--to", layout as "--layout", harmonics as "--harmonics", out as "-o --out FILE"
}

// The exit codes are those of diff.
const different: u8 = 1
const trouble: u8 = 2

// Why the command couldn't be carried out, in words for the user.
type Trouble { message: Text }

fn name_of(file: cli.FileOrDash) -> Text {
  if file.file() is none { "standard input" } else { file.text() }
}

// Standard input may be a file too, as in `< FILE`.
fn path_of(file: cli.FileOrDash) -> Path { file.path() else "/dev/stdin" }

fn read_set(file: cli.FileOrDash) -> BasisSet {
  bytes = io.reader_or_stdin(file.path()).read_all()

  // Old files have authors' names in other encodings. Outside a comment, such bytes are refused.
  dialect.read(bytes.utf8_lossy()) catch refusal {
    fail Trouble { message: "{name_of(file)}:{refusal.line_number}: {refusal.message}" }
  }
}

fn Selection.read(self, file: cli.FileOrDash) -> BasisSet {
  set = read_set(file)
  wanted = @elements else return set
  requests = wanted.members.map(element => Request { element, source: 0 })
  mix.assemble(requests, [set], fallback: none) catch MixError(problem) {
    fail Trouble { message: explain(problem, [file], fallback: none) }
  }
}

fn Output.style(self) -> Style {
  possible = @to.layouts()
  layout = @layout else possible[0]
  if not possible.has(layout) {
    names = possible.map(other => "{other.name}").join(" or ")
    fail Trouble { message: "{@to.name} has no {layout.name} layout, so use {names}" }
  }

  Style { dialect: @to, layout, name: @name }
}

fn Output.refuse_overwriting(self, inputs: [cli.FileOrDash]) {
  claim if succeeds and @out is some(out) {
    every input in inputs {
      io.is_same_file(out.path(), path_of(input)) returned false
        or input.file() is none and Terminal.is_terminal(:input) returned true
    }
  }

  out = @out else return
  for input in inputs {
    // Someone may type a set at the terminal that shows the output.
    if input.file() is none and Terminal.is_terminal(:input) { continue }
    if is_one_file(out.path(), path_of(input)) { fail overwrites(input) }
  }
}

fn overwrites(input: cli.FileOrDash) -> Trouble {
  named = if input.file() is none { "standard input" } else { "the input {input.text()}" }
  Trouble { message: "the output would overwrite {named}" }
}

// Another run may replace a file between two lookups, and the disk may then give its identity to
// some other file. So the answer counts only if `first` stayed as it was.
fn is_one_file(first: Path, second: Path) -> Bool {
  claim if succeeds { io.is_same_file(first, second) returned result }

  loop {
    before = io.stat(first)
    is_same = io.is_same_file(first, second)
    if io.stat(first) == before { return is_same }
  }
}

spec fn is_protected(file: cli.FileOrDash) -> Bool {
  any Output.refuse_overwriting(_, inputs) returned _ {
    any input in inputs { identical(input, file) }
  }
}

// A second read would find it empty, and blame the file.
fn refuse_stdin_twice(inputs: [cli.FileOrDash]) {
  if inputs.count(input => input.file() is none) > 1 {
    fail Trouble { message: "only one input can be standard input" }
  }
}

// An output that's ready to be written, and what to say once it has been.
data Converted { text: Text, notes: List<Note> }

fn Output.convert(self, take given: BasisSet) -> Converted {
  // The set keeps every function and potential, and only --harmonics can give an element a new
  // word.
  claim before dialect.write(set, _) {
    set.keys() == given.keys() and every element, entry in set {
      given.get(element) is some(was)
        and entry.functions == was.functions
        and entry.potential == was.potential
        and (entry.harmonics == was.harmonics or entry.harmonics == @harmonics)
    }
  }

  // The result is that set's text, with the notes that it calls for.
  claim dialect.write.calls.size <= 1
  claim if succeeds {
    any dialect.write(set, _) returned text {
      result.text == text
        and notes.covers(result.notes, set, @to)
        and notes.tells_own_kinds(result.notes, set, @to)
    }
  }

  set = basis.with_harmonics(given, @harmonics)
  text = dialect.write(set, @style()) catch MixedHarmonics(mixed) {
    reason = match mixed {
      :both_kinds => "the set is partly spherical and partly cartesian"
      :partly_unstated(unstated) =>
        "spherical or cartesian is stated for part of the set but not for {symbols_of(unstated)}"
    }

    fail Trouble { message: "{reason}, so choose with --harmonics" }
  }

  Converted { text, notes: notes.due(set, @to) }
}

fn Output.write(self, take given: BasisSet) {
  converted = @convert(given)
  io.save_or_print(@out?.path(), add => add(converted.text))
  write_notes(converted, prefix: "")
}

fn write_notes(converted: Converted, prefix: Str) {
  claim if succeeds {
    every due in converted.notes {
      any note(message) returned _ { message == prefix + due.message() }
    }
  }

  claim if succeeds {
    every Stderr.write(_) returned outcome { outcome is :done }
  }

  for due in converted.notes { note(prefix + due.message()) }
}

fn convert_files(files: Inputs, selection: Selection, output: Output) {
  if output.out is some(out) and io.stat(out.path())?.kind == :folder {
    names = convert_into(out.path(), files, selection, output)
    return print_lines(names.map(name => naming.shown_path(out.text(), name)))
  }

  [file] = files
    else fail Trouble { message: "several inputs need --out to name a folder that exists" }

  convert_file(file, selection, output)
}

fn convert_file(file: cli.FileOrDash, selection: Selection, output: Output) {
  claim before read_set(input) { is_protected(input) }

  output.refuse_overwriting([file])
  output.write(selection.read(file))
}

// One input's output, and its name in the folder.
data Planned { input: cli.FileOrDash, name: Text, converted: Converted }

fn path_in(folder: Path, name: Str) -> Path { "{folder}/{name}" }

spec fn is_planned(target: Path, bytes: [u8], folder: Path, plan: [Planned]) -> Bool {
  any planned in plan {
    identical(target, path_in(folder, planned.name)) and bytes == planned.converted.text.bytes
  }
}

// The set that was read from its input was converted, with just this result.
spec fn is_from_its_input(planned: Planned) -> Bool {
  any Selection.read(_, input) returned set {
    identical(input, planned.input)
      and any Output.convert(_, given) returned converted {
        identical(given, set) and converted == planned.converted
      }
  }
}

// Returns the outputs' names. Their notes have been written by then, since a reader that stops
// after a few paths ends the program.
fn convert_into(folder: Path, files: Inputs, selection: Selection, output: Output) -> List<Text> {
  // Nothing is saved until every input has been converted, and the whole plan has been checked.
  claim before io.save(target, bytes, _) {
    any plan_outputs(inputs, _, _) returned plan {
      identical(inputs, files)
        and is_planned(target, bytes, folder, plan)
        and (any refuse_shared_names(checked) returned _ { identical(checked, plan[..]) })
        and any refuse_replacing(place, checked) returned _ {
          identical(place, folder) and identical(checked, plan[..])
        }
    }
  }

  // Then every output is saved, and gets its notes.
  claim if succeeds {
    any plan_outputs(inputs, _, _) returned plan {
      identical(inputs, files)
        and (any save_all(place, outputs, _) returned _ {
          identical(place, folder) and identical(outputs, plan[..])
        })
        and any note_all(noted) returned _ { identical(noted, plan[..]) }
    }
  }

  if files.any(file => file.file() is none) {
    fail Trouble { message: "standard input has no name, so it can't be converted into a folder" }
  }

  // Every output is ready before the folder changes, since any input may be refused.
  plan = plan_outputs(files, selection, output)
  refuse_shared_names(plan)
  refuse_replacing(folder, plan)
  var saved: Size = 0
  save_all(folder, plan, edit saved) catch e {
    // The outputs that were saved stay, so they need their notes.
    note_all(plan[..saved])
    fail e
  }

  note_all(plan)
  plan.map(planned => planned.name)
}

fn plan_outputs(files: Inputs, selection: Selection, output: Output) -> List<Planned> {
  // There's an output for each input, in order, and it's made from that input alone.
  claim if succeeds {
    result.size == files.size and every at, planned in result {
      identical(planned.input, files[at]) and is_from_its_input(planned)
    }
  }

  claim if succeeds {
    every Output.convert(_, _) returned converted {
      any planned in result { planned.converted == converted }
    }
  }

  var plan = List<Planned>()
  for done, input in files {
    invariant plan.size == done

    converted = output.convert(selection.read(input))
    plan.push(Planned { input, name: naming.output_name(input.text(), output.to), converted })
  }

  plan
}

fn refuse_shared_names(plan: [Planned]) {
  claim fails == any at, planned in plan {
    any earlier in plan[..at] { earlier.name == planned.name }
  }

  var owners = Map<Text, cli.FileOrDash>()
  for at, planned in plan {
    invariant every name: Text {
      owners.has(name) == any earlier in plan[..at] { earlier.name == name }
    }

    if owners.get(planned.name) is some(owner) { fail clash(owner, planned) }
    owners[planned.name] = planned.input
  }
}

fn clash(owner: cli.FileOrDash, planned: Planned) -> Trouble {
  Trouble {
    message: "{owner.text()} and {planned.input.text()} would both be written to {planned.name}",
  }
}

// What makes two names the same file, until it's replaced. Unlike `is_one_file`, it needn't be
// asked of every pair.
type Identity = (Int, Int)

fn identity(found: io.Stat) -> Identity { (found.device, found.inode) }

// An output may replace only a plain file that isn't an input. A link could lead to an input, or to
// another output.
fn refuse_replacing(folder: Path, plan: [Planned]) {
  claim if succeeds {
    every planned in plan { is_free(path_in(folder, planned.name), plan) }
  }

  before = plan.map(planned => io.stat(path_of(planned.input)))
  outputs = plan.map(planned => io.stat_no_follow(path_in(folder, planned.name)))

  // An input's identity is no use if another run replaced it while the outputs were looked up.
  var steady = Map<Identity, cli.FileOrDash>(), changed = List<cli.FileOrDash>()
  for at, planned in plan {
    invariant every done in plan[..at] {
      (any input in changed { identical(input, done.input) }) or any io.stat(path) returned found {
        identical(path, path_of(done.input)) and found is some(own) and steady.has(identity(own))
      }
    }

    if io.stat(path_of(planned.input)) is some(found) and before[at] == found {
      steady[identity(found)] = planned.input
    } else {
      changed.push(planned.input)
    }
  }

  for at, planned in plan {
    invariant every done in plan[..at] { is_free(path_in(folder, done.name), plan) }

    path = path_in(folder, planned.name)
    prove any io.stat_no_follow(asked) returned output {
      identical(asked, path) and output == outputs[at]
    }

    found = outputs[at] else continue
    if found.kind is not :file {
      fail Trouble { message: "{path.display()} isn't a plain file, so no output can replace it" }
    }

    if steady.get(identity(found)) is some(input) { fail overwrites(input) }
    for input in changed {
      if is_one_file(path, path_of(input)) { fail overwrites(input) }
    }

    prove every input in changed { is_one_file(path, path_of(input)) returned false }
    prove every other in plan { is_told_apart(other.input, path, found) }
  }
}

// The place was looked up, and has nothing, or a plain file that was told apart from every input.
spec fn is_free(place: Path, plan: [Planned]) -> Bool {
  any io.stat_no_follow(path) returned output {
    identical(path, place)
      and if output is some(there) {
        there.kind is :file and every planned in plan { is_told_apart(planned.input, place, there) }
      }
  }
}

spec fn is_told_apart(input: cli.FileOrDash, output: Path, there: io.Stat) -> Bool {
  is_one_file(output, path_of(input)) returned false or any io.stat(path) returned found {
    identical(path, path_of(input)) and found is some(own) and not there.is_same_file(own)
  }
}

// Counts the outputs in `saved` as it goes.
fn save_all(folder: Path, plan: [Planned], edit saved: Size) {
  claim if succeeds {
    every planned in plan {
      any io.save(target, bytes, _) returned _ {
        identical(target, path_in(folder, planned.name)) and bytes == planned.converted.text.bytes
      }
    }
  }

  // A disk that ignores case takes A.nw and a.nw for one name, which shows once the first is there.
  // These maps only say which earlier outputs to ask it about. Identities cover any rule that a
  // disk has for names, and spellings cover the usual rules when another run has replaced the file.
  var by_identity = Map<Identity, Size>(), by_spelling = Map<Text, List<Size>>()
  for at, planned in plan {
    path = path_in(folder, planned.name)
    edit alike = by_spelling.get_or_insert(unicode.name_key(planned.name), [])
    if io.stat(path) is some(found) {
      var suspects = copy alike
      if by_identity.get(identity(found)) is some(owner) { suspects.push(owner) }
      for earlier in suspects {
        if is_one_file(path_in(folder, plan[earlier].name), path) {
          fail clash(plan[earlier].input, planned)
        }
      }
    }

    io.save(path, planned.converted.text)
    saved = at + 1
    alike.push(at)
    if io.stat(path) is some(made) { by_identity[identity(made)] = at }
  }
}

fn note_all(plan: [Planned]) {
  claim if succeeds {
    every planned in plan {
      any write_notes(noted, _) returned _ { noted == planned.converted }
    }
  }

  claim if succeeds {
    every Stderr.write(_) returned outcome { outcome is :done }
  }

  for planned in plan {
    write_notes(planned.converted, prefix: "{planned.input.text()}: ")
  }
}

// The bytes of any file's name in a line are printed as they are, even if they aren't UTF-8.
fn print_lines(lines: [Text]) {
  io.with_stdout(add => {
    for line in lines { add(system.raw_name_bytes("{line}\n")) }
  })
}

fn mix_files(options: Mix, output: Output) {
  claim before read_set(input) { is_protected(input) }
  claim if succeeds {
    every Stderr.write(_) returned outcome { outcome is :done }
  }

  files = options.parts.map(part => part.1)
  var inputs = copy files
  if options.fallback is some(spare) { inputs.push(spare) }
  refuse_stdin_twice(inputs)
  output.refuse_overwriting(inputs)
  sources = files.map(file => read_set(file))
  fallback = options.fallback.map(file => read_set(file))
  var requests = List<Request>()
  for source, (wanted, _) in options.parts {
    for element in wanted.members { requests.push(Request { element, source }) }
  }

  set = mix.assemble(requests, sources, fallback) catch MixError(problem) {
    fail Trouble { message: explain(problem, files, options.fallback) }
  }

  output.write(set)
  for request in requests {
    if not sources[request.source].has(request.element) {
      note("{lacks(request, files)}, so it was taken from the fallback")
    }
  }
}

fn explain(problem: MixError, files: [cli.FileOrDash], fallback: cli.FileOrDash?) -> Text {
  match problem {
    :named_twice(element) => "{element.symbol} is named in more than one --take"
    :missing(request) if fallback is some(spare) =>
      "{lacks(request, files)}, and nor has {name_of(spare)}"
    :missing(request) => lacks(request, files)
  }
}

fn lacks(request: Request, files: [cli.FileOrDash]) -> Text {
  "{name_of(files[request.source])} has no {request.element.symbol}"
}

fn note(message: Str) {
  claim if succeeds { Stderr.write returned :done }

  if Stderr.write("basis: note: {system.unquoted_line(message)}\n") is :failed(reason) {
    fail io.Error { path: "standard error", reason }
  }
}

fn compare_files(first: cli.FileOrDash, second: cli.FileOrDash, selection: Selection) -> u8 {
  refuse_stdin_twice([first, second])
  found = compare.differences(selection.read(first), selection.read(second))
  if found.is_empty() {
    Console.print("same")
    return 0
  }

  Console.print("different")
  print_lines(found.map(difference => difference.describe(name_of(first), name_of(second))))
  different
}

fn run(command: Command) -> u8 {
  match command {
    :convert(files, selection, output) => convert_files(files, selection, output)
    :mix(options, output) => mix_files(options, output)
    :compare(first, second, selection) => return compare_files(first, second, selection)
  }

  0
}

fn run_command_line() -> u8 {
  // If `read` printed the help, it would end the program before `main` had checked the output.
  command = cli.read<Command>("basis", reject_repeats: true, prints_help: false) catch e {
    return cli.report(e)
  }

  run(command) catch e {
    message = match e {
      Trouble(problem) => problem.message
      io.Error(problem) => problem.unquoted()
    }

    report(message)
  }
}

fn report(message: Str) -> u8 { io.report(trouble, "basis: {system.unquoted_line(message)}") }

fn main() -> u8 {
  // Neither success nor a verdict is reported unless all that was printed got through.
  claim result == trouble or last Stdout.flush returned :done

  // That goes for notes too. The log hides a failed write, so it's only for reporting trouble.
  claim result == trouble or every Stderr.write(_) returned outcome { outcome is :done }
  claim never uses Log except [report, cli.report, Stderr.write]

  // And a set is never written without the notes that it calls for.
  claim never uses dialect.write except [Output.convert]
  claim result == trouble
    or after Output.convert(_, _) returned converted {
      any write_notes(noted, _) returned _ { noted == converted }
    }

  // Nor is a folder left unfinished without a failing exit code.
  claim result == trouble or convert_into never failed

  code = run_command_line()
  if code != trouble and Stdout.flush() is :failed(reason) {
    return report(io.Error { path: "standard output", reason }.unquoted())
  }

  code
}
