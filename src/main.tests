// The samples and helpers that the tests in command/ share. Those run the real main on a simulated
// machine.
import server/scenarios { CommandResult, run_command, write_file }
import ./samples { SampleFunction }

const pople: [u8] = embed "../examples/6-31g.gbs"
const dunning: [u8] = embed "../examples/cc-pvdz.nw"

// An s and a p function with one exponent, apart and then as Gaussian output combines them.
const pair = "C 0\nS 1 1.00\n.5D0 1\nP 1 1.00\n0.50 -2\n****\n"
const combined_pair = "C     0\nSP   1   1.00\n     0.5     1.0    -2.0\n****\n"

// These three are named for what they say of their d functions. O and C have those in the first,
// N and O in the second, and F in the third. Each also has an H, with only an s function.
const unstated_set = "O 0\nD 1 1.00\n 0.8 1.0\n****\nH 0\nS 1 1.00\n 0.161 1.0\n****\n"
  + "C 0\nS 1 1.00\n 0.16 1.0\nD 1 1.00\n 0.8 1.0\n****\n"

const spherical_set = "BASIS \"ao basis\" SPHERICAL\nH S\n 0.122 1.0\nN D\n 0.817 1.0\n"
  + "O S\n 0.3 1.0\nO D\n 1.185 1.0\nEND\n"

const cartesian_set =
  "cartesian\n****\nF 0\nS 1 1.00\n0.39 1\nD 1 1.00\n1.64 1\n****\nH 0\nS 1 1.00\n1 1\n****\n"

const lone_hydrogen = "H 0\nS 2 1.00\n 5.447178 0.156285\n 0.824547 0.904691\n****\n"

const sodium_with_potential = "BASIS \"ao basis\" PRINT\nNa S\n 0.0221 1.0\nEND\n"
  + "ECP\nNa nelec 10\nNa ul\n1 175.550259 -10.0\nEND\n"

// One element's file: its word, and some functions, of which the first few are pasted again.
data SampleFile {
  word: Harmonics?,
  first: SampleFunction,
  rest: List<SampleFunction>,
  pasted: Size,
} where rest.size <= 3 and pasted <= 2

fn SampleFile.samples(self) -> List<SampleFunction> {
  once = [@first] + @rest
  once + once.first_items(@pasted)
}

fn rows_of(sample: SampleFunction) -> List<Text> {
  ([sample.first] + sample.rest).map(((exponent, weight)) => "{exponent.word} {weight.word}\n")
}

fn SampleFile.text_for(self, symbol: Str) -> Text {
  blocks = @samples().map(sample => "{symbol} {sample.orbital.name}\n{rows_of(sample).join("")}")
  "basis {@word?.name else ""}\n{blocks.join("")}end\n"
}

// The file `old` stands for an output from an earlier run.
fn with_tool(scene: fn()) {
  files: List<(Str, [u8])> = [
    ("pople", pople),
    ("dunning", dunning),
    ("pair", pair.bytes),
    ("unstated", unstated_set.bytes),
    ("spherical", spherical_set.bytes),
    ("cartesian", cartesian_set.bytes),
    ("miscounted", "H 0\nS 2 1.00\n1 1\n****\n".bytes),
    ("old", "what was there".bytes),
  ]
  scenarios.run(main, autostart: false, files: files, scene)
}

// The folder `new` has a file that's no output, and an earlier run's output for `pair`.
fn with_folder(scene: fn()) {
  with_tool(() => {
    write_file("new/README", "Converted sets.\n")
    write_file("new/pair.nw", "what was there")
    scene()
  })
}

fn refused(message: Str) -> CommandResult {
  CommandResult { exit_code: 2, stderr: "basis: {message}\n" }
}

fn all_files() -> Map<Text, List<u8>> { scenarios.main_host().edit_disk(disk => copy disk.files) }

fn expect_refused_with_no_change(command: Str, message: Str) {
  before = all_files()
  expect run_command(command, input: pair) == refused(message)
  expect all_files() == before
}

fn reminder(target: Str, kind: Str, symbols: Str) -> Text {
  "basis: note: a {target} file can't say that its functions are {kind} for {symbols}, so say that "
    + "in the job\n"
}

fn unstated_note(symbols: Str) -> Text {
  "basis: note: spherical or cartesian isn't stated for {symbols}, so the program that reads the "
    + "file will use its own default (see --harmonics)\n"
}

fn repeats_note(symbol: Str, letters: Str) -> Text {
  "basis: note: {symbol} repeats one or more functions ({letters}), and every copy was written\n"
}

fn potentials_note(symbols: Str, target: Str) -> Text {
  "basis: note: the output has a potential for {symbols}, and the job must ask for each potential, "
    + "or {target} won't use it\n"
}

fn fallback_note(file: Str, symbol: Str) -> Text {
  "basis: note: {file} has no {symbol}, so it was taken from the fallback\n"
}

fn from_input(input: Str, stderr: Str) -> Text {
  stderr.replace("basis: note: ", "basis: note: {input}: ")
}

test "the help describes each command" with scenarios {
  with_tool(() => {
    help = run_command("--help").stdout.words().list().join(" ")
    expect help.contains("convert [FILES...] write a set")
    expect help.contains("mix assemble a set")
    expect help.contains("compare FIRST SECOND say whether")
  })
}
