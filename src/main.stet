// The command line, the exit codes, and the claims about a whole run. The files in command/ are
// parts of this module and share its imports. No other module reaches the outside world.
import cli
import io
import system
import unicode
import unix { Stderr }
import ./basis { BasisSet, Harmonics }
import ./compare
import ./dialect { Dialect, MixedHarmonics, Style }
import ./dialects/turbomole { SetName }
import ./elements { ElementList, symbols_of }
import ./layout { Layout }
import ./mix { MixError, Request }
import ./naming
import ./notes { Note }

// The three commands.
part command/convert, command/mix, command/compare

// The jobs that they're made of.
part command/input, command/output, command/notes
part command/folder, command/overwriting, command/same_file

// There's one way to write a single output, and one to write into a folder. Each comes after the
// read-back check, and the check that it isn't an input.
claim never uses files except [files.read, io.save_or_print, io.save]

claim before io.save_or_print(target, _) {
  dialect.write returned _
    and any Output.refuse_overwriting_inputs(checked, _) returned _ {
      identical(checked.out?.path(), target)
    }
}

claim before io.save(target, bytes, _) {
  dialect.write returned _
    and any refuse_taken_places(folder, plan) returned _ { is_planned(target, bytes, folder, plan) }
}

// Converts, mixes and compares basis sets. An input's dialect is recognized from its contents.
type Command =
  // write a set in another dialect or layout, or several into the folder that --out names
  | convert(files: Inputs, Selection, Output)
  // assemble a set from several files, element by element
  | mix(Mix, Output)
  // say whether two files define the same functions and potentials
  | compare(first: cli.FileOrDash, second: cli.FileOrDash, Selection)

type Inputs = List<cli.FileOrDash> where it.size > 0, "at least one is needed"

data Selection {
  elements: ElementList?,  // use only these elements, such as H or C,N-F
}

data Mix {
  parts: Parts,               // take these elements, such as H or C,N-F, from this file
  fallback: cli.FileOrDash?,  // where to get an element that its own file lacks
}

type Parts = List<(ElementList, cli.FileOrDash)> where it.size > 0, "at least one is needed"

data Output {
  to: Dialect,  // the dialect to write
  layout: Layout?,  // how to group functions in blocks, if not in the dialect's usual way
  harmonics: Harmonics?,  // the kind of d and higher functions, whatever the inputs say
  name: SetName = turbomole.default_name,  // what to call the set in a Turbomole file
  out: cli.File?,  // where to write, in place of standard output
}

Command is cli.Cli
Selection is cli.Cli { elements as "-e --elements LIST" }
Mix is cli.Cli { parts as "-t --take ELEMENTS=FILE" }

Output is cli.Cli {
  to as "--to", layout as "--layout", harmonics as "--harmonics", out as "-o --out FILE"
}

// The exit codes are those of diff.
const different: u8 = 1
const trouble: u8 = 2

// Why the command couldn't be carried out, in words for the user.
type Trouble { message: Text }

fn run(command: Command) -> u8 {
  match command {
    :convert(files, selection, output) => convert_files(files, selection, output)
    :mix(options, output) => mix_files(options, output)
    :compare(first, second, selection) => return compare_files(first, second, selection)
  }

  0
}

fn run_command_line() -> u8 {
  // If `read` printed the help, it would end the program before `main` had checked the output.
  command = cli.read<Command>("basis", reject_repeats: true, prints_help: false) catch e {
    return cli.report(e)
  }

  run(command) catch e {
    message = match e {
      Trouble(problem) => problem.message
      io.Error(problem) => problem.unquoted()
    }

    report(message)
  }
}

fn report(message: Str) -> u8 { io.report(trouble, "basis: {system.unquoted_line(message)}") }

fn main() -> u8 {
  // Neither success nor a verdict is reported unless all that was printed got through.
  claim result == trouble or last Stdout.flush returned :done

  // That goes for notes too. The log hides a failed write, so it's only for reporting trouble.
  claim result == trouble or every Stderr.write(_) returned outcome { outcome is :done }
  claim never uses Log except [report, cli.report, Stderr.write]

  // And a set is never written without the notes that it calls for.
  claim never uses dialect.write except [Output.convert]
  claim result == trouble
    or after Output.convert(_, _) returned converted {
      any write_notes(noted, _) returned _ { noted == converted.notes }
    }

  // Nor is a folder left unfinished without a failing exit code.
  claim result == trouble or convert_into never failed

  code = run_command_line()
  if code != trouble and Stdout.flush() is :failed(reason) {
    return report(io.Error { path: "standard output", reason }.unquoted())
  }

  code
}
