// Mixing: where each element comes from, with its potential and its kind of functions.

import server/scenarios { CommandResult, read_file, run_command, write_file }
import ../samples

test "mix takes each element from the file that's named for it" with scenarios {
  with_tool(() => {
    expect run_command(
      "mix --take C=pair -t he-Li=- --to molpro",
      input: "basis=\{s,Li,3;s,C,9;p,He,2}",
    )
      == CommandResult {
        stdout: """
          basis=\{
          s, C, 0.5
          c, 1.1, 1.0
          p, C, 0.5
          c, 1.1, -2.0
          p, He, 2.0
          c, 1.1, 1.0
          s, Li, 3.0
          c, 1.1, 1.0
          }

          """,
      }
  })
}

test "mix fills a missing element only from a fallback, and says so" with scenarios {
  with_tool(() => {
    command = "mix -t H=dunning -t C,O=pople --to nwchem -o new"
    expect run_command(command) == refused("pople has no O")
    expect run_command("{command} --fallback pair") == refused("pople has no O, and nor has pair")
    expect read_file("new") is none
    expect run_command("{command} --fallback dunning")
      == CommandResult { stderr: fallback_note("pople", "O") }

    expect run_command("compare new dunning").stdout == "different\nC: only in new\n"
  })
}

test "mix refuses an unclear request" with scenarios {
  with_tool(() => {
    expect run_command("mix -t H=dunning -t H,C=pople --to nwchem")
      == refused("H is named in more than one --take")
    expect run_command("mix -t H=pople --fallback pair --to nwchem -o pair")
      == refused("the output would overwrite the input pair")
    nothing = run_command("mix --to nwchem")
    expect nothing.exit_code == 2 and nothing.stderr.contains("--take: at least one is needed")
    unknown = run_command("mix -t Q=pople --to nwchem")
    expect unknown.exit_code == 2 and unknown.stderr.contains("has to list elements")
  })
}

test "in a mix, an element gets a potential only from the file that gave its functions"
    with scenarios {
  with_tool(() => {
    write_file(
      "all.tm",
      """
        $basis
        *
        na all-electron
        *
            1   s
              4098.2   1.0
        *
        $ecp
        *
        $end

        """,
    )
    write_file(
      "valence.gbs",
      """
        Na 0
        S 1 1.00
         0.0221 1.0
        ****
        Cl 0
        S 1 1.00
         0.1631 1.0
        ****

        Na 0
        Na-ECP 0 10
        s potential
         1
        1 175.550259 -10.0
        Cl 0
        ECP10MWB 1 10
        P-Komponente
         1
        2 1.0 0.0
        S-P
         1
        2 6.3943 33.136632

        """,
    )
    expect run_command("mix -t Na,Cl=all.tm --fallback valence.gbs --to nwchem") == CommandResult {
      stdout: """
        BASIS "ao basis" PRINT
        Na   S
            4098.2     1.0
        Cl   S
             0.1631     1.0
        END

        ECP
        Cl   nelec 10
        Cl   ul
             2     1.0     0.0
        Cl   S
             2     6.3943    33.136632
        END

        """,
      stderr: fallback_note("all.tm", "Cl"),
    }
  })
}

// What one file has for an element.
type Holding = nothing | only_functions | with_potential

// The exponent and the count of core electrons both say which file they came from.
fn marked_file(mark: Int, sodium: Holding, potassium: Holding) -> Text {
  var text = "basis=\{s,H,{mark};"
  for (symbol, holding) in [("Na", sodium), ("K", potassium)] {
    if holding is not :nothing { text.add("s,{symbol},{mark};") }
    if holding is :with_potential { text.add("ecp,{symbol},{mark},0;1;2,1,1;") }
  }

  text + "}"
}

test "whatever each file of a mix has, functions and a potential come from the same one" (
  first: (Holding, Holding),
  second: (Holding, Holding),
  spare: (Holding, Holding),
  target: Dialect,
) with scenarios {
  with_tool(() => {
    for at, (sodium, potassium) in [first, second, spare] {
      write_file("file{at + 1}", marked_file(at + 1, sodium, potassium))
    }

    done = run_command("mix -t Na=file1 -t K=file2 --fallback file3 --to {target.name}")
    origins: List<(elements.Element, Int, Holding)> = [
      if first.0 is :nothing { (:sodium, 3, spare.0) } else { (:sodium, 1, first.0) },
      if second.1 is :nothing { (:potassium, 3, spare.1) } else { (:potassium, 2, second.1) },
    ]
    if origins.any(origin => origin.2 is :nothing) {
      expect done.exit_code == 2 and done.stdout == ""
    } else {
      written = dialect.read(done.stdout)
      for (element, mark, holding) in origins {
        expect written[element].functions == samples.functions(["s {mark}:1"])
        expect (written[element].potential?.core else 0)
          == if holding is :with_potential { mark } else { 0 }
      }
    }
  })
}

test "mix doesn't choose between spherical and cartesian by itself" with scenarios {
  with_tool(() => {
    expect run_command("mix -t O=dunning -t F=cartesian --to nwchem")
      == refused("the set is partly spherical and partly cartesian, so choose with --harmonics")
    expect run_command("mix -t O=dunning -t F=cartesian --to molpro --harmonics cartesian").stdout
      .starts_with("cartesian\n")
    expect run_command("mix -t O=dunning -t H=cartesian --to molpro").stdout
      .starts_with("spherical\n")
  })
}

fn partly_unstated(symbols: Str) -> CommandResult {
  refused(
    "spherical or cartesian is stated for part of the set but not for {symbols}, so choose with --harmonics"
  )
}

test "a mix doesn't give one file's word to an element from another" with scenarios {
  target = each("nwchem", "molpro")
  parts = each(
    "-t C=unstated -t O=spherical",
    "-t C,O=spherical --fallback unstated",
    "-t C,N=unstated --fallback spherical",
    "-t F=cartesian -t C=unstated",
    "-t F=cartesian -t O=spherical -t C=unstated",
  )
  with_tool(() => {
    expect run_command("mix {parts} --to {target}") == partly_unstated("C")
    expect run_command("mix {parts} --to {target} -o old") == partly_unstated("C")
    expect read_file("old") == "what was there"
  })
}

test "--harmonics settles a mix of stated and unstated elements" with scenarios {
  with_tool(() => {
    expect run_command("mix -t C=unstated -t O=spherical --to nwchem --harmonics cartesian")
      == CommandResult {
        stdout: """
          BASIS "ao basis" CARTESIAN PRINT
          C    S
               0.16     1.0
          C    D
               0.8     1.0
          O    S
               0.3     1.0
          O    D
               1.185     1.0
          END

          """,
      }
  })
}

// The samples spell each number in one way, so two are the same if they have the same rows.
fn SampleFile.repeated_letters(self) -> List<Text> {
  var letters = List<Text>()
  for orbital in basis.Orbital.all {
    spelled =
      @samples().filter(sample => sample.orbital == orbital).map(sample => rows_of(sample).sorted())
    if spelled.any(one => spelled.count(other => other == one) > 1) {
      letters.push("{orbital.name}")
    }
  }

  letters
}

test "a mix's refusal, words and notes agree with a plain model" (
  oxygen: SampleFile,
  hydrogen: SampleFile,
  carbon: SampleFile,
  target: Dialect,
  chosen: Harmonics?,
) with scenarios {
  parts = [("O", oxygen), ("H", hydrogen), ("C", carbon)]
  var unstated = List<Str>(), words = Map<Text, List<Text>>(), repeats = ""
  for (symbol, file) in parts {
    letters = file.repeated_letters()
    if not letters.is_empty() { repeats.add(repeats_note(symbol, letters.join(", "))) }
    if file.samples().all(sample => sample.orbital is :s | :p) { continue }
    if (chosen else file.word) is some(kind) {
      words.get_or_insert(kind.name, []).push(symbol)
    } else {
      unstated.push(symbol)
    }
  }

  with_tool(() => {
    for (symbol, file) in parts { write_file("{symbol}.nw", file.text_for(symbol)) }
    option = if chosen is some(kind) { " --harmonics {kind.name}" } else { "" }
    done = run_command("mix -t O=O.nw -t H=H.nw -t C=C.nw --to {target.name}{option}")
    can_say = target is :nwchem | :molpro
    if can_say and not words.is_empty() and not unstated.is_empty() {
      expect done == partly_unstated(unstated.join(", "))
    } else if can_say and words.size > 1 {
      expect done
        == refused("the set is partly spherical and partly cartesian, so choose with --harmonics")
    } else {
      var notes = ""
      for word in ["spherical", "cartesian"] {
        if not can_say and words.get(word) is some(symbols) {
          notes.add(reminder(target.name, word, symbols.join(", ")))
        }
      }

      if not unstated.is_empty() { notes.add(unstated_note(unstated.join(", "))) }
      expect done.exit_code == 0 and done.stderr == notes + repeats
      for word in ["spherical", "cartesian"] {
        expect done.stdout.lower_ascii().contains(word) == (can_say and words.has(word))
      }

      written = dialect.read(done.stdout).map((_, entry) => entry.functions.size)
      expect written == parts.map(((_, file)) => file.samples().size)
    }
  })
}
