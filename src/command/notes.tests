// The notes that an output gets, and their order.

import server/scenarios { CommandResult, read_file, run_command, write_file }

test "each kind gets a reminder that names its elements, with spherical first" with scenarios {
  with_tool(() => {
    expect run_command("mix -t F=cartesian -t H,N,O=spherical --to gaussian") == CommandResult {
      stdout: "F     0\nS    1   1.00\n     0.39     1.0\nD    1   1.00\n     1.64     1.0\n****\n"
        + "H     0\nS    1   1.00\n     0.122     1.0\n****\n"
        + "N     0\nD    1   1.00\n     0.817     1.0\n****\n"
        + "O     0\nS    1   1.00\n     0.3     1.0\nD    1   1.00\n     1.185     1.0\n****\n",
      stderr: reminder("gaussian", "spherical", "N, O") + reminder("gaussian", "cartesian", "F"),
    }
  })
}

test "a reminder leaves out an unstated element" with scenarios {
  with_tool(() => {
    expect run_command("mix -t O=unstated -t N=spherical --to turbomole") == CommandResult {
      stdout: "$basis\n*\no custom\n*\n   1  d\n     0.8     1.0\n"
        + "*\nn custom\n*\n   1  d\n     0.817     1.0\n*\n$end\n",
      stderr: reminder("turbomole", "spherical", "N") + unstated_note("O"),
    }
  })
}

test "a reminder names the elements that --harmonics settled, in each output's order"
    with scenarios {
  with_folder(() => {
    expect run_command("convert unstated spherical --to gamess --harmonics cartesian --out new")
      == CommandResult {
        stdout: "new/unstated.gms\nnew/spherical.gms\n",
        stderr: from_input("unstated", reminder("gamess", "cartesian", "O, C"))
          + from_input("spherical", reminder("gamess", "cartesian", "N, O")),
      }
  })
}

test "an unstated element is converted with no word, and noted" with scenarios {
  with_tool(() => {
    expect run_command("convert unstated --to nwchem") == CommandResult {
      stdout: """
        BASIS "ao basis" PRINT
        O    D
             0.8     1.0
        H    S
             0.161     1.0
        C    S
             0.16     1.0
        C    D
             0.8     1.0
        END

        """,
      stderr: unstated_note("O, C"),
    }
  })
}

test "one note names the unstated elements in the output's order, in any dialect" with scenarios {
  target = each(Dialect.all)
  (command, symbols) = each(
    ("convert several", "Ne, He, B"),
    ("convert several -e B,H,Ne", "B, Ne"),
    ("mix -t He=several -t H=spherical -t C=unstated -t Ne=several", "He, C, Ne"),
  )
  with_tool(() => {
    write_file("several", "basis=\{d,Ne,1;p,H,1;k,He,1;s,B,1;f,B,1}")
    expect run_command("{command} --to {target.name} -o new")
      == CommandResult { stderr: unstated_note(symbols) }
    expect read_file("new") is some(text)
      and not text.lower_ascii().contains("spherical")
      and not text.lower_ascii().contains("cartesian")
  })
}

test "an element isn't unstated with --harmonics, or with only s and p functions" with scenarios {
  with_tool(() => {
    expect run_command("convert unstated --to molpro --harmonics spherical").stderr == ""
    expect run_command("convert unstated -e H --to molpro").stderr == ""
    expect run_command("compare unstated unstated") == CommandResult { stdout: "same\n" }
    expect run_command("mix -t H=unstated -t O=spherical --to molpro") == CommandResult {
      stdout: """
        spherical
        basis=\{
        s, H, 0.161
        c, 1.1, 1.0
        s, O, 0.3
        c, 1.1, 1.0
        d, O, 1.185
        c, 1.1, 1.0
        }

        """,
    }
  })
}

test "the note on unstated elements doesn't replace any other" with scenarios {
  with_tool(() => {
    expect run_command("mix -t C=unstated -t O=spherical --to gaussian") == CommandResult {
      stdout: """
        C     0
        S    1   1.00
             0.16     1.0
        D    1   1.00
             0.8     1.0
        ****
        O     0
        S    1   1.00
             0.3     1.0
        D    1   1.00
             1.185     1.0
        ****

        """,
      stderr: reminder("gaussian", "spherical", "O") + unstated_note("C"),
    }

    expect run_command("mix -t H,C=spherical --fallback unstated --to nwchem").stderr
      == unstated_note("C") + fallback_note("spherical", "C")
  })
}

test "a repeated function is written each time, and noted" with scenarios {
  with_tool(() => {
    write_file("twice", "BASIS\nH S\n 1.5 0.4\n 0.2 0.7\nH S\n 0.2 0.70\n 0.15D+01 0.4\nEND\n")
    block = "S    2   1.00\n     1.5     0.4\n     0.2     0.7\n"
    expect run_command("convert twice --to gaussian")
      == CommandResult { stdout: "H     0\n{block}{block}****\n", stderr: repeats_note("H", "s") }

    expect run_command("compare twice -", input: "H 0\n{block}****") == CommandResult {
      exit_code: 1,
      stdout: "different\nH: only in twice: s (1.5, 0.4) (0.2, 0.7)\n",
    }
  })
}

test "a repeat is found in a combined block, and behind a scale factor" with scenarios {
  with_tool(() => {
    input = "Li 0\nSP 1 1.00\n 0.036 1.0 1.0\nP 1 2.00\n 0.009 1.0\n****\n"
    expect run_command("convert - --to nwchem", input: input) == CommandResult {
      stdout: """
        BASIS "ao basis" PRINT
        Li   S
             0.036     1.0
        Li   P
             0.036     1.0     1.0
        END

        """,
      stderr: repeats_note("Li", "p"),
    }
  })
}

test "each element with a repeat gets one note, if it's in the output" with scenarios {
  carbon = repeats_note("C", "s, d")
  hydrogen = repeats_note("H", "p")
  (command, notes) = each(
    ("convert pasted", unstated_note("C") + carbon + hydrogen),
    ("convert pasted -e H,He", hydrogen),
    ("convert pasted -e He", ""),
    ("mix -t He=pasted -t C=pair --fallback pasted", ""),
    ("mix -t H=pair --fallback pasted", hydrogen + fallback_note("pair", "H")),
  )
  with_tool(() => {
    write_file("pasted", "basis=\{d,C,1,1,1;s,C,2;p,C,2;p,H,2;p,He,2;s,C,2;p,H,2}")
    expect run_command("{command} --to molpro -o new") == CommandResult { stderr: notes }
  })
}

test "one note names the elements with a potential, where the job has to ask for them"
    with scenarios {
  target = each(Dialect.all)
  (command, symbols) = each(
    ("convert salt", "I, Na"),
    ("convert salt -e Na,H,I", "Na, I"),
    ("convert salt -e H", ""),
    ("mix -t C=pair -t I=salt", "I"),
  )
  with_tool(() => {
    // H has no potential, and the potentials aren't in the order of the functions.
    write_file("salt", "basis=\{s,I,1;s,H,2;s,Na,3;ecp,Na,10,0;1;2,4,5;ecp,I,28,0;1;2,6,7}")
    is_noted = target is :gaussian | :gamess | :turbomole and symbols != ""
    expect run_command("{command} --to {target.name} -o new")
      == CommandResult { stderr: if is_noted { potentials_note(symbols, target.name) } else { "" } }
  })
}

test "--harmonics and the other notes leave potentials alone" with scenarios {
  with_tool(() => {
    write_file(
      "three_notes",
      "basis=\{s,I,1;d,Na,3,3;ecp,I,28,3;2;2,1,1;2,1,1{";1;2,1,1".repeat(3)}}",
    )
    expect run_command("convert three_notes --to gamess -o new").stderr
      == unstated_note("Na") + repeats_note("Na", "d") + potentials_note("I", "gamess")
    expect run_command("convert three_notes -e I --to molpro --harmonics cartesian")
      == run_command("convert three_notes -e I --to molpro")
    expect run_command("convert three_notes --to nwchem --harmonics cartesian -o new").exit_code
      == 0
    expect run_command("compare three_notes new") == CommandResult { stdout: "same\n" }
  })
}

test "one mix may get every kind of note, in a fixed order" with scenarios {
  with_tool(() => {
    write_file("own.nw", "BASIS SPHERICAL\nN S\n 0.2 1.0\nN P\n 0.20 0.5\nN D\n 0.817 1.0\nEND\n")
    write_file("spare.mpro", "basis=\{d,C,0.8,0.8;ecp,C,2,0;1;2,1.5,-4}\n")
    expect run_command("mix -t C-N=own.nw --fallback spare.mpro --to gamess") == CommandResult {
      stdout: """
        $DATA

        CARBON
        D   1
        1      0.8     1.0
        D   1
        1      0.8     1.0

        NITROGEN
        L   1
        1      0.2     1.0     0.5
        D   1
        1      0.817     1.0

        $END

        $ECP
        C-ECP GEN 2 0
        1 ----- s potential -----
            -4.0     2     1.5
        $END

        """,
      stderr: reminder("gamess", "spherical", "N")
        + unstated_note("C")
        + repeats_note("C", "d")
        + potentials_note("C", "gamess")
        + fallback_note("own.nw", "C"),
    }
  })
}
