// Reading the inputs, and choosing their elements.

import server/scenarios { CommandResult, read_file, run_command, write_file }

test "a byte-order mark, and a comment that isn't UTF-8, are accepted" with scenarios {
  with_tool(() => {
    input = concat([[0xef, 0xbb, 0xbf], "! Sch", [0xe4], "fer\n", pair])
    expect run_command("convert - --to gaussian", input: input)
      == CommandResult { stdout: combined_pair }
  })
}

test "a shared Gaussian section may have an SPD block, a scale factor, and J for l = 7"
    with scenarios {
  with_tool(() => {
    write_file(
      "shared.gbs",
      "****\n-N -O 0\nSPD 1 1.24\n 0.5D0 0.1 0.2 0.3\nJ 1 1.00\n 0.8 1\n****\n",
    )
    expect run_command("convert shared.gbs -e O --to turbomole") == CommandResult {
      stdout: """
        $basis
        *
        o custom
        *
           1  s
             0.7688     0.1
           1  p
             0.7688     0.2
           1  d
             0.7688     0.3
           1  k
             0.8     1.0
        *
        $end

        """,
      stderr: unstated_note("O"),
    }
  })
}

test "a Molpro file may begin with spherical or cartesian and a semicolon" with scenarios {
  with_tool(() => {
    write_file("job.mpro", "! 6-31G*\ncartesian;\nbasis=\{\ns,C,0.16;\nd,C,0.8;\n}\n")
    expect run_command("convert job.mpro --to nwchem") == CommandResult {
      stdout: "BASIS \"ao basis\" CARTESIAN PRINT\nC    S\n     0.16     1.0\n"
        + "C    D\n     0.8     1.0\nEND\n",
    }

    expect run_command("convert - --to molpro", input: "SPHERICAL; basis=\{d,O,1.185}\n")
      == CommandResult { stdout: "spherical\nbasis=\{\nd, O, 1.185\nc, 1.1, 1.0\n}\n" }

    write_file("odd.gbs", "cartesian;\nC 0\nD 1 1.00\n 0.8 1.0\n****\n")
    expect run_command("convert odd.gbs --to nwchem") == refused(
      "odd.gbs:1: expected the start of a basis set in a known dialect, but found \"cartesian;\""
    )
  })
}

test "a Molpro file may have comments around its first card, and a card that goes on"
    with scenarios {
  input = """
    ! cc-pVDZ, in part
    Cartesian ;

    ! d functions come later
    basis = \{
    s, H, 13.01, 1.962,
     0.122
    c, 1.2, 0.019685, 0.137977
    }

    """
  with_tool(() => {
    expect run_command("convert - --to nwchem", input: input) == CommandResult {
      stdout: """
        BASIS "ao basis" PRINT
        H    S
            13.01      0.019685     0.0
             1.962     0.137977     0.0
             0.122     0.0          1.0
        END

        """,
    }
  })
}

test "an empty file or standard input is refused at line 1" with scenarios {
  with_tool(() => {
    write_file("empty.gbs", "")
    expect run_command("convert empty.gbs --to nwchem")
      == refused("empty.gbs:1: the file ends without a basis set")
    expect run_command("compare - cartesian", input: "")
      == refused("standard input:1: the file ends without a basis set")
  })
}

test "a refused file writes nothing" with scenarios {
  with_tool(() => {
    expect run_command("convert miscounted --to gaussian -o old")
      == refused("miscounted:2: the block's count is 2, but it has 1 row")
    expect run_command("convert absent --to gaussian -o old")
      == refused("absent: no such file or folder")
    expect read_file("old") == "what was there"
  })
}

test "a Molpro potential with more parts than its lmax is refused" with scenarios {
  with_tool(() => {
    write_file(
      "extra.mpro",
      "basis=\{\ns,Na,0.0221\nECP,Na,10,0;\n1;\n2,1.0,0.0;\n1;\n2,1.378,10.839;\n}\n",
    )
    expect run_command("convert extra.mpro --to gaussian")
      == refused("extra.mpro:6: lmax is 0, so this part is extra")
  })
}

test "standard input can't be two of the inputs" with scenarios {
  command = each("compare - -", "mix -t C=- --fallback - --to nwchem")
  with_tool(() => {
    expect run_command(command, input: pair) == refused("only one input can be standard input")
  })
}

test "--elements narrows a conversion or a comparison, and every one has to be there"
    with scenarios {
  with_tool(() => {
    carbon = run_command("convert pople -e C --to gamess").stdout
    expect run_command("compare pople -", input: carbon).stdout == "different\nH: only in pople\n"
    expect run_command("compare pople - -e C", input: carbon) == CommandResult { stdout: "same\n" }
    expect run_command("convert pople -e C,N --to gamess") == refused("pople has no N")
    expect run_command("compare pople pople -e N") == refused("pople has no N")

    // Keeping only the last list would silently drop an element.
    twice = run_command("convert pople -e H -e C --to gamess")
    expect twice.exit_code == 2 and twice.stderr.contains("was given twice")
  })
}
