// Comparing: the verdict, the exit code and the list of differences.

import server/scenarios { CommandResult, run_command, write_file }

test "compare recognizes a set in every dialect and layout" with scenarios {
  file = each("pople", "dunning")
  with_tool(() => {
    for target in Dialect.all {
      for layout in target.layouts() {
        converted = run_command("convert {file} --to {target.name} --layout {layout.name}").stdout
        expect run_command("compare {file} -", input: converted)
          == CommandResult { stdout: "same\n" }
      }
    }
  })
}

test "compare lists what only one file has, and exits with 1" with scenarios {
  with_tool(() => {
    other = "basis\nC SP\n0.5 1 -2.0000000000000000001\nHe S\n1 1\nend"
    expect run_command("compare pair -", input: other) == CommandResult {
      exit_code: 1,
      stdout: """
        different
        He: only in standard input
        C: only in pair: p (0.5, -2.0)
        C: only in standard input: p (0.5, -2.0000000000000000001)

        """,
    }
  })
}

test "compare lists the differences in the order of the periodic table" with scenarios {
  with_tool(() => {
    write_file(
      "sph.nw",
      "BASIS SPHERICAL\nO D\n 1.185 1.0\nH S\n 0.122 1.0\nHe S\n 0.2976 1.0\nEND\n",
    )
    expect run_command("compare sph.nw -", input: "cartesian\nbasis=\{s,H,0.1220;d,O,1.185}\n")
      == CommandResult {
        exit_code: 1,
        stdout: """
          different
          He: only in sph.nw
          O: spherical in sph.nw, but cartesian in standard input

          """,
      }
  })
}

test "compare tells spherical from cartesian, only for d functions and above" with scenarios {
  with_tool(() => {
    write_file("twin", cartesian_set.replace("cartesian", "spherical"))
    expect run_command("compare twin -", input: cartesian_set) == CommandResult {
      exit_code: 1,
      stdout: "different\nF: spherical in twin, but cartesian in standard input\n",
    }

    expect run_command("compare twin -", input: cartesian_set.trim_prefix("cartesian")).stdout
      == "same\n"
  })
}

test "compare adds one line for an element's potential, after its others" with scenarios {
  with_tool(() => {
    write_file(
      "a.gbs",
      """
        Na 0
        S 1 1.00
         0.0221 1.0
        ****
        Cl 0
        S 1 1.00
         0.1631 1.0
        ****
        I 0
        S 1 1.00
         0.1135 1.0
        ****

        Na 0
        Na-ECP 1 10
        p
         1
        2 1.0 0.0
        s-p
         2
        2 0.5 -1.5
        2 1.378 10.839
        I 0
        I-ECP 1 28
        p
         1
        2 19.458609 -21.84204
        s-p
         1
        2 40.015835 49.994293

        """,
    )
    write_file(
      "b.nw",
      """
        BASIS
        Na S
         0.0221 1.0
        Cl S
         0.1631 1.0
        I S
         0.12 1.0
        END
        ECP
        Na nelec 10
        Na ul
        2 7.0 0.0
        Na S
        2 1.3780 10.839
        2 0.5 -0.15D+01
        Cl nelec 10
        Cl ul
        2 6.3943 33.136632
        I nelec 46
        I ul
        2 19.458609 -21.84204
        I S
        1 40.015835 49.994293
        I P
        2 15.35 67.44
        END

        """,
    )
    expect run_command("compare a.gbs b.nw") == CommandResult {
      exit_code: 1,
      stdout: """
        different
        Cl: potential only in b.nw
        I: only in a.gbs: s (0.1135, 1.0)
        I: only in b.nw: s (0.12, 1.0)
        I: potentials differ in core, lmax, s

        """,
    }
  })
}

test "compare gives no verdict on a file that it refuses" with scenarios {
  with_tool(() => {
    expect run_command("compare miscounted miscounted")
      == refused("miscounted:2: the block's count is 2, but it has 1 row")
  })
}
