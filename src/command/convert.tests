// Converting one file, with potentials out of each dialect and into each.

import server/scenarios { CommandResult, read_file, run_command, write_file }

test "convert reads a file or standard input, and prints or saves" with scenarios {
  with_tool(() => {
    expect run_command("convert pair --to gaussian") == CommandResult { stdout: combined_pair }
    expect run_command("convert - --to gaussian", input: pair)
      == CommandResult { stdout: combined_pair }
    expect run_command("convert pair --to gaussian -o old") == CommandResult {}
    expect read_file("old") == combined_pair
    expect run_command("convert pople --to gaussian").stdout
      .contains("7.86827235     -0.1193324198")
  })
}

const lanl = """
  H     0
  S    1   1.00
        0.1776000              1.0000000
  ****
  Na     0
  S    2   1.00
        0.4972000             -0.2753574
        0.0560000              1.0989969
  ****

  NA     0
  NA-ECP     2     10
  d potential
    2
  1    175.5502590            -10.0000000
  2     35.0516791            -47.4902024
  s-d potential
    2
  0    243.3605846              3.0000000
  1      0.415764759D+02       36.2847626
  p-d potential
    1
  0   1257.2650682              5.0000000

  """

test "a Gaussian potential is written for NWChem, with no note" with scenarios {
  with_tool(() => {
    write_file("lanl.gbs", lanl)
    expect run_command("convert lanl.gbs --to nwchem") == CommandResult {
      stdout: """
        BASIS "ao basis" PRINT
        H    S
             0.1776     1.0
        Na   S
             0.4972    -0.2753574
             0.056      1.0989969
        END

        ECP
        Na   nelec 10
        Na   ul
             1    175.550259     -10.0
             2     35.0516791    -47.4902024
        Na   S
             0    243.3605846     3.0
             1     41.5764759    36.2847626
        Na   P
             0    1257.2650682     5.0
        END

        """,
    }
  })
}

test "a wrong count of terms is refused, even if the element isn't wanted" with scenarios {
  with_tool(() => {
    write_file("short.gbs", lanl.replace("s-d potential\n  2", "s-d potential\n  3"))
    expect run_command("convert short.gbs --elements H --to nwchem")
      == refused("short.gbs:18: the part's count is 3, but it has 2 terms")
  })
}

test "NWChem's potentials are written for GAMESS, in the order of the functions" with scenarios {
  with_tool(() => {
    write_file(
      "stuttgart.nw",
      """
        BASIS "ao basis" PRINT
        K    S
          0.0372  1.0
        Na    S
          0.0221  1.0
        END


        ECP
        Na nelec 10
        Na P
        2      0.6639000              2.3110
        Na ul
        2      1.0000000              0.0000000
        Na S
        2      1.3780000             10.8390
        K nelec 18
        K ul
        1      0.5                   -1.25
        END

        """,
    )
    expect run_command("convert stuttgart.nw --to gamess") == CommandResult {
      stdout: """
        $DATA

        POTASSIUM
        S   1
        1      0.0372     1.0

        SODIUM
        S   1
        1      0.0221     1.0

        $END

        $ECP
        K-ECP GEN 18 0
        1 ----- s potential -----
            -1.25     1     0.5
        NA-ECP GEN 10 2
        1 ----- d potential -----
             0.0     2     1.0
        1 ----- s-d potential -----
            10.839     2     1.378
        1 ----- p-d potential -----
             2.311     2     0.6639
        $END

        """,
      stderr: potentials_note("K, Na", "gamess"),
    }
  })
}

test "a GAMESS potential is written for Turbomole, under the set's name" with scenarios {
  with_tool(() => {
    write_file(
      "lanl.gms",
      """
        $DATA

        SODIUM
        S   1
        1         0.0221000              1.0000000

        $END

        $ECP
        NA-ECP GEN    10    2
        2     ----- d-ul potential -----
            -10.0000000      1     175.5502590
            -47.4902024      2      35.0516791
        2     ----- s-ul potential -----
              3.0000000      0     243.3605846
             36.2847626      1      41.5764759
        1     ----- p-ul potential -----
              5.0000000      0    1257.2650682
        $END

        """,
    )
    expect run_command("convert lanl.gms --to turbomole --name LANL2DZ") == CommandResult {
      stdout: """
        $basis
        *
        na LANL2DZ
        *
           1  s
             0.0221     1.0
        *
        $ecp
        *
        na LANL2DZ-ecp
        *
          ncore = 10   lmax = 2
        d
            -10.0           1    175.550259
            -47.4902024     2     35.0516791
        s-d
             3.0           0    243.3605846
            36.2847626     1     41.5764759
        p-d
             5.0     0    1257.2650682
        *
        $end

        """,
      stderr: potentials_note("Na", "turbomole"),
    }
  })
}

test "Molpro's potentials, inside the braces and after them, are written for Gaussian"
    with scenarios {
  with_tool(() => {
    write_file(
      "both.mpro",
      """
        basis=\{
        s, Na, 0.0221
        c, 1.1, 1.0
        ecp,na,10,1,0;
        1; 2,1.000000,0.000000;
        2; 2,0.5,-1.5; 2,1.378,10.839;
        s, I, 0.1135
        c, 1.1, 1.0
        }


        ! Effective core Potentials
        ECP, i, 28, 1 ;
        1; !  ul potential
        2,19.45860900,-21.84204000;
        3; !  s-ul potential
        2,40.01583500,49.99429300;
        2,19.45860900,21.84204000;
        2,17.42974700,281.02531700;

        """,
    )
    expect run_command("convert both.mpro --to gaussian") == CommandResult {
      stdout: """
        Na     0
        S    1   1.00
             0.0221     1.0
        ****
        I     0
        S    1   1.00
             0.1135     1.0
        ****

        Na     0
        Na-ECP 1 10
        p potential
          1
             2     1.0     0.0
        s-p potential
          2
             2     0.5      -1.5
             2     1.378    10.839
        I     0
        I-ECP 1 28
        p potential
          1
             2    19.458609    -21.84204
        s-p potential
          3
             2    40.015835     49.994293
             2    19.458609     21.84204
             2    17.429747    281.025317

        """,
      stderr: potentials_note("Na, I", "gaussian"),
    }
  })
}

test "--elements takes just that element's potential" with scenarios {
  with_tool(() => {
    write_file(
      "def2.tm",
      """
        $basis
        *
        rb def2-SVP
        *
            1   s
              0.0193   1.0
        *
        i def2-SVP
        *
            1   p
              0.1097   1.0
        *
        $ecp
        *
        rb def2-ecp
        *
          ncore = 28   lmax = 1
        p
            -12.3169000      2       3.8431140
        s-p
             89.5001980      2       5.0365510
        *
        i def2-ecp
        *
          ncore = 28   lmax = 1
        #   coefficient   r^n   exponent
        p
            -21.84204000     2      19.45860900
        s-p
             49.99429300     2      40.01583500
             21.84204000     2      19.45860900
            281.02531700     2      17.42974700
        *
        $end

        """,
    )
    expect run_command("convert def2.tm --elements I --to molpro") == CommandResult {
      stdout: """
        basis=\{
        p, I, 0.1097
        c, 1.1, 1.0
        ECP, I, 28, 1;
        1;
        2, 19.458609, -21.84204;
        3;
        2, 40.015835, 49.994293;
        2, 19.458609, 21.84204;
        2, 17.429747, 281.025317;
        }

        """,
    }
  })
}
