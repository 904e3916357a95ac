// The options that shape an output, and saving a single one.

import server/scenarios { check_all_or_nothing, run_command }

test "--layout splits a combined block, but only in ways that the dialect has" with scenarios {
  with_tool(() => {
    expect run_command("convert - --to gaussian --layout separate", input: combined_pair).stdout
      == "C     0\nS    1   1.00\n     0.5     1.0\nP    1   1.00\n     0.5    -2.0\n****\n"
    expect run_command("convert pair --to gaussian --layout general")
      == refused("gaussian has no general layout, so use sp or separate")
  })
}

test "--name names the set for Turbomole, and can't break the file" with scenarios {
  with_tool(() => {
    expect run_command("convert pair --to turbomole").stdout.contains("\nc custom\n")
    expect run_command("convert pair --to turbomole --name 6-31G").stdout.contains("\nc 6-31G\n")
    bad = run_command("convert pair --to turbomole --name a#b")
    expect bad.exit_code == 2 and bad.stderr.contains("has to be one word of ASCII")
  })
}

test "spherical or cartesian is kept where the dialect can say it, and noted elsewhere"
    with scenarios {
  with_tool(() => {
    molpro = run_command("convert dunning --to molpro")
    expect molpro.stdout.starts_with("spherical\nbasis=") and molpro.stderr == ""
    expect run_command("convert - --to nwchem", input: molpro.stdout).stdout
      .starts_with("BASIS \"ao basis\" SPHERICAL PRINT\n")
    expect run_command("convert dunning --to gaussian").stderr
      == reminder("gaussian", "spherical", "O")
    expect run_command("convert dunning -e H --to gaussian").stderr == ""
  })
}

test "whatever fails, the output file is the old one or the new one" with scenarios {
  with_tool(() => check_all_or_nothing("convert pople --to gaussian -o old"))
}
