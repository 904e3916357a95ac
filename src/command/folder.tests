// Converting into a folder: what it writes, what it refuses, and what a failure leaves.

import server/scenarios { CommandResult, check_all_or_nothing, read_file, run_command, write_file }

fn turbomole_set(exponent: Str) -> Text {
  "$basis\n*\nh mine\n*\n 1 s\n {exponent} 1.0\n*\nhe mine\n*\n 1 s\n 0.2976 1.0\n*\n$end\n"
}

test "inputs in different dialects are converted into a folder" with scenarios {
  with_folder(() => {
    write_file("sets/lanl.nw", sodium_with_potential)
    write_file("sets/pople.gbs", unstated_set)
    expect run_command("convert sets/lanl.nw sets/pople.gbs --to molpro --out new")
      == CommandResult {
        stdout: "new/lanl.mpro\nnew/pople.mpro\n",
        stderr: from_input("sets/pople.gbs", unstated_note("O, C")),
      }

    expect run_command("compare sets/lanl.nw new/lanl.mpro") == CommandResult { stdout: "same\n" }
    expect read_file("new/README") == "Converted sets.\n"
  })
}

test "outputs are named after their inputs, and replace an earlier run's" with scenarios {
  with_folder(() => {
    write_file("def2.v1.gbs", unstated_set)
    write_file("job.2/basis", turbomole_set("0.122"))
    write_file(".spare", lone_hydrogen)
    write_file("new/basis.nw", "BASIS\nH S\n 9.9 1.0\nEND\n")
    expect run_command("convert def2.v1.gbs job.2/basis .spare --elements H --to nwchem -o new/")
      == CommandResult { stdout: "new/def2.v1.nw\nnew/basis.nw\nnew/.spare.nw\n" }
    expect run_command("convert new/basis.nw --to gaussian")
      == CommandResult { stdout: "H     0\nS    1   1.00\n     0.122     1.0\n****\n" }
  })
}

test "even one input goes into a folder, and its notes name it" with scenarios {
  with_folder(() => {
    write_file("lanl.nw", sodium_with_potential)
    expect run_command("convert lanl.nw --to gamess --out new") == CommandResult {
      stdout: "new/lanl.gms\n",
      stderr: "basis: note: lanl.nw: the output has a potential for Na, and the job must ask for "
        + "each potential, or gamess won't use it\n",
    }
  })
}

test "each output and its notes are what its input alone gives" (
  first: SampleFile,
  second: SampleFile,
  target: Dialect,
  is_separate: Bool,
  chosen: Harmonics?,
) with scenarios {
  var options = "--to {target.name} --name mine"
  if is_separate { options.add(" --layout separate") }
  if chosen is some(kind) { options.add(" --harmonics {kind.name}") }
  with_folder(() => {
    write_file("first", first.text_for("O"))
    write_file("second", second.text_for("O"))
    write_file("sodium", sodium_with_potential)
    inputs = ["second", "sodium", "first"]
    done = run_command("convert {inputs.join(" ")} {options} -o new")
    paths = done.stdout.lines()
    expect done.exit_code == 0 and paths.size == inputs.size
    var all_notes = ""
    for at, input in inputs {
      alone = run_command("convert {input} {options}")
      expect paths[at].starts_with("new/{input}.") and read_file(paths[at]) == alone.stdout
      all_notes.add(from_input(input, alone.stderr))
    }

    expect done.stderr == all_notes
  })
}

test "an input may be in the folder, beside its output" with scenarios {
  with_folder(() => {
    write_file("new/pair.nw", "basis\nC SP\n0.5 1 -2\nend\n")
    expect run_command("convert new/pair.nw --to gaussian -o new")
      == CommandResult { stdout: "new/pair.gbs\n" }
    expect read_file("new/pair.gbs") == combined_pair
  })
}

test "several inputs need a folder that exists" with scenarios {
  out = each("", "--out both.gms", "--out old", "--out absent/")
  with_folder(() => {
    write_file("a.gbs", lone_hydrogen)
    write_file("b.nw", sodium_with_potential)
    expect_refused_with_no_change(
      "convert a.gbs b.nw --to gamess {out}",
      "several inputs need --out to name a folder that exists",
    )
  })
}

test "a folder takes no standard input, no mix and no layout that the dialect lacks"
    with scenarios {
  nameless = "standard input has no name, so it can't be converted into a folder"
  (command, message) = each(
    ("convert -", nameless),
    ("convert pair -", nameless),
    ("mix -t C=pair", "new: it's a folder"),
    ("convert pair pople --layout sp", "molpro has no sp layout, so use general or separate"),
  )
  with_folder(() => expect_refused_with_no_change("{command} --to molpro -o new", message))
}

test "an earlier output stays when a later input is refused" with scenarios {
  with_folder(() => {
    write_file("good.gbs", lone_hydrogen)
    write_file("short.gbs", lone_hydrogen.replace("S 2", "S 3"))
    write_file("new/good.tm", turbomole_set("0.75"))
    expect_refused_with_no_change(
      "convert good.gbs short.gbs --to turbomole --out new",
      "short.gbs:2: the block's count is 3, but it has 2 rows",
    )
    expect run_command("convert new/good.tm --elements H --to gaussian")
      == CommandResult { stdout: "H     0\nS    1   1.00\n     0.75     1.0\n****\n" }
  })
}

test "only the first bad input is named, with no notes on the others" with scenarios {
  (first, message) = each(
    ("absent", "absent: no such file or folder"),
    ("new", "new: it's a folder"),
    ("miscounted", "miscounted:2: the block's count is 2, but it has 1 row"),
    ("./dunning", "./dunning has no C"),
  )
  second = each("gone", "old", "spherical")
  with_folder(() => {
    expect_refused_with_no_change(
      "convert unstated pair {first} {second} -e C --to nwchem -o new",
      message,
    )
  })
}

test "a bad input is named ahead of any trouble with the outputs" with scenarios {
  with_folder(() => {
    expect_refused_with_no_change(
      "convert pair pair absent --to nwchem -o new",
      "absent: no such file or folder",
    )
  })
}

test "two inputs whose outputs have the same name are refused" with scenarios {
  other = each("sets/pair", "pair.gbs", "./pair", "pair")
  with_folder(() => {
    write_file("sets/pair", unstated_set)
    write_file("pair.gbs", unstated_set)
    expect_refused_with_no_change(
      "convert pople pair dunning {other} --to nwchem -o new",
      "pair and {other} would both be written to pair.nw",
    )
  })
}

test "inputs from different folders and dialects can't have one output either" with scenarios {
  with_folder(() => {
    write_file("a/x.gbs", "H 0\nS 1 1.00\n 0.161 1.0\n****\n")
    write_file("b/x.nw", "BASIS\nH S\n 0.122 1.0\nEND\n")
    expect_refused_with_no_change(
      "convert a/x.gbs b/x.nw --to molpro --out new",
      "a/x.gbs and b/x.nw would both be written to x.mpro",
    )
  })
}

test "names that differ only in case are two outputs, unless the disk takes them for one"
    with scenarios {
  ignores_case = each(false, true)
  with_folder(() => {
    scenarios.main_host().edit_disk(disk => { disk.ignores_case = ignores_case })
    write_file("sets/PAIR", lone_hydrogen)
    done = run_command("convert pair sets/PAIR --to gaussian -o new")
    expect done
      == if ignores_case {
        refused("pair and sets/PAIR would both be written to PAIR.gbs")
      } else {
        CommandResult { stdout: "new/pair.gbs\nnew/PAIR.gbs\n" }
      }

    expect read_file("new/pair.gbs") == combined_pair
  })
}

test "when the disk fills up, the outputs that were saved still get their notes" with scenarios {
  with_folder(() => {
    write_file("new/dunning.nw", "what was there")
    alone = run_command("convert unstated --to nwchem")
    scenarios.main_host().edit_disk(disk => { disk.free_bytes = alone.stdout.size + 10 })
    expect run_command("convert unstated dunning pair --to nwchem -o new") == CommandResult {
      exit_code: 2,
      stderr: from_input("unstated", alone.stderr) + "basis: new/dunning.nw: the disk is full\n",
    }

    expect read_file("new/unstated.nw") == alone.stdout
    expect read_file("new/dunning.nw") == "what was there"
    expect read_file("new/pair.nw") == "what was there"
  })
}

test "whatever fails, each output in a folder is the old one or the new one" with scenarios {
  set_time_limit(120s)
  name = each("pople", "pair")
  with_folder(() => {
    write_file("new/pople.nw", "basis=\{s,H,1}")
    write_file("new/pair.nw", "basis=\{s,C,1}")
    check_all_or_nothing("convert pople pair --to nwchem -o new", reads: [
      "compare {name} new/{name}.nw",
    ])
  })
}
