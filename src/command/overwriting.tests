// No output overwrites an input. test/links.py tries that with real links.

import server/scenarios { read_file, run_command, write_file }

test "the output can't be an input" with scenarios {
  with_tool(() => {
    expect run_command("convert pair --to gaussian -o ./pair")
      == refused("the output would overwrite the input pair")
    expect read_file("pair") == pair
  })
}

test "a mix's output can't be any of its inputs" with scenarios {
  (file, contents) = each(("pople", pople), ("dunning", dunning), ("pair", pair.bytes))
  with_tool(() => {
    expect run_command("mix -t H=pople -t O=dunning --fallback pair --to nwchem -o {file}")
      == refused("the output would overwrite the input {file}")
    expect read_file(file) == contents.utf8()
  })
}

test "no output in a folder overwrites an input" with scenarios {
  (inputs, folder) = each(
    ("new/kept.nw", "new"),
    ("pair new/kept.nw", "./new/"),
    ("pair new/kept.nw pople", "new/../new"),
  )
  with_folder(() => {
    write_file("new/kept.nw", spherical_set)
    expect_refused_with_no_change(
      "convert {inputs} --to nwchem -o {folder}",
      "the output would overwrite the input new/kept.nw",
    )
  })
}

test "when one output would overwrite an input, no earlier one is made" with scenarios {
  with_tool(() => {
    write_file("other.gbs", "H 0\nS 1 1.00\n 0.161 1.0\n****\n")
    write_file("sets/kept.nw", "BASIS\nH S\n 0.122 1.0\nEND\n")
    expect_refused_with_no_change(
      "convert other.gbs sets/kept.nw --to nwchem --out sets",
      "the output would overwrite the input sets/kept.nw",
    )
    expect run_command("compare other.gbs sets/other.nw")
      == refused("sets/other.nw: no such file or folder")
  })
}

test "a folder in an output's place is found before anything is written" with scenarios {
  with_folder(() => {
    write_file("new/pople.nw/inside", "")
    expect_refused_with_no_change(
      "convert pair pople --to nwchem -o new",
      "new/pople.nw isn't a plain file, so no output can replace it",
    )
  })
}
