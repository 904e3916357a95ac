// Runs that overlap, and replace each other's files.

import sim
import server/scenarios { CommandResult, check_concurrent, run_command, write_file }

test "two runs that write one file act as if one ran after the other" with scenarios {
  with_tool(
    () => check_concurrent(
      "convert pople --to gaussian -o old",
      "convert pair --to gaussian -o old",
    )
  )
}

test "two runs that share a folder and one output act as if one ran after the other"
    with scenarios {
  with_folder(() => {
    write_file("sets/pair", lone_hydrogen)
    check_concurrent(
      "convert pople pair --to nwchem -o new",
      "convert sets/pair dunning --to nwchem -o new",
    )
  })
}

// Pauses the command before one of its file operations, and runs the others meanwhile. The test is
// run once for each operation.
fn run_overlapped(command: Str, others: [Str]) -> CommandResult {
  limit = 60
  operation = each(1..=limit)
  (done, meanwhile) = sim.pause_at_file_operation(
    operation,
    1m,
    () => run_command(command),
    _ => others.map(other => run_command(other)),
  )

  if operation == limit { expect meanwhile is none }  // So no operation was left out.
  done
}

test "whenever another run saves, a clash is reported just if two outputs are one file"
    with scenarios {
  ignores_case = each(false, true)
  (first, second, are_alike) =
    each(("a", "b", false), ("a", "A", true), ("\u{e4}", "A\u{308}", true))
  command = "convert sets/{first} more/{second} --to gaussian -o new"
  other = each(command, "convert more/{second} sets/{first} --to gaussian -o new")
  with_folder(() => {
    scenarios.main_host().edit_disk(disk => { disk.ignores_case = ignores_case })
    write_file("sets/{first}", pair)
    write_file("more/{second}", lone_hydrogen)
    expect run_overlapped(command, [other])
      == if ignores_case and are_alike {
        refused("sets/{first} and more/{second} would both be written to {second}.gbs")
      } else {
        CommandResult { stdout: "new/{first}.gbs\nnew/{second}.gbs\n" }
      }
  })
}

test "whenever another run replaces an input, an output is refused just if it is that input"
    with scenarios {
  overwrites = refused("the output would overwrite the input new/pair.nw")
  (options, expected) = each(
    ("--to gaussian -o new", CommandResult { stdout: "new/pair.gbs\n" }),
    ("--to gaussian -o new/pair.gbs", CommandResult {}),
    ("--to nwchem -o new", overwrites),
    ("--to nwchem -o new/pair.nw", overwrites),
  )
  others = ["convert pair --to nwchem -o new", "convert pair --to gaussian -o new"]
  with_folder(() => {
    write_file("new/pair.nw", "basis\nC SP\n0.5 1 -2\nend\n")
    write_file("new/pair.gbs", "what was there")
    expect run_overlapped("convert new/pair.nw {options}", others) == expected
  })
}
