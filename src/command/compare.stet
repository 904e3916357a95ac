// The command `compare`.
part of main

fn compare_files(first: cli.FileOrDash, second: cli.FileOrDash, selection: Selection) -> u8 {
  refuse_stdin_twice([first, second])
  found = compare.differences(selection.read(first), selection.read(second))
  if found.is_empty() {
    Console.print("same")
    return 0
  }

  Console.print("different")
  print_lines(found.map(difference => difference.describe(name_of(first), name_of(second))))
  different
}
