// The command `convert`.
part of main

fn convert_files(files: Inputs, selection: Selection, output: Output) {
  if output.out is some(out) and io.stat(out.path())?.kind == :folder {
    names = convert_into(out.path(), files, selection, output)
    return print_lines(names.map(name => naming.shown_path(out.text(), name)))
  }

  [file] = files
    else fail Trouble { message: "several inputs need --out to name a folder that exists" }

  convert_file(file, selection, output)
}

fn convert_file(file: cli.FileOrDash, selection: Selection, output: Output) {
  claim before read_set(input) { is_protected(input) }

  output.refuse_overwriting_inputs([file])
  output.write(selection.read(file))
}
