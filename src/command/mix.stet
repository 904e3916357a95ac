// The command `mix`.
part of main

fn mix_files(options: Mix, output: Output) {
  claim before read_set(input) { is_protected(input) }
  claim if succeeds {
    every Stderr.write(_) returned outcome { outcome is :done }
  }

  files = options.parts.map(part => part.1)
  var inputs = copy files
  if options.fallback is some(spare) { inputs.push(spare) }
  refuse_stdin_twice(inputs)
  output.refuse_overwriting_inputs(inputs)
  sources = files.map(file => read_set(file))
  fallback = options.fallback.map(file => read_set(file))
  var requests = List<Request>()
  for source, (wanted, _) in options.parts {
    for element in wanted.members { requests.push(Request { element, source }) }
  }

  set = mix.assemble(requests, sources, fallback) catch MixError(problem) {
    fail Trouble { message: explain(problem, files, options.fallback) }
  }

  output.write(set)
  filled = requests.filter(request => not sources[request.source].has(request.element))
  write_notes(filled.map(request => Note.fallback(request.element, name_of(files[request.source]))))
}
