// Writes notes to standard error. src/notes.stet says which are due, and words them.
part of main

fn write_notes(converted: Converted, prefix: Str) {
  claim if succeeds {
    every due in converted.notes {
      any note(message) returned _ { message == prefix + due.message() }
    }
  }

  claim if succeeds {
    every Stderr.write(_) returned outcome { outcome is :done }
  }

  for due in converted.notes { note(prefix + due.message()) }
}

fn note(message: Str) {
  claim if succeeds { Stderr.write returned :done }

  if Stderr.write("basis: note: {system.unquoted_line(message)}\n") is :failed(reason) {
    fail io.Error { path: "standard error", reason }
  }
}
