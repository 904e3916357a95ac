// Writes notes to standard error. src/notes.stet has their kinds and their wording.
part of main

fn write_notes(due: [Note], prefix: Str = "") {
  claim if succeeds {
    every note in due {
      any write_note(message) returned _ { message == prefix + note.message() }
    }
  }

  claim if succeeds {
    every Stderr.write(_) returned outcome { outcome is :done }
  }

  for note in due { write_note(prefix + note.message()) }
}

fn write_note(message: Str) {
  claim if succeeds { Stderr.write returned :done }

  if Stderr.write("basis: note: {system.unquoted_line(message)}\n") is :failed(reason) {
    fail io.Error { path: "standard error", reason }
  }
}
