// The orchard's file, as the command was given it.
part of main

type Input {
  file: cli.FileOrDash,
  source: List<u8>,
  // The file that standard input is redirected from, which is only known until it's read.
  stdin_file: io.Stat?,
}

fn Input.read(file: cli.FileOrDash) -> Input {
  stdin_file: io.Stat? = if Stdin.stat_file() is :ok(stat) { stat } else { none }
  source = io.reader_or_stdin(file.path()).read_all() catch e { fail Failure.bad_input("{e}") }
  Input { file, source, stdin_file }
}

fn Input.decode(self) -> Orchard {
  orchard_file.decode(@source) catch e { fail Failure.bad_input("{@file.text()}: {e}") }
}

// Whether `path` is the file that it was read from, under any name.
fn Input.came_from(self, path: Path) -> Bool {
  existing = io.stat(path) else return false
  origin = if @file.path() is some(named) { io.stat(named) } else { @stdin_file }
  if origin is some(input) {
    if existing.is_same_file(input) { return true }
    if input.kind == :file { return false }
  }

  // A pipe doesn't say where its bytes came from, so a file that has just those bytes counts.
  existing.kind == :file and existing.size == @source.size and io.read(path) == @source
}
