// Keeps `--out` from overwriting the input or the report.
part of main

const stdout_names: List<Text> = ["/dev/stdout", "/dev/fd/1", "/proc/self/fd/1"]

// Refuses an `out` whose saving would lose either.
fn check_out(out: cli.File, input: Input) {
  // A saved plan doesn't say which crop each pollinizer replaced.
  if input.came_from(out.path()) { fail Failure.bad_input("--out would overwrite the input") }
  if is_report_file(out) {
    fail Failure.bad_input("--out names the file that standard output goes to")
  }
}

// Whether `out` is some other name for the ordinary file that standard output goes to.
fn is_report_file(out: cli.File) -> Bool {
  existing = io.stat(out.path()) else return false
  if existing.kind != :file { return false }
  output = io.stat("/dev/stdout") else return false
  existing.is_same_file(output) and not names_stdout(out)
}

// Whether `out` is a name for standard output itself, or a link to one, wherever the output goes.
fn names_stdout(out: cli.File) -> Bool {
  if stdout_names.has(out.text()) { return true }
  if io.stat_no_follow(out.path())?.kind != :link { return false }

  // The limits don't let it read the link for another descriptor, such as /dev/fd/3.
  target = file_details.link_target(out.path()) catch io.Error { reason: :denied, .. } {
    return false
  }

  stdout_names.has(target.utf8_lossy())
}
