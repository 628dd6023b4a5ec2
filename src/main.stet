// The command, which reads an orchard's file and prints the library's report on it.
import cli
import file_details
import io
import system
import ./orchard { Orchard }
import ./orchard_file
import ./planner
import ./report
import ./survey { Survey }

// Places pollen donors in an orchard. Exits with 0 if every cropping tree has a donor, 1 if some
// don't, 2 for bad input and 3 if output was lost.
type Command =
  | plan(file: cli.FileOrDash, PlanOptions)  // give up a few spots to pollinizers
  | check(file: cli.FileOrDash)              // check an orchard as it stands

data PlanOptions {
  out: cli.File?,  // also save the planned orchard, in the same form as FILE
  effort: planner.Effort = planner.default_effort,  // how long to search, in proportion
}

Command is cli.Cli
PlanOptions is cli.Cli { out as "-o --out" }

// The ways that a run can fail. Each one holds the message for the user.
type Failure = bad_input(Text) | write_failed(Text)

fn read_source(file: cli.FileOrDash) -> List<u8> {
  io.reader_or_stdin(file.path()).read_all() catch e { fail Failure.bad_input("{e}") }
}

fn decode_orchard(file: cli.FileOrDash, source: [u8]) -> Orchard {
  orchard_file.decode(source) catch e { fail Failure.bad_input("{file.text()}: {e}") }
}

// Returns the file that standard input is redirected from, which is only known until it's read.
fn stat_stdin() -> io.Stat? {
  if Stdin.stat_file() is :ok(stat) { stat } else { none }
}

// Whether `out` is the file that `source` came from.
fn is_input(out: Path, file: cli.FileOrDash, stdin_file: io.Stat?, source: [u8]) -> Bool {
  existing = io.stat(out) else return false
  origin = if file.path() is some(path) { io.stat(path) } else { stdin_file }
  if origin is some(input) {
    if existing.is_same_file(input) { return true }
    if input.kind == :file { return false }
  }

  // A pipe doesn't say where its bytes came from, so a file that has just those bytes counts.
  existing.kind == :file and existing.size == source.size and io.read(out) == source
}

const stdout_names: List<Text> = ["/dev/stdout", "/dev/fd/1", "/proc/self/fd/1"]

// Whether `out` is a name for standard output itself, or a link to one, wherever the output goes.
fn names_stdout(out: cli.File) -> Bool {
  if stdout_names.has(out.text()) { return true }
  if io.stat_no_follow(out.path())?.kind != :link { return false }

  // The limits don't let it read the link for another descriptor, such as /dev/fd/3.
  target = file_details.link_target(out.path()) catch io.Error { reason: :denied, .. } {
    return false
  }

  stdout_names.has(target.utf8_lossy())
}

// Whether `out` is some other name for the ordinary file that standard output goes to.
fn is_report_file(out: cli.File) -> Bool {
  existing = io.stat(out.path()) else return false
  if existing.kind != :file { return false }
  output = io.stat("/dev/stdout") else return false
  existing.is_same_file(output) and not names_stdout(out)
}

// Refuses an `out` whose saving would lose the input or the report.
fn check_out(out: cli.File, file: cli.FileOrDash, stdin_file: io.Stat?, source: [u8]) {
  // A saved plan doesn't say which crop each pollinizer replaced.
  if is_input(out.path(), file, stdin_file, source) {
    fail Failure.bad_input("--out would overwrite the input")
  }

  if is_report_file(out) {
    fail Failure.bad_input("--out names the file that standard output goes to")
  }
}

// Returns the exit code for the survey.
fn print_report(text: Str, findings: Survey) -> u8 {
  io.with_stdout(add => add(text)) catch e {
    fail Failure.write_failed("the output is incomplete: {e}")
  }

  if findings.is_full() { 0 } else { 1 }
}

fn run_plan(file: cli.FileOrDash, options: PlanOptions) -> u8 {
  stdin_file = stat_stdin()
  source = read_source(file)
  orchard = decode_orchard(file, source)

  if options.out is some(out) {
    check_out(out, file, stdin_file, source) catch io.Error(e) { fail Failure.write_failed("{e}") }
  }

  plan = planner.plan(orchard, options.effort)
  if options.out is some(out) {
    io.save_or_print(out.path(), add => add(orchard_file.encode(plan.layout))) catch e {
      fail Failure.write_failed("the plan wasn't saved: {e}")
    }
  }

  print_report(report.describe_plan(plan), plan.survey)
}

fn run(command: Command) -> u8 {
  match command {
    :plan(file, options) => run_plan(file, options)
    :check(file) => {
      orchard = decode_orchard(file, read_source(file))
      findings = survey.check(orchard)
      print_report(report.describe(orchard, findings), findings)
    }
  }
}

// Prints the message on standard error, with any control characters escaped, and returns the code.
fn report_error(exit_code: u8, message: Str) -> u8 {
  io.report(exit_code, "pollinizer: {system.unquoted_line(message)}")
}

fn main() -> u8 {
  command = cli.read<Command>("pollinizer") catch e { return cli.report(e) }
  run(command) catch failure {
    match failure {
      :bad_input(message) => report_error(2, message)
      :write_failed(message) => report_error(3, message)
    }
  }
}
