// The command, which reads an orchard's file and prints the library's report on it.
part command/input, command/out_file

import cli
import file_details
import io
import system
import ./orchard { Orchard }
import ./orchard_file
import ./planner
import ./report
import ./survey { Survey }

// Places pollen donors in an orchard. Exits with 0 if every cropping tree has a donor, 1 if some
// don't, 2 for bad input and 3 if output was lost.
type Command =
  | plan(file: cli.FileOrDash, PlanOptions)  // give up a few spots to pollinizers
  | check(file: cli.FileOrDash)              // check an orchard as it stands

data PlanOptions {
  out: cli.File?,  // also save the planned orchard, in the same form as FILE
  effort: planner.Effort = planner.default_effort,  // how long to search, in proportion
}

Command is cli.Cli
PlanOptions is cli.Cli { out as "-o --out" }

// The ways that a run can fail. Each one holds the message for the user.
type Failure = bad_input(Text) | write_failed(Text)

// Returns the exit code for the survey.
fn print_report(text: Str, findings: Survey) -> u8 {
  io.with_stdout(add => add(text)) catch e {
    fail Failure.write_failed("the output is incomplete: {e}")
  }

  if findings.is_full() { 0 } else { 1 }
}

fn run_plan(file: cli.FileOrDash, options: PlanOptions) -> u8 {
  input = Input.read(file)
  orchard = input.decode()
  if options.out is some(out) {
    check_out(out, input) catch io.Error(e) { fail Failure.write_failed("{e}") }
  }

  plan = planner.plan(orchard, options.effort)
  if options.out is some(out) {
    io.save_or_print(out.path(), add => add(orchard_file.encode(plan.layout))) catch e {
      fail Failure.write_failed("the plan wasn't saved: {e}")
    }
  }

  print_report(report.describe_plan(plan), plan.survey)
}

fn run(command: Command) -> u8 {
  match command {
    :plan(file, options) => run_plan(file, options)
    :check(file) => {
      orchard = Input.read(file).decode()
      findings = survey.check(orchard)
      print_report(report.describe(orchard, findings), findings)
    }
  }
}

// Prints the message on standard error, with any control characters escaped, and returns the code.
fn report_error(exit_code: u8, message: Str) -> u8 {
  io.report(exit_code, "pollinizer: {system.unquoted_line(message)}")
}

fn main() -> u8 {
  command = cli.read<Command>("pollinizer") catch e { return cli.report(e) }
  run(command) catch failure {
    match failure {
      :bad_input(message) => report_error(2, message)
      :write_failed(message) => report_error(3, message)
    }
  }
}
