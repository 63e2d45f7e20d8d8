// The routec command. It reads a routes file, and prints what the other modules make of it.
import cli
import io
import ./compiler
import ./listing
import ./parser
import ./source { Problem }

// Compiles nested routes into one matching tree, and a sequence of steps for each endpoint.
data Options { command: Command }

type Command =
  | list(file: cli.File)  // check the routes, and list each endpoint's steps

Options is cli.Cli { command as "COMMAND" }

const exit_rejected: u8 = 1
const exit_bad_input: u8 = 2
const exit_output_lost: u8 = 3

fn report_problem(file: cli.File, severity: Str, problem: Problem) {
  io.print_error("{file.text()}:{problem.line}: {severity}: {problem.message}")
}

fn main() -> u8 {
  options = cli.read<Options>("routec") catch e { return cli.report(e) }
  :list(file) = options.command
  text = io.read_text(file.path()) catch e { return io.report(exit_bad_input, "routec: {e}") }
  parsed = parser.parse(text) catch problem {
    report_problem(file, "error", problem)
    return exit_rejected
  }

  program = compiler.compile(parsed) catch rejected {
    for problem in rejected.problems { report_problem(file, "error", problem) }
    return exit_rejected
  }

  for warning in program.warnings() { report_problem(file, "warning", warning) }
  io.with_stdout(add => add(listing.list(program))) catch e {
    return io.report(exit_output_lost, "routec: the output is incomplete: {e}")
  }

  0
}
