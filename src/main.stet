// The routec command. It reads a routes file, and prints what the other modules make of it.
import cli
import io
import system
import ./compiler { Program }
import ./escaping { show_unseen }
import ./listing
import ./python
import ./samples { BadRequestLine, Request }
import ./source { Problem, Rejected }
import ./tracer

// Compiles nested routes into one matching tree, and a sequence of steps for each endpoint.
data Options { command: Command }

type Command =
  | list(file: cli.File)                        // check the routes, and list each endpoint's steps
  | code(file: cli.File)                        // print the dispatch code, in Python
  | trace(file: cli.File, request: List<Text>)  // follow METHOD PATH, or each line of input

Options is cli.Cli { command as "COMMAND" }

// The run is over, and the user has been told why.
type Exit { code: u8 }

const exit_rejected: u8 = 1
const exit_bad_input: u8 = 2
const exit_output_lost: u8 = 3

fn report_problems(file: cli.File, severity: Str, problems: [Problem]) {
  for problem in problems {
    io.print_error("{file.text()}:{problem.line}: {severity}: {problem.message}")
  }
}

fn load(file: cli.File) -> Program {
  program = compiler.compile_text(io.read_text(file.path())) catch e {
    match e {
      io.Error(error) => fail Exit { code: io.report(exit_bad_input, "routec: {error}") }
      Problem(problem) => report_problems(file, "error", [problem])
      Rejected(rejected) => report_problems(file, "error", rejected.problems)
    }

    fail Exit { code: exit_rejected }
  }

  report_problems(file, "warning", program.warnings())
  program
}

fn read_requests(words: [Text]) -> List<Request> {
  {
    if words.is_empty() { return samples.parse_lines(read_input()) }
    [samples.parse_arguments(words.map(word => as_typed(word)))]
  } catch BadRequestLine(e) {
    fail Exit { code: io.report(exit_bad_input, not_a_request(e.text)) }
  }
}

// A LogLine's own quoting would miss most unseen characters, and escape an escape's backslash.
fn not_a_request(text: Str) -> LogLine {
  shown = show_unseen(text)
  if shown == text {
    return "routec: expected a method and a path, but found {text}"
  }

  system.unquoted_line("routec: expected a method and a path, but found \"{shown}\"")
}

// In an argument, bytes that aren't UTF-8 have been swapped for characters that stand for them.
fn as_typed(argument: Str) -> Text {
  system.raw_name_bytes(argument).into_text()
    else fail Exit { code: io.report(exit_bad_input, "routec: the request isn't UTF-8") }
}

fn read_input() -> Text {
  bytes = io.read_stdin() catch e { fail Exit { code: io.report(exit_bad_input, "routec: {e}") } }
  bytes.into_text()
    else fail Exit { code: io.report(exit_bad_input, "routec: standard input isn't UTF-8") }
}

fn run(command: Command) {
  output = match command {
    :list(file) => listing.list(load(file))
    :code(file) => python.module_for(load(file))
    :trace(file, words) => {
      program = load(file)
      read_requests(words).map(request => tracer.explain(program, request)).join("\n")
    }
  }

  io.with_stdout(add => add(output)) catch e {
    fail Exit { code: io.report(exit_output_lost, "routec: the output is incomplete: {e}") }
  }
}

fn main() -> u8 {
  options = cli.read<Options>("routec") catch e { return cli.report(e) }
  run(options.command) catch exit { return exit.code }
  0
}
