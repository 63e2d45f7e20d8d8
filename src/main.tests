// Runs the real main on a simulated machine. These tests are of the command line. Those in
// end_to_end/ use the same helpers, and have a file for each topic.
import server/scenarios { CommandResult, run_command, start_command }

// Runs a test's commands on a machine where the file `app` holds these routes.
pub fn with_routes(routes: Str, scene: fn()) {
  scenarios.run(main, autostart: false, files: [("app", routes)], scene)
}

// Expects `list` to print just this, with no warning.
pub fn expect_listing(routes: Str, stdout: Str) {
  with_routes(routes, () => { expect run_command("list app") == CommandResult { stdout } })
}

// Expects every command to exit with 1, and to print just this one error.
pub fn expect_error(routes: Str, line: Int, message: Str) {
  stderr = "app:{line}: error: {message}\n"
  with_routes(routes, () => {
    for command in ["list app", "code app", "trace app"] {
      expect run_command(command) == CommandResult { exit_code: 1, stderr }
    }
  })
}

// Traces the request that each of the output's headlines starts with.
pub fn expect_traces(routes: Str, stdout: Str) {
  input = stdout.split_text("\n\n").map(one => one.cut_text(" -> ").0).join("\n")
  with_routes(routes, () => {
    expect run_command("trace app", input: input) == CommandResult { stdout }
  })
}

test "list shows each endpoint's whole path" with scenarios {
  routes = "group /a \{\nGET / -> one\nPOST /b -> two\n}"
  expect_listing(routes, "GET   /a    one\nPOST  /a/b  two\n")
}

test "trace takes a request from its arguments, or several from its input" with scenarios {
  found = "GET / -> home\n  matches  /  line 1\n  handler  home\n"
  with_routes("GET / -> home", () => {
    expect run_command("trace app {each("GET /", "'GET /'")}").stdout == found
    expect run_command("trace app", input: "# samples\nGET /a\n\nGET /\n")
      == CommandResult { stdout: "GET /a -> 404 unknown path\n\n{found}" }

    stderr = "routec: expected a method and a path, but found \"GET / x\"\n"
    expect run_command("trace app GET / x") == CommandResult { exit_code: 2, stderr }
    expect run_command("trace app ''").exit_code == 2
  })
}

test "no request is traced if a later line of input isn't one" with scenarios {
  stderr = "routec: expected a method and a path, but found \"GET /a\\x5cb c\"\n"
  with_routes("GET /health -> health\n", () => {
    expect run_command("trace app", input: "GET /health\nGET /a\\b c\n")
      == CommandResult { exit_code: 2, stderr }
  })
}

const sample_routes: [u8] = embed "../examples/projects.routes"
const sample_requests: [u8] = embed "../examples/projects.requests"

// A thorough run damages the samples, and fails if a command then panics.
test "every command accepts the example" with scenarios {
  with_routes(sample_routes.utf8_lossy(), () => {
    command = each("list app", "code app", "trace app")
    ran = run_command(command, input: sample_requests.utf8_lossy())
    expect ran.exit_code == 0 and ran.stderr == "" and ran.stdout.contains("delete_project")
  })
}

test "a missing file or a wrong command line exits with 2" with scenarios {
  with_routes("", () => {
    expect run_command("list x")
      == CommandResult { exit_code: 2, stderr: "routec: \"x\": no such file or folder\n" }
    expect run_command("").exit_code == 2 and run_command("list").exit_code == 2
  })
}

test "--help describes every command" with scenarios {
  stdout = """
    usage: routec COMMAND
    Compiles nested routes into one matching tree, and a sequence of steps for each endpoint.
      list FILE                check the routes, and list each endpoint's steps
      code FILE                print the dispatch code, in Python
      trace FILE [REQUEST...]  follow METHOD PATH, or each line of input
      -h, --help

    """

  with_routes("", () => { expect run_command("--help") == CommandResult { stdout } })
}

test "a reader that goes away ends the tool with 141" with scenarios {
  with_routes("GET / -> home", () => {
    process = start_command("list app")
    process.close_output()
    expect process.wait_for_exit(1m) == 141
  })
}
