// These tests run the real main on a simulated machine.
import server/scenarios { CommandResult, run_command, start_command, write_file }

// Runs a test's commands on a machine where the file `app` holds these routes.
pub fn with_routes(routes: Str, scene: fn()) {
  scenarios.run(main, autostart: false, files: [("app", routes)], scene)
}

// Expects `list` to print just this, with no warning.
pub fn expect_listing(routes: Str, stdout: Str) {
  with_routes(routes, () => { expect run_command("list app") == CommandResult { stdout } })
}

// Expects every command to exit with 1, and to print just this one error.
pub fn expect_error(routes: Str, line: Int, message: Str) {
  stderr = "app:{line}: error: {message}\n"
  with_routes(routes, () => {
    for command in ["list app", "code app", "trace app"] {
      expect run_command(command) == CommandResult { exit_code: 1, stderr }
    }
  })
}

// Traces the request that each of the output's headlines starts with.
pub fn expect_traces(routes: Str, stdout: Str) {
  input = stdout.split_text("\n\n").map(one => one.cut_text(" -> ").0).join("\n")
  with_routes(routes, () => {
    expect run_command("trace app", input: input) == CommandResult { stdout }
  })
}

test "list shows each endpoint's whole path" with scenarios {
  routes = "group /a \{\nGET / -> one\nPOST /b -> two\n}"
  expect_listing(routes, "GET   /a    one\nPOST  /a/b  two\n")
}

test "trace takes a request from its arguments, or several from its input" with scenarios {
  found = "GET / -> home\n  matches  /  line 1\n  handler  home\n"
  with_routes("GET / -> home", () => {
    expect run_command("trace app {each("GET /", "'GET /'")}").stdout == found
    expect run_command("trace app", input: "# samples\nGET /a\n\nGET /\n")
      == CommandResult { stdout: "GET /a -> 404 unknown path\n\n{found}" }

    stderr = "routec: expected a method and a path, but found \"GET / x\"\n"
    expect run_command("trace app GET / x") == CommandResult { exit_code: 2, stderr }
    expect run_command("trace app ''").exit_code == 2
  })
}

const billing = """
  step sign_in provides user
  step require_scope(scope) needs user
  step csrf
  group /billing \{
    check require_scope(billing:read)
    GET / -> invoices
    group /\{id:int} \{
      GET / -> invoice needs id
      POST /resend -> resend needs id, user check csrf
    }
  }
  group /reports \{
    GET /\{file:path} -> report needs file
    check require_scope(Reports.v2-export_all)
  }
  DELETE /tokens/\{id:int} -> revoke needs id check csrf, require_scope(tokens:write)
  GET /health -> health
  """

test "list shows each check's word" with scenarios {
  stdout = """
    GET     /billing                  sign_in -> require_scope(billing:read) -> invoices
    GET     /billing/\{id:int}         sign_in -> require_scope(billing:read) -> invoice
    POST    /billing/\{id:int}/resend  sign_in -> require_scope(billing:read) -> csrf -> resend
    GET     /reports/\{file:path}      sign_in -> require_scope(Reports.v2-export_all) -> report
    DELETE  /tokens/\{id:int}          csrf -> sign_in -> require_scope(tokens:write) -> revoke
    GET     /health                   health

    """

  expect_listing(billing, stdout)
}

test "a trace shows a word in its step's row, and nowhere else" with scenarios {
  stdout = """
    POST /billing/7/resend -> resend
      matches  /billing/\{id:int}/resend  line 9
      param    id                           = 7
      step     sign_in                      provides user for require_scope
      step     require_scope(billing:read)  checked on line 5
      step     csrf                         checked on line 9
      handler  resend                       gets id, user

    GET /reports/2026/q1.csv?scope=admin -> report
      matches  /reports/\{file:path}  line 13
      param    file                                  = "2026/q1.csv"
      step     sign_in                               provides user for require_scope
      step     require_scope(Reports.v2-export_all)  checked on line 14
      handler  report                                gets file

    DELETE /tokens/3 -> revoke
      matches  /tokens/\{id:int}  line 16
      param    id                           = 3
      step     csrf                         checked on line 16
      step     sign_in                      provides user for require_scope
      step     require_scope(tokens:write)  checked on line 16
      handler  revoke                       gets id

    PUT /billing -> 405 unsupported method (allowed: GET)
      matches  /billing  line 6

    GET /health -> health
      matches  /health  line 17
      handler  health

    """

  expect_traces(billing, stdout)
}

test "a word isn't taken for a parameter or a provided value" with scenarios {
  routes = """
    step load_org needs id provides org
    step limit(per_minute)
    step require_plan(org) needs org
    check limit(100)
    GET /orgs/\{id:int}/audit -> audit needs org check require_plan(id)
    GET /orgs/\{id:int}/export -> export check require_plan(org)
    GET /ping -> ping
    """

  stdout = """
    GET /orgs/7/audit -> audit
      matches  /orgs/\{id:int}/audit  line 5
      param    id                = 7
      step     limit(100)        checked on line 4
      step     load_org          provides org for require_plan
      step     require_plan(id)  checked on line 5
      handler  audit             gets org

    GET /orgs/7/export -> export
      matches  /orgs/\{id:int}/export  line 6
      param    id                 = 7
      step     limit(100)         checked on line 4
      step     load_org           provides org for require_plan
      step     require_plan(org)  checked on line 6
      handler  export

    GET /ping -> ping
      matches  /ping  line 7
      step     limit(100)  checked on line 4
      handler  ping

    """

  expect_traces(routes, stdout)
}

test "a check has to give a word to a step that takes one" with scenarios {
  routes = """
    step require_scope(scope)
    group /billing \{
      GET / -> invoices
      check require_scope
    }
    """

  message = "require_scope (line 1) takes a word in brackets, but this check gives it none"
  expect_error(routes, 4, message)
}

test "a check can't give a word to a step that takes none" with scenarios {
  routes = "step csrf\nGET / -> home\nPOST /login -> login check csrf(strict)\n"
  expect_error(routes, 3, "csrf (line 1) takes no word, but this check gives it one")
}

test "a word can't be empty, or hold a slash" with scenarios {
  (lines, line, found) = each(
    (
      "GET /a -> a check require_scope(a:read)\nGET /b -> b check require_scope(b/read)",
      3,
      "b/read",
    ),
    ("check require_scope()\nGET / -> home", 2, ""),
  )

  wanted = "a word (ASCII letters, digits, _ - . or :) in brackets"
  message = "expected {wanted}, but found `({found})`"
  expect_error("step require_scope(scope)\n{lines}\n", line, message)
}

test "a step that takes a word can't provide anything, used or not" with scenarios {
  routes = "GET / -> home{each("", " needs plan")}\nstep load_plan(tier) provides plan\n"
  expect_error(routes, 2, "load_plan takes a word, so it can't provide anything")
}

const sample_routes: [u8] = embed "../examples/projects.routes"
const sample_requests: [u8] = embed "../examples/projects.requests"

// A thorough run damages the samples, and fails if a command then panics.
test "every command accepts the example" with scenarios {
  with_routes(sample_routes.utf8_lossy(), () => {
    command = each("list app", "code app", "trace app")
    ran = run_command(command, input: sample_requests.utf8_lossy())
    expect ran.exit_code == 0 and ran.stderr == "" and ran.stdout.contains("delete_project")
  })
}

test "a missing file or a wrong command line exits with 2" with scenarios {
  with_routes("", () => {
    expect run_command("list x")
      == CommandResult { exit_code: 2, stderr: "routec: \"x\": no such file or folder\n" }
    expect run_command("").exit_code == 2 and run_command("list").exit_code == 2
  })
}

test "--help describes every command" with scenarios {
  stdout = """
    usage: routec COMMAND
    Compiles nested routes into one matching tree, and a sequence of steps for each endpoint.
      list FILE                check the routes, and list each endpoint's steps
      code FILE                print the dispatch code, in Python
      trace FILE [REQUEST...]  follow METHOD PATH, or each line of input
      -h, --help

    """

  with_routes("", () => { expect run_command("--help") == CommandResult { stdout } })
}

test "a reader that goes away ends the tool with 141" with scenarios {
  with_routes("GET / -> home", () => {
    process = start_command("list app")
    process.close_output()
    expect process.wait_for_exit(1m) == 141
  })
}
