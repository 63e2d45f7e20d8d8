const example: [u8] = embed "../examples/projects.routes"

fn traced(method: Str, target: Str) -> Text {
  program = compiler.compile_text(example.utf8_lossy())
  explain(program, Request { method, target }).trim_end()
}

test "a trace says why each step runs" {
  expect traced("DELETE", "/api/projects/7?force") == """
    DELETE /api/projects/7?force -> delete_project
      matches  /api/projects/\{project_id:int}  line 25
      param    project_id      = 7
      step     rate_limit      checked on line 10
      step     read_session    provides session for session_user
      step     session_user    provides user for require_member
      step     load_project    provides project for require_member
      step     require_member  checked on line 22, provides role for require_owner
      step     require_owner   checked on line 25
      handler  delete_project  gets project
    """
}

test "each word has its own row, with the first check that gives it" {
  program = compiler.compile_text("step a(x)\ncheck a(read)\nGET / -> h check a(write), a(read)")
  expect explain(program, Request { method: "GET", target: "/" }).trim_end() == """
    GET / -> h
      matches  /  line 3
      step     a(read)   checked on line 2
      step     a(write)  checked on line 3
      handler  h
    """
}

test "an unsupported method shows the path that won, and the one that lost" {
  expect traced("DELETE", "/api/users/me") == """
    DELETE /api/users/me -> 405 unsupported method (allowed: GET)
      matches  /api/users/me           line 17
      beats    /api/users/\{name:text}  line 18: a literal beats a parameter
    """
}

test "an unknown path shows the routes that only missed by a type" {
  expect traced("GET", "/api") == "GET /api -> 404 unknown path"
  expect traced("GET", "/api/projects/seven") == """
    GET /api/projects/seven -> 404 unknown path
      misses   /api/projects/\{project_id:int}  line 24: "seven" isn't an int
    """
}

test "a malformed path shows what's wrong with it, and no routes" {
  expect traced("GET", "/api/users/..")
    == "GET /api/users/.. -> 400 malformed path\n  because  a segment can't be . or .."
}

test "a request can't forge a line of the trace, or control the terminal" {
  output = traced("GET", "/api/users/a%0A%1B\u{1b}")
  expect output.lines().size == 5 and not output.has(0x1b)
}

// A path that's pasted from a document often ends with this left-to-right mark.
test "a trace doesn't drop an invisible character from a value" {
  expect traced("GET", "/api/projects/7%E2%80%8E").ends_with(`"7\U0000200e" isn't an int`)
  expect traced("GET", "/api/users/me%E2%80%8E").contains(`= "me\U0000200e"`)
}

expect traced("GET", "/api/users/Zo%C3%AB%20Li").contains(`= "Zoë Li"`)

test "a route that misses twice gets one row, about the earlier segment" {
  program = compiler.compile_text(`GET /{id:int}/{rest:path} -> show`)
  for (target, reason) in [
    ("/x/a%2Fb", `"x" isn't an int`),
    ("/1/a/b%2Fc/", `"b/c" isn't a path segment`),
  ] {
    rows = explain(program, Request { method: "GET", target }).lines()[1..].join("\n")
    expect rows == "  misses   /\{id:int}/\{rest:path}  line 1: {reason}"
  }
}

test "a path value keeps its backslashes and control characters, and a trace escapes them" {
  program = compiler.compile_text(`GET /{rest:path} -> show`)
  output = explain(program, Request { method: "GET", target: "/..%5Ca/%0A" })
  expect output.contains(`= "..\\a/\U0000000a"`)
}

test "a kept path shows the route that would have matched, and then its rivals" {
  program = compiler.compile_text("""
    GET /\{all:path} -> page
    GET /a/\{rest:path} -> show
    PUT /a/\{name:path} -> save
    group /a/b \{
    }
    """)

  (method, route, line) = each(("GET", "rest", 2), ("PUT", "name", 3), ("POST", "rest", 2))
  expect explain(program, Request { method, target: "/a/b" }).trim_end() == """
    {method} /a/b -> 404 unknown path
      stops    /a/\{{route}:path}  line {line}: the group on line 4 keeps this path
      beats    /\{all:path}     line 1: a literal beats a parameter
    """
}
