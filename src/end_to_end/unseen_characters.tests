// Characters that a person can't see, in a routes file or in a request.
import server/scenarios { CommandResult, run_command }
import ../main { expect_error, with_routes }

test "an unseen character can't turn a guarded path into another" with scenarios {
  routes = """
    step require_admin
    GET /ad\u{200b}min -> admin check require_admin
    GET /\{page:text} -> show_page
    """

  message = "this path has an unseen character, U+200B. Remove it, or percent-encode it"
  expect_error(routes, 2, message)
}

test "a line separator can't hide a check in a comment" with scenarios {
  routes = "step admin\n# admins only\u{2028}check admin\nGET / -> panel\n"
  expect_error(routes, 2, "this line has a control character")
}

test "a syntax error shows a byte order mark on a later line" with scenarios {
  message = "expected group, step, check, } or a method such as GET, but found `\\U0000feffGET`"
  expect_error("GET /a -> a\n\u{feff}GET /b -> b\n", 2, message)
}

test "a trace's first line escapes what can't be seen, and nothing else" with scenarios {
  input = """
    {each("", "\u{feff}")}GET /hea\u{200b}lth
    \u{feff}GET /health
    GET /health?x=\u{a0}
    GET /café\\"
    GET /hea%E2%80%8Blth
    """

  stdout = """
    GET /hea\\U0000200blth -> 404 unknown path

    \\U0000feffGET /health -> 405 unsupported method (allowed: GET)
      matches  /health  line 1

    GET /health?x=\\U000000a0 -> health
      matches  /health  line 1
      handler  health

    GET /café\\" -> 404 unknown path

    GET /hea%E2%80%8Blth -> 404 unknown path

    """

  with_routes("GET /health -> health", () => {
    expect run_command("trace app", input: input) == CommandResult { stdout }
    expect run_command("trace app GET '/a b\tc'")
      == CommandResult { stdout: "GET /a b\\U00000009c -> 404 unknown path\n" }
  })
}

test "the error about a request escapes what can't be seen" with scenarios {
  (line, found) = each(
    ("GET\u{a0}/health", `"GET\U000000a0/health"`),
    ("GET\t/a\\b c", `"GET\U00000009/a\b c"`),
    ("GET", "GET"),
  )

  stderr = "routec: expected a method and a path, but found {found}\n"
  with_routes("GET /health -> health", () => {
    expect run_command("trace app", input: "{line}\n") == CommandResult { exit_code: 2, stderr }
  })
}
