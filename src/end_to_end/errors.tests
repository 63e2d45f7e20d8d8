// How errors and warnings about a routes file are reported.
import server/scenarios { CommandResult, run_command, write_file }
import ../main { expect_error, with_routes }

test "a syntax error exits with 1" with scenarios {
  expect_error("GET /a -> b\n}", 2, "there's no group for this } to close")
}

test "a cycle is reported at its first step in the file" with scenarios {
  routes = """
    step gate needs y
    step a needs y provides x
    step b needs x provides y
    GET / -> home check gate
    """

  expect_error(routes, 2, "these steps each need what the next provides: a -> b -> a")
}

test "each problem is reported once, in the file's order" with scenarios {
  with_routes("GET /a -> a\nGET /a -> b\ncheck typo\nstep c\nGET /c -> c", () => {
    stderr = """
      app:2: error: GET /a matches the same requests as GET /a (line 1)
      app:3: error: there's no step named typo
      app:5: error: c is a step, so it can't be a handler too

      """

    expect run_command("list app") == CommandResult { exit_code: 1, stderr }
  })
}

test "idle checks and forged values are reported with the others, in line order" with scenarios {
  routes = """
    step admin needs user
    GET /\{user:text} -> a check admin
    group \{
      step sign_in provides user
      check admin, admni
    }
    GET /\{name:text} -> b
    """

  idle = "app:5: error: this check guards nothing, since there's no route in its group"
  with_routes(routes, () => {
    errors = run_command("list app").stderr
    expect errors.lines().map(line => line.first_bytes(6)) == ["app:2:", "app:5:", "app:7:"]
    expect errors.lines()[1] == idle

    // A repeated step name only hides what's wrong with a route's checks and needs.
    write_file("app", "{routes}\nstep admin")
    others = run_command("list app").stderr
    expect others.lines().map(line => line.first_bytes(6)) == ["app:5:", "app:7:", "app:8:"]
  })
}

test "a step that takes a word and provides a value hides no other error" with scenarios {
  with_routes("GET / -> a check typo\nstep load_plan(tier) provides plan\nGET / -> b", () => {
    errors = run_command("list app").stderr
    expect errors.lines().map(line => line.first_bytes(6)) == ["app:1:", "app:2:", "app:3:"]
  })
}

test "a step that never runs gets a warning" with scenarios {
  with_routes("step admin\nGET / -> home", () => {
    expect run_command("list app") == CommandResult {
      stdout: "GET  /  home\n",
      stderr: "app:1: warning: admin never runs, since no route checks it or needs what it provides\n",
    }
  })
}

test "a step that only runs for a handler's need gets no warning" with scenarios {
  with_routes("step require_admin\nstep sign_in provides user\nGET / -> home needs user\n", () => {
    warning = "require_admin never runs, since no route checks it or needs what it provides"
    expect run_command("list app") == CommandResult {
      stdout: "GET  /  sign_in -> home\n",
      stderr: "app:1: warning: {warning}\n",
    }
  })
}
