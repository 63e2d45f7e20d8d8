fn problem_in(text: Str) -> Text {
  _ = parse(text) catch e { return "{e.line}: {e.message}" }
  "none"
}

test "a route takes its prefix from the groups around it" {
  file = parse("""
    group /teams/\{team:uuid} \{  # a comment
      group \{
        step load needs team, user provides a,b
        PUT /caf%C3%A9/\{id:int} -> save needs a, id check owner
        check member, paid
      }
      GET / -> show
    }
    GET / -> home
    """)

  expect file.routes.map(route => route.groups) == [[0, 1, 2], [0, 1], [0]]
  expect file.routes.map(route => route.title())
    == [`PUT /teams/{team:uuid}/caf%C3%A9/{id:int}`, `GET /teams/{team:uuid}`, "GET /"]
  expect file.groups.map(group => group.checks.map(check => check.step))
    == [[], [], ["member", "paid"]]
  expect file.steps == [
    Step {
      name: "load",
      takes_word: false,
      needs: ["team", "user"],
      provides: ["a", "b"],
      group: 2,
      line: 3,
    },
  ]

  save = file.routes[0]
  expect save.pattern == [:literal("teams"), :parameter(:uuid), :literal("café"), :parameter(:int)]
  expect save.parameters.map(each_one => (each_one.name, each_one.position))
    == [("team", 1), ("id", 3)]
  expect save.handler == "save" and save.needs == ["a", "id"]
  expect save.checks == [Check { step: "owner", line: 4 }]
}

test "blank lines, tabs, CR LF and a byte-order mark are fine" {
  expect parse("").routes.is_empty()
  expect parse("\u{feff}\r\n\tGET\t/a\t->\tb\t\r\n").routes[0].title() == "GET /a"
}

test "a malformed statement is reported with its line" {
  expect problem_in("\nget /a -> b")
    == "2: expected group, step, check, } or a method such as GET, but found `get`"
  expect problem_in("GET /a b") == "1: expected -> and a handler, but found `b`"
  expect problem_in("GET /a ->") == "1: expected the handler's name, but found nothing"
  expect problem_in("GET /a -> b checks c") == "1: expected the end of the line, but found `checks`"
  expect problem_in("check a b") == "1: expected the end of the line, but found `b`"
  expect problem_in("check a,") == "1: expected a step's name, but found nothing"
  expect problem_in("step 2fa") == "1: expected the step's name, but found `2fa`"
  expect problem_in("step a needs b, b") == "1: b is listed twice"
  expect problem_in("GET /a\rb -> c") == "1: this line has a control character, U+000D"
}

test "a syntax error escapes an unseen character" {
  expect problem_in("\n\u{feff}GET /a -> b")
    == "2: expected group, step, check, } or a method such as GET, but found `\\U0000feffGET`"
}

test "a name in brackets says that a step takes a word" {
  file = parse("step a(a) needs a\nstep b(needs)\nstep c")
  expect file.steps.map(step => step.takes_word) == [true, true, false]
  expect file.steps[0].needs == ["a"]

  brackets = each("()", "( x)", "(x )", "(x, y)", "(1)", "(a:b)", "(x", "(x needs y")
  expect problem_in("step a{brackets}") == "1: expected a name in brackets, but found `{brackets}`"
  expect problem_in("step a (x)") == "1: expected the end of the line, but found `(x)`"
}

test "a check keeps its word as it's written" {
  word = each("billing:read", "Reports.v2-export_all", "007", "-", "..", "check")
  file = parse("check a({word}),b\nGET / -> h check a(x), a({word})  # note")
  checks = file.groups[0].checks + file.routes[0].checks
  expect checks.map(check => check.step) == ["a", "b", "a", "a"]
  expect checks.map(check => check.word?.value) == [word, none, "x", word]
}

test "a malformed word is a syntax error" {
  start = each("check", "GET / -> h check b,")
  wanted = "1: expected a word (ASCII letters, digits, _ - . or :) in brackets"
  for brackets in ["()", "( x)", "(x )", "(x,y)", "(b/read)", "(é)", `("x")`, "(x", "("] {
    expect problem_in("{start} a{brackets}") == "{wanted}, but found `{brackets}`"
  }

  expect problem_in("{start} a(x\t)") == "{wanted}, but found `(x\\U00000009)`"
  expect problem_in("{start} a(x#y)") == "{wanted}, but found `(x`"
  expect problem_in("{start} a (x)") == "1: expected the end of the line, but found `(x)`"
  expect problem_in("{start} a(x)(y)") == "1: expected the end of the line, but found `(y)`"
  expect problem_in("{start} a(x), a(y), a(x)") == "1: a(x) is listed twice"
  expect problem_in("{start} a, a") == "1: a is listed twice"
}

test "a check can't be lost in a comment that ends with a lone CR" {
  expect problem_in("# admins only\rcheck admin\n") == "1: this line has a control character"
  expect parse("# admins only\r\ncheck admin\n").groups[0].checks.size == 1
}

test "a check can't be lost in a comment that ends with a Unicode line separator" {
  expect problem_in("# admins only\u{2028}check admin\n") == "1: this line has a control character"
}

test "groups have to be balanced" {
  expect problem_in("group /a") == "1: expected a path or \{, but found nothing"
  expect problem_in("group /a \{\ngroup \{\n}") == "1: this group is never closed with }"
  expect problem_in("}") == "1: there's no group for this } to close"
}

test "a malformed path is reported" {
  expect problem_in("GET a -> b") == "1: expected a path that starts with /, but found `a`"
  expect problem_in("GET {each("/a/", "//a")} -> b") == "1: a path can't have // or end with /"
  expect problem_in("GET /a/.. -> b") == "1: a segment can't be . or .."
  expect problem_in(`GET /{a:float} -> b`)
    == "1: expected the type int, uuid, text or path, but found `float`"
  expect problem_in("group /\{a:int} \{\nGET /\{a:text} -> b\n}")
    == "2: this route's whole path has two parameters named a"
}

test "nothing follows a path parameter, and the line that adds to one is at fault" {
  added = each("b", `{b:int}`, `{b:path}`)
  error = "{added} can't follow a path parameter, which takes the rest of the path"
  expect problem_in("GET /\{a:path}/{added} -> h") == "1: {error}"
  expect problem_in("group /\{a:path}/{added} \{\n}") == "1: {error}"

  around = "group /\{a:path} \{\n{each("", "group \{", "group / \{")}\nGET / -> h\n"
  expect problem_in("{around}GET /{added} -> h") == "4: {error}"
  expect problem_in("{around}group /{added} \{\n}") == "4: {error}"
}

test "a group's path parameter only ends the paths inside it" {
  file = parse("group /a \{\ngroup /\{b:path} \{\nGET / -> h\n}\nGET /c -> h\n}")
  expect file.routes.map(route => route.path) == [`/a/{b:path}`, "/a/c"]
}

test "another router's parameter isn't taken for a literal" {
  part = each(":id", "<id>", "*", `{id}`, `{id:int}.json`, `{:int}`, "a?b=c")
  expect problem_in("GET /{part} -> b")
    == "1: expected a literal segment, or a parameter such as \{id:int}, but found `{part}`"
}

test "the first mistake is reported, whether it's in a line or in the nesting" {
  expect problem_in("}\nget") == "1: there's no group for this } to close"
  expect problem_in("group \{\ncheck\n}\n}") == "2: expected a step's name, but found nothing"
}
