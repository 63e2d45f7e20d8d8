import ./parser
import ./source { Rejected }

// The names of the steps for the last route, or else the first problem.
fn outcome(lines: [Str]) -> Text {
  file = parser.parse(lines.join("\n").replace("[", "\{").replace("]", "}"))
  step_names(file) catch e {
    problem = match e {
      Problem(one) => one
      Rejected(all) => all.problems[0]
    }

    "{problem.line}: {problem.message}"
  }
}

fn step_names(file: source.Source) -> Text {
  plan = plan_for(file.routes[file.routes.size - 1], file.groups, Catalog.new(file.steps))
  plan.map(call => call.title(file.steps)).join(" ")
}

test "a step that two others need runs once, and one that nothing needs doesn't run" {
  expect outcome([
    "step left needs base provides l",
    "step right needs base, id provides r",
    "step spare provides s",
    "step first provides base",
    "GET /[id:int] -> show needs r, l, id",
  ]) == "first right left"
}

test "checks run from the outside in, wherever they're written, and before the handler's needs" {
  expect outcome([
    "step load provides page",
    "step own",
    "step inner",
    "step outer",
    "step other",
    "group /other [",
    "check other",
    "]",
    "group /a [",
    "group [",
    "GET / -> show needs page check own, outer",
    "check inner",
    "]",
    "]",
    "check outer",
  ]) == "outer inner own load"
}

test "an outer check waits for an inner one that it needs" {
  expect outcome([
    "step outer needs a",
    "step inner provides a",
    "check outer",
    "GET / -> show check inner",
  ]) == "inner outer"
}

test "a check with another word doesn't stand in for a group's, and the same word runs once" {
  expect outcome([
    "step sign_in provides user",
    "step scope(name) needs user",
    "step csrf",
    "group [",
    "GET / -> show check scope(read), csrf, scope(Read), scope(write)",
    "check scope(write)",
    "]",
    "check scope(read)",
  ]) == "sign_in scope(read) scope(write) csrf scope(Read)"
}

test "a check's word is verified even if its step has already run" {
  steps: List<Str> = ["step a(x)", "step b", "check a(y), b"]
  expect outcome(steps + ["GET / -> h check a"])
    == "4: a (line 1) takes a word in brackets, but this check gives it none"
  expect outcome(steps + ["GET / -> h check b(y)"])
    == "4: b (line 2) takes no word, but this check gives it one"
}

test "each group can have its own provider of a value" {
  expect outcome([
    "step admin needs user",
    "group /a [",
    "step cookie provides user",
    "]",
    "group /b [",
    "step token provides user",
    "GET / -> show check admin",
    "]",
  ]) == "token admin"
}

test "a value needs exactly one origin" {
  expect outcome(["group [", "step a provides x", "]", "GET / -> show needs x"])
    == "4: in GET /, show needs x, but neither the path nor a step in the route's groups provides it"
  expect outcome(["step a provides x", "group [", "step b provides x", "GET / -> h needs x", "]"])
    == "4: in GET /, h needs x, but it's provided by a (line 1) and by b (line 3)"
  expect outcome(["step a provides x", "step b needs x", "GET /[x:int] -> h check a, b"])
    == `3: in GET /{x:int}, b needs x, but it's provided by the path and by a (line 1)`
}

test "only a handler can take a parameter whose name a step provides, even an unused one" {
  steps: List<Str> = ["group [", "step a provides x", "]", "step b needs x", "step c needs y"]
  expect outcome(steps + ["GET /[x:int] -> h check b"])
    == `6: in GET /{x:int}, b needs x, but it would come from the path, `
      + "although a (line 2) provides it. Rename the parameter"
  expect outcome(steps + ["GET /[x:int]/[y:int] -> h needs x check c"]) == "c"
}

test "a step can pass on a renamed parameter, as README.md shows" {
  expect outcome([
    "step load_profile needs user provides profile",
    "group /admin [",
    "step sign_in provides user",
    "]",
    "group /profiles/[name:text] [",
    "step named_user needs name provides user",
    "GET / -> show_profile needs profile",
    "]",
  ]) == "named_user load_profile"
}

test "a check has to name one step that's in reach" {
  expect outcome(["check admni", "GET / -> h"]) == "1: there's no step named admni"
  expect outcome(["step a", "step a", "GET / -> h"]) == "2: there's already a step named a (line 1)"
  expect outcome(["group [", "step a", "]", "GET / -> h check a"])
    == "4: a (line 2) can only be used inside the group that declares it"
}

test "a cycle is reported without the steps that only lead to it" {
  expect outcome(["step a needs x provides x", "GET / -> h needs x"])
    == "1: these steps each need what the next provides: a -> a"
  expect outcome([
    "step gate needs y",
    "step a needs y provides x",
    "step b needs x provides y",
    "GET / -> h check gate",
  ]) == "2: these steps each need what the next provides: a -> b -> a"
}

// Step n provides value n. The model finds what's required by sweeping until nothing changes.
type Number = Int where 0 <= it < 6

fn clause(keyword: Str, prefix: Str, numbers: [Number]) -> Text {
  names = Set.of(numbers).map(number => "{prefix}{number}")
  if names.is_empty() { "" } else { "{keyword} {names.join(", ")}" }
}

test "just the required steps run, unless they have a cycle" (
  drawn: List<(Number, Number)>,
  checks: List<Number>,
  needs: List<Number>,
  allows_cycles: Bool,
) {
  edges = drawn.filter(((step, need)) => allows_cycles or step < need)
  var text = "{clause("check", "s", checks)}\nGET / -> handler {clause("needs", "v", needs)}\n"
  for step in 0..6 {
    own = edges.filter(edge => edge.0 == step).map(edge => edge.1)
    text.add("step s{step} {clause("needs", "v", own)} provides v{step}\n")
  }

  var required = Set.of(checks + needs), can_run = Set<Number>()
  for _ in 0..6 {
    for (step, need) in edges {
      if required.has(step) { required.add(need) }
    }

    for step in 0..6 {
      if edges.all(edge => edge.0 != step or can_run.has(edge.1)) { can_run.add(step) }
    }
  }

  file = parser.parse(text)
  catalog = Catalog.new(file.steps)
  calls = plan_for(file.routes[0], file.groups, catalog) catch _ {
    expect not can_run.has_all(required)
    return
  }

  plan = calls.map(call => call.step)
  expect plan.sorted() == required.map(step => Size(step)).sorted()
  for (step, need) in edges {
    if plan.find(step) is some(at) { expect plan[..at].has(need) }
  }
}
