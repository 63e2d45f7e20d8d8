// The output of `routec trace`: where a sample request goes, and why.
import unicode
import ./compiler { Program }
import ./escaping { readable_string, show_unseen }
import ./pattern { Segment, exactly, has_literals_of, segment_at }
import ./plan { checks_on }
import ./samples { Request }
import ./source { Route, with_word }
import ./url_path

// What kind of fact it is, what it's about, and the details.
type Row = List<Text>

const label_width = "handler".size

// The two lists are aligned separately, so that a long path doesn't pad every step.
type Trace { verdict: Text, paths: List<Row>, calls: List<Row> = [] }

// Unseen characters are escaped throughout, since one may be why a request went where it did.
pub fn explain(program: Program, request: Request) -> Text {
  Trace { verdict, paths, calls } = follow(program, request)
  typed = show_unseen("{request.method} {request.target}")
  "{typed} -> {verdict}\n{format_rows(paths)}{format_rows(calls)}"
}

fn format_rows(rows: [Row]) -> Text {
  cells: List<Row> = rows.map(row => ["  " + row[0].pad_end(label_width)] + row[1..])
  unicode.format_table(cells, [])
}

fn follow(program: Program, request: Request) -> Trace {
  path = url_path.segments(request.target) catch e {
    return Trace { verdict: "400 malformed path", paths: [["because", e.message]] }
  }

  router = program.router
  match router.dispatch(request.method, path) {
    :not_found => Trace { verdict: "404 unknown path", paths: rival_rows(program, path, none) }
    :kept(id, group_line) => {
      winner = if router.methods[id].get(request.method) is some(at) {
        router.routes[at]
      } else {
        router.first_route(id)
      }

      reason = "the group on line {group_line} keeps this path"
      stop: Row = ["stops", winner.path, "line {winner.line}: {reason}"]
      Trace { verdict: "404 unknown path", paths: [stop] + rival_rows(program, path, winner) }
    }
    :wrong_method(id) => Trace {
      verdict: "405 unsupported method (allowed: {router.allowed(id).join(", ")})",
      paths: winner_rows(program, path, router.first_route(id)),
    }
    :found(at) => Trace {
      verdict: router.routes[at].handler,
      paths: winner_rows(program, path, router.routes[at]),
      calls: call_rows(program, path, at),
    }
  }
}

fn winner_rows(program: Program, path: [Text], winner: Route) -> List<Row> {
  first: Row = ["matches", winner.path, "line {winner.line}"]
  [first] + rival_rows(program, path, winner)
}

fn call_rows(program: Program, path: [Text], at: Size) -> List<Row> {
  route = program.router.routes[at]
  var rows = List<Row>(), handler: Row = ["handler", route.handler]
  for parameter in route.parameters {
    value = parameter.value_in(path)
    shown = if parameter.kind is :text | :path { readable_string(value) } else { value }
    rows.push(["param", parameter.name, "= {shown}"])
  }

  if not route.needs.is_empty() { handler.push("gets {route.needs.join(", ")}") }
  rows + step_rows(program, at) + [handler]
}

// The paths that the winner beat, and those that only missed by a parameter's type.
fn rival_rows(program: Program, path: [Text], winner: Route?) -> List<Row> {
  var rows = List<Row>()
  for id in program.router.matcher.tree.on_aligned_branches(exactly(path)) {
    rival = program.router.first_route(id)
    if type_miss(rival.pattern, path) is some(reason) {
      rows.push(["misses", rival.path, "line {rival.line}: {reason}"])
    } else if winner is some(best) and best.pattern != rival.pattern {
      reason = if has_literals_of(rival.pattern, best.pattern) {
        "its path parameter takes more"
      } else {
        "a literal beats a parameter"
      }

      rows.push(["beats", rival.path, "line {rival.line}: {reason}"])
    }
  }

  rows
}

// What's wrong with the first segment that a parameter refuses.
fn type_miss(pattern: [Segment], path: [Text]) -> Text? {
  for at, value in path {
    if segment_at(pattern, at) is :parameter(kind) and not kind.accepts(value) {
      if kind is :text and value.has('/') { return "{readable_string(value)} holds a slash" }
      return "{readable_string(value)} isn't {kind.description}"
    }
  }

  none
}

// Each step, with the reason that it's in the plan.
fn step_rows(program: Program, at: Size) -> List<Row> {
  route = program.router.routes[at]
  calls = program.plans[at]

  var check_lines = Map<Text, Int>(), first_users = Map<Text, Text>()
  for check in reverse checks_on(route, program.groups) {
    check_lines[with_word(check.step, check.word)] = check.line
  }

  for need in route.needs { first_users[need] = route.handler }
  for call in reverse calls {
    step = program.steps[call.step]
    for need in step.needs { first_users[need] = step.name }
  }

  var rows = List<Row>()
  for call in calls {
    title = call.title(program.steps)
    var reasons = List<Text>()
    if check_lines.get(title) is some(line) { reasons.push("checked on line {line}") }
    for value in program.steps[call.step].provides {
      if first_users.get(value) is some(user) { reasons.push("provides {value} for {user}") }
    }

    rows.push(["step", title, reasons.join(", ")])
  }

  rows
}
