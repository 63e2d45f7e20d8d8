// The output of `routec list`: each endpoint, with its steps and then its handler.
import unicode
import ./compiler { Program }

pub fn list(program: Program) -> Text {
  var rows = List<List<Text>>()
  for at, route in program.router.routes {
    calls = program.plans[at].map(call => call.title(program.steps)) + [route.handler]
    rows.push([route.method, route.path, calls.join(" -> ")])
  }

  unicode.format_table(rows, [])
}
