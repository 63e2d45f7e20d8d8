// Puts a routes file's statements together, by working out which groups each one is inside.
import ./source { Group, Parameter, Problem, Route, Source, Step }
import ./statement { Part, RouteLine, Statement, StepLine }

type OpenGroup { id: Size, prefix: List<Part>, line: Int }

// Fails with the first Problem that it meets.
pub fn parse(text: Str) -> Source { nest(statement.read_all(text)) }

fn nest(statements: [Statement]) -> Source {
  var groups: List<Group> = [Group {}], steps = List<Step>(), routes = List<Route>()
  var open: List<OpenGroup> = [OpenGroup { id: 0, prefix: [], line: 0 }]
  for index, written in statements {
    line = index + 1
    innermost = open[open.size - 1].id
    match written {
      :blank => {}
      :malformed(message) => fail Problem { line, message }
      :open_group(prefix) => {
        open.push(OpenGroup { id: groups.size, prefix, line })
        groups.push(Group {})
      }
      :close_group => {
        if open.size == 1 {
          fail Problem { line, message: "there's no group for this } to close" }
        }

        _ = open.pop()
      }
      :checks(checks) => groups[innermost].checks.extend(checks)
      :step(StepLine { name, needs, provides }) => {
        steps.push(Step { name, needs, provides, group: innermost, line })
      }
      :route(route) => routes.push(place_route(route, open, line))
    }
  }

  if open.size > 1 {
    fail Problem { line: open[open.size - 1].line, message: "this group is never closed with }" }
  }

  Source { groups, steps, routes }
}

fn place_route(written: RouteLine, open: [OpenGroup], line: Int) -> Route {
  parts = open.flat_map(group => group.prefix) + written.parts
  Route {
    method: written.method,
    path: "/" + parts.map(part => part.written).join("/"),
    pattern: parts.map(part => part.segment),
    parameters: parameters_of(parts, line),
    groups: open.map(group => group.id),
    checks: written.checks,
    handler: written.handler,
    needs: written.needs,
    line,
  }
}

fn parameters_of(parts: [Part], line: Int) -> List<Parameter> {
  var parameters = List<Parameter>(), names = Set<Text>()
  for position, part in parts {
    :parameter(kind) = part.segment else continue
    if not names.add(part.name) {
      fail Problem { line, message: "this route's whole path has two parameters named {part.name}" }
    }

    parameters.push(Parameter { name: part.name, kind, position })
  }

  parameters
}
