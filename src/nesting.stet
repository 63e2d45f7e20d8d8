// What it means for a line to be written inside a group. This is only for claims. It's told by
// counting braces, and shares nothing with the parser's stack of open groups. Lines count from 1.
import ./group_tree { Place }
import ./pattern { Segment, is_open }
import ./source { Check, Group, Parameter, Route, Source, Step }
import ./statement { Part, Statement }

// How many groups are open at the end of the line.
pub spec fn depth(statements: [Statement], line: Int) -> Int {
  decreases max(line, 0)

  if line <= 0 or line > statements.size { return 0 }
  before = depth(statements, line - 1)
  match statements[line - 1] {
    :open_group(_) => before + 1
    :close_group => before - 1
    else => before
  }
}

// Whether each } on the first `count` lines has a group to close.
pub spec fn is_balanced(statements: [Statement], count: Int) -> Bool {
  every line in 0..=count { depth(statements, line) >= 0 }
}

// Whether the route's line is inside the group that holds the other line, at any depth. It is if
// going from one to the other, up or down, never leaves that group.
pub spec fn covers(statements: [Statement], line: Int, route_line: Int) -> Bool {
  every between in min(line, route_line)..=max(line, route_line) {
    depth(statements, between) >= depth(statements, line)
  }
}

// Whether this is a `check` line that lists the check.
pub spec fn lists(statements: [Statement], line: Int, check: Check) -> Bool {
  0 < line <= statements.size and statements[line - 1] is :checks(checks) and checks.has(check)
}

// The paths of the groups that open on the first `count` lines and are still open at this one.
pub spec fn prefix_for(statements: [Statement], count: Int, line: Int) -> [Part] {
  decreases max(count, 0)

  if count <= 0 or count > statements.size { return [] }
  outer = prefix_for(statements, count - 1, line)
  if statements[count - 1] is :open_group(prefix) and covers(statements, count, line) {
    outer + prefix
  } else {
    outer
  }
}

// The route's pattern is the parts' segments, and each parameter is where its name is written.
pub spec fn has_path(route: Route, parts: [Part]) -> Bool {
  route.pattern == parts.map(part => part.segment) and lists_parameters(route.parameters, parts)
}

pub spec fn lists_parameters(parameters: [Parameter], parts: [Part]) -> Bool {
  (every parameter in parameters {
    parameter.position < parts.size
      and parts[parameter.position].name == parameter.name
      and parts[parameter.position].segment == :parameter(parameter.kind)
  })
    and every at, part in parts {
      part.segment is :literal(_) or any parameter in parameters { parameter.position == at }
    }
}

pub spec fn is_written_route(statements: [Statement], route: Route) -> Bool {
  0 < route.line <= statements.size
    and statements[route.line - 1] is :route(written)
    and route.method == written.method
    and has_path(route, prefix_for(statements, route.line, route.line) + written.parts)
    and (every at in 1..route.pattern.size { route.pattern[at - 1] is not :parameter(:path) })
    and route.handler == written.handler
    and route.needs == written.needs
    and route.checks == written.checks
}

pub spec fn is_written_step(statements: [Statement], step: Step) -> Bool {
  0 < step.line <= statements.size
    and statements[step.line - 1] is :step(written)
    and step.name == written.name
    and step.takes_word == written.takes_word
    and step.needs == written.needs
    and step.provides == written.provides
}

// The route can use just the steps whose lines cover it.
pub spec fn sees_its_steps(statements: [Statement], route: Route, steps: [Step]) -> Bool {
  every step in steps {
    route.groups.has(step.group) == covers(statements, step.line, route.line)
  }
}

// The route's group at each level holds just the checks of that depth whose lines cover it.
pub spec fn has_its_checks(statements: [Statement], route: Route, groups: [Group]) -> Bool {
  route.groups.size == depth(statements, route.line) + 1 and every level, id in route.groups {
    id < groups.size and every check: Check {
      groups[id].checks.has(check) == any line in 1..=statements.size {
        lists(statements, line, check)
          and depth(statements, line) == level
          and covers(statements, line, route.line)
      }
    }
  }
}

// Whether each route and step on the first `count` lines was kept.
pub spec fn keeps_all(statements: [Statement], count: Int, routes: [Route], steps: [Step]) -> Bool {
  every index, written in statements {
    if index < count {
      (written is not :route(_) or any route in routes { route.line == index + 1 })
        and (written is not :step(_) or any step in steps { step.line == index + 1 })
    }
  }
}

// Each check was kept, in a group that only holds routes which its line covers.
pub spec fn keeps_checks(statements: [Statement], routes: [Route], groups: [Group]) -> Bool {
  every line in 1..=statements.size {
    every check: Check {
      if lists(statements, line, check) {
        any id, group in groups {
          group.checks.has(check) and covers_group(statements, line, id, routes)
        }
      }
    }
  }
}

spec fn covers_group(statements: [Statement], line: Int, id: Int, routes: [Route]) -> Bool {
  every route in routes {
    every group in route.groups { group != id or covers(statements, line, route.line) }
  }
}

pub spec fn opens_group(statements: [Statement], line: Int) -> Bool {
  0 < line <= statements.size and statements[line - 1] is :open_group(_)
}

// The whole path of the group that opens on this line.
pub spec fn group_path(statements: [Statement], line: Int) -> [Segment] {
  prefix_for(statements, line, line).map(part => part.segment)
}

// The places with a line are just the whole paths of the groups on the first `count` lines.
pub spec fn has_group_paths(statements: [Statement], count: Int, places: [Place]) -> Bool {
  (every place in places {
    if place.line is some(line) {
      opens_group(statements, line) and place.path == group_path(statements, line)
    }
  })
    and every line in 1..=count {
      if opens_group(statements, line) {
        any place in places {
          place.line is not none and place.path == group_path(statements, line)
        }
      }
    }
}

// The file has the statements' routes and steps, and no others, each in the groups around it.
pub spec fn is_as_written(file: Source, statements: [Statement]) -> Bool {
  is_balanced(statements, statements.size)
    and keeps_all(statements, statements.size, file.routes, file.steps)
    and keeps_checks(statements, file.routes, file.groups)
    and (if file.routes.any(route => is_open(route.pattern)) {
      has_group_paths(statements, statements.size, file.group_tree.places)
    })
    and (every step in file.steps { is_written_step(statements, step) })
    and every route in file.routes {
      is_written_route(statements, route)
        and sees_its_steps(statements, route, file.steps)
        and has_its_checks(statements, route, file.groups)
    }
}

pub proof fn is_in_a_group(
  statements: [Statement],
  line: Int,
  check: Check,
  route: Route,
  groups: [Group],
) {
  require has_its_checks(statements, route, groups), is_balanced(statements, statements.size)
  require lists(statements, line, check), covers(statements, line, route.line)
  claim any id in route.groups { id < groups.size and groups[id].checks.has(check) }

  prove 0 <= depth(statements, line) <= depth(statements, route.line)
  prove groups[route.groups[depth(statements, line)]].checks.has(check)
}
