// Puts a routes file's statements together, by working out which groups each one is inside.
part proofs/parser

import ./group_tree { GroupTree, Place, root }
import ./nesting {
  covers, depth, group_path, has_group_paths, has_its_checks, is_as_written, is_balanced,
  is_written_route, is_written_step, keeps_all, keeps_checks, lists, lists_parameters, prefix_for,
  sees_its_steps,
}
import ./source { Check, Group, Parameter, Problem, Route, Source, Step, needs_group_tree }
import ./statement { Part, RouteLine, Statement, StepLine }

type OpenGroup {
  id: Size,
  prefix: List<Part>,
  line: Int,
  is_complete: Bool = false,  // Its whole path ends in a path parameter, so nothing can be added.
}

// Where an open group's whole path ends in the group tree.
type OpenPlace { place: Size, line: Int }

// Fails with the first Problem that it meets.
pub fn parse(text: Str) -> Source {
  claim if succeeds { is_as_written(result, statement.read_all(text)) }

  nest(statement.read_all(text))
}

fn nest(statements: [Statement]) -> Source {
  claim if succeeds { is_as_written(result, statements) }

  var groups: List<Group> = [Group {}], steps = List<Step>(), routes = List<Route>()
  var open: List<OpenGroup> = [OpenGroup { id: 0, prefix: [], line: 0 }]
  for index, written in statements {
    // The stack holds the groups around this line, and spells out their paths.
    invariant are_prefixes_kept(statements, index, open)
    invariant every level, group in open { group.id == group_at(statements, level, index) }

    // It has one for each brace that's still open, and one for the file.
    invariant is_balanced(statements, index) and open.size == depth(statements, index) + 1

    // All that's on the lines above was kept, and put in its own group.
    invariant keeps_all(statements, index, routes, steps)
    invariant are_routes_placed(statements, routes) and are_steps_placed(statements, steps)
    invariant are_checks_placed(statements, index, groups)

    proof spells_prefix(statements, index, open)
    line = index + 1
    innermost = open[open.size - 1].id
    match written {
      :blank => {}
      :malformed(message) => fail Problem { line, message }
      :open_group(prefix) => {
        outer = open[open.size - 1]
        refuse_part_after_path_parameter(prefix, outer.is_complete, line)
        is_complete = outer.is_complete or prefix.any(part => part.is_path_parameter())
        open.push(OpenGroup { id: groups.size, prefix, line, is_complete })
        groups.push(Group {})
      }
      :close_group => {
        if open.size == 1 {
          fail Problem { line, message: "there's no group for this } to close" }
        }

        _ = open.pop()
      }
      :checks(checks) => groups[innermost].checks.extend(checks)
      :step(StepLine { name, takes_word, needs, provides }) => {
        steps.push(Step { name, takes_word, needs, provides, group: innermost, line })
      }
      :route(route) => routes.push(place_route(route, open, line))
    }
  }

  if open.size > 1 {
    fail Problem { line: open[open.size - 1].line, message: "this group is never closed with }" }
  }

  prove every route in routes {
    sees_its_steps(statements, route, steps) and has_its_checks(statements, route, groups)
  } by {
    steps_are_seen(statements, route, steps)
    checks_are_had(statements, route, groups)
  }

  proof checks_are_kept(statements, routes, groups)
  group_tree = if needs_group_tree(routes) { group_tree_of(statements) } else { GroupTree.new() }
  Source { groups, group_tree, steps, routes }
}

fn group_tree_of(statements: [Statement]) -> GroupTree {
  proved require is_balanced(statements, statements.size)
  claim has_group_paths(statements, statements.size, result.places)

  var group_tree = GroupTree.new()
  var open: List<OpenPlace> = [OpenPlace { place: root, line: 0 }]
  for index, written in statements {
    invariant open.size == depth(statements, index) + 1
    invariant are_places_kept(statements, index, open, group_tree.places)
    invariant has_group_paths(statements, index, group_tree.places)

    line = index + 1
    match written {
      :open_group(prefix) => {
        outer = open[open.size - 1]
        proof extends_group_path(statements, outer.line, line, prefix)
        place = group_tree.add(outer.place, prefix.map(part => part.segment), line)
        open.push(OpenPlace { place, line })
      }
      :close_group => _ = open.pop()
      else => {}
    }
  }

  group_tree
}

// `was_complete` says whether the path that these parts are added to ends in a path parameter.
fn refuse_part_after_path_parameter(parts: [Part], was_complete: Bool, line: Int) {
  claim if succeeds {
    every at in 1..parts.size { parts[at - 1].segment is not :parameter(:path) }
  }

  var is_complete = was_complete
  for part in parts {
    if is_complete {
      message = "{part.written} can't follow a path parameter, which takes the rest of the path"
      fail Problem { line, message }
    }

    is_complete = part.is_path_parameter()
  }
}

fn place_route(written: RouteLine, open: [OpenGroup], line: Int) -> Route {
  parts = open.flat_map(group => group.prefix) + written.parts
  refuse_part_after_path_parameter(parts, was_complete: false, line: line)
  Route {
    method: written.method,
    path: "/" + parts.map(part => part.written).join("/"),
    pattern: parts.map(part => part.segment),
    parameters: parameters_of(parts, line),
    groups: open.map(group => group.id),
    checks: written.checks,
    handler: written.handler,
    needs: written.needs,
    line,
  }
}

fn parameters_of(parts: [Part], line: Int) -> List<Parameter> {
  claim if succeeds { lists_parameters(result, parts) }

  var parameters = List<Parameter>(), names = Set<Text>()
  for position, part in parts {
    :parameter(kind) = part.segment else continue
    if not names.add(part.name) {
      fail Problem { line, message: "this route's whole path has two parameters named {part.name}" }
    }

    parameters.push(Parameter { name: part.name, kind, position })
  }

  parameters
}
