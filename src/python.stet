// The output of `routec code`: the matching tree and each endpoint's steps, as a Python module.
import ./compiler { Program }
import ./escaping { ascii_string }
import ./group_tree { GroupTree }
import ./pattern { is_open }
import ./plan { Call, checks_on }
import ./router { Router }
import ./source { Check, Parameter, Route, Step, Word, needs_group_tree }
import ./tree

// The part that's the same for every routes file.
const runtime: [u8] = embed "runtime.py"

// Python allows only 100 levels of indentation, so a deeper tree goes on in another function. It
// limits recursion too, so those functions are generators, which the runtime's _first_match runs.
const levels_per_function = 40

const keywords: Set<Text> = Set.of(
  """
    False None True and as assert async await break class continue def del elif else except finally
    for from global if import in is lambda nonlocal not or pass raise return try while with yield
    """.words()
    .map(word => "{word}")
)

// The names that an endpoint's function uses for itself. Its helpers' names start with _, which no
// name in a routes file does.
const own_names: Set<Text> = Set.of(["app", "int", "request", "segments"])

// A node of the tree, and where its code goes.
type Subtree {
  node: Size,
  depth: Size,            // The number of segments that lead to it.
  level: Size,            // Of indentation.
  is_in_generator: Bool,  // Every function of the tree is a generator but the first, _match.
}

fn Subtree.below(self, child: Size) -> Subtree {
  Subtree { ..self, node: child, depth: @depth + 1, level: @level + 1 }
}

fn Subtree.indent(self) -> Text { "    ".repeat(@level) }

pub fn module_for(program: Program) -> Text {
  var code = runtime.utf8_lossy()
  if needs_group_tree(program.router.routes) {
    write_group_tree(edit code, program.router.group_tree)
  }

  write_tree(edit code, program.router)
  for at, route in program.router.routes {
    write_endpoint(
      edit code,
      route,
      program.plans[at],
      program.steps,
      checks_on(route, program.groups),
    )
  }

  code
}

// The table that the runtime's _is_kept searches, with a row for each place.
fn write_group_tree(edit code: Text, group_tree: GroupTree) {
  code.add("\n\n_GROUP_TREE = [\n")
  for place in group_tree.places {
    var literals = List<Text>(), parameters = List<Text>()
    for segment, child in place.branches {
      match segment {
        :literal(word) => literals.push("{ascii_string(word)}: {child}")
        :parameter(kind) => parameters.push("(_is_{kind.name}, {child})")
      }
    }

    branches = "\{{literals.join(", ")}}, [{parameters.join(", ")}]"
    code.add(match place.line {
      some(line) => "    ({place.last_literal}, {branches}),  # the group on line {line}\n"
      none => "    (-1, {branches}),\n"
    })
  }

  code.add("]\n")
}

fn write_tree(edit code: Text, router: Router) {
  var pending: List<Subtree> = [
    Subtree { node: tree.root, depth: 0, level: 1, is_in_generator: false },
  ]
  while pending.pop() is some(subtree) {
    code.add("\n\ndef {match_function(subtree.node)}(segments, count):\n")
    write_node(edit code, router, subtree, edit pending)
    code.add("    return None\n")
  }
}

// Literals come first and a path parameter last, and a branch that finds nothing falls through to
// the next. So the first pattern that matches is the one that beats all others.
fn write_node(edit code: Text, router: Router, subtree: Subtree, edit pending: List<Subtree>) {
  node = router.matcher.tree.nodes[subtree.node]
  depth = subtree.depth
  indent = subtree.indent()
  for id in node.ends {
    write_end(edit code, router, id, indent, subtree.is_in_generator)
  }

  for word, child in node.literals {
    code.add("{indent}if count > {depth} and segments[{depth}] == {ascii_string(word)}:\n")
    write_branch(edit code, router, subtree.below(child), edit pending)
  }

  for (branch, role) in [(node.parameter, "as a parameter"), (node.rest, "and the rest")] {
    child = branch else continue
    code.add("{indent}if count > {depth}:  # segments[{depth}] {role}\n")
    write_branch(edit code, router, subtree.below(child), edit pending)
  }
}

// A branch's body is its node's code. If that would be too deep, it's left for a later function.
fn write_branch(edit code: Text, router: Router, subtree: Subtree, edit pending: List<Subtree>) {
  if subtree.level <= levels_per_function {
    write_node(edit code, router, subtree, edit pending)
  } else {
    write_call_to_generator(edit code, subtree)
    pending.push(Subtree { ..subtree, level: 1, is_in_generator: true })
  }
}

// _match has _first_match run the generator. A generator yields the next one to that same call.
fn write_call_to_generator(edit code: Text, subtree: Subtree) {
  indent = subtree.indent()
  search = "{match_function(subtree.node)}(segments, count)"
  if subtree.is_in_generator {
    code.add("{indent}yield {search}\n")
  } else {
    code.add("{indent}if (methods := _first_match({search})) is not None:\n")
    code.add("{indent}    return methods\n")
  }
}

fn write_end(edit code: Text, router: Router, id: Size, indent: Str, is_in_generator: Bool) {
  route = router.first_route(id)
  var tests = List<Text>()
  if not is_open(route.pattern) { tests.push("count == {route.pattern.size}") }
  for parameter in route.parameters { tests.push(type_test(parameter)) }

  entries = router.methods[id].map((method, at) => {
    "{ascii_string(method)}: {endpoint_function(router.routes[at])}"
  })

  verb = if is_in_generator { "yield" } else { "return" }
  code.add("{indent}if {tests.join(" and ")}:  # {route.path}\n")
  if is_open(route.pattern) {
    code.add("{indent}    if _is_kept(segments, {route.pattern.size - 1}):\n")
    code.add("{indent}        {verb} \{}\n")
  }

  code.add("{indent}    {verb} \{{entries.join(", ")}}\n")
}

fn write_endpoint(edit code: Text, route: Route, calls: [Call], steps: [Step], checks: [Check]) {
  code.add("\n\ndef {endpoint_function(route)}(app, request, segments):\n")
  code.add("    # {route.title()}\n")
  for parameter in route.parameters {
    code.add("    {variable(parameter.name)} = {converted(parameter)}\n")
  }

  checked = Set.of(checks.map(check => check.step))
  for Call { step: id, word } in calls {
    step = steps[id]
    made = call(step.name, word, step.needs)
    targets = step.provides.map(value => variable(value)).join(", ")
    code.add(match step.provides.size {
      0 => "    _expect_none({made})\n"
      1 if checked.has(step.name) => "    {targets} = _expect_approval({made})\n"
      1 => "    {targets} = _expect_value({made})\n"
      _ if checked.has(step.name) =>
        "    {targets} = _expect_tuple({made})\n    _expect_approvals({targets})\n"
      else => "    {targets} = _expect_tuple({made})\n"
    })
  }

  code.add("    return {call(route.handler, none, route.needs)}\n")
}

fn type_test(parameter: Parameter) -> Text {
  Parameter { kind, position, .. } = parameter
  if kind is :path {
    "all(map(_is_path, segments[{position}:]))"
  } else {
    "_is_{kind.name}(segments[{position}])"
  }
}

fn converted(parameter: Parameter) -> Text {
  segment = "segments[{parameter.position}]"
  match parameter.kind {
    :int => "int({segment})"
    :uuid => "_UUID({segment})"
    :text => segment
    :path => "\"/\".join(segments[{parameter.position}:])"
  }
}

fn call(name: Str, word: Word?, needs: [Text]) -> Text {
  var arguments = if word is some(given) { ", {ascii_string(given.value)}" } else { "" }
  for value in needs { arguments.add(", {variable(value)}") }
  "app.{function(name)}(request{arguments})"
}

fn match_function(node: Size) -> Text {
  if node == tree.root { "_match" } else { "_match_{node}" }
}

// Several routes may share a handler, but never a line.
fn endpoint_function(route: Route) -> Text { "_{route.handler}_line_{route.line}" }

// `class` becomes `class_`, so `class_` has to become `class__` to stay apart from it.
fn function(name: Str) -> Text {
  if keywords.has(name.trim_end_chars("_")) { "{name}_" } else { name }
}

fn variable(name: Str) -> Text {
  if own_names.has(name.trim_end_chars("_")) { "{name}_" } else { function(name) }
}
