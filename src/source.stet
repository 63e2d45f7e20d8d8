// What a routes file says, with each route's enclosing groups already worked out.
import ./group_tree { GroupTree }
import ./pattern { Kind, Pattern, is_open }

// Group 0 is the whole file.
pub data Source {
  groups: List<Group>,
  group_tree: GroupTree,  // Left empty unless the routes need it.
  steps: List<Step>,
  routes: List<Route>,
}

pub data Group { checks: List<Check> = [] }

// What a check gives its step. It's shared, since each route under the check has it in its plan.
pub type Word = Frozen<Text>

// A demand that the step of this name runs before the handler, with this word if it takes one.
pub data Check { step: Text, word: Word? = none, line: Int }

pub data Step {
  name: Text,
  takes_word: Bool,
  needs: List<Text>,
  provides: List<Text>,
  group: Size,  // Only the routes inside this group can use the step.
  line: Int,
}

pub data Route {
  method: Text,
  path: Text,  // The whole path as it's written, including the groups' prefixes.
  pattern: Pattern,
  parameters: List<Parameter>,
  groups: List<Size>,   // Every group that the route is inside, outermost first.
  checks: List<Check>,  // Only the route's own.
  handler: Text,
  needs: List<Text>,
  line: Int,
}

pub data Parameter { name: Text, kind: Kind, position: Size }

// Something to tell the file's author about one of its lines.
pub data Problem { line: Int, message: Text }
pub data Rejected { problems: List<Problem> }

// A group only keeps its path from a route's path parameter, so other files don't pay for the tree.
pub fn needs_group_tree(routes: [Route]) -> Bool { routes.any(route => is_open(route.pattern)) }

// The parameter's value, in a path that its route matches.
pub fn Parameter.value_in(self, path: [Text]) -> Text {
  require @position < path.size
  claim if @kind is :path and every segment in path[@position..] { not segment.has('/') } {
    result.parts('/') == path[@position..].map(segment => segment.bytes)
  }

  if @kind is :path { path[@position..].join("/") } else { path[@position] }
}

// A step's name as a check spells it.
pub fn with_word(name: Str, word: Word?) -> Text {
  if word is some(given) { "{name}({given.value})" } else { name }
}

pub fn Route.title(self) -> Text { "{@method} {@path}" }

pub fn Route.has_parameter(self, name: Str) -> Bool {
  @parameters.any(parameter => parameter.name == name)
}
