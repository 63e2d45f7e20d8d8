// Decides which route a request reaches. The path is chosen first, and only then the method.
import ./group_tree { GroupTree, keeps }
import ./harm {
  fills_each_segment, gives_no_parameter_a_slash, leaves_no_segment_over, robs_no_group,
  robs_no_route, spells_out,
}
import ./matcher { Matcher, Tie }
import ./pattern { Segment, beats, intersection, is_open, matches }
import ./source { Problem, Rejected, Route }
import ./tree { Tree }

// The routes that share one pattern, as each method's position in the list of routes.
pub type Methods = Map<Text, Size>

pub type Router {
  pub readonly routes: List<Route>,
  pub readonly matcher: Matcher,
  pub readonly methods: List<Methods>,  // By pattern id.
  pub readonly group_tree: GroupTree,
}
  claim is_indexed(@routes, @routes.size, @matcher.tree, @methods)

pub type Outcome =
  | found(route: Size)
  | wrong_method(pattern: Size)
  | kept(pattern: Size, group_line: Int)  // The pattern wins, but a group keeps the path from it.
  | not_found

// Whether the tree and `methods` hold the first `count` routes, and nothing that isn't a route.
spec fn is_indexed(routes: [Route], count: Int, tree: Tree, methods: [Methods]) -> Bool {
  0 <= count <= routes.size
    and methods.size == tree.patterns.size
    and (every pattern in tree.patterns {
      any route in routes { route.pattern == pattern }
    })
    and (every id in 0..methods.size {
      every method, at in methods[id] {
        at < routes.size and routes[at].method == method and routes[at].pattern == tree.patterns[id]
      }
    })
    and every at in 0..count {
      any id in 0..methods.size { methods[id].get(routes[at].method) == at }
    }
}

// Whether the pattern matches the path, and beats every route with another pattern that does.
pub spec fn wins(pattern: [Segment], routes: [Route], path: [Text]) -> Bool {
  matches(pattern, path) and every other in routes {
    if matches(other.pattern, path) { other.pattern == pattern or beats(pattern, other.pattern) }
  }
}

pub spec fn has_route(routes: [Route], method: Str, pattern: [Segment]) -> Bool {
  any route in routes { route.method == method and route.pattern == pattern }
}

// Whether a group keeps the path from this pattern's path parameter.
pub spec fn is_kept(path: [Text], pattern: [Segment], group_tree: GroupTree) -> Bool {
  is_open(pattern) and any place in group_tree.places {
    place.line is not none and keeps(place.path, path, pattern.size - 1)
  }
}

// Fails if two routes are the same, or tie.
pub fn Router.new(routes: [Route], group_tree: GroupTree) -> Router {
  claim if succeeds {
    result.routes == routes and identical(result.group_tree, group_tree)
  }

  var tree = Tree.new(), methods = List<Methods>(), problems = List<Problem>()
  for at, route in routes {
    invariant if problems.is_empty() { is_indexed(routes, at, tree, methods) }

    id = tree.add(route.pattern)
    if id == methods.size { methods.push(Map()) }
    if methods[id].get(route.method) is some(earlier) {
      problems.push(duplicate(route, routes[earlier]))
    } else {
      methods[id][route.method] = at
    }
  }

  matcher = Matcher.new(tree) catch ties {
    fail Rejected { problems: problems + ties.all.map(tie => describe_tie(tie, routes, methods)) }
  }

  if not problems.is_empty() { fail Rejected { problems } }
  Router { routes, matcher, methods, group_tree }
}

fn duplicate(route: Route, earlier: Route) -> Problem {
  message = "{route.title()} matches the same requests as {earlier.title()} (line {earlier.line})"
  Problem { line: route.line, message }
}

fn describe_tie(tie: Tie, routes: [Route], methods: [Methods]) -> Problem {
  earlier = routes[methods[tie.earlier].value_at(0)]
  later = routes[methods[tie.later].value_at(0)]
  both = intersection(earlier.pattern, later.pattern)
  advice = if beats(both, later.pattern) {
    "Each has a literal where the other has a parameter. Change one, or add a route for that path"
  } else {
    "Neither has a literal to beat the other's parameter, so change one"
  }

  message = "{later.path} ties with {earlier.path} (line {earlier.line}) on {pattern.show(both)}"
  Problem { line: later.line, message: "{message}. {advice}" }
}

pub fn Router.dispatch(self, method: Str, path: [Text]) -> Outcome {
  claim (result is :not_found) == every route in @routes { not matches(route.pattern, path) }
  claim if result is :found(at) { @should_reach(at, method, path) }
  claim every at in 0..@routes.size {
    if @should_reach(at, method, path) { result == :found(at) }
  }

  claim if result is :kept(id, _) { @is_kept_from_winner(id, path) }
  claim if result is :wrong_method(id) { @winner_lacks_method(id, method, path) }

  // These state the harms that harm.stet describes.
  claim every at, route in @routes {
    if route.method == method and spells_out(route.pattern, path) { result == :found(at) }
  }

  claim if result is :found(at) { fills_each_segment(@routes[at].pattern, path) }
  claim if result is :found(at) { leaves_no_segment_over(@routes[at].pattern, path) }
  claim if result is :found(at) { gives_no_parameter_a_slash(@routes[at].pattern, path) }
  claim if result is :found(at) { robs_no_route(@routes[at].pattern, path, @routes) }
  claim if result is :found(at) { robs_no_group(@routes[at].pattern, path, @group_tree) }

  id = @matcher.winner(path) else return :not_found
  winner = @matcher.tree.patterns[id]
  if is_open(winner) and @group_tree.keeper(path, winner.size - 1) is some(line) {
    return :kept(id, line)
  }

  at = @methods[id].get(method) else return :wrong_method(id)
  :found(at)
}

// The route has the request's method and the winning path, and no group keeps the path from it.
spec fn Router.should_reach(self, at: Int, method: Str, path: [Text]) -> Bool {
  0 <= at < @routes.size
    and @routes[at].method == method
    and wins(@routes[at].pattern, @routes, path)
    and not is_kept(path, @routes[at].pattern, @group_tree)
}

// A group only stops a request by keeping it from the winning path, whatever the method.
spec fn Router.is_kept_from_winner(self, id: Size, path: [Text]) -> Bool {
  id < @methods.size
    and wins(@pattern(id), @routes, path)
    and is_kept(path, @pattern(id), @group_tree)
}

// An unsupported method is reported against the winning path, which has no route for it.
spec fn Router.winner_lacks_method(self, id: Size, method: Str, path: [Text]) -> Bool {
  id < @methods.size
    and wins(@pattern(id), @routes, path)
    and not has_route(@routes, method, @pattern(id))
    and not is_kept(path, @pattern(id), @group_tree)
}

pub spec fn Router.pattern(self, id: Int) -> [Segment] {
  if 0 <= id < @matcher.tree.patterns.size { @matcher.tree.patterns[id] } else { [] }
}

// The methods that a pattern has routes for, as in an Allow header.
pub fn Router.allowed(self, id: Size) -> List<Text> {
  claim every method in result { has_route(@routes, method, @pattern(id)) }
  claim every route in @routes {
    if route.pattern == @pattern(id) { result.has(route.method) }
  }

  prove every other in 0..@methods.size {
    if id < @methods.size and other != id { @pattern(other) != @pattern(id) }
  } by {
    matcher.patterns_differ(@matcher, other, id)
  }

  @methods[id].keys().sorted()
}

// The first route in the file that has this pattern, which stands for it in messages.
pub fn Router.first_route(self, id: Size) -> read Route {
  claim result.pattern == @pattern(id)

  @routes[@methods[id].value_at(0)]
}
