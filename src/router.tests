import ./parser

fn router_of(lines: [Str]) -> Router {
  file = parser.parse(lines.join("\n"))
  Router.new(file.routes, file.group_tree)
}

fn problems_in(lines: [Str]) -> List<Text> {
  _ = router_of(lines) catch e {
    return match e {
      Rejected(rejected) => rejected.problems.map(problem => "{problem.line}: {problem.message}")
      Problem(problem) => panic("the test's routes don't parse: {problem.line}")
    }
  }

  []
}

test "an unknown path isn't an unsupported method" {
  router = router_of([`PUT /u/{id:int} -> save`, `GET /u/{number:int} -> show`])
  expect router.dispatch("GET", ["u", "1"]) == :found(1)
  expect router.dispatch(each("POST", "HEAD", "get"), ["u", "1"]) == :wrong_method(0)
  expect router.allowed(0) == ["GET", "PUT"]
  expect router.dispatch("GET", ["u", "ann"]) == :not_found
  expect router.dispatch("GET", ["u"]) == :not_found
  expect router_of([]).dispatch("GET", []) == :not_found
}

test "a literal path without the method doesn't fall back on a parameter" {
  router = router_of(["GET /u/me -> me", `DELETE /u/{name:text} -> delete`])
  expect router.dispatch("DELETE", ["u", "me"]) == :wrong_method(0)
  expect router.dispatch("DELETE", ["u", "ann"]) == :found(1)
}

test "a duplicate is rejected, however it's spelled" {
  expect problems_in([`GET /a/{x:int} -> one`, `GET /%61/{y:int} -> two`])
    == [`2: GET /%61/{y:int} matches the same requests as GET /a/{x:int} (line 1)`]
}

test "a tie names both routes, and the paths that they share" {
  expect problems_in([`GET /a/{x:int} -> one`, `PUT /a/{y:text} -> two`]) == [
    `2: /a/{y:text} ties with /a/{x:int} (line 1) on /a/{int}. `
      + "Neither has a literal to beat the other's parameter, so change one",
  ]
  expect problems_in([`GET /a/{x:text} -> one`, `GET /{y:text}/b -> two`]) == [
    `2: /{y:text}/b ties with /a/{x:text} (line 1) on /a/b. `
      + "Each has a literal where the other has a parameter. "
      + "Change one, or add a route for that path",
  ]
}

test "a tie with a path parameter shows a path that a route can be written for" {
  advice =
    "Each has a literal where the other has a parameter. Change one, or add a route for that path"
  for (path, shared) in [
    (`/{x:text}/b`, "/a/b"),
    (`/{x:text}/{y:text}/b/{z:text}`, `/a/{text}/b/{text}`),
    (`/{x:text}/{y:int}/b/{z:path}`, `/a/{int}/b/{path}`),
  ] {
    expect problems_in([`GET /a/{p:path} -> one`, "GET {path} -> two"])
      == ["2: {path} ties with /a/\{p:path} (line 1) on {shared}. {advice}"]
  }
}

test "a path that's kept from the winner isn't offered to another route" {
  router =
    router_of([`GET /a/{rest:path} -> rest`, `GET /{x:text}/{y:text} -> pair`, `group /a/b {`, "}"])

  expect router.dispatch(each("GET", "PUT"), ["a", "b"]) == :kept(0, 3)
  expect router.dispatch("GET", ["a", "c"]) == :found(0)

  // A group only keeps a path from a path parameter, and it doesn't settle a tie.
  expect router_of([`GET /{x:text} -> one`, `group /a {`, "}"]).dispatch("GET", ["a"]) == :found(0)
  expect problems_in([
    `GET /a/{p:path} -> a`,
    `GET /{x:text}/b/{p:path} -> b`,
    `group /a/b {`,
    "}",
  ]).size == 1
}

// The model below is written from the spec's words. It uses nothing of the router's, and finds ties
// by trying every request in a small world.
const an_id = "123e4567-e89b-12d3-a456-426614174000"

table Piece | written: Str | is_literal: Bool {
  a         | "a"          | true
  one       | "1"          | true
  slash     | "x%2Fy"      | true
  int       | `{@:int}`    | false
  uuid      | `{@:uuid}`   | false
  text      | `{@:text}`   | false
  path      | `{@:path}`   | false
}

table Value | text: Str {
  a         | "a"
  one       | "1"
  two       | "2"
  id        | an_id
  other     | "other"
  slash     | "x/y"
}

table fits(piece: Piece, value: Value) -> Bool {
  :a             | :a           => true
  :one           | :one         => true
  :slash         | :slash       => true
  _              | :slash       => false
  :int           | :one or :two => true
  :uuid          | :id          => true
  :text or :path | _            => true
  _              | _            => false
}

fn sequences<T: Copy + Owned>(items: [T], size: Int) -> List<List<T>> {
  var all: List<List<T>> = [[]]
  for _ in 0..size {
    all = all.flat_map(start => items.map(item => start + [item]))
  }

  all
}

fn sequences_up_to<T: Copy + Owned>(items: [T], size: Int) -> List<List<T>> {
  var all = List<List<T>>()
  for each_size in 0..=size { all.extend(sequences(items, each_size)) }
  all
}

// Every route of up to this size that's made of these pieces, and perhaps a path parameter.
fn routes_up_to(pieces: [Piece], size: Int) -> List<List<Piece>> {
  sequences_up_to(pieces, size) + sequences_up_to(pieces, size - 1).map(start => start + [:path])
}

fn takes(route: [Piece], request: [Value]) -> Bool {
  if route.size > request.size { return false }
  (every i in 0..route.size { fits(route[i], request[i]) })
    and request[route.size..].all(value => route.last() == :path and fits(:path, value))
}

// For two routes that both take the request.
fn outranks(a: [Piece], b: [Piece], request: [Value]) -> Bool {
  var has_more = false
  for i in 0..request.size {
    in_a = i < a.size and a[i].is_literal
    in_b = i < b.size and b[i].is_literal
    if in_b and not in_a { return false }
    if in_a and not in_b { has_more = true }
  }

  has_more or (a.find(:path) else request.size) > (b.find(:path) else request.size)
}

type Expected = reaches(Int) | nothing | tie

fn model(routes: [List<Piece>], request: [Value]) -> Expected {
  var matching = List<Int>()
  for at, route in routes {
    if takes(route, request) { matching.push(at) }
  }

  if matching.is_empty() { return :nothing }
  unbeaten = matching.filter(at => {
    matching.all(other => other == at or outranks(routes[at], routes[other], request))
  })

  if unbeaten is [winner] { :reaches(winner) } else { :tie }
}

// Whether two routes tie, and no single route takes all that they share from them both.
fn has_unsettled_tie(routes: [List<Piece>], requests: [List<Value>]) -> Bool {
  for at, a in routes {
    for b in routes[..at] {
      shared = requests.filter(request => takes(a, request) and takes(b, request))
      if shared.all(request => outranks(a, b, request) or outranks(b, a, request)) { continue }
      is_settled = routes.any(third => shared.all(request => {
        takes(third, request) and outranks(third, a, request) and outranks(third, b, request)
      }))

      if not is_settled { return true }
    }
  }

  false
}

// Returns whether the routes were accepted.
fn compare_with_model(routes: [List<Piece>], requests: [List<Value>]) -> Bool {
  var text = ""
  for route in routes {
    parts = List.filled_by(route.size, i => route[i].written.replace("@", "p{i}"))
    text.add("GET /{parts.join("/")} -> handler\n")
  }

  has_tie = has_unsettled_tie(routes, requests)
  parsed = parser.parse(text)
  router = Router.new(parsed.routes, parsed.group_tree) catch _ {
    expect has_tie

    // Only with a path parameter can a file be rejected though every request has a winner.
    expect routes.any(route => route.has(:path))
      or requests.any(request => model(routes, request) is :tie)
    return false
  }

  expect not has_tie
  for request in requests {
    outcome = router.dispatch("GET", request.map(value => "{value.text}"))
    expected = model(routes, request)
    expect expected is not :tie
    expect outcome == if expected is :reaches(at) { Outcome.found(at) } else { Outcome.not_found }
  }

  true
}

test "every set of three two-segment routes acts as the model does" {
  patterns = sequences(Piece.all.filter(piece => piece != :path), 2)
  requests = sequences(Value.all, 2)
  for i in 0..patterns.size {
    for j in 0..=i {
      for k in 0..patterns.size {
        _ = compare_with_model([patterns[i], patterns[k], patterns[j]], requests)
      }
    }
  }
}

test "every pair of a route with a path parameter and another acts as the model does" {
  patterns = routes_up_to([:a, :one, :slash, :int, :uuid, :text], 2)
  requests = sequences_up_to(Value.all, 3)
  for open in patterns.filter(route => route.has(:path)) {
    for other in patterns {
      expect compare_with_model([open, other], requests)
        == compare_with_model([other, open], requests)
    }
  }
}

test "every set of three routes of different lengths acts as the model does" {
  patterns = routes_up_to([:a, :text], 3)
  requests = sequences_up_to([Value.a, Value.other, Value.slash], 4)
  for i in 0..patterns.size {
    for j in 0..=i {
      for k in 0..patterns.size {
        _ = compare_with_model([patterns[i], patterns[k], patterns[j]], requests)
      }
    }
  }
}

// A route that makes a tie is dropped again, so that large sets are accepted too.
test "a growing set of routes acts as the model does" (drawn: List<(Piece, Piece, Piece?)>) {
  requests = sequences_up_to(Value.all, 3) + sequences(Value.all, 3).map(start => start + [:other])
  var routes = List<List<Piece>>()
  for (first, second, third) in drawn {
    var route: List<Piece> = if third is some(last) {
      [first, second, last]
    } else {
      [first, second]
    }

    if route.find(:path) is some(at) { route.truncate(at + 1) }
    routes.push(route)
    if not compare_with_model(routes, requests) { _ = routes.pop() }
  }
}
