import ./parser
import ./url_path

fn matcher_of(paths: [Str]) -> Matcher {
  var all = Tree.new()
  for path in paths {
    _ = all.add(parser.parse("GET {path} -> handler").routes[0].pattern)
  }

  Matcher.new(all)
}

fn winning_path(paths: [Str], request: Str) -> Text? {
  paths[try matcher_of(paths).winner(url_path.segments(request))]
}

test "a literal beats a parameter, in either order" {
  var paths: List<Str> = [`/users/{name:text}`, "/users/me"]
  if each(false, true) { paths.reverse() }
  expect winning_path(paths, "/users/me") == "/users/me"
  expect winning_path(paths, "/users/ann") == `/users/{name:text}`
  expect winning_path(paths, "/users") is none
}

test "a literal that leads nowhere doesn't hide a parameter" {
  paths: List<Str> = ["/users/me", `/users/me/{page:int}`, `/users/{name:text}/posts`]
  expect winning_path(paths, "/users/me/posts") == `/users/{name:text}/posts`
  expect winning_path(paths, "/users/me/2") == `/users/me/{page:int}`
}

test "a later literal wins, whichever type comes before it" {
  expect winning_path([`/{a:int}/{b:text}`, `/{a:text}/x`], "/1/x") == `/{a:text}/x`
  expect winning_path([`/{a:text}/{b:text}`, `/{a:int}/x`], "/1/x") == `/{a:int}/x`
}

test "types that share a value tie, and others don't" {
  expect matcher_of([`/{a:text}`, each(`/{a:int}`, `/{a:uuid}`)]) fails Ties {
    all: [Tie { earlier: 0, later: 1 }],
  }

  expect winning_path([`/{a:uuid}`, `/{a:int}`], "/7") == `/{a:int}`
  expect winning_path([`/a/{b:int}`, `/{a:text}/b`], "/a/b") == `/{a:text}/b`
}

test "crossed literals tie, until a third route covers all that they share" {
  crossed: List<Str> = [`/a/{y:text}/{z:text}`, `/{x:text}/b/{z:text}`]
  expect matcher_of(crossed) fails Ties { .. }
  expect matcher_of(crossed + [each("/a/b/c", `/a/b/{z:int}`)]) fails Ties { .. }
  expect winning_path(crossed + [`/a/b/{z:text}`], "/a/b/c") == `/a/b/{z:text}`
}

test "a path parameter takes one segment or more, if none is empty or has a slash" {
  paths: List<Str> = [`/static/{file:path}`]
  expect winning_path(paths, each("/static/7", "/static/js/vendor/app.js")) is not none
  expect winning_path(paths, each("/static", "/static/js/", "/static//a", "/static/a%2Fb")) is none
}

test "literals decide first, and then the path parameter that takes least" {
  var paths: List<Str> = [
    `/{all:path}`,
    `/{a:text}/{b:text}`,
    `/{a:int}/{rest:path}`,
    `/static/{file:path}`,
  ]

  if each(false, true) { paths.reverse() }
  expect winning_path(paths, "/static/a") == `/static/{file:path}`
  expect winning_path(paths, "/1/a") == `/{a:text}/{b:text}`
  expect winning_path(paths, "/1/a/b") == `/{a:int}/{rest:path}`
  expect winning_path(paths, "/a/a/b") == `/{all:path}`
}

test "a tie with a path parameter needs a single route that covers it all" {
  crossed: List<Str> = [`/a/{p:path}`, `/{x:text}/b/{p:path}`]
  expect matcher_of(crossed + [`/a/b/{y:text}`, `/a/b/{y:text}/{p:path}`]) fails Ties { .. }
  expect winning_path(crossed + [`/a/b/{p:path}`], "/a/b/c/d") == `/a/b/{p:path}`

  texts: List<Str> = [`/a/{x:text}/{y:text}`, `/{x:text}/b/{y:text}`, `/a/b/{p:path}`]
  expect winning_path(texts, "/a/b/c") == `/a/b/{p:path}`
  expect winning_path(texts, "/a/b/c%2Fd") is none
}

test "a literal with a slash shares no request with a parameter" {
  other = each(`/a/{p:path}`, `/a/{p:text}`)
  expect winning_path([other, `/{x:text}/b%2Fc`], "/a/b%2Fc") == `/{x:text}/b%2Fc`
}
