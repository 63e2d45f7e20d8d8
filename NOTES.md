# Notes

## Open questions about the spec
None.

## Rules that must always hold
1. A request only reaches a route that matches its whole path, with the right types, and its method.
2. If several routes match the path, a literal beats a parameter, whatever order I wrote them in.
   With literals in the same places, a route with no path parameter wins, or else the one whose path
   parameter starts later. If that leaves any request without one winner, my file is rejected.
3. I get 404 only if no route matches the path or a group keeps it, and 405 only if the winning path
   lacks the method.
4. Every step that an endpoint requires runs once, after the steps it depends on. No other step runs.
   A step that takes a word counts as a separate step for each word that it's checked with, so a
   route's word adds to its group's.
5. A group's checks run before the handler of every route inside it, however deeply it's nested.
6. The printed code does what the trace says it will.
7. No step is given a parameter under a name that some step in my file provides.
8. No handler runs after a check on its route has provided None or False, as any of its values.
9. No parameter's value, cut at its slashes, has a `.` or `..` piece.
10. A path value, cut at its slashes, is exactly the request's remaining segments. So it never
    starts with a slash, and has no empty piece.
11. At or under a group's path, no path parameter takes one of that path's literal segments.
12. A step gets its word exactly as I wrote it, whatever the request.
13. No text parameter's value holds a slash.

## Other rules
- Crossed routes tie, such as `/users/{id:text}` and `/{team:text}/settings`, unless a third route
  covers all that they share, and beats both. The leftmost literal doesn't win. Several routes that
  only cover it between them won't do. A path parameter covers any other parameter, and a literal
  with `%2F` shares no request with one.
- Ties are judged as if no group kept a path. A request that a group keeps tries no other route.
- Of int, uuid and text, no type beats another, so routes that differ only as `{id:int}` and
  `{name:text}` do are a tie.
- The path is chosen before the method. Given `GET /users/me` and `DELETE /users/{name:text}`,
  `DELETE /users/me` gets 405. Two paths that tie are rejected even if their methods differ.
- The dispatch code is Python 3.
- Paths and methods are case-sensitive. Any word in capitals is a method. HEAD and OPTIONS are never
  implied.
- A request with a trailing or doubled slash gets 404, and a route can't be written with one. Inside
  a group, `/` is the group's own path.
- A query or a fragment is ignored. Segments are percent-decoded after the path is split, in routes
  as well as requests, and only once.
- A request gets 400 if it doesn't start with `/`, has a bad escape, isn't UTF-8 once it's decoded,
  or has a `.` or `..` piece in any segment. A route's literal like that is an error.
- `trace` takes a method and a path in two arguments exactly as they are, spaces and all. A line of
  input, or a single argument, is split at its spaces. A request that isn't UTF-8 exits with 2.
- A trace quotes a text or path value as Python would read it, escaping each unseen character.
- The error about a request that isn't a method and a path shows it in quotes, as a trace's first
  line would, if it has an unseen character. A syntax error escapes those in what it found, too.
- A byte order mark is dropped at the very start of the routes file or of input, and nowhere else.
- A trace's `stops` row names the route that its `matches` row would have: the one with the
  request's method, or else the first with that path. If several groups keep the path, it names the
  first in the file.
- `beats` and `misses` rows go from the left of the path: a literal, then a parameter, then a path
  parameter. A `misses` row is about the first segment that its route refuses. If that has a slash,
  only a text parameter's row says `holds a slash`, and the others name their type.
- A segment after a path parameter is a syntax error, even in a group with no routes.
- A literal can't start with `:` or contain `{ } < > * ?`, unless they're percent-encoded.
- Nor can it hold, unencoded, a character that a trace escapes as unseen, even a joiner or a
  variation selector in a word or an emoji. That's a syntax error, which gives the code point.
- A name is an ASCII letter followed by letters, digits and underscores. Steps' names are unique in
  the file, a handler can't be a step, and a route's whole path can't repeat a parameter's name.
- A check covers the routes that are written inside its group, and not others with the same prefix.
- A step's needs, and a check's name and word, are only verified for the routes that use them. So a
  cycle among steps that never run only gets their warnings.
- Words are case-sensitive. If a route's checks repeat a step with the same word, it runs at the
  first, and a trace gives that line. One line can list a step twice only with different words.
- The label in a step's brackets is a name, and the brackets take no spaces, as a check's don't.
- A step that takes a word and provides a value isn't a syntax error, so it hides no other error.
- A line ends with LF or CR LF. Any other line break, or control character but a tab, is an error
  even in a comment, since it can hide a check.
- Reading stops at the first syntax error. After that stage, errors are reported together, in the
  order of their lines, with at most one about each route's checks and needs. While two steps share
  a name, no route's checks, needs or handler are looked at.
- A `check` line that covers no route gets that one error, whatever it names, and even while two
  steps share a name.
