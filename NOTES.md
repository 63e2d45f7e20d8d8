# Notes

## Open questions about the spec
None.

## Rules that must always hold
1. A request only reaches a route that matches its whole path, with the right types, and its method.
2. If several routes match the path, a literal beats a parameter, whatever order I wrote them in.
   With literals in the same places, a route with no path parameter wins, or else the one whose path
   parameter starts later. If that leaves any request without one winner, my file is rejected.
3. I get 404 only if no route matches the path or a group keeps it, and 405 only if the winning path
   lacks the method.
4. Every step that an endpoint requires runs once, after the steps it depends on. No other step runs.
   A step that takes a word counts as a separate step for each word that it's checked with, and gets
   that word exactly as I wrote it, whatever the request.
5. A group's checks run before the handler of every route inside it, however deeply it's nested.
6. The printed code does what the trace says it will.
7. No step is given a parameter under a name that some step in my file provides.
8. No handler runs after a check on its route has provided None or False, as any of its values.
9. A parameter's value, cut at its slashes, is exactly the segments that it took, and none of them
   is empty, `.` or `..`. So a text value holds no slash, and a path value never starts with one.
10. At or under a group's path, no path parameter takes one of that path's literal segments.

## Other rules
These are the rules that neither SPEC.md nor README.md gives.

### Requests
- Paths, methods and words are case-sensitive. Any word in capitals is a method. HEAD and OPTIONS
  are never implied.
- A query or a fragment is ignored. Segments are percent-decoded after the path is split, in routes
  as well as requests, and only once.
- A request with a trailing or doubled slash gets 404. One gets 400 if it doesn't start with `/`,
  has a bad escape or isn't UTF-8 once it's decoded. A route's path with any of those faults, or
  with a `.` or `..` piece, is an error.

### The routes file
- A literal can't start with `:` or contain `{ } < > * ?`, unless they're percent-encoded.
- A name, or the label in a step's brackets, is an ASCII letter followed by letters, digits and
  underscores. No space comes before or inside those brackets. Steps' names are unique in the file,
  a handler can't be a step, and a route's whole path can't repeat a parameter's name.
- If a route's checks repeat a step with the same word, it runs at the first, and a trace gives that
  line. One line can list a step twice only with different words.
- Ties are judged whatever the routes' methods, and as if no group kept a path. Of int, uuid and
  text, no type beats another. In a route that settles a tie, a path parameter covers any other
  parameter. A literal with `%2F` shares no request with a parameter.

### Errors
- Reading stops at the first syntax error. A segment after a path parameter is one, but a step that
  takes a word and provides a value isn't. After that stage, errors are reported together, in the
  order of their lines, with at most one about each route's checks and needs.
- A check's name and word, like a step's needs, are only verified for the routes that use them, so a
  `check` line that covers no route gets just that one error. While two steps share a name, it still
  does, but no route's checks, needs or handler are looked at.

### Unseen characters
- A line ends with LF or CR LF. Any other line break, or control character but a tab, is an error
  even in a comment, since it can hide a check. A byte order mark is dropped at the very start of
  the routes file or of input, and nowhere else.
- A character that a trace's first line escapes is also escaped in a trace's values, which are
  quoted as Python would read them, and in what a syntax error found. The error about a request that
  isn't a method and a path escapes it too, and then puts the request in quotes. A literal can only
  hold one percent-encoded, even a joiner or a variation selector in a word or an emoji. Otherwise
  that's a syntax error, which gives the code point.

### Traces
- `trace` takes a method and a path in two arguments exactly as they are, spaces and all. A line of
  input, or a single argument, is split at its spaces. A request that isn't UTF-8 exits with 2.
- A `stops` row names the route that a `matches` row would have: the one with the request's method,
  or else the first with that path. If several groups keep the path, it names the first in the file.
- `beats` and `misses` rows go from the left of the path: a literal, then a parameter, then a path
  parameter. A `misses` row is about the first segment that its route refuses. If that has a slash,
  only a text parameter's row says `holds a slash`, and the others name their type.
