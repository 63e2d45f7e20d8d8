# Notes

## Open questions about the spec
- **Is `/users/{id:text}` against `/{team:text}/settings` a tie?** Both match /users/settings, and
  each has a literal where the other has a parameter. Many routers let the leftmost literal win, but
  the spec doesn't rank positions. So it's rejected, unless a third route covers what they share.
- **Does `{id:int}` beat `{name:text}`?** The spec only ranks literals above parameters, so two
  routes that differ in no other way are a tie.
- **Does the method help to choose between two paths?** The spec ranks routes that "match the whole
  path", so it doesn't. Given `GET /users/me` and `DELETE /users/{name:text}`, the request
  `DELETE /users/me` gets 405, and doesn't delete a user called "me". For the same reason, two paths
  that tie are rejected even if their methods differ.
- **What language is the dispatch code in?** The spec doesn't say. It's Python 3.

## Rules that must always hold
1. A request only reaches a route that matches its whole path, with the right types, and its method.
2. If several routes match the path, a literal beats a parameter, whatever order I wrote them in. If
   that leaves any request without one winner, my file is rejected.
3. I get 404 only if no route matches the path, and 405 only if the winning path lacks the method.
4. Every step that an endpoint requires runs once, after the steps it depends on. No other step runs.
5. A group's checks run before the handler of every route inside it, however deeply it's nested.
6. The printed code does what the trace says it will.
