# routec

routec is a command-line compiler for a web app's routes. It's for when you can no longer tell which
handler and which checks a request will reach. You write nested groups of routes in one file, with
the steps that prepare a request, such as signing in. routec rejects a file that's ambiguous, works
out each endpoint's steps in advance, and prints Python code that dispatches requests. It can also
list the endpoints, and trace a sample request.

The choice of a route and the order of its steps are proved. Reading the file and the printed Python
are only tested, as [the last section](#whats-proved-and-what-isnt) explains. Before you rely on a
check, read [what can get past one](#what-can-get-past-a-check).

## A first example

Run `stet build` in this folder, which writes the program to `tmp/main`. Then save these routes as
`tmp/app.routes`:

    step sign_in provides user

    group /projects {
      check sign_in
      GET /{id:int} -> show_project  needs user, id
    }

Save this as `tmp/app.py`. It has a function for the step and one for the handler, and then
dispatches three requests:

    import sys
    from routes import UnknownPath, dispatch

    def sign_in(request):
        if "user" not in request:
            raise PermissionError("sign in first")
        return request["user"]

    def show_project(request, user, id):
        return f"project {id}, for {user}"

    app = sys.modules[__name__]
    print(dispatch(app, "GET", "/projects/7", {"user": "ann"}))

    try:
        dispatch(app, "GET", "/projects/7", {})
    except PermissionError as error:
        print(error)

    try:
        dispatch(app, "GET", "/projects/seven", {"user": "ann"})
    except UnknownPath as error:
        print(error.status)

Now compile the routes to `tmp/routes.py`, and run the app:

    $ tmp/main code tmp/app.routes > tmp/routes.py
    $ python3 tmp/app.py
    project 7, for ann
    sign in first
    404

## The commands

- `code FILE` prints the dispatch code.
- `list FILE` prints each endpoint, with its steps and its handler.
- `trace FILE METHOD PATH` shows where a request goes, and why. If you leave the request out, it
  traces each line of its input, such as those in examples/projects.requests.

A trace ends in a handler, `404 unknown path`, `405 unsupported method` or `400 malformed path`:

    $ tmp/main trace examples/projects.routes GET /api/users/me
    GET /api/users/me -> show_me
      matches  /api/users/me           line 17
      beats    /api/users/{name:text}  line 18: a literal beats a parameter
      step     rate_limit    checked on line 10
      step     read_session  provides session for session_user
      step     session_user  provides user for show_me
      handler  show_me       gets user

Its first line has the request as you typed it, but with each unseen character escaped. Those are
the ones that are invisible or unprintable, control characters included. So a pasted U+200B shows as
`GET /hea\U0000200blth -> 404 unknown path`.

The exit code is 0 even if a traced request is turned away. It's 1 if the routes are rejected, 2 for
a wrong command line or unreadable input, and 3 if output was lost.

## The routes file

    # One statement on each line. A step's clauses, and a route's, are optional.
    step sign_in        provides user
    step load_project   needs id  provides project
    step require_member needs user, project
    step require_owner  needs user, project

    group /projects/{id:int} {
      check require_member
      GET    / -> show_project    needs project
      DELETE / -> delete_project  needs project  check require_owner
    }

- **Groups** nest, and add their path, if they have one, to the routes inside. Inside a group, `/`
  is the group's own path. A `check` names steps that run for every route in its group, above or
  below it. At the top, it covers the whole file. A `check` line with no route to cover, at any
  depth, is an error. An empty group is fine.
- **Parameters** fill a whole segment: `{id:int}` (64 bits, with no `+` or leading zeros),
  `{key:uuid}` (lower-case) or `{name:text}` (not empty, and with no slash once it's decoded).
  `{file:path}` takes the rest. So `/files/private%2Ftax.pdf` misses `/files/{name:text}`, and only
  a literal that's written with `%2F` matches such a segment. A request gets 400 if a decoded
  segment, cut at its slashes, has a `.` or `..` piece.
- **Each need** comes from a parameter of that name, or from one step. A step that's declared in a
  group is only available there, so two groups can provide `user` in different ways.
- **Order.** Checks run from the outermost group inward, then the route's own, and then whatever else
  the handler needs. Each is preceded by the steps that it needs and that haven't run yet.
- **The path is chosen first, and then the method.** Of the routes that match the whole path, the
  winner has a literal wherever any other does. `/a/{y:text}` and `/{x:text}/b` tie, and are
  rejected until you add `/a/b`. `/{id:int}` and `/{name:text}` always tie.

Duplicate routes are rejected too. So are unknown checks, needs with no provider or with several,
and cycles, if a route uses them. A step that never runs gets a warning.

**A step can't take a parameter whose name any step in the file provides,** even one that's unused
or in another group. So with a `sign_in` that provides `user`, the path `/profiles/{user:text}`
can't tell a check who's signed in. Outside `sign_in`'s group, a handler may still take that
parameter. If you mean a step there to get it too, rename the parameter, and let a step pass it on:

    group /profiles/{name:text} {
      step named_user  needs name  provides user
      GET / -> show_profile  needs profile  # from a step that needs user
    }

### One step for many permissions

    step sign_in               provides user
    step require_scope(scope)  needs user

    group /billing {
      check require_scope(billing:read)
      GET  /       -> invoices
      POST /refund -> refund  check require_scope(billing:write)
    }

A name in brackets declares that a step takes one word. It's only a label, and clashes with nothing.
Such a step may have needs, but it's an error for it to provide anything, even if it's unused.

Each check on it gives it a word of ASCII letters, digits, `_`, `-`, `.` or `:`, with no space before
or inside the brackets. Leaving the word out is an error, and so is giving one to any other step.
**The step runs once for each different word,** so a route's word adds to its group's, and never
replaces it:

    GET   /billing         sign_in -> require_scope(billing:read) -> invoices
    POST  /billing/refund  sign_in -> require_scope(billing:read) -> require_scope(billing:write) -> refund

The printed code calls `require_scope(request, "billing:read", user)`. The word is always text, even
`100`, and is never looked up as a parameter or a provided value.

### A static folder and a fallback page

    GET /static/{file:path} -> asset      needs file
    GET /{page:path}        -> front_end
    GET /                   -> front_end

    group /api {
      GET /projects/{id:int} -> show_project  needs id
    }

A `path` parameter takes one segment or more, to the end of the request's path. Each has to be
non-empty, and hold no slash once it's decoded. The value is those segments, joined by `/`, so
`/static/js/vendor/app.js` gives `asset` the text `js/vendor/app.js`. That route doesn't match
`/static`, `/static/js/` or `/static/js%2Fapp.js`. Nothing may follow a path parameter. A group's
path may end in one, and its routes are then written `/`.

- **Who wins.** Literals decide first. Between routes with their literals in the same places, one
  without a path parameter wins, or else the one whose path parameter starts later. Any others that
  share a request tie, such as `/static/{file:path}` and `/{lang:text}/about`, until a single third
  route covers all that they share and beats both. Several that only cover it between them won't do,
  so a file can be rejected though each request would have one winner.
- **A group keeps its paths.** If a request is at or under a group's whole path, and the winner's
  path parameter would take one of that path's literals, it gets 404 whatever its method. Nothing
  runs, and no other route is tried. Any group counts, even an empty one. To serve such paths, write
  a route with a path parameter inside the group.

So the fallback page doesn't answer a mistyped call:

    GET /api/projects/seven -> 404 unknown path
      stops    /{page:path}            line 2: the group on line 5 keeps this path
      misses   /api/projects/{id:int}  line 6: "seven" isn't an int

## The printed code

The printed code needs only Python 3.8 or later. Call `dispatch(app, method, target, request)`,
where `target` is the path as it was sent, still percent-encoded, and `request` is whatever you want
your functions to get. It returns what the handler does, or raises `MalformedPath`, `UnknownPath` or
`UnsupportedMethod`, each with a `status`. The last has `allowed`.

`app` is your module, with a plain function for each step and handler, such as
`load_project(request, id)`. A step returns what it provides, as a tuple if there are several
values. **To refuse a request, it raises an exception.** A name that's a Python keyword gets a
trailing underscore, and so does one like `class_`, which would then clash.

What a step returns is checked on every call. It has to be None if the step provides nothing, a
tuple if it provides several values, and never an awaitable or a generator. Otherwise TypeError is
raised, and the handler doesn't run.

If a check on the route, its own or a group's, names a step, and **any value that the step provides
is None or False,** TypeError is raised and nothing more runs. That holds even if it runs early, for
another step's need. So `("ann", None)` is refused from a step that provides two values.

None and False pass on a route that only needs the step's values. So to keep a value optional beside
a check, have a step that isn't checked provide it. Here `team` may be None, and `user` may not:

    step read_session  provides account, team
    step sign_in       needs account  provides user

    GET / -> page  needs user, team  check sign_in

## Large files

A file of 100,000 routes takes about a second, but three shapes of file take longer:
- If thousands of literals stand where thousands of other routes have a parameter, the search for
  ties is quadratic. 5,000 pages at both `/page` and `/{lang:text}/page` take 0.3 s, and 50,000 take
  30 s or more.
- It's quadratic too if nearly all routes cross. Every combination of 11 filters, each a parameter
  or `all`, makes 2,048 routes and takes 2 s, and 12 filters take 8 s.
- A path parameter at each of 1,000 depths of one path takes 5 s, and that grows as the cube.

## What can get past a check

routec accepts all of these, and the proofs don't rule them out.

**A request can reach a route that has no check.**
- **A check covers the routes that are written inside its group,** and not others with the same
  prefix. `GET /admin/x`, just below the closing brace of a checked `group /admin`, runs no check,
  and takes that path from the group's `GET /{page:text}`. `list` shows each route's steps.
- **A group doesn't keep its path in other capitals.** `/files/PRIVATE/tax.pdf` isn't under a
  checked `group /files/private`, so an open `/files/{name:path}` gets `PRIVATE/tax.pdf`. On a disk
  that ignores case, that names the guarded file.
- **A group doesn't keep a path that misses its types.** `group /files/by_id/{id:int}` keeps
  `/files/by_id/7/a` from `/files/{name:path}`, but not `/files/by_id/seven/a` or
  `/files/by_id/07/a`. To keep those too, put it inside a `group /files/by_id`. In the same way, a
  segment with `%2F` misses a text parameter in a group's path.

**The URL can supply a value that you trust.**
- **A step may take a parameter that no step provides.** Delete `sign_in`, or misspell what it
  provides, and a check on `/profiles/{user:text}` gets `user` from the URL.
- **A handler may take a parameter that a step in another group provides.** Outside `sign_in`'s
  group, `GET /edit/{user:text} -> edit needs user` gives `edit` whatever user the URL names.
- **A text or path value isn't a safe file name.** It never starts with a slash, and has no empty,
  `.` or `..` piece. But it can hold backslashes, colons and control characters, even NUL. So
  `..%5Csecret` arrives as `..\secret`, and a path value can be `C:/x`. On Windows, either can leave
  its folder.

**A step can mean to refuse, and still let the handler run.**
- **Only None and False count as a no from a check that provides values.** `0`, `""`, `[]` and a
  single value that's itself `(None,)` all pass, and so does an exception that's returned and not
  raised. Even None and False pass if the route only needs the step's values, and doesn't check it.
- **A step under `@contextmanager` that provides one value counts as having run,** although its body
  hasn't. An awaitable or a generator inside a tuple isn't noticed either.

## What's proved, and what isn't

The proofs start once each line of the file has been read, and a request's path has been split and
decoded. They end at the choice of a route and its sequence of steps, which all three commands print
from. **Nothing is proved of the printed Python,** which is only tested.

These are proved for any file that's accepted:
- **Nesting.** No route or step is lost or made up. A route's path is that of each group around it,
  and then its own. It gets the checks, and can use the steps, of just those groups.
- **Matching.** A request only reaches a route that has its method and matches its whole path.
  None of that route's parameters, of any type, takes a segment that holds a slash.
- **Ranking.** Of the routes' paths that match a request, one always wins, so no tie is accepted.
  It has a literal wherever the others do. Against each, it also has an extra literal, or else
  leaves less to a path parameter. The route with that path and the request's method gets the
  request, unless a group keeps the path. No two routes have both the same path and the same method.
- **Path parameters.** Nothing follows one in a route. No segment that one takes is empty or has a
  slash, and the value in a trace is exactly those segments, joined by `/`.
- **Kept paths.** If a request is at or under a group's whole path, and fits its types, no path
  parameter takes one of that path's literals. A group stops a request only if the winning route
  would take one.
- **404 and 405.** A path is unknown exactly when no route matches it, or a group keeps it. A 405
  means that the winning path has no route for the method. The methods that it allows are exactly
  that path's.
- **Steps.** No step runs twice, except with different words. A step only runs inside its group, and
  only if a check names it, or a check or the handler depends on it. Each need is met by the path or
  by one earlier step, and never by both. No step is given a parameter under a name that any step in
  the file provides.
- **Checks.** A route's sequence has its own checks, and each one that's written in a group around
  it, above or below. They take turns from the outermost group inward, with the route's own last.
  Until a check has run, nothing runs but the checks ahead of it, and the steps that it or they
  depend on. Every `check` line has a route inside its group.
- **Words.** A check's step is in the sequence with that check's word. A step that takes a word
  always gets one, from a check on the route, and provides nothing. No other step gets a word.

These are only tested:
- How the lines are read, including a check's word, how a path is split and decoded, that its `.`
  and `..` pieces are refused, and what counts as an int or a uuid.
- That a line which can't be read, such as a mistyped `check`, rejects the file and isn't skipped.
  The same goes for an unseen character, a group that's never closed, two parameters with one name
  in a route's path, and a segment after a path parameter in a group with no routes.
- What it means for a path to match, or to beat another. The claims share those short definitions
  with the code: `matches`, `beats`, their helpers and `has_parameter`. Other claims about matching
  and ranking don't rely on them, but say less, and nothing about which of two routes with the same
  literals wins.
- That a file is only rejected for good reason, against simple models. A compiler that rejected
  every file would satisfy the proofs.
- That one group's checks take turns in the order that they're written, and that needs are met in
  the order that they're listed.
- All that's printed. On 1,200 random apps, the Python's calls and their arguments are compared with
  a model, and its answers and steps with the trace. 350 of the apps draw path parameters, and their
  traces' rows about routes are compared with a model too. Another 250 have steps that take a word.
  Cases by hand cover odd methods and targets, Python's own names, and a path of 50,000 segments.
  The code is run on the Python at hand, and only its syntax is checked against 3.8's.
- That the commands finish without a panic, even on large files.

That no handler runs after a check has provided None or False isn't proved. The printed code checks
it on every call, with the rest of what a step returns.

`stet prove` runs the proofs, and `stet test --scripts` runs the tests.
