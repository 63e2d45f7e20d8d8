#!/usr/bin/env python3
"""Runs the code that $PROGRAM prints, on cases that are written by hand."""
import builtins
import collections
import keyword
import warnings
from types import SimpleNamespace
from uuid import UUID

from harness import printed_module


def compiled(routes):
    return printed_module(routes).dispatch


def failure_of(dispatch, app, method, target):
    try:
        dispatch(app, method, target)
    except Exception as error:
        return error
    raise AssertionError(f"{method} {target} got through")


# Values reach the handler with their types, even under names that Python or the module uses.
dispatch = compiled('''
step import needs int, from provides app, request
GET /"\\/café/%0A/{int:int}/{from:uuid}/{segments:text} -> class needs app, request, segments
''')
key = "123e4567-e89b-12d3-a456-426614174000"
app = SimpleNamespace(import_=lambda _, *values: values, class_=lambda *values: values)
answer = dispatch(app, "GET", f'/"\\/caf%C3%A9/%0a/-7/{key}/a%252Fb?c', "the request")
assert answer == ("the request", -7, UUID(key), "a%2Fb"), answer

# Any name will do for a parameter, a value, a step or a handler. These come from Python itself and
# from the printed module, so that the list can't share a gap with the compiler's.
names = {*keyword.kwlist, *keyword.softkwlist, *dir(builtins), *dispatch.__globals__}
names |= {"app", "request", "segments", "count", "methods"}
names = {name.strip("_") for name in names} - {""}
names = sorted(names | {f"{name}_" for name in names})


def in_python(name):
    return f"{name}_" if keyword.iskeyword(name.rstrip("_")) else name


listed = ", ".join(names)
path = "".join(f"/{{{name}:int}}" for name in names)
dispatch = compiled(f"GET {path} -> home needs {listed}")
app = SimpleNamespace(home=lambda *values: values)
numbers = range(len(names))
assert dispatch(app, "GET", "".join(f"/{n}" for n in numbers), "r") == ("r", *numbers)

steps = "".join(f"step {name} provides {name}\n" for name in names)
dispatch = compiled(f"{steps}GET / -> home needs {listed}")
app = SimpleNamespace(**{in_python(name): lambda _, name=name: name for name in names})
app.home = lambda *values: values
assert dispatch(app, "GET", "/", "r") == ("r", *names)

dispatch = compiled("".join(f"GET /{name} -> {name}\n" for name in names))
assert [dispatch(app, "GET", f"/{name}") for name in names] == names

# A check that refuses, or that's written so that it couldn't, never lets the handler run.
dispatch = compiled("step plain\nstep giving provides role\nGET / -> home check plain, giving")


def refuse(_):
    raise PermissionError


async def refuse_later(_):
    raise PermissionError


def refuse_lazily(_):
    raise PermissionError
    yield


async def refuse_later_and_lazily(_):
    raise PermissionError
    yield


class Awaitable:
    def __await__(self):
        raise PermissionError


warnings.simplefilter("ignore", RuntimeWarning)  # The coroutines are never awaited.
not_plain = [refuse_later, refuse_lazily, refuse_later_and_lazily, lambda _: Awaitable()]
for name, step, expected in [
    *[(name, refuse, PermissionError) for name in ("plain", "giving")],
    *[(name, step, TypeError) for name in ("plain", "giving") for step in not_plain],
    *[("plain", lambda _, result=result: result, TypeError) for result in (False, True, 0, "", ())],
]:
    handled = []
    app = SimpleNamespace(plain=lambda _: None, giving=lambda _: "role", home=handled.append)
    dispatch(app, "GET", "/", "allowed")
    setattr(app, name, step)
    assert type(failure_of(dispatch, app, "GET", "/")) is expected, (name, step)
    assert handled == ["allowed"], (name, step)

# A dict's keys aren't taken for a step's values, where "is_admin" would count as true.
dispatch = compiled("""
    step sign_in provides user, is_admin
    step require_admin needs is_admin
    GET / -> panel check require_admin
""")
app = SimpleNamespace(
    sign_in=lambda _: {"user": "guest", "is_admin": False},
    require_admin=lambda request, is_admin: None if is_admin else refuse(request),
    panel=lambda _: "secret",
)
assert type(failure_of(dispatch, app, "GET", "/")) is TypeError

# A guest doesn't get the page when the check returns None for them.
dispatch = compiled("step sign_in provides user\ncheck sign_in\nGET / -> page")
app = SimpleNamespace(sign_in=lambda _: None, page=lambda _: "secret")
assert type(failure_of(dispatch, app, "GET", "/")) is TypeError

# Nor when that check provides a session too.
dispatch = compiled("step sign_in provides user, session\nGET / -> page check sign_in")
for answer in [(None, None), ("ann", None), (False, "s")]:
    app = SimpleNamespace(sign_in=lambda _: answer, page=lambda _: "secret")
    assert type(failure_of(dispatch, app, "GET", "/")) is TypeError, answer
for answer in [(0, ""), ((None,), [False]), ("ann", refuse_lazily(None))]:
    assert dispatch(app, "GET", "/") == "secret", answer

# A user is optional on a route that only needs one, but the step still has to be a plain function.
dispatch = compiled("""
    step sign_in provides user
    GET / -> page needs user
    GET /mine -> page needs user check sign_in
""")
for guest in (None, False):
    app = SimpleNamespace(sign_in=lambda _: guest, page=lambda _, user: user)
    assert dispatch(app, "GET", "/") is guest
    assert type(failure_of(dispatch, app, "GET", "/mine")) is TypeError
for step in not_plain:
    app.sign_in = step
    assert type(failure_of(dispatch, app, "GET", "/")) is TypeError, step

# README.md's way to keep a value optional beside a check.
dispatch = compiled("""
    step read_session provides account, team
    step sign_in      needs account  provides user
    GET / -> page     needs user, team  check sign_in
""")
app = SimpleNamespace(sign_in=lambda _, account: account, page=lambda _, *values: values)
app.read_session = lambda _: ("ann", None)
assert dispatch(app, "GET", "/") == ("ann", None)
app.read_session = lambda _: (None, None)
assert type(failure_of(dispatch, app, "GET", "/")) is TypeError

# Whatever a step returns, the handler gets just the values that README.md says it stands for, or
# doesn't run: nothing for None, one value but None as it is, and several from a tuple of that many.
containers = [
    tuple, dict.fromkeys, set, frozenset, "".join, list, iter, reversed, collections.deque,
    collections.Counter, lambda items: dict.fromkeys(items).keys(), lambda _: None,
    lambda items: "".join(items).encode(), lambda items: range(len(items)),
    lambda items: collections.namedtuple("Row", list(items))(*items),
]
for count in range(5):
    listed = ", ".join(f"v{n}" for n in range(count))
    provides, needs = (f"provides {listed}", f"needs {listed}") if count else ("", "")
    dispatch = compiled(f"step load {provides}\nGET / -> home {needs} check load")
    sizes = (count, count + 1, max(count - 1, 0))
    for result in [make("abcde"[:size]) for make in containers for size in sizes]:
        app = SimpleNamespace(load=lambda _: result, home=lambda _, *values: values)
        if count == 0 and result is None:
            assert dispatch(app, "GET", "/") == ()
        elif count == 1 and result is not None:
            assert dispatch(app, "GET", "/") == (result,), result
        elif count > 1 and isinstance(result, tuple) and len(result) == count:
            assert dispatch(app, "GET", "/") == result, result
        else:
            expected = ValueError if count > 1 and isinstance(result, tuple) else TypeError
            assert type(failure_of(dispatch, app, "GET", "/")) is expected, (count, result)

# No step runs for a request that isn't routed, so `app` isn't needed.
assert failure_of(dispatch, None, "GET", "/%").status == 400
assert failure_of(dispatch, None, "GET", "/a").status == 404
assert failure_of(dispatch, None, "PUT", "/").allowed == ["GET"]
assert failure_of(compiled(""), None, "GET", "/").status == 404

# A method is taken exactly as it's sent, and none is implied.
dispatch = compiled("PUT /a -> save\nGET /a -> show\nHEAD /b -> peek")
for method in ["get", "Get", "HEAD", "OPTIONS", "POST", "GET ", " GET", "GE", "GETS", "*", ""]:
    error = failure_of(dispatch, None, method, "/a")
    assert (error.status, error.allowed) == (405, ["GET", "PUT"]), method
assert failure_of(dispatch, None, "GET", "/b").allowed == ["HEAD"]

# Nor is a target tidied up until it matches.
for target in ["", "a", "xa", "*", "?/a", "#/a", " /a", "%2Fa", "\\a", "http://host/a", "/b/../a"]:
    assert failure_of(dispatch, None, "GET", target).status == 400, target
for target in ["/A", "/a/", "//a", "//host/a", "/a ", "/a\n", "/a;x", "/a%3F", "/%2561", "/a%00"]:
    assert failure_of(dispatch, None, "GET", target).status == 404, target

# A path value is the rest of the segments, decoded once. If one is refused, other routes may match.
dispatch = compiled("""
    GET /{all:path} -> page needs all
    GET /static/{map:path} -> asset needs map
    PUT /{a:text}/{b:text} -> pair needs b
    PUT /{a:text}/js%2Fapp.js -> pair needs a
""")
app = SimpleNamespace(**{n: lambda _, value, n=n: (n, value) for n in ("page", "asset", "pair")})
assert dispatch(app, "GET", "/static/js/vendor/app.js?v=3/4") == ("asset", "js/vendor/app.js")
assert dispatch(app, "GET", "/static/caf%C3%A9/a%252F%5C%0A") == ("asset", "café/a%2F\\\n")
assert dispatch(app, "GET", "/static/7") == ("asset", "7")
assert dispatch(app, "GET", "/static") == ("page", "static")
assert dispatch(app, "PUT", "/static/js%2Fapp.js") == ("pair", "static")
assert failure_of(dispatch, None, "PUT", "/static/js%2Fother.js").status == 404
assert failure_of(dispatch, None, "GET", "/a/b").allowed == ["PUT"]
for target in ["/", "/static/", "/static/js/", "/static//etc/passwd", "/static/js/%2Fetc"]:
    assert failure_of(dispatch, None, "GET", target).status == 404, target
for target in ["/static/a/../b", "/static/a/%2e", "/static/a/..%2Fb"]:
    assert failure_of(dispatch, None, "GET", target).status == 400, target

# An escaped slash misses a text parameter in a group's path too, so that group doesn't keep it.
dispatch = compiled("""
    GET /a%2Fb/{rest:path} -> page needs rest
    GET /a/{rest:path} -> page needs rest
    group /{name:text}/private {
    }
""")
assert dispatch(app, "GET", "/a%2Fb/private") == ("page", "private")
assert failure_of(dispatch, None, "GET", "/a/private").status == 404

# A tree that's deeper than Python can indent, or recurse, still falls back from a literal to a
# parameter. Its functions hold 40 levels each, so the fork is tried on both sides of their edges.
app = SimpleNamespace(literal=lambda _: "literal", parameter=lambda _: "parameter")
sizes = [(before, after) for before in (0, 38, 39, 40, 41, 79, 80) for after in (0, 39, 300)]
for before, after in sizes + [(0, 50_000)]:
    start, deep = "/a" * before, "/a" * after
    dispatch = compiled(f"""
        GET {start}/{{p:text}}{deep}/{{q:text}} -> parameter
        GET {start}/x{deep}/end -> literal
    """)
    assert dispatch(app, "GET", f"{start}/x{deep}/end") == "literal"
    assert dispatch(app, "GET", f"{start}/x{deep}/other") == "parameter"
    assert dispatch(app, "GET", f"{start}/y{deep}/end") == "parameter"
    assert failure_of(dispatch, app, "PUT", f"{start}/x{deep}/end").status == 405
    assert failure_of(dispatch, app, "GET", f"{start}/x{deep}").status == 404

# A group keeps its path at any depth, and then no route that the winner beat is tried.
app = SimpleNamespace(rest=lambda _, rest: rest, other=lambda _: "other")
for depth in (1, 37, 38, 39, 40, 41, 78, 79, 80, 81, 50_000):
    start = "/a" * depth
    dispatch = compiled(f"""
        GET {start}/{{rest:path}} -> rest needs rest
        GET /{{first:text}}{start[2:]}/{{last:text}} -> other
        GET /{{first:text}}{start[2:]}/private%2Fx -> other
        group {start}/private {{
        }}
    """)
    assert dispatch(app, "GET", f"{start}/public/private") == "public/private"
    assert dispatch(app, "GET", f"{start}/private%2Fx") == "other"
    assert failure_of(dispatch, None, "PUT", f"{start}/public").status == 405
    ends = [("GET", "private"), ("PUT", "private"), ("GET", "%70rivate/x"), ("GET", "private%2Fy")]
    for method, end in ends:
        error = failure_of(dispatch, None, method, f"{start}/{end}")
        assert (error.status, error.args) == (404, (f"{start}/{end}",)), (depth, method, end)
