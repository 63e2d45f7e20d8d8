#!/usr/bin/env python3
"""Runs the code that $PROGRAM prints, on cases that are written by hand."""
import builtins
import collections
import keyword
import warnings
from types import SimpleNamespace
from uuid import UUID

from harness import printed_module, run_tests


def compiled(routes):
    return printed_module(routes).dispatch


def failure_of(dispatch, app, method, target):
    try:
        dispatch(app, method, target)
    except Exception as error:
        return error
    raise AssertionError(f"{method} {target} got through")


def in_python(name):
    return f"{name}_" if keyword.iskeyword(name.rstrip("_")) else name


def awkward_names():
    """These come from Python and from the printed module, so they can't share a gap with routec."""
    printed = vars(printed_module("GET /{rest:path} -> class"))
    names = {*keyword.kwlist, *keyword.softkwlist, *dir(builtins), *printed}
    names |= {"app", "request", "segments", "count", "methods"}
    names = {name.strip("_") for name in names} - {""}
    return sorted(names | {f"{name}_" for name in names})


def refuse(_):
    raise PermissionError


async def refuse_later(_):
    raise PermissionError


def refuse_lazily(_):
    raise PermissionError
    yield


async def refuse_later_and_lazily(_):
    raise PermissionError
    yield


class Awaitable:
    def __await__(self):
        raise PermissionError


NOT_PLAIN = [refuse_later, refuse_lazily, refuse_later_and_lazily, lambda _: Awaitable()]


# Names and values


def test_values_keep_their_types_under_names_that_python_or_the_module_uses():
    path = '/"\\/café/%0A/{int:int}/{from:uuid}/{segments:text}'
    dispatch = compiled(f"""
        step import needs int, from provides app, request
        GET {path} -> class needs app, request, segments
    """)
    key = "123e4567-e89b-12d3-a456-426614174000"
    app = SimpleNamespace(import_=lambda _, *values: values, class_=lambda *values: values)
    answer = dispatch(app, "GET", f'/"\\/caf%C3%A9/%0a/-7/{key}/a%252Fb?c', "the request")
    assert answer == ("the request", -7, UUID(key), "a%2Fb"), answer


def test_any_name_will_do_for_a_parameter():
    names = awkward_names()
    listed = ", ".join(names)
    path = "".join(f"/{{{name}:int}}" for name in names)
    dispatch = compiled(f"GET {path} -> home needs {listed}")
    app = SimpleNamespace(home=lambda *values: values)
    numbers = range(len(names))
    assert dispatch(app, "GET", "".join(f"/{n}" for n in numbers), "r") == ("r", *numbers)


def test_any_name_will_do_for_a_step_or_its_value():
    names = awkward_names()
    listed = ", ".join(names)
    steps = "".join(f"step {name} provides {name}\n" for name in names)
    dispatch = compiled(f"{steps}GET / -> home needs {listed}")
    app = SimpleNamespace(**{in_python(name): lambda _, name=name: name for name in names})
    app.home = lambda *values: values
    assert dispatch(app, "GET", "/", "r") == ("r", *names)


def test_any_name_will_do_for_a_handler():
    names = awkward_names()
    dispatch = compiled("".join(f"GET /{name} -> {name}\n" for name in names))
    app = SimpleNamespace(**{in_python(name): lambda _, name=name: name for name in names})
    assert [dispatch(app, "GET", f"/{name}") for name in names] == names


# What steps return


def test_no_handler_runs_after_a_check_that_refuses_or_is_written_so_that_it_cannot():
    dispatch = compiled("step plain\nstep giving provides role\nGET / -> home check plain, giving")
    not_none = (False, True, 0, "", ())
    for name, step, expected in [
        *[(name, refuse, PermissionError) for name in ("plain", "giving")],
        *[(name, step, TypeError) for name in ("plain", "giving") for step in NOT_PLAIN],
        *[("plain", lambda _, result=result: result, TypeError) for result in not_none],
    ]:
        handled = []
        app = SimpleNamespace(plain=lambda _: None, giving=lambda _: "role", home=handled.append)
        dispatch(app, "GET", "/", "allowed")
        setattr(app, name, step)
        assert type(failure_of(dispatch, app, "GET", "/")) is expected, (name, step)
        assert handled == ["allowed"], (name, step)


def test_the_keys_of_a_dict_are_not_taken_for_values():
    """Otherwise the key "is_admin" would count as true."""
    dispatch = compiled("""
        step sign_in provides user, is_admin
        step require_admin needs is_admin
        GET / -> panel check require_admin
    """)
    app = SimpleNamespace(
        sign_in=lambda _: {"user": "guest", "is_admin": False},
        require_admin=lambda request, is_admin: None if is_admin else refuse(request),
        panel=lambda _: "secret",
    )
    assert type(failure_of(dispatch, app, "GET", "/")) is TypeError


def test_a_check_that_returns_none_for_a_guest_stops_the_request():
    dispatch = compiled("step sign_in provides user\ncheck sign_in\nGET / -> page")
    app = SimpleNamespace(sign_in=lambda _: None, page=lambda _: "secret")
    assert type(failure_of(dispatch, app, "GET", "/")) is TypeError


def test_a_check_stops_the_request_if_any_of_its_values_is_none_or_false():
    dispatch = compiled("step sign_in provides user, session\nGET / -> page check sign_in")
    for answer in [(None, None), ("ann", None), (False, "s")]:
        app = SimpleNamespace(sign_in=lambda _: answer, page=lambda _: "secret")
        assert type(failure_of(dispatch, app, "GET", "/")) is TypeError, answer
    for answer in [(0, ""), ((None,), [False]), ("ann", refuse_lazily(None))]:
        assert dispatch(app, "GET", "/") == "secret", answer


def test_a_value_that_is_only_needed_is_optional_but_its_step_has_to_be_plain():
    dispatch = compiled("""
        step sign_in provides user
        GET / -> page needs user
        GET /mine -> page needs user check sign_in
    """)
    for guest in (None, False):
        app = SimpleNamespace(sign_in=lambda _: guest, page=lambda _, user: user)
        assert dispatch(app, "GET", "/") is guest
        assert type(failure_of(dispatch, app, "GET", "/mine")) is TypeError
    for step in NOT_PLAIN:
        app = SimpleNamespace(sign_in=step, page=lambda _, user: user)
        assert type(failure_of(dispatch, app, "GET", "/")) is TypeError, step


def test_a_value_can_stay_optional_beside_a_check_as_the_readme_shows():
    dispatch = compiled("""
        step read_session provides account, team
        step sign_in      needs account  provides user
        GET / -> page     needs user, team  check sign_in
    """)
    app = SimpleNamespace(sign_in=lambda _, account: account, page=lambda _, *values: values)
    app.read_session = lambda _: ("ann", None)
    assert dispatch(app, "GET", "/") == ("ann", None)
    app.read_session = lambda _: (None, None)
    assert type(failure_of(dispatch, app, "GET", "/")) is TypeError


def test_the_handler_gets_just_the_values_that_a_result_stands_for_or_does_not_run():
    """That's none for None, one value but None as it is, and several from a tuple of that many."""
    containers = [
        tuple, dict.fromkeys, set, frozenset, "".join, list, iter, reversed, collections.deque,
        collections.Counter, lambda items: dict.fromkeys(items).keys(), lambda _: None,
        lambda items: "".join(items).encode(), lambda items: range(len(items)),
        lambda items: collections.namedtuple("Row", list(items))(*items),
    ]
    for count in range(5):
        listed = ", ".join(f"v{n}" for n in range(count))
        provides, needs = (f"provides {listed}", f"needs {listed}") if count else ("", "")
        dispatch = compiled(f"step load {provides}\nGET / -> home {needs} check load")
        sizes = (count, count + 1, max(count - 1, 0))
        for result in [make("abcde"[:size]) for make in containers for size in sizes]:
            app = SimpleNamespace(load=lambda _: result, home=lambda _, *values: values)
            if count == 0 and result is None:
                assert dispatch(app, "GET", "/") == ()
            elif count == 1 and result is not None:
                assert dispatch(app, "GET", "/") == (result,), result
            elif count > 1 and isinstance(result, tuple) and len(result) == count:
                assert dispatch(app, "GET", "/") == result, result
            else:
                expected = ValueError if count > 1 and isinstance(result, tuple) else TypeError
                assert type(failure_of(dispatch, app, "GET", "/")) is expected, (count, result)


# Matching


def test_no_step_runs_for_a_request_that_is_not_routed():
    """There's no `app` here, so a step that ran would raise AttributeError."""
    dispatch = compiled("step load provides a, b, c, d\nGET / -> home needs a, b, c, d check load")
    assert failure_of(dispatch, None, "GET", "/%").status == 400
    assert failure_of(dispatch, None, "GET", "/a").status == 404
    assert failure_of(dispatch, None, "PUT", "/").allowed == ["GET"]
    assert failure_of(compiled(""), None, "GET", "/").status == 404


def test_a_method_is_taken_exactly_as_it_is_sent_and_none_is_implied():
    dispatch = compiled("PUT /a -> save\nGET /a -> show\nHEAD /b -> peek")
    for method in ["get", "Get", "HEAD", "OPTIONS", "POST", "GET ", " GET", "GE", "GETS", "*", ""]:
        error = failure_of(dispatch, None, method, "/a")
        assert (error.status, error.allowed) == (405, ["GET", "PUT"]), method
    assert failure_of(dispatch, None, "GET", "/b").allowed == ["HEAD"]


def test_a_target_is_not_tidied_up_until_it_matches():
    dispatch = compiled("PUT /a -> save\nGET /a -> show\nHEAD /b -> peek")
    for status, targets in [
        (400, ["", "a", "xa", "*", "?/a", "#/a", " /a", "%2Fa", "\\a", "http://host/a", "/b/../a"]),
        (404, ["/A", "/a/", "//a", "//host/a", "/a ", "/a\n", "/a;x", "/a%3F", "/%2561", "/a%00"]),
    ]:
        for target in targets:
            assert failure_of(dispatch, None, "GET", target).status == status, target


def test_a_path_value_is_the_rest_of_the_segments_decoded_once():
    """If one of them is refused, another route may match."""
    dispatch = compiled("""
        GET /{all:path} -> page needs all
        GET /static/{map:path} -> asset needs map
        PUT /{a:text}/{b:text} -> pair needs b
        PUT /{a:text}/js%2Fapp.js -> pair needs a
    """)
    handlers = ("page", "asset", "pair")
    app = SimpleNamespace(**{name: lambda _, value, name=name: (name, value) for name in handlers})
    assert dispatch(app, "GET", "/static/js/vendor/app.js?v=3/4") == ("asset", "js/vendor/app.js")
    assert dispatch(app, "GET", "/static/caf%C3%A9/a%252F%5C%0A") == ("asset", "café/a%2F\\\n")
    assert dispatch(app, "GET", "/static/7") == ("asset", "7")
    assert dispatch(app, "GET", "/static") == ("page", "static")
    assert dispatch(app, "PUT", "/static/js%2Fapp.js") == ("pair", "static")
    assert failure_of(dispatch, None, "PUT", "/static/js%2Fother.js").status == 404
    assert failure_of(dispatch, None, "GET", "/a/b").allowed == ["PUT"]
    for target in ["/", "/static/", "/static/js/", "/static//etc/passwd", "/static/js/%2Fetc"]:
        assert failure_of(dispatch, None, "GET", target).status == 404, target
    for target in ["/static/a/../b", "/static/a/%2e", "/static/a/..%2Fb"]:
        assert failure_of(dispatch, None, "GET", target).status == 400, target


def test_a_group_does_not_keep_a_path_whose_escaped_slash_misses_its_text_parameter():
    dispatch = compiled("""
        GET /a%2Fb/{rest:path} -> page needs rest
        GET /a/{rest:path} -> page needs rest
        group /{name:text}/private {
        }
    """)
    app = SimpleNamespace(page=lambda _, rest: ("page", rest))
    assert dispatch(app, "GET", "/a%2Fb/private") == ("page", "private")
    assert failure_of(dispatch, None, "GET", "/a/private").status == 404


def test_a_tree_deeper_than_python_can_indent_or_recurse_still_falls_back_to_a_parameter():
    """Its functions hold 40 levels each, so the fork is tried on both sides of their edges."""
    app = SimpleNamespace(literal=lambda _: "literal", parameter=lambda _: "parameter")
    sizes = [(before, after) for before in (0, 38, 39, 40, 41, 79, 80) for after in (0, 39, 300)]
    for before, after in sizes + [(0, 50_000)]:
        start, deep = "/a" * before, "/a" * after
        dispatch = compiled(f"""
            GET {start}/{{p:text}}{deep}/{{q:text}} -> parameter
            GET {start}/x{deep}/end -> literal
        """)
        assert dispatch(app, "GET", f"{start}/x{deep}/end") == "literal"
        assert dispatch(app, "GET", f"{start}/x{deep}/other") == "parameter"
        assert dispatch(app, "GET", f"{start}/y{deep}/end") == "parameter"
        assert failure_of(dispatch, app, "PUT", f"{start}/x{deep}/end").status == 405
        assert failure_of(dispatch, app, "GET", f"{start}/x{deep}").status == 404


def test_a_group_keeps_its_path_at_any_depth_and_no_beaten_route_is_tried():
    ends = [("GET", "private"), ("PUT", "private"), ("GET", "%70rivate/x"), ("GET", "private%2Fy")]
    app = SimpleNamespace(rest=lambda _, rest: rest, other=lambda _: "other")
    for depth in (1, 37, 38, 39, 40, 41, 78, 79, 80, 81, 50_000):
        start = "/a" * depth
        dispatch = compiled(f"""
            GET {start}/{{rest:path}} -> rest needs rest
            GET /{{first:text}}{start[2:]}/{{last:text}} -> other
            GET /{{first:text}}{start[2:]}/private%2Fx -> other
            group {start}/private {{
            }}
        """)
        assert dispatch(app, "GET", f"{start}/public/private") == "public/private"
        assert dispatch(app, "GET", f"{start}/private%2Fx") == "other"
        assert failure_of(dispatch, None, "PUT", f"{start}/public").status == 405
        for method, end in ends:
            error = failure_of(dispatch, None, method, f"{start}/{end}")
            assert (error.status, error.args) == (404, (f"{start}/{end}",)), (depth, method, end)


warnings.simplefilter("ignore", RuntimeWarning)  # The coroutines are never awaited.
run_tests(globals())
