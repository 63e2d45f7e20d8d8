#!/usr/bin/env python3
"""Runs the code that $PROGRAM prints, on cases that are written by hand."""
import os
import subprocess
import warnings
from types import SimpleNamespace
from uuid import UUID


def compiled(routes):
    with open("app.routes", "w", encoding="utf-8") as file:
        file.write(routes)
    module = {}
    exec(subprocess.check_output([os.environ["PROGRAM"], "code", "app.routes"]), module)
    return module["dispatch"]


def failure_of(dispatch, app, method, target):
    try:
        dispatch(app, method, target)
    except Exception as error:
        return error
    raise AssertionError(f"{method} {target} got through")


# Values reach the handler with their types, even under names that Python or the module uses.
dispatch = compiled('''
step import needs int, from provides app, request
GET /"\\/café/%0A/{int:int}/{from:uuid}/{segments:text} -> class needs app, request, segments
''')
key = "123e4567-e89b-12d3-a456-426614174000"
app = SimpleNamespace(import_=lambda _, *values: values, class_=lambda *values: values)
answer = dispatch(app, "GET", f'/"\\/caf%C3%A9/%0a/-7/{key}/a%2Fb?c', "the request")
assert answer == ("the request", -7, UUID(key), "a/b"), answer

# A check that refuses, or that's written so that it couldn't, never lets the handler run.
dispatch = compiled("step plain\nstep giving provides role\nGET / -> home check plain, giving")


def refuse(_):
    raise PermissionError


async def refuse_later(_):
    raise PermissionError


def refuse_lazily(_):
    raise PermissionError
    yield


warnings.simplefilter("ignore", RuntimeWarning)  # The coroutines are never awaited.
for name, step, expected in [
    ("plain", refuse, PermissionError),
    ("plain", lambda _: False, TypeError),
    ("plain", refuse_later, TypeError),
    ("giving", refuse, PermissionError),
    ("giving", refuse_later, TypeError),
    ("giving", refuse_lazily, TypeError),
]:
    app = SimpleNamespace(plain=lambda _: None, giving=lambda _: "role", home=lambda _: "home")
    assert dispatch(app, "GET", "/") == "home"
    setattr(app, name, step)
    assert type(failure_of(dispatch, app, "GET", "/")) is expected, (name, step)

# No step runs for a request that isn't routed, so `app` isn't needed.
assert failure_of(dispatch, None, "GET", "/%").status == 400
assert failure_of(dispatch, None, "GET", "/a").status == 404
assert failure_of(dispatch, None, "PUT", "/").allowed == ["GET"]
assert failure_of(compiled(""), None, "GET", "/").status == 404

# A tree that's deeper than Python can indent still falls back from a literal to a parameter.
deep = "/a" * 300
dispatch = compiled(f"GET /x{deep}/end -> literal\nGET /{{p:text}}{deep}/other -> parameter")
app = SimpleNamespace(literal=lambda _: "literal", parameter=lambda _: "parameter")
assert dispatch(app, "GET", f"/x{deep}/end") == "literal"
assert dispatch(app, "GET", f"/x{deep}/other") == "parameter"
assert failure_of(dispatch, app, "GET", f"/x{deep}").status == 404
