"""Draws nested routes at random, and compares $PROGRAM's trace with what its printed code does.

Both are also held to README.md's rules, by the model in app_model.py. The random_*.py scripts each
call `try_apps`, and then look in `seen` to make sure that the draws reached what they're there for.
"""
import collections
import random
from ast import literal_eval

from app_model import METHODS, TYPES, App, Faulty, given, parameters, segments_of, verdict, winners
from harness import output_of, printed_module, routec, routing_errors

KEY = "123e4567-e89b-12d3-a456-426614174000"
VALUES = ["a", "b", "1", "2", KEY, "other"]
ODD_VALUES = [
    "", ".", "%2e.", "%", "%ff", "%61", "a%2Fb", "é", "01", "-0", "-1", "+1", "1%0A", "1_0", "٣",
    str(2**63 - 1), str(2**63), str(-(2**63)), str(-(2**63) - 1), "9" * 5000, KEY.upper(),
    KEY + "%0A", "a?x=/%", "a#b", "a#b?c", "A", "a;b", "a+b", "a%20", "%2561", "%31", "%00", "%+1",
    "%6", "..", "...", "%C3%A9", "%C0%AF", "%ED%A0%80", "%EF%BB%BFa", "1٣", KEY.replace("-", ""),
    KEY[:-1], KEY[:-1] + "g", KEY + "0", "..%2Fa", "a%2f.", "a..%2F.b",
]
ODD_METHODS = ["get", "Put", "OPTIONS", "POST", "GETS", "*"]
ODD_STARTS = ["x", "x/", "//", "?/", "#/", "%2F", "http://host/"]
FITTING = {"int": ["1", "2", "-1"], "uuid": [KEY], "text": VALUES}
FITTING["path"] = VALUES + [f"{a}/{b}{c}" for a in "ab1" for b in "ab1" for c in ("", "/a")]
REQUEST = object()
seen = collections.Counter()


class Refused(Exception):
    pass


class Recorder:
    """An app's functions, which record their calls. Each value says which step provided it."""

    def __init__(self, app, refuser=None, answers={}):
        self.provides = {step.name: step.provides for step in app.steps}
        self.refuser, self.answers, self.calls = refuser, answers, []

    def __getattr__(self, name):
        def function(request, *values):
            assert request is REQUEST, name
            self.calls.append((name, values))
            if (name, values) == self.refuser:
                raise Refused
            if name in self.answers:
                return self.answers[name]
            if name not in self.provides:
                return name
            results = tuple(f"{value} from {name}" for value in self.provides[name])
            return results[0] if len(results) == 1 else results or None

        return function


def errors_in(text):
    """The file's errors about paths, and the rest."""
    code = routec("code", text)
    errors = [line for line in code.stderr.splitlines() if ": error: " in line]
    assert (code.returncode, bool(code.stdout)) == ((1, False) if errors else (0, True)), code
    clashes = [e for e in errors if " ties with " in e or " matches the same requests " in e]
    return clashes, [error for error in errors if error not in clashes]


def lines_of(errors):
    return [int(error.split(":")[1]) for error in errors]


def accepted_routes(app):
    """Drops routes until the file is accepted, and checks that each faulty one is rejected."""
    routes = []
    for route in app.routes:
        try:
            app.plan(route)
            routes.append(route)
        except Faulty as fault:
            assert errors_in(app.text([route]))[1], (route.name, fault)
            seen[str(fault)] += 1

    # Only the paths can be at fault now. src/router.tests checks that such a rejection is deserved.
    while True:
        clashes, others = errors_in(app.text(routes))
        assert not others, others
        if not clashes:
            return routes
        routes = [route for route in routes if route.line not in lines_of(clashes)]


def compare_listing(app, routes):
    listing, plans = routec("list", app.text(routes)), [app.plan(route) for route in routes]
    for row, route, plan in zip(listing.stdout.splitlines(), routes, plans, strict=True):
        names = " -> ".join(call.title() for call in plan + [route])
        assert row.split(maxsplit=2) == [route.method, route.path(), names], row
    used = {step.name for plan in plans for step in plan}
    unused = [step.name for step in app.steps if step.name not in used]
    assert sorted(line.split()[2] for line in listing.stderr.splitlines()) == sorted(unused)


def compare_forged_values(app, routes):
    """An unused step, out of reach, rules out just the routes whose steps need what it provides."""
    for name in sorted({name for route in routes for name in parameters(route.parts)}):
        _, errors = errors_in(app.text(routes) + f"group {{\nstep stray provides {name}\n}}")
        takers = [(r, [step for step in app.plan(r) if name in step.needs]) for r in routes]
        forged = [(r, steps) for r, steps in takers if steps and name in parameters(r.parts)]
        assert lines_of(errors) == [route.line for route, _ in forged], (name, errors)
        for error, (_, steps) in zip(errors, forged):
            assert any(f" {step.name} needs {name}," in error for step in steps), error
            assert " stray " in error, error
            seen["a forged value"] += 1


def compare_idle_checks(app):
    """Each `check` line that guards nothing adds one error, in its place among any others."""
    routes = app.rng.sample(app.routes, app.rng.randrange(len(app.routes)))
    idle = app.idle_checks(routes)
    clashes, others = errors_in(app.text(routes))
    same_clashes, errors = errors_in(app.text(routes, keeps_idle_checks=True))
    assert (same_clashes, lines_of(errors)) == (clashes, sorted(lines_of(others) + idle)), errors
    if idle:
        seen["an idle check among errors" if clashes or others else "an idle check alone"] += 1


def draw_request(rng):
    pools = [ODD_VALUES if rng.random() < 0.15 else VALUES for _ in range(rng.randint(0, 4))]
    return rng.choice(METHODS), "/" + "/".join(rng.choice(pool) for pool in pools)


def draw_near_request(rng, route):
    """A request for the route, in which a part may be off."""
    values = list(route.parts)
    for at, kind in parameters(route.parts).values():
        values[at] = rng.choice(FITTING[kind])
    values = [rng.choice(ODD_VALUES) if rng.random() < 0.15 else value for value in values]
    method = rng.choice(METHODS + ODD_METHODS) if rng.random() < 0.3 else route.method
    return method, (rng.choice(ODD_STARTS) if rng.random() < 0.05 else "/") + "/".join(values)


def expected_calls(app, route, segments):
    def value_of(need):
        if step := app.provider(need, route):
            return f"{need} from {step.name}"
        _, kind = parameters(route.parts)[need]
        return TYPES[kind](given(route, segments)[need])

    def arguments(call):
        return (*([call.word] if call.word else []), *map(value_of, call.needs))

    return [(call.name, arguments(call)) for call in app.plan(route) + [route]]


def compare_empty_answers(app, route, module, target):
    """Any of a check's values stops the request if it's None or False. No other empty one does."""
    plan = app.plan(route)
    names = [call.name for call in plan + [route]]
    checks = [name for holder in route.group.lineage() + [route] for name in holder.checks]
    for at, step in enumerate(plan):
        if not step.provides:
            continue
        says_no = app.rng.random() < 0.5
        values = [app.rng.choice([0, 0.0, "", [], (), (None,), {}, "a"]) for _ in step.provides]
        if says_no:
            for place in app.rng.sample(range(len(values)), app.rng.randint(1, len(values))):
                values[place] = app.rng.choice([None, False])
        is_single = len(values) == 1
        answer = values[0] if is_single else tuple(values)
        functions = Recorder(app, answers={step.name: answer})
        try:
            outcome = module.dispatch(functions, route.method, target, REQUEST)
        except TypeError:
            outcome = TypeError

        stops = says_no and step.name in checks
        expected = (TypeError, names[: at + 1]) if stops else (route.name, names)
        assert (outcome, [name for name, _ in functions.calls]) == expected, (step.name, answer)
        if stops:
            is_early = not set(checks[: checks.index(step.name)]) <= set(names[:at])
            source = "an early check" if is_early else "a check"
        else:
            source = "a need"
        seen[f"no from {source}" if is_single else f"no in a tuple from {source}"] += says_no


def compare(app, routes, module, method, target, trace):
    headline, *details = trace.strip("\n").split("\n")
    said, rows = headline.split(" -> ")[1], [line.split() for line in details]
    assert said == verdict(app.groups, routes, method, target), trace
    segments = segments_of(target)

    functions = Recorder(app)
    try:
        handler = module.dispatch(functions, method, target, REQUEST)
    except routing_errors(module) as error:
        assert said.startswith(f"{error.status} ") and not functions.calls, (trace, error)
        if error.status == 405:
            assert said.endswith(f"(allowed: {', '.join(error.allowed)})"), (trace, error)
            first = winners(routes, segments)[0]
            assert rows[0] == ["matches", first.path(), "line", str(first.line)], trace
        return error.status

    assert handler == said, (trace, handler)
    names = [name for name, _ in functions.calls]
    titles = [row[1] for row in rows if row[0] in ("step", "handler")]
    assert names == [title.partition("(")[0] for title in titles], trace

    [route] = [route for route in routes if route.name == handler]
    assert titles == [call.title() for call in app.plan(route) + [route]], trace
    assert rows[0] == ["matches", route.path(), "line", str(route.line)], trace
    values = list(given(route, segments).items())
    shown = [line.split(maxsplit=3)[1::2] for line in details if line.startswith("  param ")]
    assert [(name, literal_eval(s) if s[0] == '"' else s) for name, s in shown] == values, trace

    calls = expected_calls(app, route, segments)
    assert functions.calls == calls, (trace, functions.calls, calls)

    # Nothing runs after a step that refuses.
    last = app.rng.randrange(len(names))
    functions = Recorder(app, refuser=calls[last])
    try:
        module.dispatch(functions, method, target, REQUEST)
    except Refused:
        assert functions.calls == calls[: last + 1], trace
    else:
        raise AssertionError(trace)

    if app.rng.random() < 0.2:  # Each route gets many requests, and a few will do for this.
        compare_empty_answers(app, route, module, target)
    for step in app.plan(route):
        seen[f"a step with {min(len(step.provides), 2)} values"] += 1
        seen["a step in a group"] += step.group.outer is not None
        seen["a step that needs a parameter"] += any(need[0] == "p" for need in step.needs)
    return "contested" if any(row[0] == "beats" for row in rows) else "found"


def try_app(app, compare):
    routes = accepted_routes(app)
    compare_listing(app, routes)
    module = printed_module(app.text(routes))
    requests = [draw_request(app.rng) for _ in range(400)]
    requests += [draw_near_request(app.rng, route) for route in routes * 15]
    lines = "".join(f"{method} {target}\n" for method, target in requests)
    traces = output_of("trace", app.text(routes), stdin=lines).split("\n\n")
    for (method, target), trace in zip(requests, traces, strict=True):
        seen[compare(app, routes, module, method, target, trace)] += 1
    compare_forged_values(app, routes)
    for _ in range(3):
        compare_idle_checks(app)


def try_apps(count, rest_chance=0, word_chance=0, compare=compare):
    for seed in range(count):
        app = App(random.Random(seed), rest_chance, word_chance)
        try:
            try_app(app, compare)
        except Exception:
            print(f"With seed {seed}:", *app.lines, sep="\n")
            raise
    print(dict(seen))
