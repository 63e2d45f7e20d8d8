#!/usr/bin/env python3
"""Draws nested routes at random, and compares $PROGRAM's trace with what its printed code does.

Both are also held to the rules about steps and checks, from what this script knows that it wrote.
"""
import collections
import os
import random
import subprocess

KEY = "123e4567-e89b-12d3-a456-426614174000"
METHODS = ["GET", "PUT"]
VALUES = ["a", "b", "1", "2", KEY, "other"]
ODD_VALUES = [
    "", ".", "%2e.", "%", "%ff", "%61", "a%2Fb", "é", "01", "-0", "-1", "+1", "1%0A", "1_0", "٣",
    str(2**63 - 1), str(2**63), str(-(2**63)), str(-(2**63) - 1), "9" * 5000, KEY.upper(),
    KEY + "%0A", "a?x=/%", "a#b",
]
STEP_COUNT = 7


def clause(keyword, prefix, numbers):
    return f" {keyword} " + ", ".join(f"{prefix}{n}" for n in numbers) if numbers else ""


class App:
    """A random routes file, and functions for it that record their calls. Step n provides vn."""

    def __init__(self, rng):
        self.rng, self.lines, self.calls = rng, [], []
        self.needs, self.checks = {}, {}
        order = rng.sample(range(STEP_COUNT), STEP_COUNT)
        for n in range(STEP_COUNT):
            needs = [other for other in order[: order.index(n)] if rng.random() < 0.3]
            self.needs[f"s{n}"] = needs
            self.lines.append(f"step s{n}{clause('needs', 'v', needs)} provides v{n}")
        self.write_group(depth=0, size=0, outer_checks=[])

    def some_steps(self):
        return self.rng.sample(range(STEP_COUNT), self.rng.choice([0, 0, 1, 2]))

    def path(self, start, size):
        choices = ["a", "b", "1", "a", "b", "{@:int}", "{@:uuid}", "{@:text}", "{@:text}"]
        parts = [self.rng.choice(choices).replace("@", f"p{start + i}") for i in range(size)]
        return "/" + "/".join(parts)

    def write_group(self, depth, size, outer_checks):
        checks, count = self.some_steps(), self.rng.randint(1, 4)
        check_at = self.rng.randrange(count)
        for i in range(count):
            if depth < 3 and self.rng.random() < 0.4:
                added = self.rng.randint(0, 1)
                self.lines.append(f"group {self.path(size, added)} {{")
                self.write_group(depth + 1, size + added, outer_checks + checks)
                self.lines.append("}")
            else:
                handler, needs, own = f"h{len(self.lines)}", self.some_steps(), self.some_steps()
                self.needs[handler], self.checks[handler] = needs, outer_checks + checks + own
                self.lines.append(
                    f"{self.rng.choice(METHODS)} {self.path(size, self.rng.randint(0, 2))}"
                    f" -> {handler}{clause('needs', 'v', needs)}{clause('check', 's', own)}"
                )
            if i == check_at:
                self.lines.append(clause("check", "s", checks))

    def __getattr__(self, name):
        def function(_request, *values):
            assert list(values) == [f"s{n}" for n in self.needs[name]], (name, values)
            self.calls.append(name)
            return name

        return function

    def required_by(self, handler):
        found, pending = set(), self.needs[handler] + self.checks[handler]
        while pending:
            step = f"s{pending.pop()}"
            found.add(step)
            pending += self.needs[step]
        return found


def routec(command, stdin=""):
    arguments = [os.environ["PROGRAM"], command, "app.routes"]
    return subprocess.run(arguments, input=stdin, capture_output=True, encoding="utf-8")


def draw_request(rng):
    pools = [ODD_VALUES if rng.random() < 0.15 else VALUES for _ in range(rng.randint(0, 4))]
    return rng.choice(METHODS), "/" + "/".join(rng.choice(pool) for pool in pools)


def compare(app, module, method, target, trace):
    headline, *details = trace.strip("\n").split("\n")
    verdict, rows = headline.split(" -> ")[1], [line.split() for line in details]
    app.calls.clear()
    try:
        handler = module["dispatch"](app, method, target)
    except (module["MalformedPath"], module["UnknownPath"], module["UnsupportedMethod"]) as error:
        assert verdict.startswith(f"{error.status} ") and not app.calls, (trace, error)
        if error.status == 405:
            assert verdict.endswith(f"(allowed: {', '.join(error.allowed)})"), (trace, error)
        return error.status

    assert handler == verdict, (trace, handler)
    assert app.calls == [row[1] for row in rows if row[0] in ("step", "handler")], trace
    assert sorted(app.calls[:-1]) == sorted(app.required_by(handler)), trace
    return "contested" if any(row[0] == "beats" for row in rows) else "found"


seen = collections.Counter()
for seed in range(600):
    rng = random.Random(seed)
    app = App(rng)
    with open("app.routes", "w") as file:
        file.write("\n".join(app.lines))
    code = routec("code")
    if code.returncode != 0:
        # Only the paths can be at fault. src/router.tests checks that such a rejection is deserved.
        assert code.returncode == 1 and not code.stdout, (seed, code)
        for error in code.stderr.splitlines():
            assert " ties with " in error or " matches the same requests " in error, (seed, error)
        continue

    module = {}
    exec(code.stdout, module)
    requests = [draw_request(rng) for _ in range(400)]
    traces = routec("trace", "".join(f"{method} {target}\n" for method, target in requests))
    assert traces.returncode == 0, (seed, traces.stderr)
    for (method, target), trace in zip(requests, traces.stdout.split("\n\n"), strict=True):
        seen[compare(app, module, method, target, trace)] += 1

print(dict(seen))
assert all(seen[outcome] >= 100 for outcome in ["found", "contested", 400, 404, 405]), seen
