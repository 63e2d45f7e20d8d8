#!/usr/bin/env python3
"""Runs files that are far wider or deeper than a real app's through each of $PROGRAM's commands."""
import itertools
import time

from harness import output_of


def run(name, lines, request, handler, step_count, seconds=120):
    routes = "\n".join(lines)
    for command, *arguments in (["list"], ["code"], ["trace", *request.split()]):
        started = time.monotonic()
        output = output_of(command, routes, *arguments, timeout=seconds)
        print(f"{name}, {command}: {time.monotonic() - started:.2f} s, {len(output)} characters")
        assert handler in output, (name, command)
        assert len(output) < 20 * len(routes), (name, command)
    assert output.split("\n")[0].endswith(f" -> {handler}"), name
    assert output.count("\n  step ") == step_count, name


wide = ["step sign_in provides user", "step member needs user", "check member"]
for n in range(25_000):
    wide += [
        f"group /things{n} {{",
        f"step load{n} needs id provides thing",
        f"GET / -> list{n}",
        f"GET /new -> form{n}",
        f"GET /{{id:int}} -> show{n} needs thing",
        f"PUT /{{id:int}} -> save{n} needs thing, user",
        "}",
    ]
run("100,000 routes", wide, "PUT /things24999/7", "save24999", 3)

depth = 50_000
deep = [f"group /a {{\nstep s{n}\ncheck s{n}" for n in range(depth)]
deep += ["GET / -> bottom"] + ["}"] * depth
run("50,000 nested groups", deep, "GET " + "/a" * depth, "bottom", depth)

chain = [f"step s{n} needs v{n + 1} provides v{n}" for n in range(100_000)]
chain += ["step first provides v100000", "GET / -> last needs v0"]
run("a chain of 100,001 steps", chain, "GET /", "last", 100_001)

# Every row crosses every column, and each crossing has a route that settles it.
grid = [f"GET /r{n}/{{c:text}} -> row\nGET /{{r:text}}/c{n} -> column" for n in range(300)]
grid += [f"GET /r{row}/c{column} -> cell" for row in range(300) for column in range(300)]
run("90,000 settled ties", grid, "GET /r299/c299", "cell", 0)

# Each filter is a value or `all`, so nearly all pairs of routes cross, and a third settles each.
filters = [(f"{{f{n}:text}}", "all") for n in range(11)]
cars = [f"GET /cars/{'/'.join(parts)} -> search" for parts in itertools.product(*filters)]
run("11 filters", cars, "GET /cars" + "/all" * 11, "search", 0, seconds=30)

# Each group serves its own files, and keeps its paths from the fallback page.
files = ["GET /{page:path} -> fallback"]
for n in range(25_000):
    files += [
        f"group /things{n} {{",
        f"GET /{{id:int}} -> show{n}",
        f"GET /{{id:int}}/{{name:path}} -> attachment{n} needs name",
        f"GET /static/{{name:path}} -> asset{n} needs name",
        "}",
    ]
run("50,000 path parameters", files, "GET /things24999/7/a/b", "attachment24999", 0)

# Finding the group that keeps a path doesn't go through all the groups.
requests = "".join(f"GET /things{n}/typo\nGET /other{n}/page\n" for n in range(25_000))
started = time.monotonic()
output = output_of("trace", "\n".join(files), stdin=requests, timeout=120)
print(f"50,000 requests for the fallback page: {time.monotonic() - started:.2f} s")
assert output.count(" keeps this path\n") == output.count(" -> fallback\n") == 25_000

# No group's whole path is spelled out.
deep[depth] = "GET /{rest:path} -> bottom needs rest"
deep += ["GET /{page:path} -> fallback"]
run("a path under 50,000 groups", deep, "GET " + "/a" * (depth + 10_000), "bottom", depth)

# Whether a step has already run with a word isn't found by going through its other words.
words = ["step sign_in provides user", "step scope(name) needs user", "GET / -> guarded"]
words += [f"check scope(w{n}), scope(w{n // 2}.)" for n in range(100_000)]
run("150,000 words for one step", words, "GET /", "guarded", 150_001)
