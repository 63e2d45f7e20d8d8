#!/usr/bin/env python3
"""Runs files that are far wider or deeper than a real app's through each of $PROGRAM's commands."""
import itertools
import time

from harness import output_of, run_tests

DEPTH = 50_000


def run(name, lines, request, handler, step_count, seconds=120):
    routes = "\n".join(lines)
    for command, *arguments in (["list"], ["code"], ["trace", *request.split()]):
        started = time.monotonic()
        output = output_of(command, routes, *arguments, timeout=seconds)
        print(f"{name}, {command}: {time.monotonic() - started:.2f} s, {len(output)} characters")
        assert handler in output, (name, command)
        assert len(output) < 20 * len(routes), (name, command)
    assert output.split("\n")[0].endswith(f" -> {handler}"), name
    assert output.count("\n  step ") == step_count, name


def nested_groups(route):
    opening = [f"group /a {{\nstep s{n}\ncheck s{n}" for n in range(DEPTH)]
    return opening + [route] + ["}"] * DEPTH


def groups_with_files():
    """Each group serves its own files, and keeps its paths from the fallback page."""
    files = ["GET /{page:path} -> fallback"]
    for n in range(25_000):
        files += [
            f"group /things{n} {{",
            f"GET /{{id:int}} -> show{n}",
            f"GET /{{id:int}}/{{name:path}} -> attachment{n} needs name",
            f"GET /static/{{name:path}} -> asset{n} needs name",
            "}",
        ]
    return files


def test_many_routes():
    wide = ["step sign_in provides user", "step member needs user", "check member"]
    for n in range(25_000):
        wide += [
            f"group /things{n} {{",
            f"step load{n} needs id provides thing",
            f"GET / -> list{n}",
            f"GET /new -> form{n}",
            f"GET /{{id:int}} -> show{n} needs thing",
            f"PUT /{{id:int}} -> save{n} needs thing, user",
            "}",
        ]
    run("100,000 routes", wide, "PUT /things24999/7", "save24999", 3)


def test_deeply_nested_groups():
    deep = nested_groups("GET / -> bottom")
    run("50,000 nested groups", deep, "GET " + "/a" * DEPTH, "bottom", DEPTH)


def test_a_long_chain_of_steps():
    chain = [f"step s{n} needs v{n + 1} provides v{n}" for n in range(100_000)]
    chain += ["step first provides v100000", "GET / -> last needs v0"]
    run("a chain of 100,001 steps", chain, "GET /", "last", 100_001)


def test_many_settled_ties():
    """Every row crosses every column, and each crossing has a route that settles it."""
    grid = [f"GET /r{n}/{{c:text}} -> row\nGET /{{r:text}}/c{n} -> column" for n in range(300)]
    grid += [f"GET /r{row}/c{column} -> cell" for row in range(300) for column in range(300)]
    run("90,000 settled ties", grid, "GET /r299/c299", "cell", 0)


def test_every_combination_of_filters():
    """Each is a value or `all`, so nearly all pairs of routes cross, and a third settles each."""
    filters = [(f"{{f{n}:text}}", "all") for n in range(11)]
    cars = [f"GET /cars/{'/'.join(parts)} -> search" for parts in itertools.product(*filters)]
    run("11 filters", cars, "GET /cars" + "/all" * 11, "search", 0, seconds=30)


def test_many_path_parameters():
    files = groups_with_files()
    run("50,000 path parameters", files, "GET /things24999/7/a/b", "attachment24999", 0)


def test_finding_the_group_that_keeps_a_path_does_not_go_through_all_the_groups():
    routes = "\n".join(groups_with_files())
    requests = "".join(f"GET /things{n}/typo\nGET /other{n}/page\n" for n in range(25_000))
    started = time.monotonic()
    output = output_of("trace", routes, stdin=requests, timeout=120)
    print(f"50,000 requests for the fallback page: {time.monotonic() - started:.2f} s")
    assert output.count(" keeps this path\n") == output.count(" -> fallback\n") == 25_000


def test_the_whole_path_of_each_nested_group_is_not_spelled_out():
    deep = nested_groups("GET /{rest:path} -> bottom needs rest") + ["GET /{page:path} -> fallback"]
    run("a path under 50,000 groups", deep, "GET " + "/a" * (DEPTH + 10_000), "bottom", DEPTH)


def test_finding_whether_a_word_has_run_does_not_go_through_the_other_words():
    words = ["step sign_in provides user", "step scope(name) needs user", "GET / -> guarded"]
    words += [f"check scope(w{n}), scope(w{n // 2}.)" for n in range(100_000)]
    run("150,000 words for one step", words, "GET /", "guarded", 150_001)


run_tests(globals())
