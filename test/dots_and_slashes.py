#!/usr/bin/env python3
"""Gives $PROGRAM's trace and its printed code every short spelling of dots and slashes."""
import itertools

from harness import answer_of, printed_module, routec, run_tests

ROUTES = "GET /me -> show_me\nGET /{name:text} -> show_user\nGET /n/{id:int} -> show_number"
MEANINGS = {
    ".": ".", "%2e": ".", "%2F": "/", "%2f": "/", "a": "a",
    "%252F": "%2F", "%5C": "\\", "%0A": "\n",
}


def test_a_dot_piece_gets_400_any_other_slash_gets_404_and_the_rest_reach_the_handler():
    spellings = [keys for size in range(1, 6) for keys in itertools.product(MEANINGS, repeat=size)]
    targets = ["/" + "".join(keys) for keys in spellings]
    traces = routec("trace", ROUTES, stdin="".join(f"GET {target}\n" for target in targets))
    module, wrong = printed_module(ROUTES), []
    for keys, target, trace in zip(spellings, targets, traces.stdout.split("\n\n"), strict=True):
        enclosed = "/" + "".join(MEANINGS[key] for key in keys) + "/"
        routed = "404" if "/" in enclosed[1:-1] else "show_user"
        expected = "400" if "/./" in enclosed or "/../" in enclosed else routed
        if (trace.split()[3], answer_of(module, "GET", target)) != (expected, expected):
            wrong.append(target)
    assert not wrong, f"{len(wrong)} of {len(targets)} got the wrong answer: {wrong[:5]}"


run_tests(globals())
