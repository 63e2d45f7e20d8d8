#!/usr/bin/env python3
"""Checks that a check's word takes just the characters that README.md lists."""
import re
from types import SimpleNamespace

from harness import printed_module, routec, run_tests

CHARACTERS = [chr(code) for code in range(256)] + list("\u0430\u0663\u200b\u212a\uff1a")
LISTED = [char for char in CHARACTERS if re.fullmatch("[A-Za-z0-9_.:-]", char)]


def routes_with(word):
    return f"step scope(name)\nGET / -> home check scope({word})"


def test_a_word_reaches_its_step_as_it_is_written():
    for char in LISTED:
        word, words = f"a{char}b", []
        app = SimpleNamespace(scope=lambda _, given: words.append(given), home=lambda _: words)
        dispatch = printed_module(routes_with(word)).dispatch
        assert dispatch(app, "GET", "/?name=other") == [word], words


def test_a_word_with_any_other_character_is_an_error():
    for char in [char for char in CHARACTERS if char not in LISTED]:
        code = routec("code", routes_with(f"a{char}b"))
        assert code.returncode == 1 and code.stderr.startswith("app.routes:2: error: "), code


run_tests(globals())
