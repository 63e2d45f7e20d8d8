#!/usr/bin/env python3
"""Gives $PROGRAM every Unicode character, and checks that what a person sees is what it acts on."""
import ast
import functools
import itertools
import re
import unicodedata
from urllib.parse import quote

from harness import answer_of, printed_module, routec, run_tests

CHARACTERS = [chr(code) for code in range(0x110000) if not 0xD800 <= code <= 0xDFFF]
ROUTES = "GET /me -> show_me\nGET /{name:text} -> show_user\nGET /n/{id:int} -> show_number"

# The blanks that split a line of input can only be given in arguments.
UNBROKEN = "".join(char for char in CHARACTERS if char not in " \t\n\f\r")


def can_hide_a_check(char):
    """Whether it may end a line, or tell a terminal to move, or to rub out the # before it."""
    breaks_line = len(f"a{char}b".splitlines()) > 1
    return char not in "\t\n" and (breaks_line or unicodedata.category(char) == "Cc")


def odd_requests():
    """Methods and targets to give as arguments."""
    requests = [("", ""), ("", "/me"), ("GET", ""), ("", "GET /me"), ("GET", "/me\nGET /me")]
    for char in CHARACTERS[1:128] + list("\x85\xa0\u2028\ufeff\U0010fe80"):
        requests += [(f"{char}GET", "/me"), (f"GET{char}", "/me")]
        requests += [("GET", f"{char}/me"), ("GET", f"/m{char}e"), ("GET", f"/me{char}")]
    return requests


def value_shown_by(text):
    """What a reader takes a trace's text for, if there's nothing in it that they can't see."""
    unseen = {"Cc", "Cf", "Co", "Zl", "Zp", "Zs"}
    assert not any(c != " " and unicodedata.category(c) in unseen for c in text), ascii(text)
    assert not set(text) & set("\u034f\u3164\ufe0f") and text == text.strip(), ascii(text)
    return ast.literal_eval(text) if text.startswith('"') else text


@functools.cache
def escaped_codes():
    """The code points that a trace escapes in a value."""
    trace = routec("trace", ROUTES, stdin=f"GET /{quote(''.join(CHARACTERS), safe='')}").stdout
    return {int(digits, 16) for digits in re.findall(r"\\U([0-9a-f]{8})", trace)}


def as_shown(text):
    escaped = escaped_codes()
    return "".join(f"\\U{ord(char):08x}" if ord(char) in escaped else char for char in text)


# In a routes file


def test_what_may_be_shown_as_a_statement_is_never_taken_for_the_rest_of_a_comment():
    accepted = []
    for char in filter(can_hide_a_check, CHARACTERS):
        for before in ["", "step other ", "GET /a -> a "]:
            routes = f"step admin\n{before}# note{char}check admin\nGET / -> panel"
            listing = routec("list", routes)
            if listing.returncode != 1 or not listing.stderr.startswith("app.routes:2: error: "):
                accepted.append((before, char))
    assert not accepted, f"{len(accepted)} were accepted: {accepted}"


def test_a_comment_can_hold_whatever_cannot_hide_a_check():
    """That includes the direction marks of Hebrew or Arabic."""
    harmless = "".join(char for char in CHARACTERS if char != "\n" and not can_hide_a_check(char))
    listing = routec("list", f"step admin\n# {harmless}\ncheck admin\nGET / -> panel")
    assert (listing.stdout, listing.stderr) == ("GET  /  admin -> panel\n", ""), listing


def test_a_literal_can_hold_any_character_encoded_and_as_it_is_if_a_trace_would_show_it():
    escaped = escaped_codes()
    plain = [char for char in CHARACTERS if char not in " #%/{}<>*?"]
    literal = "".join(quote(char) if ord(char) in escaped else char for char in plain)
    listing = routec("list", f"group /{literal} {{\nGET /{literal} -> odd\n}}")
    assert (listing.returncode, listing.stderr) == (0, ""), listing.stderr[:200]


def test_an_unseen_character_in_a_literal_is_an_error_that_gives_its_code_point():
    """A tab and an LF are left out, since they end the path."""
    escaped = escaped_codes()
    wrong = []
    for code in sorted(escaped - set(b"\t\n")):
        if unicodedata.category(chr(code)) in ("Co", "Cn") and {code - 1, code + 1} <= escaped:
            continue  # Of the long runs that are private or unassigned, only the ends are tried.
        for routes in [f"GET /ad{chr(code)}min -> admin", f"group /a/b{chr(code)} {{\n}}"]:
            listing = routec("list", routes)
            is_named = re.match(rf"app.routes:1: error: .*U\+{code:04X}\b", listing.stderr)
            if listing.returncode != 1 or not is_named:
                wrong.append(routes)
    assert len(escaped) > 100_000 and not wrong, f"{len(wrong)} weren't reported: {wrong[:5]!a}"


def test_a_syntax_error_hides_no_unseen_character_wherever_it_is_in_the_line():
    wrong = []
    lines = ["step a(b) needs c", "check a(b), c", "group /a {", "GET /a/{b:int} -> c check d", "}"]
    for line in lines:
        for char, at in itertools.product("\ufeff\u200b\xa0\ufe0f", range(len(line) + 1)):
            error = routec("list", f"\n{line[:at]}{char}{line[at:]}").stderr
            if not error.startswith("app.routes:2: error: ") or char in error:
                wrong.append(error)
    assert not wrong, f"{len(wrong)} errors hide a character: {wrong[:3]!a}"


# In a request


def test_a_request_in_arguments_gets_one_trace_with_the_answer_of_the_printed_code():
    module, wrong = printed_module(ROUTES), []
    for request in odd_requests():
        trace = routec("trace", ROUTES, *request)
        headlines = [line for line in trace.stdout.split("\n") if " -> " in line]
        answers = [line.split(" -> ")[1].split()[0] for line in headlines]
        if answers != [answer_of(module, *request)]:
            wrong.append(request)
    assert not wrong, f"{len(wrong)} were traced wrongly: {wrong}"


def test_arguments_that_are_not_utf8_are_unreadable_input():
    requests = [("GET", b"/\xff"), ("GET", b"/\xed\xa0\x80"), (b"G\xc3", "/me"), (b"GET /\xff",)]
    for request in requests:
        trace = routec("trace", ROUTES, *request)
        assert (trace.returncode, trace.stdout) == (2, ""), trace


def test_a_trace_shows_just_the_value_that_a_parameter_gets_or_refuses():
    values = ["".join(CHARACTERS[at : at + 500]) for at in range(0, len(CHARACTERS), 500)]
    values += [values[0].replace("/", ""), "me ", " me", '"me"', "\\n", "%41", "a -> b"]
    for start, before, after in [("/", " = ", ""), ("/n/", ": ", " isn't an int")]:
        lines = "".join(f"GET {start}{quote(value, safe='')}\n" for value in values)
        traces = routec("trace", ROUTES, stdin=lines).stdout.split("\n\n")
        for value, trace in zip(values, traces, strict=True):
            [row] = [row for row in trace.split("\n") if row.startswith(("  param ", "  misses "))]
            has_slash = start == "/" and "/" in value
            left, right = (": ", " holds a slash") if has_slash else (before, after)
            shown = row.partition(left)[2].removesuffix(right)
            assert value_shown_by(shown) == value, f"{value!a:.40} is shown as {shown!a:.40}"


def test_a_headline_escapes_just_the_characters_that_a_value_does():
    runs = [UNBROKEN[at : at + 500] for at in range(0, len(UNBROKEN), 500)]
    lines = [f"G{run} /{run}" for run in runs]
    traces = routec("trace", ROUTES, stdin="\n".join(lines)).stdout.split("\n\n")
    for request in odd_requests():
        lines.append(" ".join(request))
        traces.append(routec("trace", ROUTES, *request).stdout)
    for line, trace in zip(lines, traces, strict=True):
        assert trace.startswith(f"{as_shown(line)} -> "), f"{line!a:.40} is shown as {trace!a:.40}"


def test_the_error_about_a_request_escapes_just_the_characters_that_a_value_does():
    for text, error in [
        (UNBROKEN, routec("trace", ROUTES, stdin=UNBROKEN)),
        ("a b \t\n\f\r", routec("trace", ROUTES, "a", "b", "\t\n\f\r")),
    ]:
        expected = f'routec: expected a method and a path, but found "{as_shown(text)}"\n'
        assert (error.returncode, error.stderr) == (2, expected), f"{error.stderr!a:.100}"


run_tests(globals())
