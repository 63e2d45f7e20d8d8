#!/usr/bin/env python3
"""Gives $PROGRAM every Unicode character, and checks that what a person sees is what it acts on."""
import ast
import itertools
import re
import unicodedata
from types import SimpleNamespace
from urllib.parse import quote

from harness import printed_module, routec, routing_errors

CHARACTERS = [chr(code) for code in range(0x110000) if not 0xD800 <= code <= 0xDFFF]


def can_hide_a_check(char):
    """Whether it may end a line, or tell a terminal to move, or to rub out the # before it."""
    breaks_line = len(f"a{char}b".splitlines()) > 1
    return char not in "\t\n" and (breaks_line or unicodedata.category(char) == "Cc")


# What may be shown as a statement of its own is never taken for the rest of a comment.
accepted = []
for char in filter(can_hide_a_check, CHARACTERS):
    for before in ["", "step other ", "GET /a -> a "]:
        listing = routec("list", f"step admin\n{before}# note{char}check admin\nGET / -> panel")
        if listing.returncode != 1 or not listing.stderr.startswith("app.routes:2: error: "):
            accepted.append((before, char))
assert not accepted, f"{len(accepted)} were accepted: {accepted}"

# A comment can hold anything else, such as the direction marks of Hebrew or Arabic.
harmless = "".join(char for char in CHARACTERS if char != "\n" and not can_hide_a_check(char))
listing = routec("list", f"step admin\n# {harmless}\ncheck admin\nGET / -> panel")
assert (listing.stdout, listing.stderr) == ("GET  /  admin -> panel\n", ""), listing

# A method and a path that are given as arguments get one trace, with the printed code's answer.
ROUTES = "GET /me -> show_me\nGET /{name:text} -> show_user\nGET /n/{id:int} -> show_number"
module = printed_module(ROUTES)


def answer_to(method, target):
    names = ["show_me", "show_user", "show_number"]
    app = SimpleNamespace(**{name: lambda _, name=name: name for name in names})
    try:
        return module.dispatch(app, method, target)
    except routing_errors(module) as error:
        return str(error.status)


requests = [("", ""), ("", "/me"), ("GET", ""), ("", "GET /me"), ("GET", "/me\nGET /me")]
for char in CHARACTERS[1:128] + list("\x85\xa0\u2028\ufeff\U0010fe80"):
    requests += [(f"{char}GET", "/me"), (f"GET{char}", "/me")]
    requests += [("GET", f"{char}/me"), ("GET", f"/m{char}e"), ("GET", f"/me{char}")]
wrong = []
for request in requests:
    trace = routec("trace", ROUTES, *request)
    headlines = [line for line in trace.stdout.split("\n") if " -> " in line]
    if [line.split(" -> ")[1].split()[0] for line in headlines] != [answer_to(*request)]:
        wrong.append(request)
assert not wrong, f"{len(wrong)} were traced wrongly: {wrong}"

# Bytes that aren't UTF-8 are unreadable input, as they are on standard input.
for request in [("GET", b"/\xff"), ("GET", b"/\xed\xa0\x80"), (b"G\xc3", "/me"), (b"GET /\xff",)]:
    trace = routec("trace", ROUTES, *request)
    assert (trace.returncode, trace.stdout) == (2, ""), trace


def value_shown_by(text):
    """What a reader takes a trace's text for, if there's nothing in it that they can't see."""
    unseen = {"Cc", "Cf", "Co", "Zl", "Zp", "Zs"}
    assert not any(c != " " and unicodedata.category(c) in unseen for c in text), ascii(text)
    assert not set(text) & set("\u034f\u3164\ufe0f") and text == text.strip(), ascii(text)
    return ast.literal_eval(text) if text.startswith('"') else text


# A trace shows just the value that a parameter gets, or that doesn't suit its type.
values = ["".join(CHARACTERS[at : at + 500]) for at in range(0, len(CHARACTERS), 500)]
values += [values[0].replace("/", ""), "me ", " me", '"me"', "\\n", "%41", "a -> b"]
for start, before, after in [("/", " = ", ""), ("/n/", ": ", " isn't an int")]:
    lines = "".join(f"GET {start}{quote(value, safe='')}\n" for value in values)
    traces = routec("trace", ROUTES, stdin=lines).stdout.split("\n\n")
    for value, trace in zip(values, traces, strict=True):
        [row] = [row for row in trace.split("\n") if row.startswith(("  param ", "  misses "))]
        left, right = (": ", " holds a slash") if start == "/" and "/" in value else (before, after)
        shown = row.partition(left)[2].removesuffix(right)
        assert value_shown_by(shown) == value, f"{value!a:.40} is shown as {shown!a:.40}"

# A literal can hold any character percent-encoded, and as it is if a trace would show it.
everything = routec("trace", ROUTES, stdin=f"GET /{quote(''.join(CHARACTERS), safe='')}").stdout
escaped = {int(digits, 16) for digits in re.findall(r"\\U([0-9a-f]{8})", everything)}
plain = [char for char in CHARACTERS if char not in " #%/{}<>*?"]
literal = "".join(quote(char) if ord(char) in escaped else char for char in plain)
listing = routec("list", f"group /{literal} {{\nGET /{literal} -> odd\n}}")
assert (listing.returncode, listing.stderr) == (0, ""), listing.stderr[:200]

# Any other is an error that gives its code point, but for a tab or an LF, which ends the path. Of
# the long runs that are private or unassigned, only the ends are tried.
wrong = []
for code in sorted(escaped - set(b"\t\n")):
    if unicodedata.category(chr(code)) in ("Co", "Cn") and {code - 1, code + 1} <= escaped:
        continue
    for routes in [f"GET /ad{chr(code)}min -> admin", f"group /a/b{chr(code)} {{\n}}"]:
        listing = routec("list", routes)
        is_named = re.match(rf"app.routes:1: error: .*U\+{code:04X}\b", listing.stderr)
        if listing.returncode != 1 or not is_named:
            wrong.append(routes)
assert len(escaped) > 100_000 and not wrong, f"{len(wrong)} weren't reported: {wrong[:5]!a}"


def as_shown(text):
    return "".join(f"\\U{ord(char):08x}" if ord(char) in escaped else char for char in text)


# Wherever a request is shown, just the characters that a value escapes are escaped. The blanks that
# split a line of input can only be given in arguments.
unbroken = "".join(char for char in CHARACTERS if char not in " \t\n\f\r")
runs = [unbroken[at : at + 500] for at in range(0, len(unbroken), 500)]
lines = [f"G{run} /{run}" for run in runs]
traces = routec("trace", ROUTES, stdin="\n".join(lines)).stdout.split("\n\n")
for request in requests:
    lines.append(" ".join(request))
    traces.append(routec("trace", ROUTES, *request).stdout)
for line, trace in zip(lines, traces, strict=True):
    assert trace.startswith(f"{as_shown(line)} -> "), f"{line!a:.40} is shown as {trace!a:.40}"

for text, error in [
    (unbroken, routec("trace", ROUTES, stdin=unbroken)),
    ("a b \t\n\f\r", routec("trace", ROUTES, "a", "b", "\t\n\f\r")),
]:
    expected = f'routec: expected a method and a path, but found "{as_shown(text)}"\n'
    assert (error.returncode, error.stderr) == (2, expected), f"{error.stderr!a:.100}"

# Nor does a syntax error hide one, wherever it is in the line.
wrong = []
lines = ["step a(b) needs c", "check a(b), c", "group /a {", "GET /a/{b:int} -> c check d", "}"]
for line in lines:
    for char, at in itertools.product("\ufeff\u200b\xa0\ufe0f", range(len(line) + 1)):
        error = routec("list", f"\n{line[:at]}{char}{line[at:]}").stderr
        if not error.startswith("app.routes:2: error: ") or char in error:
            wrong.append(error)
assert not wrong, f"{len(wrong)} errors hide a character: {wrong[:3]!a}"

# However its dots and slashes are spelled, a value with a . or .. piece gets 400, from both the
# trace and the printed code. Any other with a slash gets 404, and the rest reach the handler.
MEANINGS = {
    ".": ".", "%2e": ".", "%2F": "/", "%2f": "/", "a": "a",
    "%252F": "%2F", "%5C": "\\", "%0A": "\n",
}
spellings = [keys for size in range(1, 6) for keys in itertools.product(MEANINGS, repeat=size)]
targets = ["/" + "".join(keys) for keys in spellings]
traces = routec("trace", ROUTES, stdin="".join(f"GET {target}\n" for target in targets))
wrong = []
for keys, target, trace in zip(spellings, targets, traces.stdout.split("\n\n"), strict=True):
    enclosed = "/" + "".join(MEANINGS[key] for key in keys) + "/"
    routed = "404" if "/" in enclosed[1:-1] else "show_user"
    expected = "400" if "/./" in enclosed or "/../" in enclosed else routed
    if (trace.split()[3], answer_to("GET", target)) != (expected, expected):
        wrong.append(target)
assert not wrong, f"{len(wrong)} of {len(targets)} got the wrong answer: {wrong[:5]}"

# A word takes just the characters that README.md lists, and reaches its step as it's written.
for char in CHARACTERS[:256] + list("\u0430\u0663\u200b\u212a\uff1a"):
    word = f"a{char}b"
    code = routec("code", f"step scope(name)\nGET / -> home check scope({word})")
    if not re.fullmatch("[A-Za-z0-9_.:-]", char):
        assert code.returncode == 1 and code.stderr.startswith("app.routes:2: error: "), code
        continue
    printed, words = {}, []
    exec(code.stdout, printed)
    app = SimpleNamespace(scope=lambda _, word: words.append(word), home=lambda _: words)
    assert printed["dispatch"](app, "GET", "/?name=other") == [word], words
