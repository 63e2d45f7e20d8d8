#!/usr/bin/env python3
"""Gives $PROGRAM every Unicode character, and checks that what a person sees is what it acts on."""
import os
import subprocess
import unicodedata

CHARACTERS = [chr(code) for code in range(0x110000) if not 0xD800 <= code <= 0xDFFF]


def routec(command, routes, stdin=""):
    with open("app.routes", "wb") as file:
        file.write(routes.encode())
    arguments = [os.environ["PROGRAM"], command, "app.routes"]
    return subprocess.run(arguments, input=stdin, capture_output=True, encoding="utf-8")


def can_hide_a_check(char):
    """Whether it may end a line, or tell a terminal to move, or to rub out the # before it."""
    breaks_line = len(f"a{char}b".splitlines()) > 1
    return char not in "\t\n" and (breaks_line or unicodedata.category(char) == "Cc")


# What may be shown as a statement of its own is never taken for the rest of a comment.
accepted = []
for char in filter(can_hide_a_check, CHARACTERS):
    for before in ["", "step other ", "GET /a -> a "]:
        listing = routec("list", f"step admin\n{before}# note{char}check admin\nGET / -> panel")
        if listing.returncode != 1 or not listing.stderr.startswith("app.routes:2: error: "):
            accepted.append((before, char))
assert not accepted, f"{len(accepted)} were accepted: {accepted}"

# A comment can hold anything else, such as the direction marks of Hebrew or Arabic.
harmless = "".join(char for char in CHARACTERS if char != "\n" and not can_hide_a_check(char))
listing = routec("list", f"step admin\n# {harmless}\ncheck admin\nGET / -> panel")
assert (listing.stdout, listing.stderr) == ("GET  /  admin -> panel\n", ""), listing
