#!/usr/bin/env python3
"""Follows README.md as a newcomer would, and checks that each command prints what's shown."""
import os
import re
import subprocess
from pathlib import Path
from textwrap import dedent

from harness import run_tests

PROJECT = Path(__file__).resolve().parent.parent

# A paragraph, and the indented block that follows it.
BLOCK = re.compile(r"^((?:\S.*\n)+)\n((?: {4}.*\n|\n)+)", re.MULTILINE)


def test_each_command_prints_what_the_readme_shows():
    os.mkdir("tmp")
    os.symlink(os.path.abspath(os.environ["PROGRAM"]), "tmp/main")
    os.symlink(PROJECT / "examples", "examples")
    printed = []
    for paragraph, indented in BLOCK.findall((PROJECT / "README.md").read_text(encoding="utf-8")):
        block = dedent(indented).rstrip("\n") + "\n"
        if saved := re.search(r"\bas\s`(tmp/[\w.]+)`", paragraph):
            Path(saved[1]).write_text(block, encoding="utf-8")
        for command, shown in re.findall(r"^\$ (.*)\n((?:[^$].*\n)*)", block, re.MULTILINE):
            printed.append(subprocess.check_output(command, shell=True, encoding="utf-8"))
            assert printed[-1] == shown, (command, printed[-1])
    assert any(output.startswith("project 7") for output in printed), "the example wasn't run"


run_tests(globals())
