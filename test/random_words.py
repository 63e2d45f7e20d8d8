#!/usr/bin/env python3
"""Compares $PROGRAM with the model, on random apps in which some steps take a word."""
from app_comparison import compare, seen, try_apps


def compare_words(app, routes, module, method, target, trace):
    outcome = compare(app, routes, module, method, target, trace)
    if outcome not in ("found", "contested"):
        return outcome

    # Without the model's plan: each word that a check on the route gives has one row, and no other.
    [route] = [route for route in routes if trace.split("\n")[0].endswith(f" -> {route.name}")]
    checks = [check for holder in route.group.lineage() + [route] for check in holder.checks]
    written = [check for check in checks if "(" in check]
    rows = [line.split()[1] for line in trace.splitlines() if line.startswith("  step ")]
    shown = [row for row in rows if "(" in row]
    assert shown == list(dict.fromkeys(written)), trace

    seen["the same word twice"] += len(shown) < len(written)
    seen["two words for one step"] += len({row.partition("(")[0] for row in shown}) < len(shown)
    seen["a word and a need"] += any(step.word and step.needs for step in app.plan(route))
    return outcome


try_apps(250, word_chance=0.4, compare=compare_words)
wanted = ["the same word twice", "two words for one step", "a word and a need"]
assert all(seen[outcome] >= 100 for outcome in wanted), seen
assert seen["a missing word"] >= 20 and seen["a word too many"] >= 20, seen
