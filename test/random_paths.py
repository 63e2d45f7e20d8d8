#!/usr/bin/env python3
"""Compares $PROGRAM with the model, rows about routes included, on apps with path parameters."""
import re
from ast import literal_eval

from app_comparison import compare, seen, try_apps
from app_model import fits, is_rest, keepers, literals, segments_of, stretched, winners

TYPE_NAMES = {"int": "an int", "uuid": "a lower-case uuid", "text": "non-empty text"}
TYPE_NAMES["path"] = "a path segment"
ROW = re.compile(r'^  (\w+) +(/\S*) +line (\d+)(?:: (".*")?(.*))?$', re.MULTILINE)


def winner_rows(app, on_path, method, segments):
    if not on_path:
        return []
    route = next((route for route in on_path if route.method == method), on_path[0])
    if groups := keepers(app.groups, route, segments):
        seen["kept by one group" if len(groups) == 1 else "kept by several"] += 1
        return [("stops", route, f"the group on line {groups[0].line} keeps this path")]
    return [("matches", route, "")]


def rival_rows(routes, on_path, segments):
    firsts = {}  # The first route with each path stands for the others.
    for route in routes:
        firsts.setdefault(re.sub(r"\{\w+:", "{", route.path()), route)

    rows = []
    for route in firsts.values():
        parts = stretched(route.parts, segments)
        misses = [(part, value) for part, value in zip(parts, segments) if not fits(part, value)]
        if route in on_path or len(parts) != len(segments) or any("{" not in p for p, _ in misses):
            continue
        if misses:
            part, value = misses[0]
            kind = part.strip("{}").split(":")[1]
            reason = "holds a slash" if kind == "text" and value else f"isn't {TYPE_NAMES[kind]}"
            rows.append(("misses", route, f"{value!r} {reason}"))
        else:
            is_level = literals(route.parts) == literals(on_path[0].parts)
            reason = "its path parameter takes more" if is_level else "a literal beats a parameter"
            rows.append(("beats", route, reason))
        seen[reason] += 1
    return rows


def compare_rows(app, routes, module, method, target, trace):
    outcome = compare(app, routes, module, method, target, trace)
    if (segments := segments_of(target)) is None:
        return outcome

    shown = []
    for label, path, line, value, reason in ROW.findall(trace):
        shown.append((label, path, int(line), (value and repr(literal_eval(value))) + reason))

    def rank(row):
        return [("{" in part) + is_rest(part) for part in row[1].parts]

    on_path = winners(routes, segments)
    rows = winner_rows(app, on_path, method, segments)
    rows += sorted(rival_rows(routes, on_path, segments), key=rank)
    assert shown == [(label, r.path(), r.line, why) for label, r, why in rows], (trace, rows)
    if outcome in ("found", "contested") and len(on_path[0].parts) < len(segments):
        seen["a value of several segments"] += 1
    return outcome


try_apps(350, rest_chance=0.35, compare=compare_rows)
wanted = ["found", 400, 404, 405, "a value of several segments", "kept by one group"]
wanted += ["kept by several", "its path parameter takes more", "a literal beats a parameter"]
wanted += [f"isn't {name}" for name in TYPE_NAMES.values()] + ["holds a slash"]
assert all(seen[outcome] >= 100 for outcome in wanted), seen
