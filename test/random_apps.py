#!/usr/bin/env python3
"""Compares $PROGRAM with the model, on random apps that have no path parameters or words."""
from app_comparison import seen, try_apps

try_apps(600)
wanted = ["found", "contested", 400, 404, 405]
wanted += ["a step in a group", "a step that needs a parameter"]
wanted += [f"a step with {count} values" for count in range(3)]
wanted += ["no origin", "several origins", "a check out of reach", "a cycle", "a forged value"]
wanted += ["an idle check alone", "an idle check among errors"]
for source in ["a check", "an early check", "a need"]:
    wanted += [f"no from {source}", f"no in a tuple from {source}"]
assert all(seen[outcome] >= 100 for outcome in wanted), seen
