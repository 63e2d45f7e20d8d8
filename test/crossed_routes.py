#!/usr/bin/env python3
"""Checks that $PROGRAM's time grows as the square when nearly all of a file's routes cross.

Each file has every combination of some filters, each a parameter or a literal, or all but one.
"""
import itertools
import random
import resource

from harness import routec

NO_KEY = "00000000-0000-0000-0000-000000000000"

# The types that a filter is drawn from, each with its literal, and what follows the filters.
SHAPES = {
    "text": ([("text", "all")], ""),
    "any type": ([("text", "all"), ("int", "0"), ("uuid", NO_KEY)], ""),
    "before a literal": ([("text", "all"), ("int", "0")], "/feed"),
    "before a path parameter": ([("text", "all")], "/{rest:path}"),
}
ORDERS = {
    "parameters first": lambda rng, masks: masks.sort(),
    "literals first": lambda rng, masks: masks.sort(reverse=True),
    "shuffled": lambda rng, masks: rng.shuffle(masks),
}


def tied_lines(masks, missing):
    """A route's mask has a bit for each literal. Two tie if all they share has no route."""
    inside = [(line, mask) for line, mask in enumerate(masks, 1) if mask | missing == missing]
    pairs = itertools.combinations(inside, 2)
    return sorted({later for (_, a), (later, b) in pairs if a | b == missing})


def processor_time():
    usage = resource.getrusage(resource.RUSAGE_CHILDREN)
    return usage.ru_utime + usage.ru_stime


def time_for(count, shape, order, is_complete):
    """Lists a file with this many filters, and checks the answer."""
    rng, (choices, end) = random.Random(count), SHAPES[shape]
    filters = [rng.choice(choices) for _ in range(count)]
    masks = list(range(2**count))
    ORDERS[order](rng, masks)
    ties = []
    if not is_complete:
        missing = rng.choice([mask for mask in masks if bin(mask).count("1") >= 2])
        masks.remove(missing)
        ties = tied_lines(masks, missing)

    routes = ""
    for mask in masks:
        parts = [
            literal if mask >> n & 1 else f"{{f{n}:{kind}}}"
            for n, (kind, literal) in enumerate(filters)
        ]
        routes += f"GET /cars/{'/'.join(parts)}{end} -> search\n"

    started = processor_time()
    listing = routec("list", routes, timeout=120)
    assert [int(error.split(":")[1]) for error in listing.stderr.splitlines()] == ties, listing
    assert (listing.returncode, listing.stdout.count("\n")) == ((1, 0) if ties else (0, len(masks)))
    return processor_time() - started


def growth(case):
    small, large = time_for(7, *case), time_for(10, *case)
    print(f"{case}: {small:.3f} s, and then {large:.3f} s")
    return large / small


# Eight times the routes take 64 times as long as the square, and 512 times as the cube. Other
# scripts can slow one run of a pair, so a pair that's over the limit is timed again.
for case in itertools.product(SHAPES, ORDERS, [True, False]):
    assert any(growth(case) < 180 for _ in range(3)), case
