"""Draws nested routes at random, and says what README.md's rules make of them.

This is a slow, plain model. It works from what it drew, and never from what routec prints.
"""
from dataclasses import dataclass, replace
from string import hexdigits
from uuid import UUID

METHODS = ["GET", "PUT", "GET", "PUT", "HEAD", "DELETE"]
SEGMENTS = ["a", "b", "1", "a", "b", "{@:int}", "{@:uuid}", "{@:text}", "{@:text}"]
VALUE_NAMES = [f"v{n}" for n in range(12)]
WORDS = ["a:read", "a:Read", "a:read", "v0", "p0", "007", "-1.5", "None", "request"]
TYPES = {"int": int, "uuid": UUID, "text": str, "path": str}


@dataclass(eq=False)
class Group:
    outer: "Group | None"
    parts: list  # The whole prefix, including the outer groups'.
    checks: list
    line: int = 0

    def lineage(self):
        return (self.outer.lineage() if self.outer else []) + [self]


@dataclass(eq=False)
class Step:
    name: str
    needs: list
    provides: list
    group: Group
    takes_word: bool = False
    word: "str | None" = None  # Only in a plan, which has a copy of the step for each word.

    def title(self):
        return f"{self.name}({self.word})" if self.word else self.name


@dataclass(eq=False)
class Route:
    name: str  # The handler's.
    needs: list
    checks: list
    method: str
    parts: list
    group: Group
    line: int
    word = None

    def title(self):
        return self.name

    def path(self):
        return "/" + "/".join(self.parts)


class Faulty(Exception):
    """A route's checks and needs can't be met, for the reason that's given."""


def parameters(parts):
    """Each parameter's position and type, by its name."""
    named = [(at, part.strip("{}").split(":")) for at, part in enumerate(parts) if "{" in part]
    return {name: (at, kind) for at, (name, kind) in named}


def decoded(segment):
    data, *escapes = segment.encode().split(b"%")
    for escape in escapes:
        if len(escape) < 2 or any(chr(byte) not in hexdigits for byte in escape[:2]):
            raise ValueError(segment)
        data += bytes([int(escape[:2], 16)]) + escape[2:]
    return data.decode()


def segments_of(target):
    """The target's decoded segments, or None if it's malformed."""
    before, *written = target.replace("#", "?").split("?")[0].split("/")
    try:
        segments = [] if written == [""] else [decoded(segment) for segment in written]
    except ValueError:
        return None
    pieces = {piece for segment in segments for piece in segment.split("/")}
    return None if before or not written or {".", ".."} & pieces else segments


def is_rest(part):
    return part.endswith(":path}")


def fits(part, segment):
    if "{" not in part:
        return part == segment
    if "/" in segment:
        return False
    try:
        value = TYPES[part.strip("{}").split(":")[1]](segment)
    except ValueError:
        return False
    return str(value) == segment != "" and (type(value) is not int or -(2**63) <= value < 2**63)


def stretched(parts, segments):
    """The parts, with any path parameter repeated for each further segment."""
    return parts + [part for part in parts if is_rest(part)] * (len(segments) - len(parts))


def takes(parts, segments):
    parts = stretched(parts, segments)
    return len(parts) == len(segments) and all(map(fits, parts, segments))


def literals(parts):
    return {at for at, part in enumerate(parts) if "{" not in part}


def rest_start(parts):
    return next((at for at, part in enumerate(parts) if is_rest(part)), float("inf"))


def given(route, segments):
    """Each parameter's value as text, by its name."""
    return {
        name: "/".join(segments[at:]) if kind == "path" else segments[at]
        for name, (at, kind) in parameters(route.parts).items()
    }


def winners(routes, segments):
    """Of the matches that have a literal wherever any does, those that leave least to a path."""
    matching = [route for route in routes if takes(route.parts, segments)]
    literal = {at for route in matching for at in literals(route.parts)}
    best = [route for route in matching if literals(route.parts) == literal]
    return [r for r in best if rest_start(r.parts) == max(rest_start(b.parts) for b in best)]


def keepers(groups, route, segments):
    """The groups that keep the path from this route."""
    start = rest_start(route.parts)
    robbed = [group for group in groups if any(at >= start for at in literals(group.parts))]
    starts = [segments[:size] for size in range(len(segments) + 1)]
    return [group for group in robbed if any(takes(group.parts, first) for first in starts)]


def verdict(groups, routes, method, target):
    """How a trace's first line ends."""
    segments = segments_of(target)
    if segments is None:
        return "400 malformed path"
    on_path = winners(routes, segments)
    if not on_path or keepers(groups, on_path[0], segments):
        return "404 unknown path"
    allowed = ", ".join(sorted(route.method for route in on_path))
    handlers = " ties with ".join(route.name for route in on_path if route.method == method)
    return handlers or f"405 unsupported method (allowed: {allowed})"


def clause(keyword, names):
    return f" {keyword} " + ", ".join(names) if names else ""


class App:
    """A random routes file. Most of its names are in reach where they're used, but not all."""

    def __init__(self, rng, rest_chance=0, word_chance=0):
        self.word_chance = word_chance  # How often a step takes a word.
        self.rest_chance, self.groups = rest_chance, []  # How often a path parameter ends a path.
        self.rng, self.lines, self.steps, self.routes = rng, [], [], []
        self.check_lines = {}  # The group that holds each one, by its number.
        self.write_group(Group(None, [], []))

    def idle_checks(self, routes):
        """The `check` lines that have none of these routes in their group."""
        around = [group for route in routes for group in route.group.lineage()]
        return [line for line, group in self.check_lines.items() if group not in around]

    def text(self, routes, keeps_idle_checks=False):
        """The file with just these routes, and their checks. The others leave blank lines."""
        dropped = [route.line for route in self.routes if route not in routes]
        dropped += [] if keeps_idle_checks else self.idle_checks(routes)
        return "".join("\n" if n in dropped else f"{s}\n" for n, s in enumerate(self.lines, 1))

    def some(self, likely, unlikely):
        pool = sorted(set(likely + unlikely if self.rng.random() < 0.08 else likely))
        return self.rng.sample(pool, min(len(pool), self.rng.choice([0, 0, 1, 1, 2, 3])))

    def visible(self, group):
        return [step for step in self.steps if step.group in group.lineage()]

    def provided(self, group):
        return [value for step in self.visible(group) for value in step.provides]

    def some_needs(self, group, parts):
        return self.some(self.provided(group) + list(parameters(parts)), VALUE_NAMES + ["p0", "p1"])

    def some_checks(self, group):
        names = [step.name for step in self.visible(group)]
        drawn = self.some(names, [f"s{n}" for n in range(len(self.steps) + 2)])
        return [check for name in drawn for check in self.with_words(name)]

    def with_words(self, name):
        """The checks on one line for this step. A few give it a word wrongly, or leave one out."""
        takes_word = any(step.takes_word for step in self.steps if step.name == name)
        if not self.word_chance or takes_word == (self.rng.random() < 0.03):
            return [name]
        words = self.rng.sample(WORDS, self.rng.choice([1, 1, 2]))
        return [f"{name}({word})" for word in dict.fromkeys(words)]

    def draw_path(self, group, size):
        start = len(group.parts)
        added = [self.rng.choice(SEGMENTS).replace("@", f"p{start + i}") for i in range(size)]
        if any(map(is_rest, group.parts)):
            added = []
        elif added and self.rest_chance and self.rng.random() < self.rest_chance:
            added[-1] = f"{{p{start + size - 1}:path}}"
        return "/" + "/".join(added), group.parts + added

    def draw_step(self, group):
        # A value that another group provides is still free here.
        taken = self.provided(group)
        free = [value for value in VALUE_NAMES if value not in taken]
        needs, provides = self.some_needs(group, group.parts), self.some(free, taken + ["p0"])
        name = f"s{len(self.steps)}"
        if self.word_chance and self.rng.random() < self.word_chance:
            self.steps.append(Step(name, needs, [], group, takes_word=True))
            return f"step {name}({self.rng.choice(['v0', 'p0', name])}){clause('needs', needs)}"
        self.steps.append(Step(name, needs, provides, group))
        return f"step {name}{clause('needs', needs)}{clause('provides', provides)}"

    def draw_checks(self, group):
        names = self.some_checks(group)
        group.checks += names
        if names:
            self.check_lines[len(self.lines) + 1] = group
        return clause("check", names)

    def draw_route(self, group):
        path, parts = self.draw_path(group, self.rng.randint(0, 2))
        line, method = len(self.lines) + 1, self.rng.choice(METHODS)
        needs, checks = self.some_needs(group, parts), self.some_checks(group)
        self.routes.append(Route(f"h{line}", needs, checks, method, parts, group, line))
        return f"{method} {path} -> h{line}{clause('needs', needs)}{clause('check', checks)}"

    def write_group(self, group):
        rng, depth = self.rng, len(group.lineage()) - 1
        steps = [self.draw_step(group) for _ in range(rng.randint(0, 3) if depth else 5)]
        items = ["route"] * rng.randint(1, 4) + ["checks"] * rng.randint(0, 2) + steps
        rng.shuffle(items)
        for item in items:
            if item == "route" and depth < 3 and rng.random() < 0.4:
                path, parts = self.draw_path(group, rng.randint(0, 2 if self.rest_chance else 1))
                self.lines.append(f"group {path} {{")
                self.groups.append(Group(group, parts, [], len(self.lines)))
                self.write_group(self.groups[-1])
                self.lines.append("}")
            elif item == "route":
                self.lines.append(self.draw_route(group))
            else:
                self.lines.append(self.draw_checks(group) if item == "checks" else item)

    def provider(self, value, route):
        """The step that provides the value, or None if the path does."""
        origins = [step for step in self.visible(route.group) if value in step.provides]
        origins += [None] * (value in parameters(route.parts))
        if len(origins) != 1:
            raise Faulty("several origins" if origins else "no origin")
        return origins[0]

    def plan(self, route):
        """The steps that run before the route's handler, in order."""
        done, named = [], {step.name: step for step in self.visible(route.group)}

        def run(step, waiting):
            if step in waiting:
                raise Faulty("a cycle")
            if step is not None and step not in done:
                for need in step.needs:
                    provider = self.provider(need, route)
                    if provider is None and any(need in other.provides for other in self.steps):
                        raise Faulty("a forged value")
                    run(provider, waiting + [step])
                done.append(step)

        for holder in route.group.lineage() + [route]:
            for check in holder.checks:
                name, _, word = check.rstrip(")").partition("(")
                if name not in named:
                    raise Faulty("a check out of reach")
                if named[name].takes_word != bool(word):
                    raise Faulty("a word too many" if word else "a missing word")
                if check not in [step.title() for step in done]:
                    run(replace(named[name], word=word) if word else named[name], [])
        for need in route.needs:
            run(self.provider(need, route), [])
        return done
