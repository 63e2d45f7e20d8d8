# Generated by routec. Edit the routes file, and not this one.
#
# Call dispatch(app, method, target, request). Each step and handler is a plain function of `app`,
# which is given the request and then the values that it needs. A step returns what it provides, as
# a tuple if there are several values, and refuses the request by raising an exception.
import inspect as _inspect
import re as _re
from urllib.parse import unquote_to_bytes as _unquote
from uuid import UUID as _UUID


class MalformedPath(Exception):
    status = 400


class UnknownPath(Exception):
    status = 404


class UnsupportedMethod(Exception):
    status = 405

    def __init__(self, allowed):
        super().__init__(allowed)
        self.allowed = allowed


def dispatch(app, method, target, request=None):
    """Runs the steps and the handler for a target that's still percent-encoded."""
    segments = _split(target)
    methods = _match(segments, len(segments))
    if not methods:  # None if no route matches, and empty if a group keeps the path.
        raise UnknownPath(target)
    if method not in methods:
        raise UnsupportedMethod(sorted(methods))
    return methods[method](app, request, segments)


def _split(target):
    path = target.partition("?")[0].partition("#")[0]
    if not path.startswith("/") or _re.search("%(?![0-9A-Fa-f]{2})", path):
        raise MalformedPath(target)
    if path == "/":
        return []
    try:
        segments = [_unquote(part).decode("utf-8") for part in path[1:].split("/")]
    except UnicodeError:
        raise MalformedPath(target) from None
    pieces = "/".join(segments).split("/")  # An escaped slash can't hide a dot segment.
    if "." in pieces or ".." in pieces:
        raise MalformedPath(target)
    return segments


def _first_match(search):
    # The search of a very deep branch yields a path's methods, or a further search to try first.
    searches = [search]
    while searches:
        found = next(searches[-1], None)
        if found is None:
            searches.pop()
        elif isinstance(found, dict):
            return found
        else:
            searches.append(found)
    return None


def _is_kept(segments, start):
    # Whether a path parameter at `start` would take a literal from a group that the path is under.
    # A row has the position of its group's last literal, or -1, and then the rows that it leads to.
    pending = [(0, 0)]
    while pending:
        row, depth = pending.pop()
        last_literal, literals, parameters = _GROUP_TREE[row]
        if last_literal >= start:
            return True
        if depth < len(segments):
            segment = segments[depth]
            if segment in literals:
                pending.append((literals[segment], depth + 1))
            pending += [(child, depth + 1) for accepts, child in parameters if accepts(segment)]
    return False


def _is_int(segment):
    return _re.fullmatch("0|-?[1-9][0-9]{0,18}", segment) and -(2**63) <= int(segment) < 2**63


def _is_uuid(segment):
    return _re.fullmatch("[0-9a-f]{8}(-[0-9a-f]{4}){3}-[0-9a-f]{12}", segment)


def _is_text(segment):
    return segment != "" and "/" not in segment


_is_path = _is_text  # Each segment that a path parameter takes has to be text.


def _expect_none(result):
    # Otherwise a check that returned False, or a coroutine, would let every request through.
    if result is not None:
        raise TypeError("a step that provides nothing has to return None, or raise to refuse")


def _expect_value(result):
    # Calling an async function or a generator runs none of its body, and so none of its checks.
    if _inspect.isawaitable(result) or _inspect.isgenerator(result) or _inspect.isasyncgen(result):
        raise TypeError("a step has to be a plain function")
    return result


_SAID_NO = "a check's value can't be None or False: it has to raise to refuse"


def _expect_approval(result):
    # A check that returns None or False as its one value is saying no. 0, "" and [] are values.
    if result is None or result is False:
        raise TypeError(_SAID_NO)
    return _expect_value(result)


def _expect_approvals(*values):
    # So is one that provides either among several values.
    for value in values:
        if value is None or value is False:
            raise TypeError(_SAID_NO)


def _expect_tuple(result):
    # Otherwise a dict would be unpacked as its keys, a str as its letters, and a set in any order.
    if not isinstance(_expect_value(result), tuple):
        raise TypeError("a step that provides several values has to return a tuple")
    return result
