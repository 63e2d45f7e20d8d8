"""What the scripts share: running $PROGRAM on some routes, and loading the code that it prints."""
import ast
import os
import subprocess
from types import SimpleNamespace


def routec(command, routes, *request, stdin="", timeout=None):
    """Writes the routes to app.routes, and runs the command on that file."""
    with open("app.routes", "wb") as file:
        file.write(routes.encode())
    arguments = [os.environ["PROGRAM"], command, "app.routes", "--", *request]
    return subprocess.run(
        arguments, input=stdin, capture_output=True, encoding="utf-8", timeout=timeout
    )


def output_of(command, routes, *request, **options):
    """What the command prints. It has to succeed."""
    ran = routec(command, routes, *request, **options)
    assert ran.returncode == 0, (command, ran.returncode, ran.stderr[:1000])
    return ran.stdout


def printed_module(routes):
    """The names that the printed code defines, such as `dispatch`."""
    code, names = output_of("code", routes), {}
    ast.parse(code, feature_version=(3, 8))  # The oldest Python that README.md promises.
    exec(code, names)
    return SimpleNamespace(**names)


def routing_errors(module):
    return module.MalformedPath, module.UnknownPath, module.UnsupportedMethod


class NamingApp:
    """An app in which each handler returns its own name."""

    def __getattr__(self, name):
        return lambda *_: name


def answer_of(module, method, target):
    """The handler that the printed code reaches, or else the status, as a trace would give it."""
    try:
        return module.dispatch(NamingApp(), method, target)
    except routing_errors(module) as error:
        return str(error.status)


def run_tests(names):
    """Calls each function whose name starts with test_. A script passes its `globals()`."""
    tests = [value for name, value in names.items() if name.startswith("test_")]
    assert tests, "the script has no tests"
    for test in tests:
        print(test.__name__, flush=True)
        test()
