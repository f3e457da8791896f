#!/usr/bin/env python3
"""Puts each kind of statement that survives an exception beside each cause of a failed read.

Python shows whether the read fails with no exception. If it does, the route has to be the one that's
shown without that statement. Otherwise the route has to have the exception.
"""
import contextlib
import itertools

from reference import raises_name_error
from templates import fill
from tool import reports_on_each

# The search takes the shortest route, so it's tempted by the exception that skips a long body.
BODIES = [
    "log(1); log(2); log(3); log(4)",
    "for _ in rows: log(1); log(2)\nlog(3); log(4); log(5)",
    "if a: log(1); log(2); log(3)\nelse: log(4); log(5); log(6)",
    "if log(1): raise OSError\nlog(2); log(3); log(4); log(5)",
    "assert not log(1)\nlog(2); log(3); log(4); log(5)",
    "[log(log(log(c))) for c in 'ab']; log(1); log(2)",
]
GUARDS = [
    "try:\n BODY\nexcept OSError: HANDLER",
    "try:\n BODY\nexcept KeyError: HANDLER\nexcept Exception as error: HANDLER",
    "try:\n BODY\nexcept: HANDLER\nelse: log(0)\nfinally: log(0)",
    "try:\n try:\n  BODY\n finally: log(0)\nexcept Exception: HANDLER",
    "try:\n with suppress(KeyError):\n  BODY\nexcept Exception: HANDLER",
]

# In each, the read of x is on the last line, and ASIDE is one of those statements.
CAUSES = [
    "ASIDE\nfor x in rows: pass\nx",
    "for x in rows: pass\nASIDE\nx",
    "ASIDE\nif a: x = 1\nASIDE\nx",
    "if a: x = 1\nASIDE\nif not a: x",
    "for _ in rows:\n ASIDE\n if b(): x = 1\n x",
    "ASIDE\ntry: x = int(a)\nexcept TypeError: pass\nASIDE\nx",
    "try: x = int(a)\nexcept TypeError:\n ASIDE\n x",
    "for x in rows: pass\ntry:\n ASIDE\n log(1); log(2); log(3)\nfinally: x",
]

# Here it's the handler that makes the read fail.
NEEDED = [
    ("x = 1\nASIDE\nx", "del x"),
    ("ok = True\nASIDE\nif ok: x = 1\nx", "ok = False"),
    ("failed = None\nASIDE\nif failed: x\nx = 1", "failed = 1"),
    ("if 0: x = 1\nASIDE", "x"),
]


def forms(script):
    return [script, fill("def f():\n BODY\nf()", "BODY", script)]


def fails(source, log):
    return any(
        raises_name_error(exec, source, dict(a=a, b=bool, rows=rows, log=log, suppress=contextlib.suppress))
        for a, rows in itertools.product([None, 1], [[], [0]])
    )


def refuse(number):
    if number:
        raise OSError


def routes_of(sources, folder):
    """Quotes each line, since their numbers differ."""
    return [
        [[(source.split("\n")[line - 1].strip(), words) for line, words in report.route] for report in reports]
        for source, reports in zip(sources, reports_on_each(sources, folder))
    ]


def main():
    asides = [fill(guard, "BODY", body) for guard, body in itertools.product(GUARDS, BODIES)]
    handled = [aside.replace("HANDLER", "pass") for aside in asides]
    pairs = list(itertools.product(CAUSES, handled + [fill("with suppress(OSError):\n BODY", "BODY", BODIES[0])]))
    sources = [form for cause, aside in pairs for form in forms(fill(cause, "ASIDE", aside))]
    plain = [form for cause, _ in pairs for form in forms(fill(cause, "ASIDE", "pass"))]
    wrong = []
    for source, shown, expected in zip(sources, routes_of(sources, "aside"), routes_of(plain, "plain")):
        assert fails(source, log=lambda _: None) and expected, source

        # A test that keeps the run from a `raise` is shown, as one that keeps it from a `return` is.
        if [[turn for turn in route if "log(1)" not in turn[1]] for route in shown] != expected:
            wrong.append(f"needless: {source!r}: {shown}")

    scripts = [fill(cause, "ASIDE", aside.replace("HANDLER", handler)) for cause, handler in NEEDED for aside in asides]
    needing = [form for script in scripts for form in forms(script)]
    for source, shown in zip(needing, routes_of(needing, "needed")):
        assert fails(source, refuse) and not fails(source, log=lambda _: None), source
        if not shown or not all(any(words.startswith("an exception") for _, words in route) for route in shown):
            wrong.append(f"left out: {source!r}: {shown}")

    assert not wrong, f"{len(wrong)} of {len(sources + needing)} were wrong:\n" + "\n".join(wrong)


main()
