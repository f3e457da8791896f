#!/usr/bin/env python3
"""Tries each way to check a list and each method of one, and compares $PROGRAM with what Python does.

A slip here removes a report in silence, so none of these is left to chance.
"""
import itertools

from reference import defined_by, raises_name_error
from templates import fill
from tool import expect_reports_just_if, reports_on_each

NUMBERS = ["-1", "0", "1", "2", "1" + "0" * 30]
OPERATORS = ["==", "!=", "<", "<=", ">", ">="]
TESTS = [
    "rows",
    "len(rows)",
    *(f"len(rows) {operator} {number}" for operator in OPERATORS for number in NUMBERS),
    *(f"{number} {operator} len(rows)" for operator in OPERATORS for number in NUMBERS),
    *["0 < len(rows) < 2", "0 <= len(rows) < 2", "2 > len(rows) > 0", "2 > len(rows) >= 0"],
]

# Each has a test in place of #, and then the loop in place of @.
PLACES = [
    *["if #: return\n @", "if not #: return\n @", "assert #\n @", "if #:\n  @", "if #: pass\n else:\n  @"],
    *["if a or #: return\n @", "if # and a: return\n @", "if a and #:\n  @", "if # or a:\n  @"],
    *["if #: print(end='')\n @", "while not #: rows = [1]; a += 1; assert a < 3\n @"],
]

KINDS = [list, tuple, set, dict.fromkeys, lambda items: "".join(map(str, items))]
ARGUMENTS = [(), (0,), (0, 0), ([],), ([0],), ({0},), (slice(None),), ("0",)]
MISTAKES = (AssertionError, AttributeError, TypeError, LookupError, ValueError)


def try_checks():
    sources = []
    for test, place, sequence in itertools.product(TESTS, PLACES, ["rows", "enumerate(rows)"]):
        template = f"def f(rows, a):\n rows = list(rows)\n {place.replace('#', test)}\n"
        sources.append(fill(template, "@", f"for x in {sequence}: pass\nreturn x"))

    def fails(source):
        function = defined_by(source)
        return any(raises_name_error(function, [0] * size, a, ignoring=MISTAKES) for size in range(3) for a in (0, 1))

    expect_reports_just_if(fails, sources, "checks")


def try_methods():
    """A method that can empty its collection has to be reported, and no other may be, unless it's special."""
    methods = sorted({name for kind in KINDS for name in dir(kind([]))})
    sources = [f"def f(rows, a):\n assert len(rows)\n rows.{name}(*a)\n for x in rows: pass\n return x\n" for name in methods]
    for name, source, reports in zip(methods, sources, reports_on_each(sources, "methods")):
        function = defined_by(source)
        has_failed = any(raises_name_error(function, kind([0]), a, ignoring=MISTAKES) for kind in KINDS for a in ARGUMENTS)
        assert bool(reports) == (has_failed or name.startswith("__")), name


try_checks()
try_methods()
