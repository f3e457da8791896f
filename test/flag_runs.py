#!/usr/bin/env python3
"""Tries every pair of ways to test or set a flag, and compares $PROGRAM with what Python does.

A slip about a flag removes a report in silence, so none of these is left to chance.
"""
import itertools
import warnings

from reference import raises_name_error
from tool import reports_on

SCALARS = ["None", "True", "False", "0", "1", "2", "-1", "''", "'r'", "'1'", "b''", "b'r'"]
TUPLES = ["()", "(0,)"]
CONSTANTS = SCALARS + TUPLES
VAGUE_CONSTANTS = ["0.0", "1.0", "2.5", "1j", "..."]
VALUES = [eval(source) for source in [*CONSTANTS, *VAGUE_CONSTANTS, "[]", "'w'"]]

# README.md says that these are remembered.
SIMPLE_TESTS = [
    "a",
    *(f"a {operator} {constant}" for operator in ["is", "is not"] for constant in ["None", "True", "False"]),
    *(f"a {operator} {constant}" for operator in ["==", "!="] for constant in SCALARS),
    *(f"a {operator} {items}" for operator in ["in", "not in"] for items in ["(1, 2)", "[None, 'r']", "(False, '')", "()"]),
]
SIMPLE_TESTS += [f"not {test}" for test in ["a", "a is None", "a is True", "a == 1", "a in (1, 2)", "a not in (1, 2)"]]

# These look much the same, but may say nothing of a, or the opposite.
OTHER_TESTS = [
    *(f"a {operator} 1" for operator in ["<", "<=", ">", ">=", "is", "is not", "&", "-"]),
    *["a == 1.0", "a != 0.0", "a == ()", "a != (0,)", "a in (1.0, 2)", "a in ((), 1)", "a in 'rw'", "a not in 'rw'"],
    *["1 == a", "'r' in a", "a == b", "b == 1", "-a == 1", "a.real == 1", "b == a == 1", "a == 1 == b", "a == (b or 1)"],
    *["(b or a) == 1", "(a if b else b) is None", "(a == 1) is None", "(a == 1) == False", "(a := b)", "(a := b) == 1"],
]

# Each # is a constant, which the first few plainly give to a.
SIMPLE_ASSIGNMENTS = ["a = #", "a = b = #", "b = a = #", "b, a = 7, #", "a, b = #, 7"]
OTHER_ASSIGNMENTS = ["a, b = b, #", "b, a = #, b", "a = b or #", "a = b if b else #", "a, b = b, (c := #)", "c = a, b = 7, #"]


def fails(function):
    pairs = itertools.product(VALUES, [None, 1, 2])
    return any(raises_name_error(function, a, b, ignoring=(TypeError, AttributeError)) for a, b in pairs)


def compare(bodies, is_exact):
    """A function that fails has to be reported. With `is_exact`, no other may be."""
    source = "".join(f"def f{number}(a, b):\n {body}\n" for number, body in enumerate(bodies))
    reported = {report.function for report in reports_on(source, "flags.py")}
    names, wrong = {}, []
    exec(source, names)
    for number, body in enumerate(bodies):
        has_failed, is_reported = fails(names[f"f{number}"]), f"f{number}" in reported
        if has_failed != is_reported and (has_failed or is_exact):
            wrong.append(f"{'missed' if has_failed else 'wrongly reported'}: {body!r}")
    assert not wrong, "\n".join(wrong[:20])


def tested_twice(firsts, seconds):
    return [f"if {first}: x = 1\n if {second}: return x" for first in firsts for second in seconds]


def assigned_and_tested(assignments, constants, tests):
    return [
        f"{assignment.replace('#', constant)}\n if {test}: {branches}"
        for assignment, constant, test in itertools.product(assignments, constants, tests)
        for branches in ["x = 1\n return x", "return x\n x = 1"]
    ]


def main():
    warnings.simplefilter("ignore")
    few_tests = ["a", "a is None", "a is not True", "a == 1", "a != 'r'", "a not in (1, 2)"]
    compare(tested_twice(SIMPLE_TESTS, SIMPLE_TESTS), is_exact=True)
    compare(assigned_and_tested(["a = #"], CONSTANTS, SIMPLE_TESTS), is_exact=True)
    compare(assigned_and_tested(SIMPLE_ASSIGNMENTS, SCALARS, few_tests), is_exact=True)

    compare(tested_twice(OTHER_TESTS, SIMPLE_TESTS) + tested_twice(SIMPLE_TESTS, OTHER_TESTS), is_exact=False)
    compare(assigned_and_tested(["a = #"], VAGUE_CONSTANTS, SIMPLE_TESTS), is_exact=False)
    compare(assigned_and_tested(["a = #"], CONSTANTS, OTHER_TESTS), is_exact=False)
    compare(assigned_and_tested(OTHER_ASSIGNMENTS, CONSTANTS, few_tests), is_exact=False)

    # Of a tuple that's unpacked from another, only its truth is known.
    compare(assigned_and_tested(SIMPLE_ASSIGNMENTS, TUPLES, ["a", "a is None"]), is_exact=True)
    compare(assigned_and_tested(SIMPLE_ASSIGNMENTS, TUPLES, few_tests), is_exact=False)


main()
