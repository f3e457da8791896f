#!/usr/bin/env python3
"""Writes each kind of literal at each size, since the compiler has other code for long ones.

Python shows whether building it can raise, and whether a loop over it can run zero times.
"""
from reference import defined_by, raises_name_error
from tool import expect_reports_just_if

SIZES = [0, 1, 2, 3, 4, 15, 16, 17, 18, 30, 31, 35, 40]

# Each has its brackets, and an item in which # is a number. The variable `odd` can't be hashed.
KINDS = [
    *((brackets, item) for brackets in ["[]", "()", "{}"] for item in ["#", "odd", "(#, 'k')"]),
    *(("{}", item) for item in ["#: 0", "'k#': odd", "#: [odd, {0: odd}]", "odd: #", "(odd, #): 0"]),
    *((brackets, item) for brackets in ["[]", "{}"] for item in ["*odd", "*()"]),
    ("{}", "**{}"),
]


def literals():
    for (opening, closing), item in KINDS:
        for size in SIZES:
            yield opening + "".join(item.replace("#", str(number)) + ", " for number in range(size)) + closing


def fails(source):
    function = defined_by(source)
    return any(raises_name_error(function, odd, ignoring=TypeError) for odd in [[], 1, (), (1,)])


def main():
    statements = [f"x = {literal}" for literal in literals()]
    statements += ["x = {1 if odd is None else odd: 0}", "x = {odd if odd is not None else 1: 0}", "x = {odd, 1}"]
    for size in SIZES[1:]:
        for item in ["0, ", "odd, "]:
            statements += [f"{'x, ' * count} = [{item * size}]" for count in (size, size + 1)]
            statements += [f"{'x, ' * count} = {item * size}" for count in (size, size + 1)]

    sources = [f"def f(odd):\n try: {statement}; odd()\n except: return x" for statement in statements]
    sources += [f"def f(odd):\n for x in {literal}: pass\n return x" for literal in literals()]
    expect_reports_just_if(fails, sources, "literals")


main()
