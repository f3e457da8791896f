#!/usr/bin/env python3
"""Assigns a list or a Boolean in each way, and hands it on in each way, between two tests of it.

Python shows whether the tests can disagree. A list that sits beside a Boolean mustn't make any
difference to it.
"""
import itertools
import types

from reference import raises_name_error
from templates import fill
from tool import expect_reports_just_if

# Each gives a the value #. c is true.
ASSIGNMENTS = [
    *["a = #", "a: object = #", "(a := #)", "if a := #: pass", "if (a := #) is None: pass"],
    *["a = # if c else #", "a = # if c else None", "a = None if not c else #", "a = c and #", "a = not c or #"],
    *["a = b = #", "b = a = #", "a = box.b = #", "box.b = a = #", "b = a = d = #", "b = (a := #)"],
    *["a, b = #, []", "b, a = [], #", "a, box.b = #, []", "box.b, a = [], #", "[a, b] = [#, []]"],
    *["a, b, d = #, [], []", "b, a, d = [], #, []", "b, d, a = [], [], #"],
    *["a, b, d, e = #, [], [], []", "b, a, d, e = [], #, [], []", "b, d, e, a = [], [], [], #"],
    *["(b, a), d = ([], #), []", "d, (a, b) = [], (#, [])", "a, *b = #, [], []", "b, *d, a = [], [], [], #"],
    *["a, b = (#, []) if c else (#, [1])", "b, a = [], (# if c else None)", "e = a, b = #, []"],
]

# Each passes a to `change`, which fills a list and does nothing to a Boolean.
HANDINGS = [
    "change(a)",
    *["g = a; change(g)", "g = h = a; change(h)", "change(g := a)", "g = a if c else 0; change(g)"],
    *["g, h = a, 0; change(g)", "h, g = 0, a; change(g)", "h, i, g = 0, 0, a; change(g)"],
    *["h, box.g = 0, a; change(box.g)", "h, i, g, j = 0, 0, a, 0; change(g)", "(h, g), i = (0, a), 0; change(g)"],
    *["g = [(a, 0)]; change(g[0][0])", "for g in a, 0: change(g)"],
]

# In these, the assignment itself gives the value another holder.
SHARINGS = [
    *itertools.product(["a = b = #", "b = a = #", "b = d = a = #", "b = (a := #)", "a = (b := #)"], ["change(b)"]),
    *itertools.product(["a = box.b = #", "box.b = a = #", "setattr(box, 'b', a := #)"], ["change(box.b)"]),
    ("a = box.items[0] = #", "change(box.items[0])"),
    ("e = a, b = #, 0", "change(e[0])"),
]

# And these leave the list alone.
LOOKS = ["pass", "g, h = len([*a]), 0", "() < tuple(a) < ()", "[] < a < []"]
ALONE = ["a, b = [], []", "a = [] if c else [1]", "if a := []: pass", "b, a, d, e = [], [], [], []"]


def change(value):
    if isinstance(value, list):
        value.append(1)


def fails(source):
    names = dict(c=True, box=types.SimpleNamespace(items={}), change=change)
    return raises_name_error(exec, source, names, about="x")


def main():
    pairs = [*itertools.product(ASSIGNMENTS, HANDINGS), *SHARINGS]
    pairs = [(start.replace("#", value), middle) for start, middle in pairs for value in ["[]", "list()", "False"]]
    pairs += itertools.product(ALONE, LOOKS)
    scripts = [f"{start}\nif a: x = 1\n{middle}\nif a: x" for start, middle in pairs]
    functions = [fill("def f():\n BODY\nf()", "BODY", script) for script in scripts]
    expect_reports_just_if(fails, functions + scripts, "assignments")


main()
