#!/usr/bin/env python3
"""Makes up code that checks, shares and changes a list before a loop, and runs it every way in Python.

A read that fails has to be reported, and a check mustn't change which reads are called certain. To
search for longer, pass a seed and a number of programs.
"""
import itertools
import random
import sys

from reference import raises_name_error
from templates import fill
from tool import reports_on_each

# The empty ones matter most, and a single item is the easiest to lose.
VALUES = [
    *["[]", "[0]", "list(items())", "[c for c in items()]", "set(items())", "tuple(items())", "dict.fromkeys(items())"],
    *["items()", "iter(items())", "(c for c in items())", "made()", "lazy()", "other", "other[:]", "box.rows"],
    *["other or []", "[0] if choose() else lazy()", "box.rows = [0]", "other = [0]", "held()"],
]
TESTS = ["rows", "len(rows)", "len(rows) > 0", "not len(rows) < 1", "rows and choose()", "choose() or rows", "len(rows) < 2"]
STATEMENTS = [
    *["rows.append(0)", "rows += [0]", "rows.pop()", "rows.clear()", "del rows[0]", "rows[:] = []", "rows *= 0", "rows -= {0}"],
    *["other = rows", "other, c = rows, 0", "c, other = 0, rows", "box.rows = rows", "keep(rows)", "keep(*[rows])"],
    *["other.clear()", "del other[:]", "box.rows.pop()", "flush()", "drain(rows)", "(rows or other).clear()"],
    *["drop = rows.clear", "drop()", "inner()", "[rows.pop() for c in items()]", "for c in rows, other: c.clear()"],
    *["for c in rows: pass", "print(rows, end='', file=box)", "sorted([0], key=flush)", "len(rows)", "choose()"],
]
HELPERS = ["def made(): return list(items())", "def lazy(): yield from items()", "def held(): return box.rows"]
INNERS = ["pass", "pass", "rows.clear()", "keep(rows)", "@ rows; rows = lazy()", "@ rows; rows = []"]


class Box:
    def write(self, _):
        pass


def block(rng, depth):
    lines = []
    for _ in range(rng.randint(0, 2)):
        if depth and rng.random() < 0.3:
            header = rng.choice([f"if {rng.choice(TESTS)}:", "if choose():", "for _ in items():", "try:"])
            lines.append(nested(header, block(rng, depth - 1) or ["pass"]))
            lines += ["except (TypeError, AttributeError, LookupError): pass"] * (header == "try:")
        else:
            lines.append(f"rows = {rng.choice(VALUES)}" if rng.random() < 0.15 else rng.choice(STATEMENTS))
    return lines


def nested(header, lines):
    return fill(f"{header}\n BODY", "BODY", "\n".join(lines))


def make_source(rng):
    """`rows` is a function's own, a global that a function checks, or the top level's."""
    start = ["other = [0]", "drop = list", f"rows = {rng.choice(VALUES)}"]
    body = [*block(rng, 2), f"assert {rng.choice(TESTS)}", *block(rng, 2)]
    body += [f"for x in {rng.choice(['rows', 'enumerate(rows)'])}: pass", "x"]
    home, inner = rng.choice(["function", "global", "top level"]), "def inner(): " + rng.choice(INNERS)
    start.append(inner.replace("@", "nonlocal" if home == "function" else "global"))
    if home == "function":
        lines = [nested("def f():", start + body), "f()"]
    elif home == "global":
        lines = [*start, nested("def f():", ["global rows, other, drop", *body]), "f()"]
    else:
        lines = start + body
    return "\n".join([*HELPERS, *lines, ""])


def fails(source):
    code = compile(source, "made.py", "exec")
    for answers in itertools.product([False, True], repeat=6):
        choices, kept, box = iter(answers), [], Box()
        box.rows = [0]
        names = dict(box=box, keep=kept.append, drain=lambda rows: rows.clear())
        names.update(choose=lambda: next(choices, False), items=lambda: [0] * next(choices, False))
        names.update(flush=lambda *_: [each.clear() for each in [box.rows, *kept]])
        if raises_name_error(exec, code, names, ignoring=(AssertionError, TypeError, AttributeError, LookupError, RuntimeError)):
            return True
    return False


def main(seed=1, count=3000):
    rng = random.Random(seed)
    sources = [make_source(rng) for _ in range(count)]
    believed = 0
    for source, reports in zip(sources, reports_on_each(sources, "lists")):
        assert not any(report.is_certain for report in reports), f"called certain:\n{source}"
        if not reports:
            believed += 1
            assert not fails(source), f"missed:\n{source}"
    assert believed > count // 5, f"only {believed} checks were believed"
    print(f"{believed} of {count} checks were believed")


main(*map(int, sys.argv[1:]))
