#!/usr/bin/env python3
"""Puts a comprehension or a generator that reads x in each kind of place, and assigns x just after.

Python shows whether it ran before that. If it didn't, the read mustn't be reported.
"""
import itertools

from reference import raises_name_error, run_and_call
from templates import fill
from tool import expect_reports_just_if, reports_on

GENERATOR = "(x for _ in rows)"

# What else a generator does makes no difference to when it reads x.
ASSIGNING = [
    "((n := x) for _ in rows)",
    "(x for _ in rows if (n := 1))",
    "((n := 1, x)[1] for _ in rows)",
    "([n := x for _ in rows] for _ in rows)",
    "(x for _ in rows if any((n := 1) for _ in rows))",
]
EAGER = ["[x for _ in rows]", "{x for _ in rows}", "{x: 1 for _ in rows}", "[x for _ in [y for y in rows]]"]
CONSUMERS = ["min", "max", "any", "all", "next", "list", "tuple", "set", "frozenset", "dict", "sorted", "''.join"]

# Each # is a generator, which these go through at once.
CONSUMED = [*(f"{name}(#)" for name in CONSUMERS), "sum(#, ())", "next(#, None)", "sorted(#, key=len)", "[].extend(#)"]

# And these only keep it.
KEPT = [
    "#",
    *(f"{wrapper}({name}, #)" for wrapper in ["map", "filter", "keep"] for name in CONSUMERS),
    *["list([#])", "list((#, 1))", "next(iter([#]))", "next(iter(()), #)", "tuple([#] * 2)", "list(#.__name__)"],
    *["dict(key=#)", "dict(key=#, other=1)", "dict({}, key=#)", "{}.update(key=#)", "dict([(1, #)])"],
    *["[list, #]", "list and #", "list(keep(#))"],
]

# The variable that a generator assigns isn't checked, and isn't a flag.
AFTERWARD = [
    "if any((n := 1) for _ in rows): n",
    "n = 0\nany((n := 1) for _ in rows)\nif n: x\nx = 1",
    "a = rows[0]\nif a: x = 1\nany((n := 1) and a and x for _ in rows)",
    "c = [0]\nassert len(c)\nany((c := []) for _ in rows)\nfor x in c: pass\nx",
]

# These have the name of a consumer, but the file's own keep the generator.
NAMESAKES = [
    "def list(items): return items\ndef f(rows):\n list(#)\n x = 1",
    "class Stream:\n def extend(self, items): self.items = items\ndef f(rows):\n Stream().extend(#)\n x = 1",
]


def fails(source):
    return raises_name_error(run_and_call, source, dict(keep=lambda *items: items), [0])


def main():
    readers = [GENERATOR, *ASSIGNING, *EAGER]
    expressions = [place.replace("#", reader) for place, reader in itertools.product(CONSUMED + KEPT, readers)]
    expect_reports_just_if(fails, [f"def f(rows):\n {each}\n x = 1" for each in expressions], "laziness")
    expect_reports_just_if(fails, [f"rows = [0]\n{each}\nx = 1" for each in expressions], "top_level")

    functions = [fill("def f(rows):\n BODY", "BODY", lines) for lines in AFTERWARD]
    scripts = [f"rows = [0]\n{lines}" for lines in AFTERWARD]
    expect_reports_just_if(fails, functions + scripts, "afterward")

    # A name is only a guess, which may be enough for a report, but not for a certain one.
    for source in (each.replace("#", GENERATOR) for each in NAMESAKES):
        assert not fails(source)
        assert not any(report.is_certain for report in reports_on(source, "namesake.py")), source


main()
