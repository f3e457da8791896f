#!/usr/bin/env python3
"""Reads x from each kind of inner code, in each setting, and has Python show whether that can fail."""
import itertools

from tool import expect_reports_just_if, reports_on

# In these, # is an expression that reads x. They run it at once.
AT_ONCE = [
    *(f"class C{heading}: y = #" for heading in ["", "(dict)", "(*[dict])", "(**{})", "(metaclass=type)"]),
    "class C(dict if b else list): y = #",
    "@keep\nclass C: y = #",
    "class C: y: #",
    "class C:\n class D: y = #",
    "class C:\n def m(self, y=#): return super()",
    "class C: y = [# for _ in rows]",
    "class C: y = sum(# for _ in rows)",
    "class C:\n for _ in rows: y = #",
    "class C:\n exit = keep\n exit()\n y = #",
]

# These don't run it, or have an x of their own.
NOT_READ = [
    "class C:\n def m(self): return #",
    "class C: y = lambda: #",
    "class C: y = (# for _ in rows)",
    "class C: x = a; y = #",
    "def g():\n class C: y = #",
]

# Each is a function's body, with one of those in place of @@, and the expression.
SETTINGS = [
    ("@@\nx = 1", "x"),
    ("x = 1\n@@", "x"),
    ("if a: x = 1\n@@", "x"),
    ("if b: x = 1\n@@", "x"),
    ("if not b: x = 1\n@@", "x"),
    ("if a: x = 1\nif not a: return\n@@", "x"),
    ("if a: x = 1\n@@", "(x if a else 0)"),
    ("if a: x = 1\n@@", "(x if b else 0)"),
    ("if G: x = 1\n@@", "(x if G else 0)"),
]

# In these, a name in the inner code looks like the function's flag or variable, or changes it.
NAMESAKES = [
    "if a: x = 1\nclass C:\n a = 1\n if a: y = x",
    "if a: x = 1\nclass C:\n a: int\n if a: y = x",
    "if a: x = 1\nclass C:\n global a\n if a: y = x",
    "if G: x = 1\nclass C:\n G = 1\n if G: y = x",
    "if a: x = 1\nclass C:\n nonlocal a; a += 1\n if a: y = x",
    "if Q: x = 1\nclass C:\n Q.append(1)\n if Q: y = x",
    "q = list(Q)\nif q: x = 1\nclass C:\n q.append(1)\n if q: y = x",
    "class C: x = a\nreturn x\nx = 1",
    "class C:\n nonlocal x; x = 1\n y = x\nx = 1",
    "class C:\n nonlocal x; x += 1\nx = 1",
]


def fails(source):
    for a, b, flag in itertools.product([False, True], repeat=3):
        names = dict(keep=lambda *_, **__: None, G=flag, Q=[], a=1)
        exec(source, names)
        try:
            names["f"](a, b, [1, 2])
        except NameError as error:
            assert "'x'" in str(error), error
            return True
    return False


def main():
    bodies = [
        setting.replace("@@", inner.replace("#", read))
        for inner, (setting, read) in itertools.product(AT_ONCE + NOT_READ, SETTINGS)
    ]
    sources = ["def f(a, b, rows):\n " + body.replace("\n", "\n ") for body in bodies + NAMESAKES]
    expect_reports_just_if(fails, sources, "inner")

    # Where the read is the inner code's, it's never certain, and the report names the variable's owner.
    for report in reports_on("\n".join(sources[: len(bodies)]), "all.py"):
        assert not report.is_certain and report.function == "f", report


main()
