#!/usr/bin/env python3
"""Reads x from each kind of inner code, in each setting, and has Python show whether that can fail."""
import itertools

from reference import raises_name_error, run_and_call
from templates import fill
from tool import expect_reports_just_if, reports_on

# Each is a callee and its arguments, which hold a lambda in place of KEY.
SORTS = [
    *itertools.product(
        ["sorted", "min", "max", "builtins.max"],
        ["rows, KEY", "rows or [1], KEY", "(r for r in rows), KEY", "*[rows], KEY", "rows, KEY, **{}", "rows, **{}, KEY"],
    ),
    *itertools.product(
        ["rows.sort", "[rows][0].sort", "list(rows).sort", "imported.sort"],
        ["KEY", "reverse=b, KEY", "KEY, reverse=0 < b < 2", "KEY, reverse=b, **{}", "*(), reverse=b, KEY"],
    ),
]

# In these, # is an expression that reads x. They run it at once.
AT_ONCE = [
    *(f"class C{heading}: y = #" for heading in ["", "(dict)", "(*[dict])", "(**{})", "(metaclass=type)"]),
    "class C(dict if b else list): y = #",
    "@keep\nclass C: y = #",
    "class C: y: #",
    "class C:\n class D: y = #",
    "class C:\n def m(self, y=#): return super()",
    "class C: y = [# for _ in rows]",
    "class C: y = sum(# for _ in rows)",
    "class C:\n for _ in rows: y = #",
    "class C:\n exit = keep\n exit()\n y = #",
    *(f"{sorter}({arguments})".replace("KEY", "key=lambda row: #") for sorter, arguments in SORTS),
    "sorted(rows, key=lambda row, other=rows, *, last=rows: #)",
    "sorted(rows, key=lambda row: [# for _ in rows])",
    "sorted(rows, key=lambda row: max(rows, key=lambda other: #))",
    "[sorted(rows, key=lambda row: #) for _ in rows]",
    "class C: y = sorted(rows, key=lambda row: #)",
    "(rows\n.sort(\nkey=lambda row: #))",
    "try: pass\nfinally: rows.sort(key=lambda row: #, reverse=a or b)",
    # The compiler gives each side of these choices its own copy of the call.
    "return sorted(rows, key=lambda row: #, reverse=True if b else False)",
    "return sorted(rows, key=lambda row: #, **({} if b else {}))",
]

# These don't run it, or have an x of their own.
NOT_READ = [
    "class C:\n def m(self): return #",
    "class C: y = lambda: #",
    "class C: y = (# for _ in rows)",
    "class C: x = a; y = #",
    "def g():\n class C: y = #",
    *(f"{callee}(key=lambda row: #)" for callee in ["keep", "dict", "sort", "{}.update", "max([keep])"]),
    "max([{}]).update(key=lambda row: #)",
    "keep(sorted, key=lambda row: #)",
    "keep(rows.sort, *rows, key=lambda row: #)",
    "max(rows, default=lambda: #)",
    "max(rows, default=lambda: #, key=abs)",
    "max(rows, key=abs, default=lambda: #)",
    "max(*[rows], default=lambda: #)",
    "max(*[rows], key=abs, default=lambda: #)",
    "max({'key': lambda row: #})",
    "max(*{'key': lambda row: #})",
    "max([lambda: #], key=id)",
    "sorted(rows, key=keep(lambda row: #))",
    "sorted(rows, key=lambda x: #)",
    "sorted(rows, key=lambda row: id(lambda: #))",
    "max([1], key=lambda row: (yield #))",
    "def g(): sorted(rows, key=lambda row: #)",
    "lambda: sorted(rows, key=lambda row: #)",
]

# Each is a function's body, with one of those in place of @@, and the expression.
SETTINGS = [
    ("@@\nx = 1", "x"),
    ("x = 1\n@@", "x"),
    ("if a: x = 1\n@@", "x"),
    ("if b: x = 1\n@@", "x"),
    ("if not b: x = 1\n@@", "x"),
    ("if a: x = 1\nif not a: return\n@@", "x"),
    ("if a: x = 1\n@@", "(x if a else 0)"),
    ("if a: x = 1\n@@", "(x if b else 0)"),
    ("if G: x = 1\n@@", "(x if G else 0)"),
]

# In these, a name in the inner code looks like the function's flag or variable, or changes it.
NAMESAKES = [
    "if a: x = 1\nclass C:\n a = 1\n if a: y = x",
    "if a: x = 1\nclass C:\n a: int\n if a: y = x",
    "if a: x = 1\nclass C:\n global a\n if a: y = x",
    "if G: x = 1\nclass C:\n G = 1\n if G: y = x",
    "if a: x = 1\nclass C:\n nonlocal a; a += 1\n if a: y = x",
    "if Q: x = 1\nclass C:\n Q.append(1)\n if Q: y = x",
    "q = list(Q)\nif q: x = 1\nclass C:\n q.append(1)\n if q: y = x",
    "class C: x = a\nreturn x\nx = 1",
    "class C:\n nonlocal x; x = 1\n y = x\nx = 1",
    "class C:\n nonlocal x; x += 1\nx = 1",
    "if a: x = 1\nsorted(rows, key=lambda a: x if a else 0)",
    "sorted(rows, key=lambda row: (x := a))\nreturn x\nx = 1",
    "sorted(rows, key=lambda row: any((x := a) for _ in rows))\nreturn x\nx = 1",
]

# In these, what matters is when the lambda is called, or whether it is.
TIMINGS = [
    "sorted(rows, key=lambda row: x, reverse=(x := 1))",
    "x = sorted(rows, key=lambda row: x)",
    "sorted([], key=lambda row: exit(a))\nreturn x\nx = 1",
    "def g(): sorted([], key=lambda row: exit(a))\ng()\nreturn x\nx = 1",
    *(
        f"if a: x = 1\n{use}sorted(rows, key={choice})"
        for use in ["", "return "]
        for choice in ["(lambda row: x) if a else None", "None if not a else lambda row: x"]
    ),
]

FUNCTION = "import builtins\nfrom sys import argv as imported\ndef f(a, b, rows):\n BODY"


def fails(source):
    for a, b, flag in itertools.product([False, True], repeat=3):
        names = dict(keep=lambda *_, **__: None, G=flag, Q=[], a=1, arguments=(a, b, [1, 2]))
        names["sort"] = names["keep"]
        if raises_name_error(run_and_call, source, names, *names["arguments"], about="x"):
            return True
    return False


def as_script(body):
    """Returns the body as a top level that has the same variables."""
    return FUNCTION.partition("def")[0] + "a, b, rows = arguments\n" + body


def main():
    bodies = [
        setting.replace("@@", inner.replace("#", read))
        for inner, (setting, read) in itertools.product(AT_ONCE + NOT_READ, SETTINGS)
    ]
    sources = [fill(FUNCTION, "BODY", body) for body in bodies + NAMESAKES + TIMINGS]
    expect_reports_just_if(fails, sources, "inner")
    scripts = [as_script(body) for body in bodies if "return\n" not in body and "return sorted" not in body]
    expect_reports_just_if(fails, scripts, "top_level")

    # Where the read is the inner code's, it's never certain, and the report names the variable's owner.
    for report in reports_on("\n".join(sources[: len(bodies)]), "all.py"):
        assert not report.is_certain and report.function == "f", report


main()
