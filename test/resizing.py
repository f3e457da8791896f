#!/usr/bin/env python3
"""Changes a collection between two tests of it, and expects a report if Python's run then fails.

The methods come from Python's own types, so this doesn't share the program's list of them.
"""
import array
import collections
import io
import itertools

from reference import raises_name_error
from tool import reports_on

KINDS = [
    list,
    set,
    bytearray,
    collections.deque,
    collections.Counter,
    dict.fromkeys,
    collections.OrderedDict.fromkeys,
    lambda items: array.array("b", items),
    lambda items: array.array("u", map(chr, items)),
]

# Each fills or empties some kind of collection, or passes it to a function that does. b is 0.
STATEMENTS = [
    "a[b] = 1",
    "a[b] += 1",
    "a[:] = b, b",
    "a[b or 0] = 1",
    "a[1 if b else 0] = 1",
    "a[0 if b < 1 < 2 else 1] = 1",
    "a[abs(b)], c = 1, 2",
    "for a[b] in 1, 2: pass",
    "del a[b]",
    "del a[b and 1:]",
    "a += [1]",
    "c = a.append; c(1)",
    "[a.append(c) for c in (1, 2)]",
    "(lambda: a.append(1))()",
    "len(a); fill(a)",
    "len(a); fill(a, b or 1)",
    "len(a); fill(into=a)",
    "len(a); fill(a, *[b])",
    "len(a); fill(a, **{})",
    "len(a); fill(*[], a)",
    "len(a); fill(into=a, **{})",
    "b in a; fill(a)",
    "a[:]; fill(a)",
    "for c in a: pass\n fill(a)",
    "len(a); c = a; fill(c)",
    "len(a); c = b, a; fill(c[1])",
    "len(a); fill.last = a; fill(fill.last)",
    "len(a); c = {}; c[0] = a; fill(c[0])",
    "len(a); c = {d: a for d in 'k'}; fill(c['k'])",
    "len(a); global kept; kept = a; fill(kept)",
    "len(a); fill(a or b)",
    "len(a); fill(next(a for c in 'k'))",
    "len(a); fill((lambda: a)())",
    "len(a); (lambda c=a: fill(c))()",
]

# Here it's the assignment that shows a to be a collection.
BUILT = [
    *["[]", "[b]", "[1, 2, 3]", "{}", "{b: 1}", "{'k': 1, 'l': 2}", "{b}", "{1, 2, 3}", "[*range(b)]", "{**{}}"],
    *["list()", "dict()", "set()", "bytearray()", "deque()", "defaultdict(list)", "Counter()", "OrderedDict()"],
    *["collections.deque()", "sorted(())", "[c for c in ()]", "{c for c in ()}", "{c: b for c in ()}"],
    *(str(dict.fromkeys(range(size))) for size in [17, 40]),
    *(f"{opening}{'b, ' * 40}{closing}" for opening, closing in ["[]", "{}"]),
]

# Where a collection can live, and who can change it. It's set to VALUE, the function g runs CHANGE,
# and TESTS calls g between two tests.
HOMES = [
    "def f():\n a = VALUE\n def g(): CHANGE\n TESTS",
    "def f():\n a = VALUE\n def g():\n  def h(): CHANGE\n  h()\n TESTS",
    "def h():\n a = VALUE\n def g(): CHANGE\n return lambda: TESTS\nf = h()",
    "a = VALUE\ndef g(): CHANGE\ndef f(): TESTS",
    "a = VALUE\nclass C:\n def g(self): CHANGE\ng = C().g\ndef f(): TESTS",
]
VALUES_AND_CHANGES = [
    ("[]", "a.append(1)"),
    ("[]", "fill(a)"),
    ("eval('[]')", "len(a); fill(a)"),
    ("defaultdict(list)", "a[0]"),
]


def fill(into, *_):
    """Fills a collection that's empty, and empties any other."""
    if into:
        into.clear()
    elif hasattr(into, "append"):
        into.append(0)
    else:
        into.update({0: 1})


def argument_lists():
    return [(), (0,), (0, 0), ([],), ([0],), ({0: 1},), (b"\0",), ("\0",), (io.BytesIO(b"\0" * 4), 1)]


def fails(function):
    mistakes = (TypeError, AttributeError, LookupError, ValueError, EOFError, NotImplementedError)
    return any(
        raises_name_error(function, kind(items), b, ignoring=mistakes)
        for kind, items, b in itertools.product(KINDS, [[], [0]], [0, *argument_lists()])
    )


def around(statement, test="a", start="pass"):
    """x is unset just if the statement changes the answer to the test."""
    return f"{start}\n if {test}: x = 1\n else: y = 1\n {statement}\n return x if {test} else y"


def compare(bodies):
    """Returns the bodies that fail, and expects just those to be reported."""
    source = "".join(f"def f{number}(a, b):\n {body}\n" for number, body in enumerate(bodies))
    names = dict(vars(collections), collections=collections, fill=fill)
    exec(source, names)
    failing = {body for number, body in enumerate(bodies) if fails(names[f"f{number}"])}
    reported = {bodies[int(report.function[1:])] for report in reports_on(source, "resizing.py")}
    assert reported == failing, f"missed: {failing - reported}\nwrongly reported: {reported - failing}"
    return failing


def compare_across_functions():
    for home, (value, change) in itertools.product(HOMES, VALUES_AND_CHANGES):
        # Another variable of the same name changes nothing.
        for start, statement, is_changed in [(value, change, True), ("[]", f"a = {value}; {change}", False)]:
            source = home.replace("VALUE", start).replace("CHANGE", statement)
            source = source.replace("TESTS", "((x := 1) if a else 0, g(), x if a else 0)")
            names = dict(vars(collections), fill=fill)
            exec(source, names)
            assert fails(lambda *_: names["f"]()) == is_changed, source
            complaint = "missed" if is_changed else "wrongly reported"
            assert bool(reports_on(source, "shared.py")) == is_changed, f"{complaint}: {source!r}"


def main():
    methods = sorted({name for kind in KINDS for name in dir(kind([])) if not name.startswith("_")})
    assert len(compare([around(f"a.{method}(*b)") for method in methods])) > 20

    changes = [
        *(around(statement) for statement in STATEMENTS),
        *(around("fill(a)", start=f"a = {built}") for built in BUILT),
        around("a[b].append(1)", start="a = defaultdict(list)"),
        around("a.append(1)", test="a == b''"),
        around("a.clear()", test="a not in (b'\\0', None)"),
    ]
    assert compare(changes) == set(changes)
    compare_across_functions()


main()
