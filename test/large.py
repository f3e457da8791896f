#!/usr/bin/env python3
"""Runs $PROGRAM on very large functions, and on flags that are meant to defeat its search."""
import itertools

from tool import output_on

GAVE_UP = "too tangled to follow"


def check(body, timeout=None):
    source = "def f(a, b):\n" + "".join(f"    {line}\n" for line in body)
    return output_on(source, "large.py", timeout=timeout)


def numbered(line, count):
    return [line.replace("#", str(number)) for number in range(count)]


# Each variable has a flag of its own.
assert check(numbered("if F#: v# = 1", 500) + numbered("if F#: g(v#)", 500)) == ""

# Each route passes hundreds of branches, and just one of them matters.
report = check(numbered("if g(): v# = 1", 500) + numbered("g(v#)", 500))
assert (report.count("may be unset"), report.count("<-")) == (500, 1000)

# Each route passes hundreds of `try` statements, and needs an exception in just one of them.
tries = numbered("try: g(g(g(g(g(#)))))\n    except E: pass", 200)
report = check(["ok = True", *tries, "try: g()", "except E: ok = False", *tries, *numbered("if not ok: g(v#); v# = 1", 20)], timeout=60)
assert (report.count("is certainly unset"), report.count("interrupts")) == (20, 20)

# The flag that matters is tested long before the read, with many that don't matter in between.
noise = numbered("if not F#: g()", 40)
assert check([*numbered("if F#: g()", 40), "if a: x = 1", "if not a: return", *noise, "g(x)"]) == ""

# Each of hundreds of lists is checked, and then handed on. Without its check, each gets a report.
piece = ["r# = list(a)", "if not r#: return", "g()", "for x# in r#: g()", "g(x#, r#)"]
lists = [line.replace("#", str(number)) for number in range(500) for line in piece]
assert check(lists) == ""
assert check([line.replace(": return", ": g()") for line in lists]).count("is false") == 500

# Ten pigeons don't fit in nine holes, but no search shows that quickly. The read mustn't pass in silence.
pigeons, holes = range(10), range(9)
body = [f"if not ({' or '.join(f'P{pigeon}_{hole}' for hole in holes)}): return" for pigeon in pigeons]
for hole, (first, second) in itertools.product(holes, itertools.combinations(pigeons, 2)):
    body.append(f"if P{first}_{hole} and P{second}_{hole}: return")
assert GAVE_UP in check([*body, "if a: x = 1", "return x"])

# A generated table, whose rows name things. This takes seconds.
assert check(["return [", *numbered("(A, B, C, D, E, F, G, H, #),", 20_000), "]"], timeout=90) == ""
