#!/usr/bin/env python3
"""Has each kind of inner code change a variable in each way, and compares with what Python does.

An update such as `n += 1` needs a value, so it can't supply the first. But it can change a truth.
"""
import itertools

from reference import defined_by, raises_name_error
from tool import expect_reports_just_if

OPERATORS = ["+", "-", "*", "/", "//", "%", "**", "@", "<<", ">>", "&", "|", "^"]
UPDATES = [*(f"n {operator}= one" for operator in OPERATORS), "n += one if rows else 1", "n += (m := 1)"]
ASSIGNMENTS = [
    *(f"n = one {operator} one" for operator in OPERATORS),
    *["n = 1; n += 1", "m = 1; m += (n := 1)", "m = 1; m += 1; n = m", "n = 1 if rows else one + one"],
    *["for n in [1]: n += 1", "import os as n", "def n(): pass"],
]

# In these, # is the change, and `attempt` calls a function and survives its exception.
HELPERS = [
    "def g():\n  nonlocal n\n  #\n attempt(g)",
    "def g():\n  def h():\n   nonlocal n\n   #\n  h()\n attempt(g)",
    "class C:\n  def g():\n   nonlocal n\n   #\n attempt(C.g)",
    "def g():\n  class C:\n   nonlocal n\n   #\n attempt(g)",
    "def h():\n  nonlocal n; n += 1\n def g():\n  nonlocal n\n  #\n attempt(g)",
    "def h():\n  n = 1; lambda: n\n def g():\n  nonlocal n\n  #\n attempt(g)",
]

# Each would be safe if n were a flag, but the helper's update at # changes it.
FLAGS = [
    "n = 0\n #\n if n: x\n x = 1",
    "n = len(rows)\n if n: x = 1\n #\n if n: x",
    "n = len(rows)\n if n == 1: x = 1\n #\n if n == 1: x",
    "if (n := len(rows)): x = 1\n #\n if n: x",
]


class One(int):
    __matmul__ = __rmatmul__ = int.__mul__


def fails(source):
    return raises_name_error(defined_by(source, one=One(1), attempt=raises_name_error), [])


def main():
    helpers = [helper.replace("#", change) for helper, change in itertools.product(HELPERS, UPDATES + ASSIGNMENTS)]
    helpers.append(HELPERS[0].replace("#", "[n := 1 for _ in 'a']"))  # Python refuses this in a class.
    bodies = [f"{start}\n {helper}\n return n" for start in ["for _ in rows: n = 0", "n = 0"] for helper in helpers]
    bodies += [use.replace("#", helper.replace("#", "n += 1")) for use, helper in itertools.product(FLAGS, HELPERS)]
    expect_reports_just_if(fails, [f"def f(rows):\n {body}" for body in bodies], "updates")


main()
