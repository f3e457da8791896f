#!/usr/bin/env python3
"""Gives a name each kind of meaning, calls it, and expects a report just if Python's call returns.

A call that's wrongly taken for an exit hides all that follows it, in silence.
"""
import builtins
import contextlib
import io
import itertools
import sys
import types

from reference import defined_by, raises_name_error
from tool import expect_reports_just_if

# In these, # is a name, and CALL is the statement that's tried. The function f makes that call.
PLAIN = "def f():\n CALL"
METHOD = "\n def run(self):\n  CALL\ndef f(): B().run()"
RAISES, RETURNS = "def #(*_): raise Oops", "def #(*_): pass"

# The module `other` has a function that returns under each of these names. So do the builtins, for die.
FUNCTION_NAMES = ["die", "exit", "quit"]
METHOD_NAMES = ["die", "__die", "fail", "skipTest"]

FUNCTIONS = [
    PLAIN,
    *(f"{definition}\n{PLAIN}" for definition in [
        RAISES,
        RETURNS,
        "def #(*_): sys.exit()",
        "def stop(): raise Oops\ndef #(*_): stop()",
        "# = lambda *_: sys.exit()",
        "# = print",
        "class #(str): pass",
        "from other import #",
        "from sys import exit as #",
        f"{RAISES}\n{RETURNS}",
        f"{RAISES}\n# = print",
        f"@other.forgiving\n{RAISES}",
        f"try: from other import #\nexcept ImportError:\n {RAISES}",
        f"{RAISES}\ndef g():\n global #; # = print\ng()",
        f"class A:\n {RAISES}",
        f"def g():\n {RAISES}",
        f"{RAISES}\nclass A:\n {RETURNS}",
        f"{RAISES}\ndef g(#): pass",
    ]),
    *(f"{outer}\n{inner}" for outer in [RAISES, RETURNS] for inner in [
        f"def f():\n {RAISES}\n CALL",
        f"def f():\n {RETURNS}\n CALL",
        "def f(#=print):\n CALL",
        "def f():\n for # in [print]: pass\n CALL",
        "def f(#=print):\n def g():\n  CALL\n g()",
        f"def f():\n {RAISES}\n def g():\n  nonlocal #; # = print\n g()\n CALL",
    ]),
]

METHODS = [
    f"class B:\n {RAISES}{METHOD}",
    f"class B:\n {RETURNS}{METHOD}",
    f"class B:\n @staticmethod\n {RAISES}{METHOD}",
    f"class B:\n @other.forgiving\n {RAISES}{METHOD}",
    f"class B:\n {RAISES}\n def __init__(self): self.# = print{METHOD}",
    f"class B:\n # = print{METHOD}",
    f"{RAISES}\nclass B:\n {RETURNS}{METHOD}",
    f"{RETURNS}\nclass B:\n {RAISES}{METHOD}",
    f"class B:\n {RAISES}\n def run(self):\n  def g():\n   CALL\n  g()\ndef f(): B().run()",
]

# Python renames __die in each class, so these only try the name die.
INHERITED = [
    f"class A:\n {RAISES}\nclass B(A):{METHOD}",
    f"class A:\n {RAISES}\nclass M(A): pass\nclass B(dict, M, metaclass=type):{METHOD}",
    f"class A:\n {RAISES}\nclass B(A):\n {RETURNS}{METHOD}",
    f"class A:\n {RAISES}\n def run(self):\n  CALL\nclass B(A):\n {RETURNS}\ndef f(): B().run()",
    f"class A:\n {RAISES}\nclass B(other.Base):{METHOD}",
    f"class Base:\n {RAISES}\nclass B(other.Base):{METHOD}",
    f"{RAISES}\nclass B(other.Base):{METHOD}",
]

# Each way for the class B to come by a fail method. Here # is a class that another file defines.
FOREIGN_BASES = ["other.Base", "unittest.TestCase", "other.Tests.Job"]
LINEAGES = [
    "class B(#):",
    "class A(#): pass\nclass B(A):",
    "class A(#): pass\nclass M(A): pass\nclass N: pass\nclass B(N, M):",
    "class Outer:\n class A(#): pass\nclass B(Outer.A):",
    "class Tests:\n class A(#): pass\n class M(A): pass\nclass B(Tests.M):",
    "class A(#): pass\nclass Outer:\n class A(unittest.TestCase): pass\nclass B(A):",
    "class A(#): pass\ndef g():\n class A(unittest.TestCase): pass\nclass B(A):",
    "class B(#): pass\nclass B(B):",
    "class TestOther(unittest.TestCase): pass\nclass B(#):",
    "class Latest(#): pass\nclass B(Latest):",
    "class TestMeta(type): pass\nclass B(#, metaclass=TestMeta):",
    "class TestMeta(type): pass\nclass B(#, metaclass=TestMeta or type):",
]

OTHERS = [
    *(
        (f"import unittest\n{lineage.replace('#', base)}{METHOD}", "self.fail()")
        for lineage, base in itertools.product(LINEAGES, FOREIGN_BASES)
    ),
    (f"from unittest import TestCase as A\nclass B(A):{METHOD}", "self.fail()"),
    (f"from other import Base as A\nclass B(A):{METHOD}", "self.fail()"),
    ("def f(self=other.Base()):\n CALL", "self.fail()"),
    ("class B(other.Base):\n @classmethod\n def run(cls):\n  CALL\nf = B.run", "cls.fail()"),
    (PLAIN, "sys.exit()"),
    (f"import sys as system\n{PLAIN}", "system.exit()"),
    (f"import other as sys\n{PLAIN}", "sys.exit()"),
    ("def f(sys=other):\n CALL", "sys.exit()"),
    (f"from typing import assert_never\n{PLAIN}", "assert_never(1)"),
    (f"import unittest\nclass B(unittest.TestCase):{METHOD}", "self.fail()"),
    (f"import argparse\nparser = argparse.ArgumentParser()\n{PLAIN}", "parser.error('no')"),
    (f"class Parser:\n def error(self, _): pass\nparser = Parser()\n{PLAIN}", "parser.error('no')"),
    ("def die(): raise Oops\ndef f():\n [(die(), x) for die in [str]]; x = 1", ""),
]


class Oops(Exception):
    pass


def returns(*_):
    pass


def fails(source):
    other = sys.modules["other"] = types.ModuleType("other")
    vars(other).update(dict.fromkeys(FUNCTION_NAMES, returns), forgiving=lambda _: returns)
    other.Base = type("Base", (), {"die": returns, "fail": returns})
    other.Tests = types.SimpleNamespace(Job=other.Base)
    function = defined_by(source, Oops=Oops, __builtins__=dict(vars(builtins), die=returns))
    with contextlib.redirect_stderr(io.StringIO()):
        return raises_name_error(function, about="x", ignoring=(Oops, SystemExit, AssertionError))


def main():
    cases = [
        (template.replace("#", name), f"{receiver}{name}()")
        for templates, receiver, names in [
            (FUNCTIONS, "", FUNCTION_NAMES),
            (METHODS, "self.", METHOD_NAMES),
            (INHERITED, "self.", ["die"]),
        ]
        for template, name in itertools.product(templates, names)
    ]
    sources = ["import other, sys\n" + text.replace("CALL", f"{call}; x; x = 1") for text, call in cases + OTHERS]
    expect_reports_just_if(fails, sources, "exits")


main()
