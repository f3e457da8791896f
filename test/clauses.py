#!/usr/bin/env python3
"""Has a `try` assign x in all its clauses, and lets Python show whether an exception can get past.

The names come from Python's own built-ins, so this doesn't share the program's list of them.
"""
import builtins
import itertools
import keyword

from reference import raises_name_error
from templates import fill
from tool import expect_reports_just_if

NAMES = [name for name in vars(builtins) if not keyword.iskeyword(name) and name != "__debug__"]
KINDS = [
    *["OSError", "OSError as e", "(OSError, KeyError)", "(OSError, (KeyError,))", "(OSError, None)", "(OSError, len)"],
    *["(OSError, Missing)", "Missing", "OSError.Missing", "(OSError if raised else Missing)", "OSError(Missing)"],
    *["(Missing if not raised else OSError)", "BaseException", "(OSError, BaseException)", "(BaseException, OSError)"],
]

# Each gives the name # another meaning, for the lines in place of TRY, or else only seems to.
MEANINGS = [
    "def f(#=1):\n TRY\nf()",
    "def f():\n # = 1\n TRY\nf()",
    "def f(#=1):\n def g():\n  TRY\n g()\nf()",
    "# = 1\nTRY",
    "# = 1\ndef f():\n TRY\nf()",
    "def g():\n global #; # = 1\ndef f():\n TRY\ng(); f()",
    "from os import sep as #\ndef f():\n TRY\nf()",
    "class #: pass\ndef f():\n TRY\nf()",
    "def g(#): pass\ndef f():\n TRY\nf()",
    "class C:\n # = 1\n def f():\n  TRY\nC.f()",
]
PLACES = ["TRY", "def f():\n TRY\nf()"]

# These follow a plain `raise`, in the same statement as the `finally`. Oops may be defined or not.
RAISED_KINDS = ["Oops", "BaseException", "BaseException as e", "(Oops, BaseException)"]
LAST_KINDS = [*RAISED_KINDS, "Exception", ""]


def statement(place, kinds):
    """A kind of "" is a bare `except:`."""
    lines = ["try:", " try: x = risky()", *(f" except {kind}: x = 1" for kind in kinds), "finally: x"]
    return fill(place, "TRY", "\n".join(lines))


def raising_function(kinds):
    return "def f(kind):\n try: raise kind\n" + "".join(f" except {kind}: x = 1\n" for kind in kinds) + " finally: x\nf(kind)"


def fails(source):
    kinds = [OSError, KeyError, ValueError, KeyboardInterrupt, GeneratorExit]
    for kind, raised, names in itertools.product(kinds, [False, True], [{}, {"Oops": KeyError}]):

        def risky():
            raise kind

        if raises_name_error(exec, source, dict(names, kind=kind, risky=risky, raised=raised), about="x"):
            return True
    return False


def main():
    lists = [[name, ""] for name in NAMES]
    lists += [[*kinds, *last] for kinds in itertools.product(KINDS, repeat=2) for last in [[], [""]]]
    sources = [statement(place, kinds) for place, kinds in itertools.product(PLACES, lists)]
    for meaning, name in itertools.product(MEANINGS, ["OSError", "BaseException"]):
        for kinds in [[name, ""], [f"(KeyError, {name})", "BaseException"], [name]]:
            sources.append(statement(meaning.replace("#", name), kinds))
    lists = [[last] for last in LAST_KINDS] + list(itertools.product(RAISED_KINDS, LAST_KINDS))
    sources += map(raising_function, lists)
    expect_reports_just_if(fails, sources, "clauses")


main()
