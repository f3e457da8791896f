#!/usr/bin/env python3
"""Gets each kind of context manager to a `with` in each way, and expects a report just if Python's
run goes on past the exception.
"""
import contextlib
import itertools

from tool import expect_reports_just_if

START = "from contextlib import *\n"
CLASS = "class Manager:\n def __init__(self, *_): pass\n def __enter__(self): pass\n def __exit__(self, *_): "
GENERATOR = "@contextmanager\ndef Manager(_):\n "

# Each defines Manager, which is called with the exception's type.
MANAGERS = [
    "from contextlib import suppress as Manager",
    "from contextlib import nullcontext as Manager",
    "import contextlib\nManager = contextlib.suppress",
    "Manager = lambda kind: suppress(kind)",
    "Manager = lambda kind: nullcontext(kind)",
    "def Manager(kind): return suppress(kind)",
    "def Manager(kind): return nullcontext(kind)",
    "def Manager(kind): return suppress(kind) if kind else nullcontext()",
    "class Manager(suppress): pass",
    "class Manager(nullcontext): pass",
    CLASS + "return True",
    CLASS + "return False",
    CLASS + "pass",
    GENERATOR + "try: yield\n except Oops: pass",
    GENERATOR + "try: yield from [0]\n except Oops: pass",
    GENERATOR + "try: yield\n except Oops: raise",
    GENERATOR + "try: yield\n except Oops: stop()\ndef stop(): raise Oops",
    GENERATOR + "try: yield\n finally: pass",
    GENERATOR + "try: risky()\n except Oops: pass\n yield",
]

# In each, f runs BODY in a Manager, and then does READ.
USES = [
    "def f():\n with Manager(Oops): BODY\n READ",
    "def f(a=1):\n with Manager(Oops) if a else nullcontext(): BODY\n READ",
    "def f(a=0):\n with nullcontext() if a else Manager(Oops): BODY\n READ",
    "def f(a=0):\n with a or Manager(Oops) or a: BODY\n READ",
    "def f():\n a = Manager(Oops)\n with a: BODY\n READ",
    "def f():\n a = b = Manager(Oops)\n with a: BODY\n READ",
    "def f():\n with (a := Manager(Oops)): BODY\n READ",
    "def f(a=1):\n b = Manager(Oops) if a else nullcontext()\n with b: BODY\n READ",
    "a = Manager(Oops)\ndef f():\n with a: BODY\n READ",
    "def f():\n f.a = Manager(Oops)\n with f.a: BODY\n READ",
    "def g(): return Manager(Oops)\ndef f():\n with g(): BODY\n READ",
    "@contextmanager\ndef g():\n with Manager(Oops): yield\ndef f():\n with g(): BODY\n READ",
    "def f():\n with ExitStack() as a:\n  a.enter_context(Manager(Oops))\n  BODY\n READ",
    "def g():\n with Manager(Oops): raise Oops\ndef f():\n g()\n READ\n x = 1",
    # The manager that's used here is another one.
    "def g(): a = Manager(Oops)\ndef f():\n a = nullcontext()\n with a: BODY\n READ",
    "def f():\n with nullcontext(Manager): BODY\n READ",
]

# These need Manager to be a class.
CLASS_USES = [
    "\nclass Sub(Manager): pass\ndef f():\n with Sub(): BODY\n READ",
    "\n def run(self):\n  with self: BODY\n  READ\ndef f(): Manager().run()",
    "\n def quietly(self): return self\ndef f():\n a = Manager()\n with a.quietly(): BODY\n READ",
    "\n def quietly(self): return self\ndef f():\n with Manager().quietly(): BODY\n READ",
]

ASYNC = [
    "@asynccontextmanager\nasync def manager():\n " + body + "\nasync def wait(): pass"
    "\nasync def g():\n async with manager(): BODY\n READ\ndef f(): g().send(None)"
    for body in ["try: yield\n except Oops: await wait()", "try: await wait()\n except Oops: pass\n yield"]
]


class Oops(Exception):
    pass


def risky():
    raise Oops


def fails(source):
    names = dict(Oops=Oops, risky=risky)
    exec(source, names)
    try:
        with contextlib.suppress(Oops):
            names["f"]()
    except UnboundLocalError:
        return True
    return False


def main():
    programs = [f"{manager}\n{use}" for manager, use in itertools.product(MANAGERS, USES)]
    programs += [CLASS + ending + use for ending in ["return True", "pass"] for use in CLASS_USES] + ASYNC
    sources = [START + program.replace("BODY", "x = risky()").replace("READ", "print(x)") for program in programs]
    expect_reports_just_if(fails, sources, "swallowing")


main()
