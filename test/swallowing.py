#!/usr/bin/env python3
"""Gets each kind of context manager to a `with` in each way, and expects a report just if Python's
run goes on past the exception.
"""
import itertools

from reference import defined_by, raises_name_error
from tool import expect_reports_just_if

START = "from contextlib import *\nfrom functools import *\n"
BARE = "class Manager:\n def __init__(self, *_): pass\n def __enter__(self): pass\n"
CLASS = BARE + " def __exit__(self, *_): "
GENERATOR = "@contextmanager\ndef Manager(_):\n "

# Each defines Manager, which is called with the exception's type.
MANAGERS = [
    "from contextlib import suppress as Manager",
    "from contextlib import nullcontext as Manager",
    "import contextlib\nManager = contextlib.suppress",
    "Manager = lambda kind: suppress(kind)",
    "Manager = lambda kind: nullcontext(kind)",
    "def Manager(kind): return suppress(kind)",
    "def Manager(kind): return nullcontext(kind)",
    "def Manager(kind): return suppress(kind) if kind else nullcontext()",
    "class Manager(suppress): pass",
    "class Manager(nullcontext): pass",
    CLASS + "return True",
    CLASS + "return False",
    CLASS + "pass",
    GENERATOR + "try: yield\n except Oops: pass",
    GENERATOR + "try: yield from [0]\n except Oops: pass",
    GENERATOR + "try: yield\n except Oops: raise",
    GENERATOR + "try: yield\n except Oops: stop()\ndef stop(): raise Oops",
    GENERATOR + "try: yield\n finally: pass",
    GENERATOR + "try: risky()\n except Oops: pass\n yield",
]

# These wrap a function that makes a manager.
MANAGERS += [
    wrapping.replace("#", maker)
    for maker in ["suppress", "nullcontext"]
    for wrapping in [
        "Manager = partial(#)",
        "import functools\nManager = functools.partial(#, *[])",
        "from functools import partial as bind\nManager = bind(#)",
        "def Manager(kind): return partial(#, kind)()",
        "def Manager(kind): return partial(nullcontext, #)()",
        "def made(kind):\n with #(kind): yield\nManager = contextmanager(made)",
        "def made(_, kind):\n with #(kind): yield\nManager = partial(contextmanager(made), 0)",
    ]
]

# These give __exit__ a function that has another name, and that returns #.
MANAGERS += [
    manager.replace("#", result)
    for result in ["True", "None"]
    for manager in [
        BARE + " def handle(self, *_): return #\n __exit__ = handle",
        "def handle(*_): return True\n" + BARE + " def handle(self, *_): return #\n __exit__ = handle",
        "def handle(*_): return #\n" + BARE + " __exit__ = handle",
        "def handle(*_): return #\nother = handle\n" + BARE + " __aexit__ = __exit__ = other",
        BARE + " __exit__ = lambda *_: #",
        BARE + " def __handle(self, *_): return #\n __exit__ = partialmethod(__handle, 0)",
        "def keep(f): return f\n" + BARE + " @keep\n def handle(self, *_): return #\n __exit__ = handle",
        "class A:\n def handle(*_): return #\nclass B:\n def handle(*_): return 1\n" + BARE + " __exit__ = A.handle",
    ]
]

# In each, f runs BODY in a Manager, and then does READ.
USES = [
    "def f():\n with Manager(Oops): BODY\n READ",
    "def f(a=1):\n with Manager(Oops) if a else nullcontext(): BODY\n READ",
    "def f(a=0):\n with nullcontext() if a else Manager(Oops): BODY\n READ",
    "def f(a=0):\n with a or Manager(Oops) or a: BODY\n READ",
    "def f():\n a = Manager(Oops)\n with a: BODY\n READ",
    "def f():\n a = b = Manager(Oops)\n with a: BODY\n READ",
    "def f():\n with (a := Manager(Oops)): BODY\n READ",
    "def f(a=1):\n b = Manager(Oops) if a else nullcontext()\n with b: BODY\n READ",
    "a = Manager(Oops)\ndef f():\n with a: BODY\n READ",
    "def f():\n f.a = Manager(Oops)\n with f.a: BODY\n READ",
    "def g(): return Manager(Oops)\ndef f():\n with g(): BODY\n READ",
    "@contextmanager\ndef g():\n with Manager(Oops): yield\ndef f():\n with g(): BODY\n READ",
    "def f():\n with ExitStack() as a:\n  a.enter_context(Manager(Oops))\n  BODY\n READ",
    "def g():\n with Manager(Oops): raise Oops\ndef f():\n g()\n READ\n x = 1",
    # The manager that's used here is another one.
    "def g(): a = Manager(Oops)\ndef f():\n a = nullcontext()\n with a: BODY\n READ",
    "def f():\n with nullcontext(Manager): BODY\n READ",
]

# These need Manager to be a class.
CLASS_USES = [
    "\nclass Sub(Manager): pass\ndef f():\n with Sub(): BODY\n READ",
    "\n def run(self):\n  with self: BODY\n  READ\ndef f(): Manager().run()",
    "\n def quietly(self): return self\ndef f():\n a = Manager()\n with a.quietly(): BODY\n READ",
    "\n def quietly(self): return self\ndef f():\n with Manager().quietly(): BODY\n READ",
]

# So do these, in which it, or the class that it inherits from, makes its own instances.
MAKERS = [
    "@classmethod\n def of(cls): return cls()",
    "@classmethod\n def of(cls):\n  made = cls()\n  return made",
    "@staticmethod\n def of(): return Manager()",
]
CLASS_USES += [f"\n {maker}\ndef f():\n with Manager.of(): BODY\n READ" for maker in MAKERS]
CLASS_USES += [
    f"\nclass Base:\n {maker}\nclass Sub(Base, Manager): pass\nclass Loud(Base, nullcontext): pass"
    f"\ndef f():\n with {heir}.of(): BODY\n READ"
    for maker in MAKERS[:2]
    for heir in ["Sub", "Loud"]
]
CLASS_USES += [
    f"\n def again(self): return {kind}()\ndef f(a=Manager()):\n with a.again(): BODY\n READ"
    for kind in ["type(self)", "self.__class__"]
]

# Each gives the class Db a member NAME, which makes a manager from #. Another member's never swallows.
MEMBERS = [
    "def NAME(self): return #(Oops)",
    "@contextmanager\n def NAME(self):\n  with #(Oops): yield",
    "def made(self):\n  with #(Oops): yield\n NAME = contextmanager(made)",
    "NAME = staticmethod(partial(#, Oops))",
    "class NAME(#):\n  def __init__(self): super().__init__(Oops)",
]
OWNERS = ["self", "Db()", "super()", "dbs['main']", "get()", "get().db", "self.me().me()", "(self or None)", "[self][0]"]
DB = """class Db:
 MEMBER
 def other(self): return nullcontext()
 def me(self): return self
def get(): return dbs['main']
dbs = dict(main=Db())
Db.db = Db()
class Db(Db):
 def run(self):
  USE: BODY
  READ
f = Db().run"""


def method_programs():
    calls = ["with OWNER.NAME()", "with OWNER.NAME(*[])", "a = OWNER.NAME\n  with a()", "with OWNER.other()"]
    for member, maker, name, call, owner in itertools.product(
        MEMBERS, ["suppress", "nullcontext"], ["quiet", "__quiet"], calls, OWNERS
    ):
        program = DB.replace("MEMBER", member).replace("USE", call)
        yield program.replace("#", maker).replace("NAME", name).replace("OWNER", owner)


ASYNC = [
    "@asynccontextmanager\nasync def manager():\n " + body + "\nasync def wait(): pass"
    "\nasync def g():\n async with manager(): BODY\n READ\ndef f(): g().send(None)"
    for body in ["try: yield\n except Oops: await wait()", "try: await wait()\n except Oops: pass\n yield"]
]


class Oops(Exception):
    pass


def risky():
    raise Oops


def fails(source):
    return raises_name_error(defined_by(source, Oops=Oops, risky=risky), kind=UnboundLocalError, ignoring=Oops)


def main():
    programs = [f"{manager}\n{use}" for manager, use in itertools.product(MANAGERS, USES)]
    programs += [CLASS + ending + use for ending in ["return True", "pass"] for use in CLASS_USES] + ASYNC
    programs += method_programs()
    sources = [START + program.replace("BODY", "x = risky()").replace("READ", "print(x)") for program in programs]
    expect_reports_just_if(fails, sources, "swallowing")


main()
