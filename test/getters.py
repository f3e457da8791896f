#!/usr/bin/env python3
"""Gets a list from each kind of function in each way, checks it, and has `flush` empty what's kept.

Python shows whether the loop that follows can run zero times.
"""
import itertools
import types

from reference import raises_name_error
from templates import fill
from tool import expect_reports_just_if

# Each is a function's body. box.jobs, STATE["jobs"] and JOBS all get emptied.
SOURCES = ["box.jobs", "STATE['jobs']", "STATE.get('jobs')", "JOBS", "held()", "Other().kept()", "same(box.jobs)"]
SOURCES += ["[0]", "list(box.jobs)", "box.jobs[:]", "[job for job in JOBS]", "made()", "Other().new()"]
BODIES = [
    "return #",
    "return # if box else []",
    "jobs = #\nreturn jobs",
    "jobs = #\nothers = jobs\nreturn others",
    "jobs, count = #, 0\nreturn jobs or []",
    "jobs = []\nif box: jobs = #\nreturn jobs",
    "jobs = #\njobs += [0]\nlook(jobs)\nreturn jobs",
    "jobs = #\njobs = sorted(jobs)\nreturn jobs",
    "jobs = []\ntry:\n jobs = #\n 1 / 0\nexcept ZeroDivisionError: return jobs\nreturn []",
    "try: 1 / 0\nexcept ZeroDivisionError as error: return #",
    "try: return #\nfinally:\n for job in JOBS: look([job])",
    "with memoryview(b''):\n for _ in 'a': return #",
    "if (jobs := #): return jobs\nreturn []",
    "jobs = box.jobs = #\nreturn jobs",
    "jobs = #\nSTATE['jobs'] = jobs\nreturn jobs",
    "global LAST\nLAST = jobs = #\nreturn jobs",
]

HELPERS = """def held(): return box.jobs
def made(): return [0]
def same(jobs): return jobs
class Other:
 def kept(self): return held()
 def new(self): return made()
"""

# Each has a function with that BODY, and an expression that calls it.
GETTERS = [
    ("def pending(*_):\n BODY", "pending()"),
    ("def pending(*_):\n BODY", "pending(*[])"),
    ("def pending():\n BODY\nfetch = pending", "fetch()"),
    ("@same\ndef pending():\n BODY", "pending()"),
    ("def pending(depth):\n if depth: return pending(0)\n BODY", "pending(1)"),
    ("def first(): return second()\ndef second(): return pending()\ndef pending():\n BODY", "first()"),
    ("async def pending():\n BODY", "await pending()"),
    *(("class Jobs:\n def pending(self):\n  BODY", f"{owner}.pending()") for owner in ["self", "Jobs()", "super()"]),
    ("class Jobs:\n def get(self):\n  BODY", "self.get()"),
    ("class Jobs:\n @staticmethod\n def pending():\n  BODY", "Jobs.pending()"),
    ("class Jobs:\n def __pending(self):\n  BODY\n def pending(self): return self.__pending()", "self.pending()"),
]
CHECKED = "rows = CALL\nassert len(rows)\nflush()\nfor x in rows: pass\nx"

# Here two classes have a method of the same name, and just one of them is a getter.
NAMESAKE = "class A:\n def pending(self): return FIRST\nclass HEADING:\n def pending(self): return SECOND\n def run(self):\n  USE"
HEIRS = [("B", ""), ("B(A)", ""), ("B", "class C(A, B): pass\nC().run()\nbox.jobs.append(0)\n")]


def programs():
    for source, body, (getter, call) in itertools.product(SOURCES, BODIES, GETTERS):
        start = HELPERS + fill(getter, "BODY", body.replace("#", source))
        use = CHECKED.replace("CALL", call)
        base = "Jobs" if getter.startswith("class") else ""
        yield fill(f"{start}\nclass Job({base}):\n async def run(self):\n  USE\nJob().run().send(None)", "USE", use)
        if call.startswith(("pending", "Jobs")):
            yield f"{start}\n{use}"

    for (first, second), (heading, heir) in itertools.product(itertools.permutations(["box.jobs", "[0]"]), HEIRS):
        start = NAMESAKE.replace("FIRST", first).replace("SECOND", second).replace("HEADING", heading)
        yield fill(f"{start}\n{heir}B().run()", "USE", CHECKED.replace("CALL", "self.pending()"))


def fails(source):
    names = dict(box=types.SimpleNamespace(jobs=[0]), STATE=dict(jobs=[0]), JOBS=[0], LAST=[], look=len)
    kept = [names["box"].jobs, names["STATE"]["jobs"], names["JOBS"]]
    names["flush"] = lambda: [jobs.clear() for jobs in [*kept, names["box"].jobs, names["STATE"]["jobs"], names["LAST"]]]
    return raises_name_error(exec, source, names, about="x", ignoring=StopIteration)


expect_reports_just_if(fails, list(programs()), "getters")
