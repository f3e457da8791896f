#!/usr/bin/env python3
"""Reads each kind of name in each kind of place, and expects the report to quote the source's own."""
import itertools
import re

from tool import reports_on_each

# The last two are written out as the compiler would have them.
NAMES = ["width", "_width", "__width", "___width", "__width_", "__width__", "__a__b", "__é", "_Job__width", "_J__b__c"]
CLASSES = ["Job", "_Job", "__Job", "Job_", "J__b", "__"]

# In each, # may be unset.
BODIES = [
    "if a: # = 1\n  return 'é', #",
    "if a: # = 1\n  # += 1",
    "if a: # = 1\n  del (#)",
    "if a: # = 1\n  return [# for _ in a]",
    "if a: # = 1\n  return f'''{a}\n {a:{#}}'''",
    "if a: # = 1\n  return ('é' f'\\n{a}'\n f'''\n{a} {#=}''')",
    "# = 1\n  del #\n  return #",
    "try: a()\n  except E as #: pass\n  return #",
    "try: #\n  except NameError: return #\n  # = 1",
    "def g():\n   if a: # = 1\n   return #",
]


def main():
    cases = list(itertools.product(NAMES, CLASSES, BODIES))
    sources = [f"class {heading}:\n def f(a):\n  {body.replace('#', name)}" for name, heading, body in cases]

    # A class may read a top-level variable by its private name.
    cases.append(("__width", "Job", ""))
    sources.append("if a: _Job__width = 1\nclass Job: y = __width")

    wrong = []
    for (name, *_), source, reports in zip(cases, sources, reports_on_each(sources, "spellings")):
        quoted = [re.findall(r"^'(\w+)'", words) for report in reports for _, words in report.route]
        if {report.variable for report in reports}.union(*quoted) != {name}:
            wrong.append(f"{source!r}: {reports}")
    assert not wrong, f"{len(wrong)} of {len(sources)} were wrong:\n" + "\n".join(wrong)


main()
