#!/usr/bin/env python3
"""Runs $PROGRAM on scripts with hundreds of functions that call one another.

Each takes a few seconds. It's processor time that's limited, which depends little on how busy the
machine is.
"""
import random
import resource

from tool import reports_on

COUNT = 500
MOST_SECONDS = 20


def script(body, callee_count, module_count=1):
    """Each function calls the next and some others, and then runs `body` for each module's number."""
    rng, lines = random.Random(1), []
    for number in range(module_count):
        lines += [f"try: import m{number}; have{number} = True", f"except ImportError: have{number} = False"]
    for number in range(COUNT):
        lines.append(f"def f{number}(a, b):")
        for callee in [(number + 1) % COUNT, *rng.sample(range(COUNT), callee_count - 1)]:
            lines.append(f" if {rng.choice(['a', 'not a', 'b', 'a > 1'])}: f{callee}(a - 1, b)")
        lines += [" " + body.replace("#", str(each)) for each in range(module_count)]
    return "\n".join([*lines, "if __name__ == '__main__': f0(1, 2)\n"])


def check(source):
    before = resource.getrusage(resource.RUSAGE_CHILDREN).ru_utime
    reports = reports_on(source, "many.py")
    seconds = resource.getrusage(resource.RUSAGE_CHILDREN).ru_utime - before
    assert seconds < MOST_SECONDS, f"it took {seconds:.0f} s"
    return reports


assert check(script("if have#: m#.go()", callee_count=3, module_count=10)) == []
assert check(script("if have#: m#.go()", callee_count=20)) == []
assert len(check(script("m#.go()", callee_count=3))) == COUNT

# The last function's read is as deep as there are functions.
*_, deepest = check(script("m#.go()", callee_count=1))
assert [text for _, text in deepest.route if "called" in text] == [f"'f{number}' is called" for number in range(COUNT)]

# Thousands of variables, and just the last is unset.
chain = "".join(f"v{number + 1} = v{number} + 1\n" for number in range(20_000))
assert [report.variable for report in check(f"v0 = 0\n{chain}last += 1\n")] == ["last"]
