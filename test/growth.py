#!/usr/bin/env python3
"""Expects $PROGRAM's work to grow in step with a function's length, whatever makes it long.

It compares processor time, which depends little on how busy the machine is. That leaves out the
sandboxed Python, whose dis module is itself slow on a function with thousands of branches.
"""
import resource

from tool import reports_on

# Each is a start, a piece that's repeated with a number in place of #, and an end.
SHAPES = [
    ("return [", "A, ", "]"),
    ("return (", "(a, #), ", ")"),
    ("return {", "a, ", "}"),
    ("return {", "#: [a], ", "}"),
    ("return {", "**a, ", "}"),
    ("return [", "*[a], ", "]"),
    ("g(", "a, ", ")"),
    ("g(", "*a, a, ", ")"),
    ("", "g(a); ", "pass"),
    ("", "a.sort(key=lambda _: a + #)\n ", "pass"),
    ("", "class C#: b = a\n ", "pass"),
    ("", "if a: a.g(#)\n ", "pass"),
    ("", "v# = ", "[]"),
    ("assert len(a)\n ", "a.g(#); g(a); assert len(a)\n ", "for x in a: pass\n return x"),
]


def seconds_for(start, piece, end, count):
    pieces = "".join(piece.replace("#", str(number)) for number in range(count))
    before = resource.getrusage(resource.RUSAGE_CHILDREN).ru_utime
    assert reports_on(f"def f(a):\n {start}{pieces}{end}\n", "long.py") == []
    return resource.getrusage(resource.RUSAGE_CHILDREN).ru_utime - before


def main():
    slow = []
    for shape in SHAPES:
        # Eight times the length should take 8 times as long, and would take 64 if it were squared.
        short, long = seconds_for(*shape, 2_000), seconds_for(*shape, 16_000)
        if long > 0.5 and long > 24 * short:
            slow.append(f"{shape}: {short:.2f} s, and then {long:.2f} s")
    assert not slow, "\n".join(slow)


main()
