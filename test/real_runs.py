#!/usr/bin/env python3
"""Makes up functions, runs them in Python, and compares what happens with what $PROGRAM says.

Python itself is the reference here, so this shares no beliefs with the program. To search for
longer, pass a seed and a number of functions.
"""
import contextlib
import itertools
import os
import random
import re
import subprocess
import sys
import warnings

FLAGS = ["a", "b"]
FLAG_VALUES = [None, 0, 1, 2]


class Maker:
    """Writes one function. Every read is `v, saw(N)` on a line of its own, which N identifies.

    In an exact function, some run takes every route, so just the reads that fail may be reported.
    In the others, some routes need a call to raise that never does, or a second unset variable.
    """

    def __init__(self, rng, lines, is_exact):
        self.rng, self.lines, self.is_exact = rng, lines, is_exact
        self.variables = ["x"] if is_exact else ["x", "y", "z"]

    def function(self, name):
        self.add(0, f"def {name}(a, b):")
        for _ in range(3):
            self.block(1, 3, in_loop=False)
        self.add(1, f"return; {' = '.join(self.variables)} = 0")  # This only makes them local.

    def add(self, indent, text):
        self.lines.append("    " * indent + text)

    def condition(self):
        flag = self.rng.choice(FLAGS)
        return self.rng.choice(
            ["choose()", flag, flag, f"not {flag}", f"{flag} is None", f"{flag} == 1", f"{flag} and choose()"]
        )

    def block(self, indent, depth, in_loop):
        for _ in range(self.rng.randint(1, 2)):
            if depth and self.rng.random() < 0.4:
                self.compound(indent, depth - 1, in_loop)
            else:
                self.add(indent, self.simple(in_loop))

    def simple(self, in_loop):
        variable, flag = self.rng.choice(self.variables), self.rng.choice(FLAGS)
        saw = f"saw({len(self.lines) + 1})"
        exits = ["return", "raise Oops", *(["break", "continue"] if in_loop else [])]
        return self.rng.choice([
            *[f"{variable} = 1", f"{variable} = risky()", f"{variable}, {saw}"] * 3,
            f"del {variable}; {saw}",
            f"[({variable}, {saw}) for _ in rows()]",
            f"[{variable} := risky() for _ in rows()]",
            f"{flag} = {self.rng.choice(['True', 'False', 'None', '1', '2', 'any_value()'])}",
            f"if {self.condition()}: {self.rng.choice(exits)}",
            "risky()",
        ])

    def compound(self, indent, depth, in_loop):
        variable = self.rng.choice(self.variables)
        exact = [
            [f"if {self.condition()}:"],
            [f"if {self.condition()}:", "else:"],
            [f"for {variable} in rows():"],
            ["while choose():", "else:"],
            [f"try: {variable} = risky()", "except Oops:"],
            ["try: risky()", f"except Oops as {variable}:", "else:"],
        ]
        loose = [
            ["for _ in (1, 2):"],
            ["try:", "except Oops:"],
            ["try:", f"except Exception as {variable}:", "else:"],
            ["try:", "finally:"],
            ["try:", "except Oops:", "except NameError:", "finally:"],
            ["with suppress(Oops):"],
            ["with nullcontext():"],
        ]
        for header in self.rng.choice(exact if self.is_exact else exact + loose * 2):
            self.add(indent, header)
            if header.endswith(":"):
                self.block(indent + 1, depth, in_loop or header.startswith(("for", "while")))


class Oops(Exception):
    pass


def state_of(frame):
    """Says where each call in progress has got to, and what its flags and variables hold."""
    state = []
    while frame.f_code.co_name != "run_every_way":
        names = frame.f_locals
        flags = [repr(names.get(flag)) for flag in FLAGS]
        state.append((frame.f_lineno, frame.f_lasti, *flags, *(name in names for name in "xyz")))
        frame = frame.f_back
    return tuple(state)


class World:
    """Answers a function's calls, and notes the lines whose reads succeeded and failed."""

    def __init__(self):
        self.succeeded, self.failed = set(), set()

    def choose(self):
        """Replays the choices so far. After those it says no, and later yes if this state is new."""
        if self.used == len(self.choices):
            state = state_of(sys._getframe(1))
            self.choices.append(False if state not in self.states else None)
            self.states.add(state)
        self.used += 1
        return bool(self.choices[self.used - 1])

    def any_value(self):
        for a in FLAG_VALUES:
            if self.choose():
                break
        return a

    def risky(self):
        if self.choose():
            raise Oops

    def rows(self):
        while self.choose():
            yield

    def trace(self, frame, event, argument):
        if frame.f_code.co_filename != "made.py":
            return None
        frame.f_trace_lines = False
        if event == "exception" and issubclass(argument[0], NameError):
            traceback = argument[2]
            while traceback.tb_next:
                traceback = traceback.tb_next
            self.failed.add(traceback.tb_lineno)
        return self.trace

    def run_every_way(self, function):
        self.states = set()
        for a, b in itertools.product(FLAG_VALUES, repeat=2):
            self.choices = []
            while True:
                self.used = 0
                sys.settrace(self.trace)
                with contextlib.suppress(Oops, NameError):
                    function(a, b)
                sys.settrace(None)
                while self.choices and self.choices[-1] is not False:
                    self.choices.pop()
                if not self.choices:
                    break
                self.choices[-1] = True


def expect_none(lines, complaint):
    assert not lines, f"the reads on these lines of made.py {complaint}: {sorted(lines)}"


def compare(rng, count, is_exact):
    lines, world = [], World()
    for number in range(count):
        Maker(rng, lines, is_exact).function(f"f{number}")
    source = "\n".join(lines) + "\n"
    with open("made.py", "w") as file:
        file.write(source)

    warnings.simplefilter("ignore")
    names = dict(choose=world.choose, risky=world.risky, rows=world.rows, saw=world.succeeded.add)
    names.update(any_value=world.any_value, Oops=Oops, suppress=contextlib.suppress, nullcontext=contextlib.nullcontext)
    exec(compile(source, "made.py", "exec"), names)
    for number in range(count):
        world.run_every_way(names[f"f{number}"])

    result = subprocess.run([os.environ["PROGRAM"], "made.py"], capture_output=True, text=True)
    assert (result.returncode, result.stderr) == (1, ""), result.stderr
    headings = re.findall(r"^made.py:(\d+):\d+: '.' (.*) unset", result.stdout, re.M)
    reported = {int(line) for line, _ in headings}
    certain = {int(line) for line, verdict in headings if verdict == "is certainly"}

    expect_none(world.failed - reported, "failed, but weren't reported")
    expect_none(certain & world.succeeded, "succeeded, but were called certainly unset")
    if is_exact:
        expect_none(reported - world.failed, "were reported, but never failed")
    print(f"{len(world.failed)} reads failed, {len(reported)} were reported, and {len(certain)} were certain")


def main(seed=1, count=300):
    for is_exact in (True, False):
        compare(random.Random(seed), count, is_exact)


main(*map(int, sys.argv[1:]))
