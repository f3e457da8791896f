#!/usr/bin/env python3
"""Makes up scripts whose functions call one another, and compares $PROGRAM with Python's runs of them.

It also expects the same verdicts on a top level as on a function with the same body, and the same
reports on functions with --functions-only as without. To search for longer, pass a seed and a number
of scripts.
"""
import random
import re
import sys
import warnings

from maker import Maker, make_source
from tool import reports_on, reports_on_each
from world import World

FUNCTIONS = ["f0", "f1", "f2"]


class ScriptMaker(Maker):
    """Writes a top level, which may call the functions in `callees`."""

    def __init__(self, rng, lines, is_exact, callees=()):
        super().__init__(rng, lines, is_exact)
        self.kind, self.callees = "plain", callees

    def top_level(self):
        self.add(0, "a, b = flags")
        for _ in range(3):
            self.block(0, 2, exits=["raise Oops"])
        self.add(0, f"raise Oops; {' = '.join(self.variables)} = 0")  # This only makes them variables.

    def block(self, indent, depth, exits):
        # Whatever goes wrong in a call is caught, so that it hides no later read from Python either.
        if self.callees and self.rng.random() < 0.3:
            self.add(indent, f"try: {self.rng.choice(self.callees)}(choose())")
            self.add(indent, "except: pass")
        super().block(indent, depth, exits)


class FunctionMaker(ScriptMaker):
    """Writes a function that reads the top level's x and flags. Its parameter may hide the flag b."""

    def function(self, name):
        self.parameter = self.rng.choice("bc")
        self.add(0, f"def {name}({self.parameter}):")
        self.block(1, 2, exits=["return"])

    def condition(self):
        return self.rng.choice([super().condition(), self.parameter, f"not {self.parameter}"])

    def simple(self, exits):
        read = f"(x, saw({len(self.lines) + 1}))"
        inner_reads = [f"[{read} for _ in rows()]", f"sorted(rows(), key=lambda _: {read})", f"class _: {read}"]
        return self.rng.choice([read, read, *inner_reads, *[f"if {self.condition()}: return"] * 2, "pass"])

    def compound(self, indent, depth, exits):
        for line in self.rng.choice([[f"if {self.condition()}:", "else:"], [f"if {self.condition()}:"], ["for _ in rows():"]]):
            self.add(indent, line)
            self.block(indent + 1, depth, exits)

    match = compound


def script_with_calls(rng):
    lines = []
    for number, name in enumerate(FUNCTIONS):
        FunctionMaker(rng, lines, True, FUNCTIONS[number + 1 :]).function(name)
    ScriptMaker(rng, lines, True, FUNCTIONS).top_level()
    return "\n".join(lines) + "\n"


def run_every_way(source):
    world, code = World(), compile(source, "made.py", "exec")
    names = world.load("")
    world.run_every_way(lambda *flags: exec(code, dict(names, flags=flags)))
    return world


def is_nested_rightly(source, report):
    """Whether each line of the route, and then the read, is in the function that was called last."""
    owners, owner = [], None
    for line in source.split("\n"):
        if not line.startswith(" "):
            owner = line[4:6] if line.startswith("def f") else None
        owners.append(owner)

    inside = None
    for line, text in [*report.route, (report.line, "")]:
        if owners[line - 1] != inside:
            return False
        if called := re.fullmatch(r"'(\w+)' is called", text):
            inside = called[1]
    return True


def compare_with_runs(rng, count):
    sources = [script_with_calls(rng) for _ in range(count)]
    all_reports = reports_on_each(sources, "scripts")
    for source, reports in zip(sources, all_reports):
        world = run_every_way(source)
        assert [report.line for report in reports] == sorted(world.failed), f"{world.failed} failed in:\n{source}"
        for report in reports:
            is_in_call = any("is called" in text for _, text in report.route)
            assert not report.is_certain or not (is_in_call or report.line in world.succeeded), f"{report}\n{source}"
            assert report.function == "<module>" and is_nested_rightly(source, report), f"{report}\n{source}"

    depths = {sum("is called" in text for _, text in report.route) for reports in all_reports for report in reports}
    assert depths >= {0, 1, 2}, depths


def compare_with_functions(rng, count):
    bodies = []
    while len(bodies) < count:
        ScriptMaker(rng, lines := [], is_exact=False).top_level()
        if not any("NameError" in line for line in lines):  # The two differ there.
            bodies.append(lines)

    scripts = ["\n".join(["", *lines]) for lines in bodies]
    functions = ["\n ".join(["def f():", *lines]) for lines in bodies]
    for source, *both in zip(scripts, reports_on_each(scripts, "top"), reports_on_each(functions, "functions")):
        in_script, in_function = ([(each.line, each.variable, each.is_certain) for each in reports] for reports in both)
        assert in_script == in_function, f"{in_script} isn't {in_function} in:{source}"


def compare_with_functions_only(rng, count):
    """The top level calls each function, and has doubtful variables that are named like its own."""
    source = make_source(rng, count, is_exact=False) + "if choose(): a = b = x = y = z = saw = risky = 0\n"
    source += "".join(f"f{number}(a, b)\n" for number in range(count))
    reports = reports_on(source, "both.py")
    own = [report for report in reports if report.function != "<module>"]
    assert own and own == reports_on(source, "both.py", "--functions-only")
    assert {report.variable for report in reports if report.function == "<module>"} == {"a", "b", "saw", "risky"}


def main(seed=1, count=300):
    warnings.simplefilter("ignore")
    compare_with_runs(random.Random(seed), count)
    compare_with_functions(random.Random(seed), count)
    compare_with_functions_only(random.Random(seed), count // 3)


main(*map(int, sys.argv[1:]))
