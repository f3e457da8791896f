#!/usr/bin/env python3
"""Makes up functions, runs them in Python, and compares what happens with what $PROGRAM says.

Python itself is the reference here, so this shares no beliefs with the program. To search for
longer, pass a seed and a number of functions.
"""
import random
import sys
import warnings

from maker import make_source
from tool import reports_on
from world import World


def expect_none(lines, complaint):
    assert not lines, f"the reads on these lines of made.py {complaint}: {sorted(lines)}"


def compare(rng, count, is_exact):
    source, world = make_source(rng, count, is_exact), World()
    warnings.simplefilter("ignore")
    names = world.load(compile(source, "made.py", "exec"))
    for number in range(count):
        world.run_every_way(names[f"f{number}"])

    reports = reports_on(source, "made.py")
    reported = {report.line for report in reports}
    certain = {report.line for report in reports if report.is_certain}

    assert certain and reported - certain and world.succeeded - reported
    expect_none(world.failed - reported, "failed, but weren't reported")
    expect_none(certain & world.succeeded, "succeeded, but were called certainly unset")
    if is_exact:
        expect_none(reported - world.failed, "were reported, but never failed")
    print(f"{len(world.failed)} reads failed, {len(reported)} were reported, and {len(certain)} were certain")


def main(seed=1, count=300):
    for is_exact in (True, False):
        compare(random.Random(seed), count, is_exact)


main(*map(int, sys.argv[1:]))
