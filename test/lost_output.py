#!/usr/bin/env python3
"""Has $PROGRAM's output fail in each way, at the first report or a later one.

Reports that weren't written must never give the exit code of a run that went well.
"""
import itertools
import os
import subprocess

BAD = f"def f(): del {'x' * 1000}\n"  # 3,000 of its reports are more than a pipe can hold.
LOST = "unset-paths: couldn't write"


def run(paths, redirection="", stdout=None):
    """Returns the exit code as a shell sees it, and the lines on standard error."""
    command = f'("$PROGRAM" {paths}; echo $? > code) {redirection}'
    errors = subprocess.run(command, shell=True, stdout=stdout, stderr=subprocess.PIPE, text=True).stderr
    with open("code") as file:
        return int(file.read()), [line for line in errors.splitlines() if "gone.py" not in line]


def main():
    os.mkdir("jobs")
    for name, source in {"good": "", "one": BAD, "many": BAD * 3000, "jobs/a": BAD, "jobs/b": BAD}.items():
        with open(f"{name}.py", "w") as file:
            file.write(source)

    reader, closed_pipe = os.pipe()
    os.close(reader)
    runs = ["one.py", "many.py", "jobs", "one.py good.py", "good.py jobs one.py", "gone.py one.py"]
    for paths, redirection in itertools.product(runs, ["> /dev/full", ">&-", "1< good.py"]):
        code, errors = run(paths, redirection)
        assert (code, [line.startswith(LOST) for line in errors]) == (2, [True]), (paths, redirection, code, errors)

    for paths in runs:
        assert run(paths, stdout=closed_pipe) == (141, []), paths
    assert run("many.py", "| head -1 > first") == (141, [])

    # With nothing to write, nothing is lost.
    assert run("good.py", "> /dev/full") == run("good.py", stdout=closed_pipe) == (0, [])


main()
