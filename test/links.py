#!/usr/bin/env python3
"""Puts each kind of link in a folder, under each kind of name, and looks at what $PROGRAM says of it.

A folder that's left out has to be mentioned, unless it's hidden, and nothing else may change.
"""
import itertools
import os
import pathlib
import subprocess

# Where a link leads, from jobs. The program may not look outside jobs, so it can't tell what's there.
FOLDERS = ["sub", ".", ".hidden", ".hop", "../outside", os.path.abspath("outside")]
UNKNOWN = ["../outside/bad.py", "../nowhere", ".loop"]
OTHERS = ["first.py", "nowhere"]

SHOWN_NAMES = ["shared", "sub/shared", "v1.2", "two\nlines"]
HIDDEN_NAMES = [".shared", "sub/.shared", ".hidden/shared"]
BAD = "def f(): del x\n"


def run(*paths):
    result = subprocess.run([os.environ["PROGRAM"], *paths], capture_output=True, text=True)
    return result.returncode, result.stdout, result.stderr.splitlines()


def mentions(line, name):
    printed = name.replace("\n", "\ufffd")
    return line.startswith(f"unset-paths: {printed}: ") and line.endswith("only checked if it's named")


def try_links(targets, names):
    without_link = run("jobs")[:2]
    for target, name in itertools.product(targets, names):
        link = f"jobs/{name}"
        os.symlink(os.path.join("../" * name.count("/"), target), link)
        code, output, errors = run("jobs")
        os.remove(link)
        expected = [True] if name in SHOWN_NAMES and target not in OTHERS else []
        assert [mentions(line, link) for line in errors] == expected, (target, name, errors)
        assert (code, output) == without_link, (target, name, code, output)


def main():
    for folder in ["jobs/sub", "jobs/.hidden", "outside", "bare"]:
        os.makedirs(folder)
    for path in ["jobs/.hidden/bad.py", "outside/bad.py"]:
        pathlib.Path(path).write_text(BAD)
    os.symlink("sub", "jobs/.hop")
    os.symlink(".loop", "jobs/.loop")

    pathlib.Path("jobs/first.py").write_text("")
    try_links(FOLDERS + UNKNOWN + OTHERS, SHOWN_NAMES + HIDDEN_NAMES)
    pathlib.Path("jobs/first.py").write_text(BAD)
    try_links(FOLDERS, ["shared"])

    # It's mentioned even if there's nothing else to check.
    os.symlink("../outside", "bare/shared")
    code, _, errors = run("bare")
    assert code == 2 and mentions(errors[0], "bare/shared"), errors
    assert errors[1:] == ["unset-paths: bare: it has no .py files"], errors

    # Naming it has it checked, even along with the folder that it's in.
    assert "bare/shared/bad.py:" in run("bare", "bare/shared")[1]

    # One that's named like a Python file is just a file that can't be read.
    os.symlink("sub", "jobs/shared.py")
    code, _, [error] = run("jobs")
    assert code == 2 and "jobs/shared.py" in error and not mentions(error, "jobs/shared.py"), error


main()
