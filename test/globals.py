#!/usr/bin/env python3
"""Reads and deletes each name that Python may supply, and has Python show whether it has a value."""
import builtins
import keyword
import pathlib
import subprocess
import sys

from reference import raises_name_error
from tool import expect_reports_just_if


def given_names():
    """Returns what a script or a package has before its first line."""
    pathlib.Path("package").mkdir()
    pathlib.Path("package/__init__.py").write_text("print(*globals())")
    runs = [["package/__init__.py"], ["-c", "import package"]]
    return {name for run in runs for name in subprocess.check_output([sys.executable, *run], text=True).split()}


def main():
    given = given_names()
    names = {*given, *vars(builtins), "_", "__all__", "__version__", "unicode", "WindowsError"}
    names -= {"__debug__", *keyword.kwlist}  # These can't be assigned.

    def fails(source):
        return raises_name_error(exec, source, {**dict.fromkeys(given), "__builtins__": builtins})

    uses = ["# = #", "del #; # = 1", "# = 1; del #; #"]
    expect_reports_just_if(fails, [use.replace("#", name) for name in sorted(names) for use in uses], "names")


main()
