#!/bin/sh
# Tests the output and exit codes of the built program, $PROGRAM. It runs in an empty folder.
set -eu

# Runs the program, saves what it prints in the files out and err, and checks its exit code.
expect_exit() {
  expected_code=$1
  shift
  code=0
  "$PROGRAM" "$@" > out 2> err || code=$?
  if [ "$code" != "$expected_code" ]; then
    echo "$*: expected exit code $expected_code, but got $code: $(cat err)"
    exit 1
  fi
}

# The source is compiled, and never run.
echo 'open("ran", "w"); print("ran"); raise SystemExit(7)' > script.py
expect_exit 0 script.py
test ! -e ran
test ! -s out

expect_exit 2 missing.py
grep -q 'no such file or folder' err
