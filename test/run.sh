#!/bin/sh
# Tests the output and exit codes of the built program, $PROGRAM. It runs in an empty folder.
set -eu

# Runs the program, saves what it prints in the files out and err, and checks its exit code.
expect_exit() {
  expected_code=$1
  shift
  code=0
  "$PROGRAM" "$@" > out 2> err || code=$?
  if [ "$code" != "$expected_code" ]; then
    echo "$*: expected exit code $expected_code, but got $code: $(cat err)"
    exit 1
  fi
}

# The source is compiled, and never run.
echo 'open("ran", "w"); print("ran"); raise SystemExit(7)' > script.py
expect_exit 0 script.py
test ! -e ran
test ! -s out

expect_exit 2 missing.py
grep -q 'no such file or folder' err

# Nor is it run if it's named like a module that the program's own Python imports.
mkdir project
for name in dis inspect tokenize bytecode stet sitecustomize own_codec; do
  echo "open('$PWD/ran', 'w'); raise SystemExit(7)" > "project/$name.py"
done
echo '# coding: own_codec' > project/encoded.py
(cd project && PYTHONPATH=. expect_exit 2 . && test "$(cat err)" = 'unset-paths: ./encoded.py: unknown encoding: own_codec')
test ! -e ran

# These settings would have Python leave out a read's position, or the assert that it's in.
printf 'def f():\n    assert x\n    x = 1\n' > asserts.py
(export PYTHONNODEBUGRANGES=1 PYTHONOPTIMIZE=1 && expect_exit 1 asserts.py)

# What's named like a Python file, but can't be read, doesn't pass among others that can.
for make in 'mkfifo' 'ln -s nowhere' 'ln -s ../script.py'; do
  rm -rf folder && mkdir folder && touch folder/good.py
  $make folder/odd.py
  expect_exit 2 folder
  grep -q 'folder/odd.py' err
done

# A link to a folder is only followed if it's named.
mkdir outer inner && touch outer/good.py && cp asserts.py inner && ln -s ../inner outer/link
expect_exit 0 outer
grep -q "outer/link: .*only checked if it's named" err
expect_exit 1 outer/link

# A report that's lost to a full disk is an error.
code=0
"$PROGRAM" asserts.py > /dev/full 2> err || code=$?
test "$code" = 2
grep -q "couldn't write" err
