# Reviews

## 2027-01-07, at 9847313
I ran about 80 small programs through both the tool and Python, most of them about checked lists.
I also tried 6,000 made-up files of mixed syntax, Python's own library with its site-packages, odd
encodings, line ends and file names, links, pipes, files cut short, and large or deeply nested
functions. Nothing crashed, and no file that couldn't be checked passed as clean. All five bugs are
in the rules for a checked list. The first three hide a crash, and the others are needless reports.

### Bugs, worst first
**1. A list that comes from one of the file's own getters is trusted to have no other holder.**

    class Mailer:
        def __init__(self): self.jobs = [1]
        def pending(self): return self.jobs
        def flush(self): self.jobs.clear()
        def run(self):
            rows = self.pending()
            if len(rows) == 0: return None
            self.flush()
            for row in rows: last = row
            return last
    Mailer().run()

It should report `last`, and exit with 1. Python raises UnboundLocalError, and NOTES.md doesn't trust
the result of "a function of this file that returns what it looked up". It printed nothing, and
exited with 0. It did the same with a plain function:

    STATE = {"jobs": [1]}
    def pending():
        jobs = STATE["jobs"]
        return jobs
    def run():
        rows = pending()
        if len(rows) == 0: return None
        STATE["jobs"].clear()
        for row in rows: last = row
        return last
    run()

That's also missed if `pending` is `return lookup("jobs")`, with `def lookup(k): return STATE[k]`.
It's reported if `pending` is `return STATE["jobs"]`.

**2. A check outlasts an `await`, though the enclosing function holds the list.**

    import asyncio
    async def main():
        rows = [1]
        async def work():
            if len(rows) == 0: return None
            await asyncio.sleep(0)
            for row in rows: last = row
            return last
        task = asyncio.create_task(work())
        await asyncio.sleep(0)
        rows.clear()
        await task
    asyncio.run(main())

It should report `last`. Python raises UnboundLocalError, and NOTES.md says that once other code may
hold the list, "it may be emptied by a pause". It printed nothing, and exited with 0, as it did with
`rows = []` in place of `rows.clear()`. README.md admits such a gap for a flag, but NOTES.md rules it
out for a list.

**3. A call that removes an item keeps the check, if it's named like a method that doesn't.**

    import queue
    def drain(q):
        rows = q.queue
        if len(rows) == 0: return None
        q.get()
        for row in rows: last = row
        return last
    q = queue.Queue(); q.put(1); drain(q)

It should report `last`. Python raises UnboundLocalError. The list came from an attribute, so by
NOTES.md any call may empty it but one "of a method that removes nothing", and `Queue.get` removes
an item. It printed nothing, and exited with 0.

**4. An unrelated class's member undoes a check.**

    class Stats:
        count = 0
    def f(text):
        if len(text) == 0: return None
        commas = text.count(",")
        for letter in text: last = letter
        return last, commas

It should print nothing, as it does without `Stats`. The ticket says that the loop runs, and NOTES.md
keeps a check across "one of Python's own" methods that removes nothing. It said that `last` may be
unset, by a route on which `len(text) == 0` is false and the loop runs zero times, which is the
ticket's own complaint. These got such a report too, and none without the class:
- `rows = list(src)`, a check, `rows.append("total")` and the loop, if any class in the file has an
  `append` method. README.md says "Adding to it is fine."
- `words = line.split()`, `if not words: return None` and the loop, if a dataclass in the file has a
  field `split`. README.md says that `.split` goes by name.

**5. `.readlines` or `.split` doesn't show a list if it's called on an imported name.**

    from sys import stdin
    lines = stdin.readlines()
    if not lines: raise SystemExit("no input")
    for line in lines: last = line
    print(last)

It should print nothing, as it does with `import sys` and `sys.stdin.readlines()`. README.md says
that a check of the truth counts for what came from "a `.split` or a `.readlines` method". It said
that `last` may be unset, and exited with 1. It did the same for `.split(",")` on an imported string.

### For the owner to decide
README.md or NOTES.md names each of these gaps. I tried them all.

Needless reports:
- **`def f(rows): if not rows: return`, and then the loop, is still reported,** even with `rows: list`.
  That's NOTES.md's open question, and the usual way to write the ticket's third item. So is such a
  check after `head, *rows = items`, where `rows` can only be a list.
- `rows = self.rows`, a check, `logging.info("go")` and then the loop is reported.
- So are a loop with a later `if rows: print(last)`, and two `if len(rows) > 0:` of which the first
  has the loop and the second the read. Their routes contradict themselves.
- **A working script can be told "certainly unset".** One has `gettext.install("app")`,
  `print(_("hello"))` and a later `for _ in range(3)`. Another has `try: unicode` and
  `except: unicode = str`. README.md says of the first kind only that it "may be reported".
- One variable that's compared with 250 strings, each twice and guarding its own variable, took 15 s
  and gave 168 "too tangled" reports on correct code. With 100 strings it was clean in 0.7 s, and with
  500 I stopped it after 40 s.

Crashes that pass with exit code 0:
- A checked list that's emptied unseen: an argument that's also a global, which `flush()` clears;
  `rows = jobs.values()` and then `jobs.clear()`; a property that clears it.
- `folds = k.split(data)` and `if not folds: return`, where `split` gives an empty iterator.
- A flag that changes unseen between two `if errors:`. It may be a parameter or `errors or []` that's
  handed to a function of this file that appends, or `errors = self.errors` before `self.step()`.
  Likewise `stack.push(x)`, and a global that's assigned while a generator is paused.
- **Any object whose name ends in `parser` is taken to exit by `.error`,** as in
  `log_parser = logging.getLogger("parser")`. README.md doesn't mention this one.
- A `TestDataJob` whose `self.fail`, from another file, returns.
- `with self.subTest():`, or a swallowing manager that's an argument. `--distrust-with` finds both.
- A failed import that's only read in a method, in a decorated `main` or by `asyncio.run(main())`.
- `class Config: DEBUG = DEBUG`, where the top level's `DEBUG` may be unset.
- An inner function's read of an outer variable, or that of a generator expression that a `for`
  goes over.
- A variable that some function assigns through `global` or `nonlocal`, though it's never called, and
  any read after `from m import *`.
- A loop over `range(3)` in a file whose own `range` returns nothing to loop over.
- Whatever is behind a link to a folder, which only gets a line on standard error.

## 2027-01-07, again, at e75f163
The code is the same as above, so those five bugs are still open. I left checked lists alone, and ran
about 250 small programs through the tool, and through Python where they can run. They tried `with`,
exits, flags, generator expressions, calls from the top level, f-strings and the wording of routes. I
also read the routes of about 70 reports on Python's own library, timed 22 kinds of large file, and
tried odd paths, encodings, `PYTHON…` variables, and a folder that holds its own `dis.py`. Nothing
crashed, no source was run, and no read was wrongly called certain. Bugs 1 to 4 hide a crash, 5 gives
a misleading route, and the rest are needless reports.

### Bugs, worst first
**1. One of the file's own swallowing managers is trusted, depending on how it's reached.**

    from contextlib import contextmanager
    class Db:
        @contextmanager
        def transaction(self):
            try: yield
            except ValueError: print("rolled back")
    def get_db(): return Db()
    def load(text):
        with get_db().transaction():
            n = int(text)
        return n
    load("x")

It should report `n`, as it does for `db = get_db()` and `with db.transaction():`. Python raises
UnboundLocalError. README.md doesn't trust "one of the file's own context managers that swallows",
and NOTES.md follows one through attributes and results. It printed nothing, and exited with 0. These
were missed too, and `--distrust-with` finds them all:
- The same kind of method, called on `Db()`, on `super()` or on `dbs["main"]`.
- `with self.__quiet():`, though it's reported if the method is named `_quiet`.
- `with Quiet.of():`, for a class method that returns `cls()`. It's reported with `return Quiet()`.
- `quiet = contextmanager(_quiet)`, `quiet = partial(suppress, ValueError)`, and a class with
  `__exit__ = handle`, where `handle` returns True.

**2. A list that's handed on still counts as a flag, if it was made in a multiple assignment.**

    def check(n, errors, warnings):
        if n < 0: errors.append(n)
    def run(a, b):
        errors, warnings = [], []
        check(a, errors, warnings)
        if errors: note = "a is bad"
        check(b, errors, warnings)
        if errors: return note
    run(1, -1)

It should report `note`, as it does with `errors = []; warnings = []`. Python raises
UnboundLocalError, and NOTES.md doesn't remember the truth of what's "used as a collection and also
handed on". It printed nothing, and exited with 0. It also missed `errors = [] if c else [1]`, and
`errors = self.errors = []` with `self.errors.append(1)` between the tests.

**3. A generator expression's reads aren't checked if it has a `:=`.**

    import re
    def find(lines, strict):
        if strict: pattern = "a"
        if any((m := re.match(pattern, line)) for line in lines): return m
    find(["a"], False)

It should report `pattern`, as it does without the `m :=`, and for the same lines at the top level.
Python raises NameError. NOTES.md counts the reads of a generator that's passed straight to `any`, and
only excuses the variable that it assigns, which is `m`. It printed nothing, and exited with 0.

**4. Nor are they if it's passed to the `join` of an imported name.**

    from os import linesep
    def show(rows, wide):
        if wide: width = 20
        return linesep.join(row.ljust(width) for row in rows)
    show(["a"], False)

It should report `width`, as it does with `import os` and `os.linesep.join`. Python raises NameError,
and NOTES.md says that `join` goes by name. It printed nothing, and exited with 0. It did the same at
the top level, for `.extend` on an imported list, and for `sorted((k for i in rows), **options)`.

**5. A route blames an exception that has nothing to do with the read.**

    def summarize(rows, log):
        try:
            log.write("start")
            log.flush()
        except OSError:
            pass
        for row in rows:
            last = row
        return last

The route should have just the loop and the read. `summarize([], sys.stderr)` fails with no OSError,
and NOTES.md says that a route "leaves out each branch at which either way would have done". It said:

    3 | log.write("start")  <- an exception interrupts this line
    5 | except OSError:     <- the exception matches
    7 | for row in rows:    <- the loop runs zero times
    9 | return last         <- 'last' is read, but has no value

So a crash on any empty list looks as if it also needs a failed write. It did this for a `try` that's
just `limit = int(text.strip()) * 100`, but not for `limit = int(text)`. Reports on the library's
ctypes/\_\_init\_\_.py and multiprocessing/process.py have such lines too.

**6. A flag's constant is forgotten if it's assigned alongside something that isn't one.**

    def first_even(rows):
        found, seen = False, []
        for row in rows:
            if row % 2 == 0:
                hit = row
                found = True
        if found: return hit

It should print nothing, as it does for `found, seen = False, 0` and for `seen, found = [], False`.
NOTES.md only forgets a flag that's assigned "anything but a constant". It said that `hit` may be
unset, by a route on which the loop runs zero times and then `found` is true. It did the same for
`best, seen = None, set()` and `self.found = found = False`. At the top level it did so for
`seen, found = [], False` too, and for `HAVE, why = False, str(e)` after a failed import.

**7. A method of this file that always exits only ends a route if it's called on `self` or `cls`.**

    import sys
    class A:
        def die(self): sys.exit(1)
    class B(A):
        def f(self, text):
            try: n = int(text)
            except ValueError: super().die()
            return n

It should print nothing. NOTES.md ends a route at "a function or an inherited method in the same file
that always raises or exits". It said that `n` may be unset. So it did for a static method that's
called as `Job.die("bad")`, though `self.die("bad")` is clean.

**8. Some comparisons with a constant don't make a flag.**

    def f(mode):
        if "fast" == mode: n = 1
        if "fast" == mode: return n

It should print nothing, as it does for `mode == "fast"`. README.md's flag is a plain variable that's
tested by `==` or `!=` "against constants". It said that `n` may be unset, by a route on which that
test is false and then true. It did the same for `rate != 0.0`. test/flag_runs.py allows both, so it
may be README.md that should change.

### For the owner to decide
README.md or NOTES.md names or implies each of these gaps, and the review above doesn't list them.

Crashes that pass with exit code 0:
- **`try: main()` with `except (OSError, NameError)` hides the top-level reads in `main`,** even if the
  clause only prints the error and exits, or raises it again.
- A generator expression's read, in `Counter(…)`, `statistics.mean(…)`, `file.writelines(…)` or
  `print(*(…))`. NOTES.md's "`sum`, `any`, `join` or their like" doesn't say that these are left out.
- `for attempt in attempts(3):` and `with attempt:`, where the file's own generator yields a swallowing
  manager. So is a swallower that a helper enters on the caller's `ExitStack`.
- `self.error(…)` is taken to exit if a mixin in the file does so, though an earlier base from another
  file, such as `logging.Logger`, has the `error` that's really called.

Needless reports:
- **`except ValueError as e: error = e`, and a later `if error is None: return n`.** The route has the
  exception caught and `error` None. Likewise `err = f"bad {c}"` and a later `if err: return`.
- **`text = ""` and `while not text:`,** with a read afterward of what the loop sets. The route says that
  `text` is true at the start. It's clean with None or False in place of `""`.
- Two tests of `mode == Mode.A`, for an enum.
- `ap.error(…)` on an ArgumentParser that's named `ap`, `await die(…)`, and a helper that always raises
  NotImplementedError don't end a route.
- An unrelated class's method of the same name. One named `error` that returns stops `parser.error`
  from ending a route, and a swallowing one named `open` makes `with gzip.open(p):` swallow.
- Fourteen options that are each tested once, and then all together by `and` twice, are "too tangled".
  Thirteen are clean.
