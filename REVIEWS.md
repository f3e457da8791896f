# Reviews

## 2027-01-07, at 9847313
I ran about 80 small programs through both the tool and Python, most of them about checked lists.
I also tried 6,000 made-up files of mixed syntax, Python's own library with its site-packages, odd
encodings, line ends and file names, links, pipes, files cut short, and large or deeply nested
functions. Nothing crashed, and no file that couldn't be checked passed as clean. All five bugs are
in the rules for a checked list. The first three hide a crash, and the others are needless reports.

### Bugs, worst first
**1. A list that comes from one of the file's own getters is trusted to have no other holder.**

    class Mailer:
        def __init__(self): self.jobs = [1]
        def pending(self): return self.jobs
        def flush(self): self.jobs.clear()
        def run(self):
            rows = self.pending()
            if len(rows) == 0: return None
            self.flush()
            for row in rows: last = row
            return last
    Mailer().run()

It should report `last`, and exit with 1. Python raises UnboundLocalError, and NOTES.md doesn't trust
the result of "a function of this file that returns what it looked up". It printed nothing, and
exited with 0. It did the same with a plain function:

    STATE = {"jobs": [1]}
    def pending():
        jobs = STATE["jobs"]
        return jobs
    def run():
        rows = pending()
        if len(rows) == 0: return None
        STATE["jobs"].clear()
        for row in rows: last = row
        return last
    run()

That's also missed if `pending` is `return lookup("jobs")`, with `def lookup(k): return STATE[k]`.
It's reported if `pending` is `return STATE["jobs"]`.

**2. A check outlasts an `await`, though the enclosing function holds the list.**

    import asyncio
    async def main():
        rows = [1]
        async def work():
            if len(rows) == 0: return None
            await asyncio.sleep(0)
            for row in rows: last = row
            return last
        task = asyncio.create_task(work())
        await asyncio.sleep(0)
        rows.clear()
        await task
    asyncio.run(main())

It should report `last`. Python raises UnboundLocalError, and NOTES.md says that once other code may
hold the list, "it may be emptied by a pause". It printed nothing, and exited with 0, as it did with
`rows = []` in place of `rows.clear()`. README.md admits such a gap for a flag, but NOTES.md rules it
out for a list.

**3. A call that removes an item keeps the check, if it's named like a method that doesn't.**

    import queue
    def drain(q):
        rows = q.queue
        if len(rows) == 0: return None
        q.get()
        for row in rows: last = row
        return last
    q = queue.Queue(); q.put(1); drain(q)

It should report `last`. Python raises UnboundLocalError. The list came from an attribute, so by
NOTES.md any call may empty it but one "of a method that removes nothing", and `Queue.get` removes
an item. It printed nothing, and exited with 0.

**4. An unrelated class's member undoes a check.**

    class Stats:
        count = 0
    def f(text):
        if len(text) == 0: return None
        commas = text.count(",")
        for letter in text: last = letter
        return last, commas

It should print nothing, as it does without `Stats`. The ticket says that the loop runs, and NOTES.md
keeps a check across "one of Python's own" methods that removes nothing. It said that `last` may be
unset, by a route on which `len(text) == 0` is false and the loop runs zero times, which is the
ticket's own complaint. These got such a report too, and none without the class:
- `rows = list(src)`, a check, `rows.append("total")` and the loop, if any class in the file has an
  `append` method. README.md says "Adding to it is fine."
- `words = line.split()`, `if not words: return None` and the loop, if a dataclass in the file has a
  field `split`. README.md says that `.split` goes by name.

**5. `.readlines` or `.split` doesn't show a list if it's called on an imported name.**

    from sys import stdin
    lines = stdin.readlines()
    if not lines: raise SystemExit("no input")
    for line in lines: last = line
    print(last)

It should print nothing, as it does with `import sys` and `sys.stdin.readlines()`. README.md says
that a check of the truth counts for what came from "a `.split` or a `.readlines` method". It said
that `last` may be unset, and exited with 1. It did the same for `.split(",")` on an imported string.

### For the owner to decide
README.md or NOTES.md names each of these gaps. I tried them all.

Needless reports:
- **`def f(rows): if not rows: return`, and then the loop, is still reported,** even with `rows: list`.
  That's NOTES.md's open question, and the usual way to write the ticket's third item. So is such a
  check after `head, *rows = items`, where `rows` can only be a list.
- `rows = self.rows`, a check, `logging.info("go")` and then the loop is reported.
- So are a loop with a later `if rows: print(last)`, and two `if len(rows) > 0:` of which the first
  has the loop and the second the read. Their routes contradict themselves.
- **A working script can be told "certainly unset".** One has `gettext.install("app")`,
  `print(_("hello"))` and a later `for _ in range(3)`. Another has `try: unicode` and
  `except: unicode = str`. README.md says of the first kind only that it "may be reported".
- One variable that's compared with 250 strings, each twice and guarding its own variable, took 15 s
  and gave 168 "too tangled" reports on correct code. With 100 strings it was clean in 0.7 s, and with
  500 I stopped it after 40 s.

Crashes that pass with exit code 0:
- A checked list that's emptied unseen: an argument that's also a global, which `flush()` clears;
  `rows = jobs.values()` and then `jobs.clear()`; a property that clears it.
- `folds = k.split(data)` and `if not folds: return`, where `split` gives an empty iterator.
- A flag that changes unseen between two `if errors:`. It may be a parameter or `errors or []` that's
  handed to a function of this file that appends, or `errors = self.errors` before `self.step()`.
  Likewise `stack.push(x)`, and a global that's assigned while a generator is paused.
- **Any object whose name ends in `parser` is taken to exit by `.error`,** as in
  `log_parser = logging.getLogger("parser")`. README.md doesn't mention this one.
- A `TestDataJob` whose `self.fail`, from another file, returns.
- `with self.subTest():`, or a swallowing manager that's an argument. `--distrust-with` finds both.
- A failed import that's only read in a method, in a decorated `main` or by `asyncio.run(main())`.
- `class Config: DEBUG = DEBUG`, where the top level's `DEBUG` may be unset.
- An inner function's read of an outer variable, or that of a generator expression that a `for`
  goes over.
- A variable that some function assigns through `global` or `nonlocal`, though it's never called, and
  any read after `from m import *`.
- A loop over `range(3)` in a file whose own `range` returns nothing to loop over.
- Whatever is behind a link to a folder, which only gets a line on standard error.
