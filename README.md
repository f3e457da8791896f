# unset-paths

This command finds the variables in Python code that may be read before they have a value, and shows
the branches that lead there. A typical one is set inside a loop, so the program only crashes on the
night that the list is empty. The command compiles your source, and never runs it.

## Running it
You need Stet, and Python 3.11 as `python3`. Your source has to be valid Python 3.11 too. Run
`stet build` in this folder. That writes tmp/main, which needs the folder tmp/main.foreign beside it.
Then give it files or folders:

    $ tmp/main demo/nightly.py
    demo/nightly.py:11:12: 'last' may be unset in summarize
       7 | for order in orders:  <- the loop runs zero times
      11 | return last           <- 'last' is read, but has no value

    demo/nightly.py:18:32: 'text' is certainly unset in load
      16 | text = open(path).read()      <- an exception interrupts this line
      17 | except OSError:               <- the exception matches
      18 | print("couldn't read", text)  <- 'text' is read, but has no value

Each report names a read, and then shows a *route*, which is one way for a run to get there with no
value. A variable "is certainly unset" if no route supplies a value, so that the read fails whenever
it's reached. Otherwise it "may be unset". In a folder, every .py file is checked, apart from those in
hidden folders.

There are two options:
- `--distrust-with` assumes that any `with` statement may swallow an exception.
- `--functions-only` checks each function's own variables, and leaves out those of a file's top level.

The exit code is 0 if nothing was found, 1 if a read was reported, and 2 if a file couldn't be checked.
If the reports can't be written, the command says so and stops with 2. A closed pipe, as with
`| head`, stops it quietly with 141.

A clean run doesn't prove that your code is safe, and a report doesn't prove that it's wrong. See
[Crashes that can pass as clean](#crashes-that-can-pass-as-clean) and
[Needless reports](#needless-reports).

## What it understands
This section has the main rules. [NOTES.md](NOTES.md) has the finer ones.

### Flags
A *flag* is a plain variable that's tested for truth or None, or by `==`, `!=` or `in` against
constants. A route remembers what it has found out about each flag. So `if verbose: start = now()`
and a later `if verbose: print(start)` get no report.

### Exits and `with` statements
A route ends at `sys.exit` and its like, at `parser.error`, at a test's `fail` or `skip`, and at a
function in the same file that always raises or exits. A method of that kind counts if it's called on
`self` or `cls`, even if it's inherited.

A `with` statement is trusted to let exceptions through, unless it uses `suppress`, `raises`,
`assertRaises` or one of the file's own context managers that swallows them.

### Code inside a function
The reads in a comprehension, a class's body or a sort key count as those of the function around it.
A *sort key* is a lambda that's written as the whole `key=` of `sorted`, `min`, `max` or a `.sort`
method. A generator expression's reads count too, if it's passed straight to `sum`, `any`, `join` or
their like. Of these four, only a comprehension's read of an outer variable can be called certain.

### Checking that a list isn't empty
Once a route has checked that the list in a plain variable isn't empty, a `for` statement over it, or
over `enumerate` of it, runs at least once. So this gets no report:

    if len(rows) == 0:
        return None
    for row in rows:
        last = row
    return last

The same goes for a tuple, a string, a set or a dict. The check may be in an `if` or an `assert`, and
it may be joined with others by `not`, `and` or `or`.

A check of the length counts on a branch that a length of 0 couldn't take. It may test `len(rows)` for
truth, or compare it with a whole-number constant, in either order. So `if len(rows) < 2: return` will
do, and being inside `if len(rows) < 5:` won't.

A check of the truth, as in `if not rows: return`, only counts if your file shows that the value is a
list, since an empty generator is true. Any of these shows it:
- It came from a literal, a comprehension, a slice or an operator, or it's `*args` or `**options`.
- It came from `list`, `sorted`, `json.load`, a `.split` or a `.readlines` method, or their like.
- It came from a variable or a function of this file that only ever gives such values.
- The route has appended to it, or taken its `len`.

A check is forgotten if the variable is assigned, or if the list may be emptied, as by `rows.pop()`,
`del rows[0]` or `drain(rows)`. Adding to it is fine. Other code may hold the list if it was handed
on, or if it came from another variable, an attribute, an item or a *getter*, which is one of the
file's functions that returns a list that's kept elsewhere. Then almost any call may empty it.

### A script's top level
A file's top level is checked as a function is, and its reports say `in <module>`. When it calls one
of the file's functions, that function's reads count at the call, and are never called certain:

    $ tmp/main demo/script.py
    demo/script.py:8:12: 'yaml' may be unset in <module>
       2 | import yaml                  <- an exception interrupts this line
       3 | except ImportError:          <- the exception matches
      11 | if __name__ == "__main__":   <- `__name__ == "__main__"` is true
      12 | main(input())                <- 'main' is called
       8 | return yaml.safe_load(text)  <- 'yaml' is read, but has no value

A call is followed if it uses the function's plain name, the top level defines that by one undecorated
`def`, and nothing gives the name another meaning. What's known of the top level's flags holds inside
the call. A built-in name can always be read, and `__file__` and its like start with a value.

## Crashes that can pass as clean
In each of these cases, a read may fail though the command exits with 0.

**Some reads aren't checked.**
- An inner function's or a method's read of an enclosing function's variable isn't checked. Nor is
  that of a lambda that isn't a sort key.
- A generator expression's read is missed unless it's passed to a function that's known to go through
  it. So it's missed in `Counter`, in `writelines`, in an imported name's `join`, in a call with `**`,
  after a `*`, and in a `for` statement.
- A variable isn't checked if other code assigns or deletes it through `nonlocal`, `global` or a
  generator's `:=`, even if that code never runs. It's still checked if that's only by `+=` and its like.
- A class's own variables aren't checked, so `class Config: DEBUG = DEBUG` always passes.
- The files behind a link to a folder are only checked if you name the link. One that's found inside a
  folder gets a line on standard error, which doesn't change the exit code.

**The top level has more gaps.**
- A name that the top level never assigns, such as a misspelled one, isn't checked.
- Calls of methods, inner functions, lambdas, generators, coroutines and decorated functions aren't
  followed, and nor are functions that are only handed on or never called. Their reads of the top
  level's variables aren't checked.
- A read isn't reported if its `try` has a clause that names `NameError`, since that's how a script
  asks whether a name exists. That covers the functions that it calls, even if the clause only exits.
- `from m import *` counts as assigning every variable.
- Reading a variable that only a generator's `:=` assigns is taken not to raise. So in a `try`, an
  assignment that this read interrupts may count as made.

**A flag may change unseen.**
- A method that none of Python's own collections has, such as `stack.push(x)`, may fill or empty it.
- A call may fill a collection that nothing in the file shows to be one, such as a parameter, a copy
  of an attribute or the result of `.split`.
- Another file may change it. Other code may also assign a global or an outer flag while a generator
  or a coroutine is paused.

**A `with` may swallow an exception unseen.** `--distrust-with` finds all of these.
- Its manager may come from another file, as an argument, out of a container or from a generator.
- A helper may enter the manager on its caller's `ExitStack`.
- The manager's `__exit__` may come from another file, or be what some call returned.
- A swallowing manager's class method may call its class something other than `cls`.

**A call that's taken for an exit may return.**
- Any object whose name ends in `parser` is taken to exit by `.error` or `.exit`, even a logger.
- A `self.fail` from another file is taken to exit if "Test" is in the name of the class or of one of
  its bases, even in a `TestDataJob`.
- Another file may override or replace a function or a method of this file that always exits. So may
  an earlier base that comes from another file.

**A loop that's taken to run may not.**
- A list that comes as an argument, as a loop's item or from most calls is trusted to have no other
  holder, which might empty it. So is a list that one of the file's functions returns in a tuple, or
  that it makes and only passes to a call that keeps it.
- An enclosing function may empty a checked list during an `await`.
- A method with a harmless name, such as `Queue.get`, may empty it.
- It may be emptied with no call at all, as when a property is read or a generator is resumed.
- `.split` and its like go by name, so another file's may return an empty generator, which is true.
- A loop over `range(3)` is taken to run, even if the file has a `range` of its own.

## Needless reports
In each of these cases, a read may be reported though no run fails there.

**Only simple flags are remembered.**
- An attribute such as `args.verbose` isn't a flag, since any call might change it. Copy it to a local
  variable first.
- `"fast" == mode`, `rate != 0.0` and `mode == Mode.FAST` aren't remembered.
- `found, seen = False, []` forgets the flag's value. So does assigning anything but a constant, as in
  `error = e`, even if that's another flag.
- The truth of a collection that may change is forgotten, and so is that of a `while` loop's test. So
  `while not text:` may be shown not to run, even after `text = ""`.
- A `match` statement's subject isn't a flag, so a route may need a value to match two patterns that
  no value does.
- If the flags are too tangled to search, the read is reported, with a line that says so.

**A check of a list may not be believed.**
- `if not rows: return` isn't believed of a parameter, even with an annotation, or of what another
  file's function returns. Check `len(rows)` instead.
- `rows != []` doesn't count, and nor does a length that was kept in another variable. A check says
  nothing of a loop over `sorted(rows)` or `rows.items()`, or of a comprehension's loops.
- If other code may hold the list, even a call that only logs undoes the check. So put the check just
  above the loop.
- An unrelated class's `count`, `append` or `split` undoes a check of a list, since a method's name
  isn't trusted once any class in the file has a member of that name.
- `readlines` or `split` on an imported name, as after `from sys import stdin`, doesn't show a list.
- A check only decides whether a later loop runs. So a loop and a later `if rows: print(last)` are
  reported, and so are two `if len(rows) > 0:` of which the first has the loop.

**A route may go where no run does.**
- `super().die()` doesn't end a route, and nor do `Job.die()` and `await die()`. Nor does a function
  that's decorated, or that raises `NotImplementedError`.
- `.error` doesn't end a route on a parser that has another name, such as `ap`, or if one of the
  file's classes has an `error` that returns.
- A `self.fail` from another file doesn't end a route if neither the class nor a base is named as a test.
- `except* BaseException` may be shown not to match.
- Any call may be shown to raise, even one that never would.
- A method that gives a swallowing manager, or that's a getter, mostly goes by its name. So another
  object's method of that name may be taken for it.
- A sort key or a generator expression is taken to run just by the name of what it's passed to.

**The top level doesn't see everything.**
- Nothing is known of a called function's parameters, and nothing is learned from a call that returns.
  So a read after a `require_yaml()` that only sometimes exits is still reported.
- A value that another file or `exec` supplies isn't seen. One that another file supplies, as
  `gettext.install` does, can even be called certainly unset.

## What's proved
The command turns each function, and the top level with its calls, into a *flow* of steps and branches.
It then searches that flow. Stet proves these rules of the search, for routes of any length. A list
that was checked counts as a flag in them.
- No doubtful read is left out. A read that's checked is reported if some route reaches it with no
  value, even when the flags are too tangled to search. A route doesn't count if it contradicts a flag,
  or does something that's assumed not to happen, such as returning from `sys.exit`.
- A read is called certainly unset only if no route supplies a value. Here every route counts, so a
  wrong guess about a flag or an exit can't make a read certain.
- An assignment that an exception interrupts doesn't count as made.
- The route behind a report contradicts no flag, unless the report says that the flags are too tangled
  to follow.

One more rule is checked on every run, by a check that's proved: each report has a route to the read
that leaves the variable unset. So a variable that's assigned on every route is never reported.

These rules are proved of the whole command:
- It exits with 2 if it fails to list a folder, to read or compile a file, or to write a report. A
  closed pipe makes that 141.
- It never exits with 0 if it found a doubtful read.

The proofs don't rule out a crash of the command itself, which exits with none of 0, 1 and 2.

## What's only tested
What comes before and after the search is only tested. So a mistake in any of these jobs can hide a
read, or give a wrong report, with every proof intact:
- The command finds the files in a folder, and hands each of their functions to the search.
- It builds the flow, and decides which steps can raise an exception and which calls are followed.
- It decides which reads are checked.
- It recognizes a flag, an exit, a `with` that swallows exceptions, a check of a list, and what may
  empty that list.
- It finds the reads that are never called certain, such as those in a sort key. That they aren't
  called certain once they're found is proved.
- It leaves out of a route the branches and exceptions that make no difference.
- It prints a report. The proofs cover which variable that's about, its line and its verdict, up to the
  point where it's printed. They don't cover its column, its function's name, its variable's spelling
  or the lines of its route.

Most of the scripts in test/ make up Python code, run it, and compare what happens with the reports.

| Script | What it tests |
|-|-|
| real_runs.py | The flow matches Python, for hundreds of functions that are run every way that they can go. |
| real_routes.py | Some run follows the lines of each route and fails, and none that follows them finds a value. |
| real_scripts.py | The flow matches Python for scripts whose functions call one another. A top level gets the verdicts that a function would, and checking it leaves the functions' reports alone. |
| real_lists.py | No failing read is missed in code that checks, shares, empties or replaces a list. |
| needless_exceptions.py | A route shows an exception that the failure needs, and none from an unrelated `try` or `with`. |
| raising.py | An instruction of each kind interrupts an assignment just if Python's can. |
| clauses.py | An exception gets past `except` clauses just if it can in Python, whatever their names mean. |
| literals.py | A list, a set or a dict of each size can raise as it's built, or be empty, just if Python's can. |
| laziness.py | The comprehensions and generators that run at once are recognized. |
| inner_reads.py | The right reads in a class's body or a lambda count as the outer code's, and none is called certain. |
| updates.py | Inner code's `+=` supplies no first value, and its variable isn't a flag. |
| globals.py | The names that are built in, or given to a module, are Python's. |
| exits.py | A call ends a route just if it never returns, for each kind of meaning that its name can have. |
| swallowing.py | A manager that swallows exceptions is found, for each way that it can get to a `with`. |
| flag_runs.py | What a test or an assignment shows about a flag is true, for each pair from a list of them. |
| resizing.py | A collection that's resized isn't a flag, for every named method of Python's own. |
| assignments.py | A list isn't a flag and a Boolean is, for each way of assigning one and handing it on. |
| checks.py | The right checks make a loop run, and the methods that can empty a list undo them. |
| getters.py | A function that gives a list that's held elsewhere is told from one that gives a new list. |

The other scripts test the command itself.

| Script | What it tests |
|-|-|
| run.sh | Your source is never run, and a file that can't be read doesn't pass. |
| spellings.py | A private variable is named as your source names it. |
| links.py | Each link that may lead to a folder is mentioned. |
| lost_output.py | A report that can't be written gives the right message and exit code. |
| large.py, growth.py, many_calls.py | Very long functions, and scripts with 500 functions, are checked in reasonable time. |

The .tests files in src/ hold examples for each module. They are the only tests of which files in a
folder are checked, which top-level variables are checked, which calls are followed, and the rules for
`import *`, `exec` and `NameError`. The same goes for which checks a route shows, and how a report is
laid out.

## Working on it
`stet test --fix` runs the examples. Before a change lands, `stet prove --thorough` and
`stet test --thorough --scripts` have to pass.

Start reading at `check` in src/report.stet. Each module begins by saying what it's for, and a file
goes through them in this order:
1. bytecode.stet has Python compile it, and definitions.stet finds what each of its names stands for.
2. survey.stet prepares each function's flow and flags. top_level.stet joins those that a script calls.
3. findings.stet and search.stet look for routes. Most of the proofs are about these two.
4. story.stet and wording.stet tell each route as source lines.

The scripts share three helpers. tool.py runs the command, reference.py asks Python whether some code
fails, and templates.py puts programs together.
