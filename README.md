# unset-paths

Finds the variables in Python scripts and functions that may be used before they have a value, and
shows the branches that lead there. It compiles your source with Python 3.11, and never runs it.

Build it with `stet build`, with Python 3.11 as `python3`. That writes tmp/main, which needs the
folder tmp/main.foreign beside it. Then give it files or folders:

    $ tmp/main demo/nightly.py
    demo/nightly.py:11:12: 'last' may be unset in summarize
       7 | for order in orders:  <- the loop runs zero times
      11 | return last           <- 'last' is read, but has no value

    demo/nightly.py:18:32: 'text' is certainly unset in load
      16 | text = open(path).read()      <- an exception interrupts this line
      17 | except OSError:               <- the exception matches
      18 | print("couldn't read", text)  <- 'text' is read, but has no value

It exits with 0 if it found nothing, 1 if it reported a read, and 2 if a file couldn't be checked.
If the reports can't be written, it says so and stops with 2. A closed pipe, as with `| head`, stops
it quietly with 141.

- **"is certainly unset"** means that no route supplies a value, so the read fails whenever it's
  reached. Any other doubtful read **"may be unset"**.
- **Simple flags are remembered,** so `if verbose: start = now()` and a later
  `if verbose: print(start)` is fine. A flag is a plain variable that's tested for truth or None, or
  by `==`, `!=` or `in` against constants. An attribute such as `args.verbose` isn't one, since any
  call might change it: copy it to a local variable.
- **A flag that changes unseen can hide a crash.** A method such as `stack.push(x)` doesn't make the
  flag `stack` forgotten. Nor does a generator's or a coroutine's pause, though other code may assign
  a global or an outer flag meanwhile. Either can hide a crash.
- **A `with` statement is trusted to let exceptions through,** unless it uses `suppress`, `raises`,
  `assertRaises` or one of the file's own context managers that swallows them. `--distrust-with`
  doubts them all, which you need for one that comes from another file, as an argument or out of a
  container, or whose `__exit__` is what some call returned. A method that gives one of your own goes
  by its name, so another object's method of that name may get a needless report.
- **A `self.fail` that comes from another file ends a route** only if "Test" is in the name of the
  class or of one of its bases, following the bases that are in this file. So it can still hide a
  crash in a `TestDataJob` whose `fail` returns, and a test with no such name may get a needless report.
- **A variable that an inner function assigns isn't checked,** unless that's only by `+=` and its like.
- **A class's body and a sort key count as part of their function,** though their reads are never
  called certain. A sort key is a lambda that's written as the `key=` of `sorted`, `min`, `max` or a
  `.sort` method. Other lambdas', inner functions' and methods' reads of outer variables aren't checked.
- **A link to a folder is only checked if it's named.** One that's found inside a folder gets a line
  on standard error, which doesn't change the exit code.

## Checking that a list isn't empty
Once a route has checked that a list isn't empty, a `for` statement over it, or over `enumerate` of
it, runs at least once. So this is fine, in a function or at the top level:

    if len(rows) == 0:
        return None
    for row in rows:
        last = row
    return last

The same goes for a tuple, a string, a set or a dict. It has to be in a plain variable. The check may
be in an `if` or an `assert`, and with `not`, `and` or `or`. It never makes a read certain.

- **A check of its length counts** on a branch that a length of 0 couldn't take. That's `len(rows)`
  tested for truth, or compared with a whole-number constant by `==`, `!=`, `<`, `<=`, `>` or `>=`, in
  either order. So `if len(rows) < 2: return` will do, and being inside `if len(rows) < 5:` won't.
- **A check of its truth, as in `if not rows: return`, counts if your file shows that it's a list,**
  since an empty generator is true. For a parameter, or what another file's function returns, check
  `len(rows)` instead. These show it:
  - It came from a literal, a comprehension, a slice or an operator, or it's `*args` or `**options`.
  - It came from `list`, `sorted`, `json.load`, a `.split` or a `.readlines` method, or their like.
    That goes by name, so it can hide a crash if another file's `.split` returns a generator.
  - It came from a variable or a function of this file that only ever gives such values.
  - The route has appended to it, or taken its `len`.
- **A check is forgotten if the variable is assigned, or the list may be emptied,** as by `rows.pop()`,
  `del rows[0]` or `drain(rows)`. Adding to it is fine. If other code may hold the list, because it was
  handed on, or taken from another variable, an attribute, an item or one of your file's getters, then
  almost any call may empty it. So put the check just above the loop.
- **A list that's emptied unseen can hide a crash.** One that comes as an argument, as a loop's item or
  from most calls is trusted to have no other holder. One from your file's own getter isn't, but a
  list that a function makes and only passes to a call is, and so is one that it returns in a tuple.
  Nor is a change seen if it takes no call, as when a property is read or a generator is resumed.
- **Nothing else counts,** such as `rows != []`, a length that was kept in another variable, a loop over
  `sorted(rows)` or `rows.items()`, or a comprehension.

## A script's top level
A file's top level is checked as a function is, and its reports say `in <module>`. When it calls one
of the file's functions, that function's reads count at the call, and are never called certain:

    $ tmp/main demo/script.py
    demo/script.py:8:12: 'yaml' may be unset in <module>
       2 | import yaml                  <- an exception interrupts this line
       3 | except ImportError:          <- the exception matches
      11 | if __name__ == "__main__":   <- `__name__ == "__main__"` is true
      12 | main(input())                <- 'main' is called
       8 | return yaml.safe_load(text)  <- 'yaml' is read, but has no value

`--functions-only` leaves all of this out.

- **Only the names that the top level assigns are checked.** One that a function or class assigns or
  deletes through `global` isn't, unless that's only by `+=` and its like. A built-in name can always
  be read, and `__file__` and its like start with a value.
- **A read isn't reported if its `try` has a clause that names `NameError`,** since that's how a script
  asks whether a name exists. A later read is.
- **Only a call by a function's plain name is followed,** and only if the top level defines it by one
  undecorated `def` and nothing gives the name another meaning. Methods, inner functions, lambdas,
  generators, coroutines, and functions that are only handed on or never called aren't followed.
- **A flag holds inside a call, but nothing is known of the parameters,** and nothing is learned from a
  call that returns. So a read after a `require_yaml()` that only sometimes exits is still reported.
- **`from m import *` can hide a crash,** since it counts as assigning every variable.
- **A value that another file or `exec` supplies isn't seen,** so its read may be reported. No variable
  is called certainly unset in a file that uses the name `exec`, `globals`, `locals` or `vars`.

## What's proved
The tool turns each function, and the top level with its calls, into a flow of steps and branches. It
then searches that flow. These rules are proved of the search, for routes of any length:
- **No doubtful read is left out.** A read that's checked is reported if some route reaches it with no
  value, even when the flags are too tangled to search. A route doesn't count if it contradicts a flag,
  or does something that's assumed not to happen, such as returning from `sys.exit`.
- **A read is called certainly unset only if no route supplies a value.** Here every route counts, so
  a wrong guess about a flag or an exit can't make a read certain.
- **An assignment that an exception interrupts doesn't count as made.**
- **The route behind a report contradicts no flag,** unless the report says that the flags are too
  tangled to follow.

A list that was checked counts as a flag in these rules.

One more rule is checked on every run, by a check that's proved: each report has a route to the read
that leaves the variable unset. So a variable that's assigned on every route is never reported.

These are proved of the whole command:
- It exits with 2 if it fails to list a folder, to read or compile a file, or to write a report. A
  closed pipe makes that 141.
- It never exits with 0 if it found a doubtful read.

The proofs don't rule out a crash, which exits with none of 0, 1 and 2.

## What's only tested
What comes before and after the search is only tested. So a mistake in any of these can hide a read, or
give a wrong report, with every proof intact:
- Building the flow, and deciding which steps can raise an exception.
- Deciding which reads are checked. The sections above name those that aren't, such as the reads of a
  variable that an inner function assigns.
- Recognizing a flag, an exit, a `with` that swallows exceptions, a check of a list, and what may
  empty that list.
- Finding the reads that are never called certain: those of an outer variable in a generator
  expression, a sort key, a class's body or a function that the top level calls. That they aren't
  called certain once they're found is proved.
- Printing a report, with its column, its function's name, its variable's spelling and the lines of
  its route. The proofs cover just which variable it is, its line and its verdict, up to the point
  where it's printed.
- Leaving out of a route the branches and exceptions that make no difference.

These scripts compare the tool with what Python really does:

| Script in test/ | What it checks |
|-|-|
| real_runs.py | That the flow matches Python. It makes up hundreds of functions, runs them every way that they can go, and compares the reads that failed with those that were reported. |
| real_routes.py | The lines that you're shown. Some run has to follow them and fail, and none that follows them may find a value. |
| needless_exceptions.py | That a route shows an exception that the failure needs, and none from an unrelated `try` or `with`. |
| real_scripts.py | The same comparison as real_runs.py, for scripts whose functions call one another. That a top level gets the verdicts that a function would, and that checking it leaves the functions' reports alone. |
| globals.py | Which names are built in, or given to a module. |
| raising.py | Which instructions can raise, by having Python raise at each kind, and which `except` clauses an exception can get past. |
| clauses.py | Which `except` clauses can fail or be passed, for each built-in name and each meaning that a file can give one. |
| literals.py | Which lists, sets and dicts can raise as they're built, or be empty, at each size. |
| laziness.py | Which comprehensions and generators run at once. |
| inner_reads.py | Which reads in a class's body or a lambda count as the function's or the top level's, and that none is called certain. |
| updates.py | Which changes by inner code can supply a first value, and that an updated variable isn't a flag. |
| exits.py | Which calls never return, for each kind of meaning that a name can have. |
| swallowing.py | Which context managers swallow exceptions, for each way that one gets to a `with`. |
| flag_runs.py | What a test or an assignment shows about a flag, for each pair from a list of them. |
| resizing.py | Which collections aren't flags, by trying every named method of Python's own, and changing them from other functions. |
| assignments.py | That a list isn't a flag and a Boolean is, for each way of assigning one and handing it on. |
| checks.py | Which checks make a loop run, for each comparison in each place, and which of Python's methods can empty a list. |
| getters.py | Which functions and methods give a list that's held elsewhere, and which give a new one. |
| real_lists.py | That no failing read is missed in made-up code that checks, shares, empties or replaces a list, or has a generator instead. |

lost_output.py tests what's said when the reports can't be written, and links.py what's said of each
kind of link. spellings.py tests that a private variable is named as your source names it.
many_calls.py times scripts with 500 functions. A test in src/findings.tests tries each mix of kinds
of parameter, to see that just those start with a value.

Only examples test which files in a folder are checked, that each of their functions gets to the
proved search, which top-level variables are checked, which calls are followed, the rules for `import
*`, `exec` and NameError, which checks a route shows, how a report is laid out, and that your source
is never run.
