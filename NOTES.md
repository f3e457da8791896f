# Notes

## Rules that must always hold
1. A variable that has a value on every route to a read is never reported. At the top level, that value
   may come from my file or be a built-in.
2. An assignment that an exception interrupts doesn't count as made.
3. A read is called certainly wrong only if no route supplies a value. A guess about a flag, a `with`,
   an exit or a checked list can remove a report, but the routes that it rules out still count here.
4. A read that can fail is reported, apart from the cases below, and the route that I'm shown leaves
   the variable unset.
5. My code is compiled, and never run.
6. A file that couldn't be checked never passes as clean.
7. If the reports couldn't be written, the exit code is neither 0 nor 1.
8. The reports on a function's own variables are the same with `--functions-only` as without it.

## The cases that rule 4 leaves out
README.md lists the limits, under
[Crashes that can pass as clean](README.md#crashes-that-can-pass-as-clean). They also limit each of
the rules that follow. The reports that no run bears out are under
[Needless reports](README.md#needless-reports).

One more case hides no crash: a read that can only follow a successful read of the same variable isn't
reported, since the earlier one would have failed first.

## Other rules
These are the rules that neither SPEC.md nor README.md gives.

### Reads, exceptions and loops
- `del x` needs a value, as a read does. The end of `except E as x` deletes x.
- A read of a function's own variable is reported even if the function catches the NameError.
- Anything that can raise may be interrupted, by any exception, and so may a loop as it goes round.
  Assigning a constant, another local variable, or a literal of those with constant keys can't be.
- An `except` clause that names only built-in exceptions can't itself fail, unless the file gives one
  of those names another meaning. If one is `BaseException`, every exception matches. An exception in
  any other clause's test is shown as a mismatch, unless a later clause matches every exception.
- A `for` statement over a non-empty literal, or over `range(N)` for a constant N above 0, runs at
  least once. Any other loop may run zero times, unless it's over a list that was checked.
- An `import *` doesn't count as giving an exception's or a function's name another meaning.

### Exits and `with` statements
- A function or a method doesn't end a route if the file gives the same variable or method a meaning
  that may return.
- In deciding whether a class is named as a test, the bases in this file are followed. The name that a
  base was imported from counts, but its module's, an enclosing class's and a metaclass's don't.
- A class swallows exceptions if its body defines or assigns an `__exit__` that may return true.
- A manager that swallows exceptions is followed through imports, variables, attributes, results,
  subclasses and an `ExitStack`. It's also followed through the first argument of `contextmanager`,
  `partial` and their like, which go by name.
- An attribute that gives such a manager goes by its name, as a method does, whatever it's taken from.
  An inherited method that returns `self` or `cls()` only counts on a class or an object that swallows.

### Flags
- A global or an enclosing function's variable can be a flag. No variable is one if other code assigns
  it through `global` or `nonlocal`, even by `+=`.
- A variable's truth isn't remembered if it's a `while` loop's test or that test's last operand, if
  it's resized or assigned a `defaultdict`, or if it's used as a collection and also handed on. Nor is
  whether it equals some bytes. Whether it's None still is. Those signs count anywhere in the file.
- A variable is a collection if any side of a choice assigns it one, or its own part of a multiple
  assignment does. A value that goes to two targets, as in `a = b = []`, is handed on, unless it's a
  constant.

### Code inside a function
- `n = n + 1` in inner code is an assignment, and not an update such as `n += 1`.
- A `:=` in a generator expression makes no difference to its other reads.
- A sort key's reads count at the call that it's passed to. It may be called zero times, so a later
  read is still reported.
- A class's reads count at the `class` statement. Its body always runs, so they count as earlier reads.
  But a body with a `raise`, an `assert`, an exit or a `while` may be skipped, so that it never hides a
  read that follows it.
- The report on a sort key's or a class's read names the function that owns the variable, and the route
  has no line for entering or skipping the lambda or the body.

### Checked lists
- A checked list doesn't interrupt its loop before that has run once.
- `len`, `enumerate` and the other built-ins don't count if the file gives the name a meaning of its own.
- `+=` keeps a check. Any method may empty the list, unless it's named like one of Python's own that
  removes nothing.
- Once other code may hold the list, it may be emptied by a pause, a `with`, a removal from another
  collection, or any call but one of a built-in such as `print` or of a method that removes nothing.
  That isn't so for what's known to be a tuple or a string.
- Other code may hold a list that came from `.get` or `.setdefault`.
- A getter may return an argument, what it looked up, what it also put in an attribute, an item or an
  outer variable, or another getter's result. That may be by way of its own variables.
- A getter that's a method doesn't go by its name if it's called on its class, on an imported name, or
  on `self` in a class that defines it and has no subclass in the file.
- A branch on which the list is empty doesn't keep a route out of the loop. A comprehension's tests
  aren't checks.

### The top level
- Its variables are the names that it assigns, even in code that can't be reached. Deleting or
  annotating a name isn't enough.
- Reading a built-in name raises no exception, but `del` needs the file's own value. The built-ins are
  those of Python 3.11 on Linux, with `exit`, `help` and the others that `site` adds.
- `__path__` starts with a value in any file, since we don't ask which are packages. `__name__` is a
  flag, and may be anything.
- `from m import *` makes every flag forgotten but an unassigned `__name__` and its like. An
  interrupted one assigns nothing.
- No variable of the top level is called certainly unset in a file that uses the name `exec`,
  `globals`, `locals` or `vars`, even for an attribute or a variable of its own.
- A clause that names `NameError` excuses a `del` in its `try`'s body, as it does a read. Either may
  still interrupt that body, and a later read is still reported.
- Calls are followed to any depth, but only on a route that has run the `def`. Using a function as a
  decorator is a call of it.
- A read in a called function is reported once, and never hides a read that comes after the call.

### Reports
- A route leaves out each branch at which either way would have done. It leaves out an exception too,
  if running on comes back to the route with no chance to assign the variable, and the read can still
  fail. One that may skip an assignment is shown, as a branch is.
- A route that says that a loop runs zero times shows each check that would have ruled that out, had
  it gone the other way. One that has to go through a loop says so, even if the loop sets nothing.
- A route has a line for each call that it's still inside, and none from a call that has returned.
- A report spells its variable as the read does, so a private `__width` isn't `_Job__width`.

### Files
- It's an error if a folder has no .py file, or if one is a link that leads out of the folder. Naming
  that file itself works.
- A link is mentioned as a folder's would be if we can't tell what it leads to, as when it leads out
  of the folder, into a hidden one or to another link. One with a hidden name isn't, nor one that's
  known to lead to a file or to nothing.
- A build with another version of Python than 3.11 refuses every file.
