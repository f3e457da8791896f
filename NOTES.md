# Notes

## Rules that must always hold
1. A variable that I assign on every route to a read is never reported.
2. An assignment that an exception interrupts doesn't count as made.
3. A read is called certainly wrong only if no route supplies a value.
4. A read that can fail is reported, apart from the cases below, and the route that I'm shown leaves
   the variable unset.
5. My code is compiled, and never run.
6. A file that couldn't be checked never passes as clean.
7. If the reports couldn't be written, the exit code is neither 0 nor 1.
8. A top-level variable that has a value on every route to a read, from my file or as a built-in, is
   never reported.
9. Checking the top level never adds, removes or changes a report on a function's own variable.
10. A check that a list isn't empty never makes a read certain, and changes no report in code that has
    no such check.

## Other rules
- A read that can only follow a successful read of the same variable isn't reported.
- `del x` needs a value, as a read does. The end of `except E as x` deletes x.
- A read of a function's own variable is reported even if the function catches the NameError.
- Anything that can raise may be interrupted, by any exception, and so may a loop as it goes round.
  Assigning a constant, another local variable, or a literal of those with constant keys can't be.
- An `except` clause that names only built-in exceptions can't itself fail, unless the file gives one
  of those names another meaning, which an `import *` doesn't. If one is `BaseException`, every
  exception matches.
- An exception in any other clause's test is shown as a mismatch, unless a later clause matches every
  exception.
- A `for` statement over a non-empty literal, or over `range(N)` for a constant N above 0, runs at
  least once. So does one over a list that was checked, as below. Any other loop may run zero times.
- A route ends at `sys.exit` and its like, at `parser.error`, at a test's `fail` or `skip`, and at a
  function or an inherited method in the same file that always raises or exits. That isn't so if
  it's decorated, or if the file gives the same variable or method a meaning that may return.
  Another file's override or replacement isn't seen.
- A `self.fail` or `cls.fail` from another file is a test's only if "Test" is in the name of the class
  or of a base, following the bases in this file. The name that a base was imported from counts, but
  its module's, an enclosing class's and a metaclass's don't.
- A `with` is trusted, unless it's known to swallow exceptions or `--distrust-with` is given.
- A manager that swallows exceptions is followed through imports, variables, attributes, results,
  subclasses and an `ExitStack`, but not into a parameter or a container. It's also followed through
  the first argument of `contextmanager`, `partial` and their like, which go by name.
- A method or an attribute that gives such a manager goes by its name, whatever it's taken from. An
  inherited one that returns `self` or `cls()` only counts on a class or an object that swallows.
- A class swallows exceptions if its body defines or assigns an `__exit__` that may return true. One
  that comes from another file, or that a call returns, is trusted.
- A guess about a flag, a `with` or an exit can remove a report, but never makes a read certain. The
  routes that it rules out still count as supplying a value.
- An attribute such as `self.verbose` isn't a flag.
- A variable's truth isn't remembered if it's a `while` loop's test or that test's last operand, if
  it's resized or assigned a `defaultdict`, or if it's used as a collection and also handed on. Nor is
  whether it equals some bytes. Whether it's None still is. Those signs count anywhere in the file. A
  change that shows none of them, or that another file makes, is missed.
- A variable is a collection if any side of a choice assigns it one, or its own part of a multiple
  assignment does. A value that goes to two targets, as in `a = b = []`, is handed on, unless it's a
  constant.
- Only a method that resizes one of Python's own collections counts as resizing. Another, such as
  `stack.push(x)`, doesn't make a flag forgotten, and nor does a generator's or a coroutine's pause.
- Assigning a flag anything but a constant, even another flag, forgets what was known of it.
- A global or an enclosing function's variable is a flag unless a function in the file assigns it
  through `global` or `nonlocal`.
- If the flags are too tangled to search, the read is reported, with a line that says so.
- A comprehension's reads count as its function's, and so do those of a generator that's passed
  straight to `sum`, `any`, `join` or their like. That goes by name, so a generator's read is never
  called certain. A `:=` in it makes no difference to its other reads.
- The reads in a lambda that's written as the `key=` of `sorted`, `min`, `max` or a `.sort` method
  count as its function's, at that call. That goes by name. It may be called zero times, so a later
  read is still reported. It has to be the whole argument, and not one side of a choice.
- The reads in a class's body count as its function's, at the `class` statement. The body always
  runs, so a later read that can only follow one of them isn't reported. But a body with a `raise`, an
  `assert`, an exit or a `while` may be skipped, so that it never hides a read that follows it.
- A sort key's or a class's read is never called certain. Its report names the function that owns
  the variable, and the route has no line for entering or skipping the lambda or the body.
- Other lambdas', inner functions' and methods' reads of the function's variables aren't checked.
- A variable that an inner function, class or generator assigns or deletes isn't checked. One that
  they change only by `+=` and its like is checked, but isn't a flag. `n = n + 1` is an assignment.
- A route leaves out each branch at which either way would have done.
- It leaves out an exception too, if running on comes back to the route with no chance to assign the
  variable, and the read can still fail. One that may skip an assignment is shown, as a branch is.
- A report spells its variable as the read does, so a private `__width` isn't `_Job__width`.
- Only flags are remembered along a route, and a `match` statement's subject isn't one. So a route
  may need a value to match two patterns that no value does, or a call to raise that never would.
- In a folder, every .py file is checked, apart from those in hidden folders. It's an error if
  there's none, or if one is a link that leads out of the folder. Naming that file itself works.
- A link is mentioned as a folder's would be if we can't tell what it leads to, as when it leads out
  of the folder, into a hidden one or to another link. One with a hidden name isn't, nor one that's
  known to lead to a file or to nothing.
- Source has to be valid Python 3.11. A build with another version of Python refuses every file.

## Rules for a list that was checked
A tuple, a string, a set or a dict counts as a list here.
- Once a route has checked that the list in a plain variable isn't empty, a `for` statement over it,
  or over `enumerate` of it, runs at least once. Nor does the list interrupt it before then.
- A check of its length counts on a branch that a length of 0 couldn't take. It doesn't if the file
  gives `len` a meaning of its own, and the same goes for `enumerate` and the other built-ins.
- A check of its truth only counts if the file shows that it's a list, since an empty generator is
  true. An annotation doesn't show that, so `if not rows: return` isn't believed of a parameter.
- A check is forgotten when the variable is assigned, other than by `+=`, or when the list may be
  emptied. Any method may do that, unless it's one of Python's own that removes nothing.
- Once other code may hold the list, it may be emptied by a pause, a `with`, a removal from another
  collection, or any call but one of a built-in such as `print` or of a method that removes nothing.
  That isn't so for what's known to be a tuple or a string.
- A list that comes as an argument, from a loop or from a call is trusted not to be held elsewhere,
  unless the call is of `.get`, `.setdefault` or of one of the file's getters.
- A getter is a function or a method that may return an argument, what it looked up, what it also put
  in an attribute, an item or an outer variable, or another getter's result. That may be by way of its
  own variables. A tuple that holds such a list doesn't count.
- A getter that's a method goes by its name, unless it's called on its class, on an imported name, or
  on `self` in a class that defines it and has no subclass in the file.
- A check only decides whether a later loop runs. It says nothing of another test, and a branch on
  which the list is empty doesn't keep a route out of the loop.
- A comprehension's loops and tests don't count.
- A route that says that the loop runs zero times shows each check that would have ruled that out, had
  it gone the other way. One that has to go through a loop says so, even if the loop sets nothing.

## Rules for the top level
- It's checked as a function is, by all the rules above, unless `--functions-only` is given. Its
  reports say `in <module>`, wherever the read is.
- Its variables are the names that it assigns, even in code that can't be reached. A name that it
  only deletes or annotates isn't checked, and nor are a class's own variables.
- A built-in name can always be read, with no exception, but `del` needs the file's own value. The
  built-ins are those of Python 3.11 on Linux, with `exit`, `help` and the others that `site` adds.
- The names that a module is given start with a value. `__path__` does in any file, since we don't
  ask which are packages. `__name__` is a flag, and may be anything.
- A variable that a function or class assigns or deletes through `global` isn't checked. If that's
  only by `+=` and its like, it's checked, but isn't a flag.
- `from m import *` assigns every variable, and makes every flag forgotten but an unassigned
  `__name__` and its like. An interrupted one assigns nothing.
- No variable is called certainly unset in a file that uses the name `exec`, `globals`, `locals` or
  `vars`, even for an attribute or a variable of its own.
- A read or a `del` in the body of a `try` that has a clause naming `NameError` isn't reported, and
  nor is one in a function that's called from there. It may still interrupt that body.
- A function's reads count at each call of it by its plain name, to any depth. Using it as a
  decorator is such a call. It has to be defined by one undecorated `def` at the top level, have no
  other meaning, and not be a generator or a coroutine. An `import *` isn't another meaning.
- A call is only followed on a route that has run the `def`.
- What's known of top-level flags holds inside a call, and nothing is known of its parameters.
  Nothing that's learned inside is kept once it returns, so it never hides a later read.
- A read in a called function is never called certain, and is reported once. Its route has a line for
  each call that it's still inside, and none from a call that has returned.
