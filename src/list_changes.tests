import ./samples { in_function, verdicts }

fn around_check(before: Str, between: Str, after: Str = "pass") -> Text {
  in_function("{before}\nassert len(rows)\n{between}\nfor x in rows: pass\n{after}\nreturn x")
}

test "a call can't empty a list that no other code holds" {
  before = each(
    "pass",
    "rows = a()",
    "rows = a[1:]",
    "def c():\n d = []; return d\nrows = c()",
    "rows.pop(0)",
    "a(rows[0], len(rows), *rows)",
    "a(rows); rows = []",
  )
  between = each(
    "a.clear()",
    "await b()",
    "del a[0]",
    "rows.sort(key=a)",
    "a(sorted(rows, key=b), f'\{rows}')",
  )
  expect around_check(before, between, after: "a(rows)") == ""
}

test "once other code holds a list, any call may empty it" {
  before = each(
    "c = rows",
    "c, d = 1, rows",
    "rows = a",
    "rows = a or []",
    "rows = a.rows",
    "rows = a[0]",
    "rows = a.get(0)",
    "def c(): return a.rows\nrows = c()",
    "def c(d): return d\nrows = c(a)",
    "rows = c = []",
    "a.rows = rows = []",
    "a[0] = rows",
    "a(rows)",
    "c = dict(k=rows)",
    "c = max(rows, a)",
    "c = rows.clear",
    "def c(): rows.clear()",
    "def c(): return rows",
    "def c():\n nonlocal rows; rows = []",
  )
  expect around_check(before, each("b()", "await b", "b[:] = ()", "b -= a", "min(a, key=b)"))
    == "x?"
  expect around_check(before, "print(len(b)); b.append(1); b[0] = 1") == ""
}

test "a list may be emptied by way of a choice, a container or a comprehension" {
  between = each(
    "(a or rows).clear()",
    "del (rows or a)[:]",
    "for c in a, rows: c.clear()",
    "[rows.pop() for c in a]",
  )
  expect around_check("pass", between) == "x?"
}

test "a list that's handed on in one round of a loop is held in the next, unless it's replaced" {
  body = " assert len(rows)\n b()\n for x in rows: pass\n a(x, rows)\n del x"
  expect in_function("while a():\n{body}") == "x?"
  expect in_function("while a():\n rows = b()\n{body}") == ""
}

test "a call only forgets a global's check if other code may empty it" {
  (other, expected) = each(
    ("def g(): rows.append(len(rows))", ""),
    ("def g(rows): rows.clear()", ""),
    ("def g(): rows.clear()", "x?"),
    ("def g(): drain(rows)", "x?"),
    ("def g():\n global rows; rows = []", "x?"),
    ("keep(rows)", "x?"),
  )
  lines = "assert len(rows); g()\nfor x in rows: pass\nprint(x)"
  in_f = "def f():\n " + lines.replace("\n", "\n ")
  expect verdicts("rows = h()\n{other}\n{each(lines, in_f)}") == expected
}

test "a method that the file defines isn't known to be harmless" {
  function = "def f(rows):\n assert len(rows)\n rows.get()\n for x in rows: pass\n return x"
  expect verdicts("class Queue(list):\n def get(self): return self.pop()\n{function}") == "x?"
}

test "a getter may keep its list in a variable, or have it from another getter" {
  getter = each("def c():\n d = a[0]; return d", "def d(): return a[0]\ndef c(): return d()")
  expect around_check("{getter}\nrows = c()", "b()") == "x?"
}
