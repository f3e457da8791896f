import ./samples { in_function, route, verdicts }

const checked_loop = "if not rows: return\nfor x in rows: pass\nreturn x"

test "the truth of a list, a tuple, a string, a set or a dict is believed" {
  value = each(
    "[]",
    "[1, 2, 3]",
    "(a, b)",
    "\{a}",
    "\{a: b}",
    "[*a]",
    "'text'",
    "f'\{a}!'",
    "[c for c in a]",
    "\{c: b for c in a}",
    "list(rows)",
    "sorted(a, key=b or len)",
    "a.read().split()",
    "a[1:]",
    "set(a) - b",
    "list(a) if b else None",
  )
  expect in_function("{each("rows = {value}", "rows, c = {value}, a()")}\n{checked_loop}") == ""
}

test "that of something that may be a generator isn't" {
  value = each(
    "b",
    "(c for c in a)",
    "a()",
    "map(a, b)",
    "iter([a])",
    "reversed([a])",
    "a[0]",
    "[a][0]",
    "a or []",
    "[] if a else b",
    "list(a).pop()",
    "[c for c in a].pop()",
    "a.list()",
    "(a or list)(b)",
    "await list(a)",
  )
  expect in_function("rows = []\nrows = {value}\n{checked_loop}") == "x?"
  expect in_function(checked_loop) == "x?"
}

test "a truth check may stand wherever a flag's test may" {
  check = each(
    "assert rows",
    "if a or not rows: return",
    "assert not (a or not rows)",
    "assert (rows := list(b))",
  )
  expect in_function("rows = list(a)\n{check}\nfor x in rows: pass\nreturn x") == ""
  other = each("assert not rows", "assert a or rows", "assert rows is not None")
  expect in_function("rows = list(a)\n{other}\nfor x in rows: pass\nreturn x") == "x?"
}

test "a list is still one after it's filled, emptied or handed on" {
  change = each("for c in a: rows.append(c)", "rows.pop()", "rows += a", "a(rows); b()")
  expect in_function("rows = []\n{change}\n{checked_loop}") == ""
}

test "appending to a value or measuring it shows that it's a list, if that succeeds" {
  use = each("rows.append(a)", "print(len(rows))")
  expect in_function("{use}\n{checked_loop}") == ""
  expect in_function("try: {use}\nexcept E: pass\n{checked_loop}") == "x?"
}

test "a name that the file defines may make anything" {
  function = "def f(a):\n rows = {each("list(a)", "a.split()", "json.load(a)")}\n "
    + checked_loop.replace("\n", "\n ")
  expect verdicts("import json\n{function}") == ""
  expect verdicts(
    "import pickle as json\ndef list(a): yield\nclass C:\n def split(self): yield\n{function}"
  ) == "x?"
}

test "a call may replace a global list with a generator" {
  script =
    "def g():\n global rows; rows = iter([])\nrows = []\ng()\nassert rows\nfor x in rows: pass\nx"
  expect verdicts(script) == "x?"
}

test "a truth check is only shown if it would have counted" {
  rest = "if rows: a()\nfor x in rows: pass\nreturn x"
  expect route("rows = list(b)\n{rest}") == "2: `rows` is false; 3: the loop runs zero times"
  expect route("rows = b()\n{rest}") == "3: the loop runs zero times"
}

test "a function from the file's own package isn't mistaken for a method" {
  expect verdicts("from . import read\nrows = read()\nassert rows\nfor x in rows: pass\nx") == "x?"
}

fn with_f(start: Str, parameters: Str = "a") -> Text {
  verdicts("{start}\ndef f({parameters}):\n " + checked_loop.replace("\n", "\n "))
}

test "the parameters that gather arguments are a tuple and a dict" {
  expect with_f("", each("*rows", "a, *rows, b, **c", "*a, b, **rows")) == ""
  expect with_f("", each("rows, *a", "*a, rows", "rows, **a")) == "x?"
}

test "a global is a list if all that the file assigns it are" {
  expect with_f(each("rows = []", "a = []\nrows = a", "def g():\n global rows; rows = []")) == ""
  start = each(
    "",
    "rows = g()",
    "rows = []\nrows = g()",
    "rows = a",
    "rows = []\nfrom m import *",
    "from m import rows",
  )
  expect with_f(start) == "x?"
}

test "the file's own function gives a list if each of its returns does" {
  (function, expected) = each(
    ("def g(a): return [a]", ""),
    ("def g(a):\n b = []\n with a: b.append(1); return b", ""),
    ("def g(a):\n for b in a:\n  if b: return g(b)\n return ()", ""),
    ("def g(a): return a", "x?"),
    ("def g(a):\n if a: return []\n return iter(a)", "x?"),
    ("def g(a):\n yield a\n return []", "x?"),
    ("@h\ndef g(a): return []", "x?"),
    ("def g(a): return []\ng = h", "x?"),
  )
  expect with_f("{function}\nrows = g(1)") == expected
}

test "a tuple or a string can't be emptied by the code that it's handed to" {
  rest = "assert rows\nb(rows)\nfor x in rows: pass\nreturn x".replace("rows", "c")
  expect in_function("c = {each("tuple(a)", "a.strip()", "(a, b)")}\n{rest}") == ""
  expect in_function("c = {each("list(a)", "a + b", "(a, b) if a else [b]")}\n{rest}") == "x?"
}
