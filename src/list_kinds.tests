import ./samples { in_function, route, verdicts }

const checked_loop = "if not rows: return\nfor x in rows: pass\nreturn x"

test "the truth of a list, a tuple, a string, a set or a dict is believed" {
  value = each(
    "[]",
    "[1, 2, 3]",
    "(a, b)",
    "\{a}",
    "\{a: b}",
    "[*a]",
    "'text'",
    "f'\{a}!'",
    "[c for c in a]",
    "\{c: b for c in a}",
    "list(rows)",
    "sorted(a, key=b or len)",
    "a.read().split()",
    "a[1:]",
    "set(a) - b",
    "list(a) if b else None",
  )
  expect in_function("{each("rows = {value}", "rows, c = {value}, a()")}\n{checked_loop}") == ""
}

test "that of something that may be a generator isn't" {
  value = each(
    "b",
    "(c for c in a)",
    "a()",
    "map(a, b)",
    "iter([a])",
    "reversed([a])",
    "a[0]",
    "[a][0]",
    "a or []",
    "[] if a else b",
    "list(a).pop()",
    "[c for c in a].pop()",
    "a.list()",
    "(a or list)(b)",
    "await list(a)",
  )
  expect in_function("rows = []\nrows = {value}\n{checked_loop}") == "x?"
  expect in_function(checked_loop) == "x?"
}

test "a truth check may stand wherever a flag's test may" {
  check = each(
    "assert rows",
    "if a or not rows: return",
    "assert not (a or not rows)",
    "assert (rows := list(b))",
  )
  expect in_function("rows = list(a)\n{check}\nfor x in rows: pass\nreturn x") == ""
  other = each("assert not rows", "assert a or rows", "assert rows is not None")
  expect in_function("rows = list(a)\n{other}\nfor x in rows: pass\nreturn x") == "x?"
}

test "a list is still one after it's filled, emptied or handed on" {
  change = each("for c in a: rows.append(c)", "rows.pop()", "rows += a", "a(rows); b()")
  expect in_function("rows = []\n{change}\n{checked_loop}") == ""
}

test "appending to a value or measuring it shows that it's a list, if that succeeds" {
  use = each("rows.append(a)", "print(len(rows))")
  expect in_function("{use}\n{checked_loop}") == ""
  expect in_function("try: {use}\nexcept E: pass\n{checked_loop}") == "x?"
}

test "a name that the file defines may make anything" {
  function = "def f(a):\n rows = {each("list(a)", "a.split()", "json.load(a)")}\n "
    + checked_loop.replace("\n", "\n ")
  expect verdicts("import json\n{function}") == ""
  expect verdicts(
    "import pickle as json\ndef list(a): yield\nclass C:\n def split(self): yield\n{function}"
  ) == "x?"
}

test "a call may replace a global list with a generator" {
  script =
    "def g():\n global rows; rows = iter([])\nrows = []\ng()\nassert rows\nfor x in rows: pass\nx"
  expect verdicts(script) == "x?"
}

test "a truth check is only shown if it would have counted" {
  rest = "if rows: a()\nfor x in rows: pass\nreturn x"
  expect route("rows = list(b)\n{rest}") == "2: `rows` is false; 3: the loop runs zero times"
  expect route("rows = b()\n{rest}") == "3: the loop runs zero times"
}

test "a function from the file's own package isn't mistaken for a method" {
  expect verdicts("from . import read\nrows = read()\nassert rows\nfor x in rows: pass\nx") == "x?"
}
