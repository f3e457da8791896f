import ./samples { route, route_in_file }

test "a branch that makes no difference is left out" {
  aside = each(
    "if b: print(b)",
    "if b or rows: print(b)",
    "print(1 if b else 2)",
    "for row in rows:\n if row: break",
    "while b(): pass",
    "print([b for row in rows])",
  )
  expect route("if a: x = 1\n{aside}\nreturn x") == "1: `a` is false"
}

test "the branches that skip an assignment or lead to the read are kept" {
  expect route("if not rows: return\nif a:\n if b: x = 1\nif b: return x")
    == "1: `rows` is true; 2: `a` is false; 4: `b` is true"
  expect route("if b:\n del a\nreturn a") == "1: `b` is true; 2: 'a' is deleted"
}

test "a branch that avoids an earlier failure is kept" {
  expect route("if a: print(x)\nreturn x\nx = 1") == "1: `a` is false"
}

test "a check that would have made a loop run is kept" {
  rest = "for x in rows: pass\nreturn x"
  expect route("if len(rows) == 0: a()\n{rest}")
    == "1: `len(rows) == 0` is true; 2: the loop runs zero times"
  expect route("if len(rows) > 0: a()\nif len(rows) > 9: a()\n{rest}")
    == "1: `len(rows) > 0` is false; 2: `len(rows) > 9` is false; 3: the loop runs zero times"
}

test "a check that makes no difference is left out" {
  rest = "for x in rows: pass\nreturn x"
  expect route("if len(b) > 0: a()\n{rest}") == "2: the loop runs zero times"
  expect route("if len(rows) > 0: a()\nrows = b\n{rest}") == "3: the loop runs zero times"
  expect route("if len(rows) > 0: a()\nfor y in rows: pass\nif a: x = 1\nreturn x")
    == "3: `a` is false"
}

test "an exception that skips an assignment is kept, as a branch around one is" {
  expect route("try:\n a(); a(); a(); a(); a()\n if b: x = 1\nexcept: pass\nreturn x")
    == "2: an exception interrupts this line"
}

test "an exception that's the only way on to the read is kept" {
  expect route("try: return a()\nexcept: pass\nif b: x = 1\nreturn x")
    == "1: an exception interrupts this line; 3: `b` is false"
}

test "a probe's own exception is kept when another is left out" {
  lines = "try: x\nexcept NameError: pass\ntry: g(g(g(g(g()))))\nexcept: pass\nx\nx = 1"
  expect route_in_file(lines)
    == "1: 'x' is unset, which raises an exception; 2: the exception matches"
}
