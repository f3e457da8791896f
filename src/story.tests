import ./samples { route }

test "a branch that makes no difference is left out" {
  aside = each(
    "if b: print(b)",
    "if b or rows: print(b)",
    "print(1 if b else 2)",
    "for row in rows:\n if row: break",
    "while b(): pass",
    "print([b for row in rows])",
  )
  expect route("if a: x = 1\n{aside}\nreturn x") == "1: `a` is false"
}

test "the branches that skip an assignment or lead to the read are kept" {
  expect route("if not rows: return\nif a:\n if b: x = 1\nif b: return x")
    == "1: `rows` is true; 2: `a` is false; 4: `b` is true"
  expect route("if b:\n del a\nreturn a") == "1: `b` is true; 2: 'a' is deleted"
}

test "a branch that avoids an earlier failure is kept" {
  expect route("if a: print(x)\nreturn x\nx = 1") == "1: `a` is false"
}

test "a check that would have made a loop run is kept" {
  rest = "for x in rows: pass\nreturn x"
  expect route("if len(rows) == 0: a()\n{rest}")
    == "1: `len(rows) == 0` is true; 2: the loop runs zero times"
  expect route("if len(rows) > 0: a()\nif len(rows) > 9: a()\n{rest}")
    == "1: `len(rows) > 0` is false; 2: `len(rows) > 9` is false; 3: the loop runs zero times"
}

test "a check that makes no difference is left out" {
  rest = "for x in rows: pass\nreturn x"
  expect route("if len(b) > 0: a()\n{rest}") == "2: the loop runs zero times"
  expect route("if len(rows) > 0: a()\nrows = b\n{rest}") == "3: the loop runs zero times"
  expect route("if len(rows) > 0: a()\nfor y in rows: pass\nif a: x = 1\nreturn x")
    == "3: `a` is false"
}
