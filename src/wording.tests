import ./samples { route }

test "loops" {
  expect route("for row in rows:\n x = row\nreturn x") == "1: the loop runs zero times"
  expect route("for row in rows:\n x += row") == "1: the loop runs"
  expect route("for row in rows:\n del a\nreturn a")
    .ends_with("2: 'a' is deleted; 1: the loop ends")
  expect route("async for row in rows:\n x = row\nreturn x") == "1: the loop runs zero times"
  expect route("async for row in rows:\n del a")
    == "1: the loop runs; 2: 'a' is deleted; 1: the loop runs"
}

test "a test is quoted without its `not`, and with the value that it had" {
  expect route("if a:\n x = 1\nreturn x") == "1: `a` is false"
  expect route("if not a.ok():\n x = 1\nreturn x") == "1: `a.ok()` is true"
  expect route("if a is not None:\n x = 1\nreturn x") == "1: `a` is None"
  expect route("if not a in b:\n x = 1\nreturn x") == "1: `a in b` is true"
  expect route("if a not in b:\n x = 1\nreturn x") == "1: `a not in b` is false"
  expect route("if a or b > 1:\n x = 1\nreturn x") == "1: `a` is false; 1: `b > 1` is false"
  expect route("if 0 < a < 9:\n return x\nx = 1") == "1: `0 < a < 9` is true"
  expect route("if await a:\n x = 1\nreturn x") == "1: `await a` is false"
  expect route("if 'é' == a(1,\n 2):\n x = 1\nreturn x") == "1: `'é' == a(1, 2)` is false"
}

test "only a comparison's own `not` decides whether it's true" {
  comparison = each(
    "a is b",
    "a is not b",
    "a is not(b)",
    "(a)not in b",
    "a in 'do not run'",
    "a not in b(not a)",
  )
  expect route("if {comparison}:\n x = 1\nreturn x") == "1: `{comparison}` is false"
  expect route("if not {comparison}:\n x = 1\nreturn x") == "1: `{comparison}` is true"
}

test "either half of a chain of comparisons can make it false, but only both make it true" {
  chain = each("a not in b in rows", "a in b not in rows", "a is not b is rows")
  expect route("if {chain}:\n x = 1\nreturn x") == "1: `{chain}` is false"
  expect route("if {chain}:\n return x\nx = 1") == "1: `{chain}` is true"
}

test "patterns" {
  expect route("match a:\n case [1, x]: pass\n case None: x = 1\n case C(): x = 1\nreturn x")
    == "2: the pattern doesn't match; 3: the pattern doesn't match; 4: the pattern doesn't match"
  expect route("match a:\n case [1, None] if b: return x\nx = 1")
    == "2: the pattern matches; 2: `b` is true"
}

test "exceptions" {
  expect route("try:\n x = a()\nexcept E:\n pass\nreturn x")
    == "2: an exception interrupts this line; 3: the exception matches"
  expect route("try:\n x = a()\nexcept a.E:\n x = 0\nfinally:\n print(x)")
    == "2: an exception interrupts this line; 3: the exception doesn't match"
  expect route("try:\n raise\nexcept E as a:\n pass\nreturn a")
    == "2: an exception is raised; 3: the exception matches; 4: 'a' is deleted as the except block ends"
}
