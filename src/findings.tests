import ./samples { in_function, verdicts }

test "a variable that's set in a loop is unset if the list is empty" {
  expect in_function("for row in rows: x = row\nreturn x, row") == "x? row?"
  expect in_function("while a(): x = 1\nreturn x") == "x?"
  expect in_function("for row in rows:\n if row: print(x)\n x = row") == "x?"
}

test "a variable that's assigned on every route is never reported" {
  expect in_function("return a, b, rows") == ""
  expect in_function("if a: x = 1\nelse: x = 2\nreturn x") == ""
  expect in_function("if a: x = 1\nelif b: return\nelse: raise E\nreturn x") == ""
  expect in_function("for x in rows:\n if x: break\nelse: x = 0\nreturn x") == ""
  expect in_function("while True:\n x = a()\n if x: break\nreturn x") == ""
  expect in_function("if a and (x := b()): return x") == ""
  expect in_function("match a:\n case [x]: pass\n case x: pass\nreturn x") == ""
  expect in_function("import x\nclass y: pass\ndef z(): pass\nreturn x, y, z") == ""
  expect in_function("global x\nif a: x = 1\nreturn x") == ""
}

test "a branch that skips the assignment is found" {
  expect in_function("if a: x = 1\nelif b: x = 2\nreturn x") == "x?"
  expect in_function("if a or (x := b()): return x") == "x?"
  expect in_function("match a:\n case [x]: pass\nreturn x") == "x?"
}

test "a read is certainly wrong if no route supplies a value" {
  expect in_function("print(x)\nx = 1") == "x!"
  expect in_function("x: int\nreturn x") == "x!"
  expect in_function("if a: x = 1\nelse: return x") == "x!"

  // The loop would supply one, but its first round never finishes.
  expect in_function("for row in rows: x += row") == "x!"
}

test "a deletion needs a value, and takes it away" {
  expect in_function("del a\nreturn a") == "a!"
  expect in_function("if b: del a\nreturn a") == "a?"
  expect in_function("del a\na = 1\nreturn a") == ""
  expect in_function("for row in rows: del a") == "a?"
  expect in_function("try: a()\nexcept E as x: pass\nreturn x") == "x!"
  expect in_function("try: a()\nexcept E as b: pass\nreturn b") == "b?"
}

test "an assignment that's interrupted doesn't count" {
  expect in_function("try: x = a()\nexcept E: pass\nreturn x") == "x?"
  expect in_function("try: x = rows[a]\nexcept KeyError: pass\nreturn x") == "x?"
  expect in_function("try: x = a()\nexcept E: return x") == "x!"
  expect in_function("try: x, y = a\nexcept E: return x") == "x!"
  expect in_function("try: x = a(); b()\nexcept E: return x") == "x?"
  expect in_function("try: x = a()\nexcept E: x = 0\nreturn x") == ""
  expect in_function("try: x = a()\nexcept E: pass\nelse: return x") == ""
  expect in_function("x = 0\ntry: x = a()\nexcept E: return x") == ""
}

test "an assignment that nothing can interrupt counts" {
  expect in_function("try: x = 0; y = a; z = [1, 2, 3]; b()\nfinally: print(x, y, z)") == ""
  expect in_function("try: x, y = 0, 1; z = \{}; b()\nfinally: print(x, y, z)") == ""
  expect in_function("try: x, y = a if b is None else (0, 1)\nexcept: pass\nreturn x") == "x?"
}

test "the copies of a read are judged together" {
  expect in_function("try: x = a()\nfinally: x.close()") == "x?"
  expect in_function("while a() or x: x = b()") == "x?"
  expect in_function("try: a()\nfinally: print(x)\nx = 1") == "x!"
}

test "a read that can only follow a successful one isn't reported" {
  expect in_function("if a: x = 1\nprint(x)\nprint(x)") == "x?"
  expect in_function("try: print(x)\nexcept NameError: print(x)\nx = 1") == "x! x!"
}

test "methods, lambdas, generators and coroutines are checked" {
  expect verdicts("class C:\n def m(self):\n  def inner(): x += 1") == "x!"
  expect verdicts("f = lambda a: (a and (x := 1), x)") == "x?"
  expect verdicts("def f():\n try: x = yield\n finally: print(x)") == "x?"
  expect verdicts("async def f(a):\n async for x in a: await x\n return x") == "x?"
}

test "nothing can interrupt a dict with one constant key, or a set of constants" {
  literal = each("\{'ok': False}", "\{1, 2, 3}")
  expect in_function("try: x = {literal}; b()\nexcept E: return x") == ""
}

// Python lists the parameters first, so counting too few loses one, and too many takes in `row`.
test "every kind of parameter starts with a value, and no other variable does" {
  parameters = [
    each("", "p, /", "p, q=0, /"),
    each("", "a=0", "a=0, b=0"),
    each("", "*rest", "*, k", "*, k, m=0", "*rest, k", "*rest, k, m=0"),
    each("", "**options"),
  ]
    .filter(group => not group.is_empty())
    .join(", ")
  names = parameters.split(',').map(part => part.trim_chars(ascii_set(" */=0")))
  reads = "g(" + names.filter(name => not name.is_empty()).join(", ") + ")"

  // A parameter that inner code uses is kept in another way.
  sharing = each("pass", "lambda: {reads}")
  expect verdicts("def f({parameters}):\n for row in {reads}: {sharing}\n return row") == "row?"
}
