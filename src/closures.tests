import ./samples { in_function, route, verdicts }

test "a variable that an inner function only reads is still checked" {
  expect in_function("if a: x = 1\nb(lambda: x)\nreturn x") == "x?"
  expect in_function("b(lambda: a)\nreturn a") == ""
  expect in_function("if a: x = 1\nb(lambda: a)\nif a: return x") == ""
}

test "an inner function may be called once the variable is set" {
  expect in_function("def g(): return x\nx = 1\nreturn g()") == ""
  expect in_function("g = (x for row in rows)\nx = 1\nreturn list(g)") == ""
}

test "a variable that an inner function assigns isn't judged" {
  expect in_function("def g():\n nonlocal x; x = 1\ng()\nreturn x\nx = 2") == ""
  expect in_function("def g():\n def h():\n  nonlocal x; x = 1\n h()\ng()\nreturn x\nx = 2") == ""
  expect in_function("if any((x := row) for row in rows): return x") == ""

  // This x is a different one.
  expect in_function("def g():\n x = 1; return lambda: x\nreturn x\nx = 2") == "x!"
}

test "a variable that inner code only updates is judged, unless it's also deleted there" {
  expect in_function("def g():\n nonlocal x; x += 1\ng()\nreturn x\nx = 2") == "x!"
  expect in_function("def g():\n nonlocal x; x += 1; del x\nreturn x\nx = 2") == ""
  expect in_function("def g():\n nonlocal x; x = x + 1\nreturn x\nx = 2") == ""
}

test "a flag that an inner function changes isn't remembered" {
  change = each("nonlocal a; a = 1", "nonlocal a; a += 1", "a.append(1)")
  expect in_function("def g(): {change}\nif a: x = 1\ng()\nif a: return x") == "x?"
}

test "an enclosing function's flag is remembered" {
  expect verdicts("def f(a):\n def g():\n  if a: x = 1\n  if a: return x") == ""
}

test "a comprehension's reads are its function's" {
  reader = each("[x for r in rows]", "\{r: [x for s in r] for r in rows}", "sum(x for r in rows)")
  expect in_function("if a: x = 1\nreturn {reader}") == "x?"
  expect in_function("if a: x = 1\nif a: return {reader}") == ""
  expect in_function("if a: x = 1\nreturn [x for r in rows if a]") == ""
  expect in_function("if a: x = 1\nreturn [x async for r in rows]") == "x?"
}

test "a comprehension's own variables aren't its function's" {
  expect in_function("b([x + a for x in rows])\nreturn x\nx = 1") == "x!"
  expect in_function("return [[x + a for r in rows] for x in rows]\nx = 1") == ""
  expect in_function("if a: x = 1\nreturn [x for a in rows if a]") == "x?"
}

test "a comprehension may assign, or be empty" {
  expect route("b([x := r for r in rows])\nreturn x") == "1: the loop runs zero times"
  expect in_function("return [x for r in rows if (x := b(r))]") == ""
  expect in_function("try: [x := b(r) for r in rows]\nexcept E: return x") == "x?"
}

test "a generator that map keeps for later isn't certainly wrong" {
  expect in_function("g = map(list, (x for row in rows))\nx = 'ab'\nreturn list(g)") == ""
}

test "a comprehension runs after what it loops over is read" {
  expect in_function("x = [x for r in x]") == "x!"
  expect in_function("[x := r for r in x]") == "x!"
}

test "a comprehension runs on both sides of a choice, where the compiler copies its call" {
  expect in_function("if {each("a", "not a")}: x = 1\nreturn [x for r in (b if a else rows)]")
    == "x?"
}

test "a later call on a comprehension's result doesn't run it again" {
  expect in_function("with [a for r in rows][0]: del a") == ""
  expect route("[x for r in rows].pop()\nx = 1") == "1: the loop runs"
}

test "a test of a comprehension quotes all of it" {
  expect route("if [r for r in rows if b(a)]: return x\nx = 1")
    == "1: `[r for r in rows if b(a)]` is true"
}

test "a class's reads are its function's, and never certain" {
  expect in_function("if a: x = 1\nclass C: y = x") == "x?"
  expect in_function("class C: y = x\nx = 1") == "x?"
  expect route("if a: x = 1\nclass C:\n y = x") == "1: `a` is false"
}

test "a class's comprehension may go over one of its own members" {
  expect in_function("if a: x = 1\nclass C:\n y = rows\n z = [x for r in y]") == "x?"
}

test "a class's body always runs, so only a read that it may skip is reported again" {
  expect in_function("if a: x = 1\nclass C: y = [b(x), [a for r in rows]]\nreturn x") == "x?"
  expect in_function("if a: x = 1\nclass C:\n if b: y = x\nreturn x") == "x? x?"
  expect route("if a: x = 1\nclass C:\n if b: y = rows\nreturn x") == "1: `a` is false"
}

test "a class's body never hides a read that follows it" {
  ending = each("raise E(a)", "assert a", "sys.exit(a)", "if not a: exit()", "while a != 1: pass")
  expect in_function("if a: x = 1\nclass C:\n {ending}\nreturn x") == "x?"
}

test "a route can still end inside a class's body" {
  expect in_function("if a: x = 1\nclass C:\n if not a: sys.exit()\n y = x") == ""
}

test "a variable that a class assigns or deletes isn't judged" {
  expect in_function("class C:\n nonlocal x\n if a: {each("x = 1", "del x")}\nreturn x\nx = 2")
    == ""
}

test "a route only shows a sort key's branches if the read is in it" {
  expect route("if a: x = 1\nrows.sort(key=lambda r: x if r else 0)")
    == "1: `a` is false; 2: `r` is true"
  expect route("if a: x = 1\nrows.sort(key=lambda r: r if b else 0)\nreturn x") == "1: `a` is false"
}

test "a sort key's own variable is reported once" {
  expect in_function("rows.sort(key=lambda r: (a and (x := 1), x))") == "x?"
}

test "a lambda that isn't the whole of a key isn't checked" {
  key = each("(lambda r: x) if a else None", "None if a else lambda r: x", "a or (lambda r: x)")
  expect in_function("if b: x = 1\n{each("", "return ")}sorted(rows, key={key})") == ""
}

test "a class in a method reads the outer class's __class__, and not its own" {
  expect verdicts("class A:\n def m(self):\n  class B:\n   y = __class__\n   def n(self): super()")
    == ""
}
