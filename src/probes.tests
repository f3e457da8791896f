import ./samples { verdicts }

test "a read isn't reported if its try has a clause that names NameError" {
  use = each("x", "del x", "[x for r in rows]", "class C: y = x", "with a: x")
  clauses = each(
    "except NameError: pass",
    "except NameError as e: pass\nfinally: pass",
    "except (E, NameError, m.F): pass",
    "except E: pass\nexcept NameError: pass",
    "except* E: pass\nexcept* NameError: pass",
  )
  expect verdicts("try:\n {use}\n{clauses}\nx = 1") == ""
}

test "a try's body includes all the parts of a try inside it" {
  inner = each("x\n except E: pass", "f()\n except E as e: x", "f()\n finally: x")
  expect verdicts("try:\n try: {inner}\nexcept NameError: pass\nx = 1") == ""
}

test "another clause doesn't excuse a read" {
  clause = each("except:", "except Exception:", "except UnboundLocalError:", "finally:")
  expect verdicts("try: x\n{clause} f(NameError)\nx = 1") == "x!"
  expect verdicts("try: x\n{clause}\n try: f()\n except NameError: pass\nx = 1") == "x!"
}

test "a read outside the try's body is still checked" {
  later = each("except NameError: x", "except NameError: pass\nx")
  expect verdicts("try: x\n{later}\nx = 1") == "x!"
  expect verdicts("try: f()\nexcept NameError: pass\n{each("else", "finally")}: x\nx = 1") == "x!"
  expect verdicts("try: x\nexcept NameError: x = 1\nx") == ""
}

test "a function's own variable is still reported" {
  expect verdicts("def f():\n try: x\n except NameError: x = 1") == "x!"
}

test "a probe interrupts an assignment, unless it can't fail" {
  probe = "try: y = x\nexcept NameError: x = 1\nprint(y)"
  expect verdicts(probe) == "y?"
  expect verdicts("if f(): x = 1\nelse: exit()\n{probe}") == ""
}
