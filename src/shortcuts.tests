import ./samples { in_function }

test "a loop over something that's plainly not empty runs" {
  sequence = each("(1, 2)", "[a, b]", "\{1}", "'ab'", "range(3)")
  expect in_function("for x in {sequence}: y = x\nreturn x, y") == ""
  expect in_function("for x in {sequence}:\n if a: break\n y = x\nreturn y") == "y?"
}

test "any other loop may not" {
  sequence = each(
    "()",
    "''",
    "range(0)",
    "range(-1)",
    "range(a)",
    "range(5, 3)",
    "range(START, 3)",
    "a or (1, 2)",
    "range(a and 3)",
  )
  expect in_function("for x in {sequence}: pass\nreturn x") == "x?"
}

test "a run only gets past except* clauses by finishing one" {
  expect in_function("try: x = a()\nexcept* E: x = 0\nreturn x") == ""
  expect in_function("try: x = a()\nexcept* E as e: x = b(e)\nexcept* F: raise\nreturn x") == ""
  expect in_function("try: x = a()\nexcept* E: pass\nexcept* F: x = 0\nreturn x") == "x?"
  expect in_function("try: x = a()\nexcept* E: x = 0\nexcept* F:\n if b: x = 1\nreturn x") == "x?"
  expect in_function("try: x = a()\nexcept* E: x = 0\nfinally: print(x)") == "x?"
}

test "a loop over a dict or a set that's written out runs" {
  expect in_function("for x in {each("\{'k': a, 'l': b}", "\{a, b}")}: pass\nreturn x") == ""
}
