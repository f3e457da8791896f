import ./bytecode { Python }

fn leading_names_in(body: Str) -> Text {
  code = Python.disassemble("import sys\ndef f(a):\n " + body.replace("\n", "\n ")).codes[1]
  leading_names(code).filter(name => not name.is_empty()).join(" ")
}

test "a call's leading name is its function's, whatever its arguments do to the stack" {
  expect leading_names_in("sys.exit(0 if a else g(a.b, key=1))") == "g sys.exit"
  expect leading_names_in("a.b.c(a or sys)") == "a.b.c"
  expect leading_names_in("a(*a); g(*a, **a)") == "a g"
  expect leading_names_in("'-'.join(a)") == ""
}

test "depths are right in loops, handlers and generators" {
  expect leading_names_in("for b in a:\n try: yield g()\n except E: h(b)\nk()") == "g h k"
}
