import ./bytecode { Python }

fn subjects_in(body: Str) -> Text {
  code = Python.disassemble("import sys\ndef f(a):\n " + body.replace("\n", "\n ")).codes[1]
  of(code).filter(subject => not subject.is_empty()).join(" ")
}

test "a call's subject is the function, whatever its arguments do to the stack" {
  expect subjects_in("sys.exit(0 if a else g(a.b, key=1))") == "g sys.exit"
  expect subjects_in("a.b.c(a or sys)") == "a.b.c"
  expect subjects_in("a(*a); g(*a, **a)") == "a g"
  expect subjects_in("'-'.join(a)") == ""
}

test "depths are right in loops, handlers and generators" {
  expect subjects_in("for b in a:\n try: yield g()\n except E: h(b)\nk()") == "g h k"
}
