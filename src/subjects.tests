import ./bytecode { Python }

fn subjects_in(body: Str) -> Text {
  code = Python.disassemble("import sys\ndef f(a):\n " + body.replace("\n", "\n ")).codes[1]
  of(code).filter(subject => not subject.is_empty()).join(" ")
}

test "a call's subject is the function, whatever its arguments do to the stack" {
  expect subjects_in("sys.exit(0 if a else g(a.b, key=1))") == "g sys.exit"
  expect subjects_in("a.b.c(a or sys)") == "a.b.c"
  expect subjects_in("a(*a); g(*a, **a)") == "a g"
  expect subjects_in("'-'.join(a)") == ""
}

test "depths are right in loops, handlers and generators" {
  expect subjects_in("for b in a:\n try: yield g()\n except E: h(b)\nk()") == "g h k"
}

fn inputs_of_return(value: Str) -> Text {
  code = Python.disassemble("def f(a):\n return {value}").codes[1]
  inputs = inputs_of(code, Set.of(["wrap"])).get(code.instructions.size - 1) else []
  inputs.join(" ")
}

test "a value has the name that it begins with, and each attribute that's taken of a result" {
  expect inputs_of_return("a.b.c(g().h)") == "a.b.c"
  expect inputs_of_return(each("g().b.c", "g[0].c(a)", "g().c(*a)", "g().c()()")) == "g .c"
  expect inputs_of_return("g().b().c()") == "g .b .c"
}

test "a wrapper's result has the names of its first argument" {
  expect inputs_of_return(each("wrap(g, a)", "wrap(g, *a)", "wrap(g)(a)")).starts_with("wrap g")
  expect inputs_of_return("h(g, a)") == "h"
}
