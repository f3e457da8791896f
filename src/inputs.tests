import ./bytecode { Python }

fn inputs_of_return(value: Str) -> Text {
  code = Python.disassemble("def f(a):\n return {value}").codes[1]
  names = find(code, Set.of(["wrap"])).get(code.instructions.size - 1) else []
  names.join(" ")
}

test "a value has the name that it begins with, and each attribute that's taken of a result" {
  expect inputs_of_return("a.b.c(g().h)") == "a.b.c"
  expect inputs_of_return(each("g().b.c", "g[0].c(a)", "g().c(*a)", "g().c()()")) == "g .c"
  expect inputs_of_return("g().b().c()") == "g .b .c"
}

test "a wrapper's result has the names of its first argument" {
  expect inputs_of_return(each("wrap(g, a)", "wrap(g, *a)", "wrap(g)(a)")).starts_with("wrap g")
  expect inputs_of_return("h(g, a)") == "h"
}
