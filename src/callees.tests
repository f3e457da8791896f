import ./bytecode { Python }

fn leading_names_in(body: Str) -> Text {
  code = Python.disassemble("import sys\ndef f(a):\n " + body.replace("\n", "\n ")).codes[1]
  leading_names(code).filter(name => not name.is_empty()).join(" ")
}

test "a call's leading name is its function's, whatever its arguments do to the stack" {
  expect leading_names_in("sys.exit(0 if a else g(a.b, key=1))") == "g sys.exit"
  expect leading_names_in("a.b.c(a or sys)") == "a.b.c"
  expect leading_names_in("a(*a); g(*a, **a)") == "a g"
  expect leading_names_in("'-'.join(a)") == ""
}

test "depths are right in loops, handlers and generators" {
  expect leading_names_in("for b in a:\n try: yield g()\n except E: h(b)\nk()") == "g h k"
}

// Returns the leading, trailing and library names of the call whose result is assigned to x.
fn names_of(call: Str) -> (Text, List<Text>, Text?) {
  module = Python.disassemble("import json as js\ndef own(): pass\nx = {call}\ng(); g()")
  code = module.codes[0]
  store = code.instructions.find_where(each => each.name == "x") else panic("x isn't assigned")
  defined = Definitions.new(module)
  source = Expressions.new(module, code, defined)
  at = store - 1
  (leading_names(code)[at], trailing_names(source, at).sorted(), library_name(source, at))
}

test names_of {
  "len(rows)"           => ("len", ["len"], "len")
  "own(rows)"           => ("own", ["own"], none)
  "js.load(file)"       => ("js.load", ["js.load"], "json.load")
  "read().split()"      => ("read", [".split"], ".split")
  "(first or second)()" => ("first", ["first", "second"], none)
}
