import ./samples { verdicts }

test "the top level is checked as a function is" {
  expect verdicts("for row in rows: x = row\nprint(x)\nprint(x)") == "x?"
  expect verdicts("if a: x = 1\nelse: x = 2\nprint(x)") == ""
  expect verdicts("x += 1") == "x!"
  expect verdicts("x = 1\ndel x\ndel x") == "x!"
  expect verdicts("try: import x\nexcept ImportError as e: pass\nprint(x, e)") == "x? e!"
  expect verdicts("for x in range(3): pass\nprint(x)") == ""
}

test "assigning a constant, a variable or a name that Python supplies can't be interrupted" {
  value = each("0", "y", "str", "__file__")
  expect verdicts("y = 1\ntry: x = {value}; f()\nfinally: print(x)") == ""
  expect verdicts("def g(): global y; y = 2\ny = 1\ntry: x = y\nfinally: print(x)") == ""
  expect verdicts("try: x = unknown\nexcept E: pass\nprint(x)") == "x?"
}

test "flags, exits and context managers count at the top level" {
  expect verdicts("a = f()\nif a: x = 1\nif a: print(x)") == ""
  expect verdicts("a = f()\nif a: x = 1\na = f()\nif a: print(x)") == "x?"
  expect verdicts("a = []\nif a: x = 1\na.append(1)\nif a: print(x)") == "x?"
  expect verdicts("import sys\ndef die(): sys.exit()\nif f(): x = 1\nelse: die()\nprint(x)") == ""
  expect verdicts("with a: x = f()\nprint(x)") == ""
  expect verdicts("a = suppress(E)\nwith a: x = f()\nprint(x)") == "x?"
}

test "a name that the top level never assigns isn't checked" {
  expect verdicts("{each("pass", "x: int", "del x", "class C: x = 1", "def f(): x = 1")}\nx") == ""
}

test "a built-in can always be read, but only the file's own value can be deleted" {
  expect verdicts("for id in rows: pass\nprint(id)") == ""
  expect verdicts("id = 1\ndel id\nprint(id)") == ""
  expect verdicts("for id in rows: pass\nprint(id)\ndel id") == "id?"
  expect verdicts("id = 0\ndel id\nif id: print(x)\nx = 1") == "x!"
}

test "the names that a module is given start with a value" {
  expect verdicts("__path__ = f(__path__)\n__file__ += 'c'") == ""
  expect verdicts("del __file__\n__file__ += 'c'") == "__file__!"
  expect verdicts("if __name__ == '__main__': x = 1\nif __name__ == '__main__': print(x)") == ""
  expect verdicts("if __name__ {each("==", "!=")} '__main__': x = 1\nprint(x)") == "x?"
}

test "a variable that other code assigns or deletes isn't checked" {
  other = each("def f():", "class C:", "def f():\n def g():")
  expect verdicts("{other} global x; {each("x = 1", "del x", "x = x + 1")}\nprint(x)\nx = 1") == ""
}

test "a variable that other code only updates is checked, but isn't a flag" {
  expect verdicts("def f(): global n; n += 1\nprint(n)\nn = 0") == "n!"
  expect verdicts("def f(): global n; n += 1\nn = 0\ng(f)\nif n: print(x)\nx = 1") == "x!"
  expect verdicts("def f(): global n; g(n)\nn = 0\ng(f)\nif n: print(x)\nx = 1") == ""
}

test "no top-level variable is certainly unset in a file that may assign one unseen" {
  name = each("exec", "globals", "locals", "vars")
  use = each("{name}()", "g = builtins.{name}", "def g(): return {name}")
  expect verdicts("{use}\nx += 1\ndef f(): y += 1") == "x? y!"
}

test "a comprehension's reads and assignments are the top level's" {
  expect verdicts("[x for r in rows]\nx = 1") == "x!"
  expect verdicts("[[x := s for s in r] for r in rows]\nprint(x)") == "x?"
  expect verdicts("[x for r in rows if (x := f(r))]") == ""
  expect verdicts("[x for x in rows]\nx = 1") == ""
}

test "a generator's, a sort key's or a class's read is the top level's, and never certain" {
  reader = each("sum(x for r in rows)", "rows.sort(key=lambda r: x)", "class C: y = x")
  expect verdicts("{reader}\nx = 1") == "x?"
  expect verdicts("if a: x = 1\nif a:\n {reader}") == ""
}

test "a class's body always runs, and its own variables aren't the top level's" {
  expect verdicts("if a: x = 1\nclass C: y = x\nprint(x)") == "x?"
  expect verdicts("class C: x = x\nx = 1") == ""
  expect verdicts("class C: x = 1\nprint(x)\nx = 1") == "x!"
}

test "a variable that a generator assigns isn't checked" {
  expect verdicts("if any((x := r) for r in rows): print(x)\nx = 1") == ""
}

test "import * assigns every variable, unless it's interrupted" {
  expect verdicts("from m import *\nx += 1\ndel id\nid = 1") == ""
  expect verdicts("x = 1\ndel x\nfrom m import *\nprint(x)") == ""
  expect verdicts("if a:\n from m import *\nx += 1") == "x?"
  expect verdicts("try:\n from m import *\nexcept E: x += 1") == "x!"
  expect verdicts("from m import *\ndel x\nx += 1") == "x!"
}

test "import * makes all the flags forgotten, but not __name__" {
  both = "if a and b: exit()\n#\ndel x\nif a and b: x += 1"
  start = "x = 1\n" + each("", "a = b = 0\n")
  expect verdicts(start + both.replace("#", "import m")) == ""
  expect verdicts(start + both.replace("#", "from m import *")) == "x!"
  expect verdicts("if __name__ == 'm': exit()\nfrom m import *\ndel x\nif __name__ == 'm': x += 1")
    == ""
}

test "an interrupted import * leaves the flags known" {
  expect verdicts("ok = False\ntry:\n from m import *\nexcept E:\n if ok: x += 1") == ""
}

test "an assignment that can't be reached still makes a name a variable" {
  assignment = each(
    "x = 1",
    "x: int = 1",
    "import x.y",
    "from m import y as x",
    "def x(): pass",
    "[x := r for r in rows]",
    "match a:\n  case [*x]: pass",
  )
  expect verdicts("if False:\n {assignment}\n{each("print(x)", "del x")}") == "x!"
  expect verdicts("while True: print(x)\n{assignment}") == "x!"
}

test "other code that can't be reached doesn't" {
  other = each("x: int", "del x", "[x for x in rows]", "lambda: (x := 1)", "class C: x = 1")
  expect verdicts("if False:\n {other}\nprint(x)") == ""
}
