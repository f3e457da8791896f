import ./samples { route_in_file, verdicts }

test "a function's reads count at each kind of call by its plain name" {
  call = each(
    "f()",
    "g(f(1, key=2)).h()",
    "f(*rows, **options)",
    "f(1 if a else 2)",
    "[f() for r in rows]",
    "rows.sort(key=lambda r: f())",
    "class C: y = f()",
    "@f\nclass C: pass",
  )
  expect verdicts("def f(*_): x\n{call}\nx = 1") == "x?"
  expect verdicts("def f(*_): x\nx = 1\n{call}") == ""
}

test "a function that's only handed on isn't followed" {
  use = each("g(f)", "f.g()", "f[0]()", "(g or f)()", "g.f()", "lambda: f()", "[f() for f in rows]")
  expect verdicts("def f(): x\n{use}\nx = 1") == ""
  expect verdicts("def f(): x\ndef g(f): f()\ng(h)\nx = 1") == ""
}

test "only a plain function with no other meaning is followed" {
  definition = each(
    "@g\ndef f(): x",
    "@staticmethod\ndef f(): x",
    "f = lambda: x",
    "def f(): yield x",
    "async def f(): x",
    "def f(): x\ndef f(): x",
    "def f(): x\nif a: f = g",
    "def f(): x\ndef g(): global f; f = h",
    "def g():\n global f\n def f(): x\ng()",
    "class f:\n def __init__(self): x",
  )
  expect verdicts("{definition}\nf()\nx = 1") == ""
  expect verdicts("try: g()\nfinally:\n def f(): x\nf()\nx = 1") == "x?"
}

test "calls are followed to any depth, and a read is reported once" {
  expect verdicts("def f(): g(); g()\ndef g():\n if a: f()\n x\nf()\ng()\nx = 1") == "x?"
}

test "a called function's inner code counts as it does in the function" {
  reader = each("[x for r in rows]", "max(rows, key=lambda r: x)", "class C: y = x")
  expect verdicts("def f():\n {reader}\nf()\nx = 1") == "x?"
  expect verdicts("def f():\n def g(): x\n g()\nf()\nx = 1") == ""
  expect verdicts("def f(x):\n class C: global x; x\nf(1)\nx = 1") == "x?"
}

test "a read in a call hides no later read, but an earlier read hides it" {
  expect verdicts("def f(): x\nif a: x = 1\nf()\nx") == "x? x?"
  expect verdicts("def f(): x\nif a: x = 1\nx\nf()") == "x?"
  expect verdicts("def f(): x; x\nf()\nx = 1") == "x?"
}

test "a top-level flag holds inside a call" {
  expect verdicts("def f(): x\nif a: x = 1\nif a: f()") == ""
  expect verdicts("def f():\n if a: g()\ndef g(): x\nif a: x = 1\nf()") == ""
  expect verdicts("def f(a):\n if a: x\nif a: x = 1\nf(a)") == "x?"
  expect verdicts("def f():\n a = 1\n g()\ndef g():\n if not a: x\nif a: x = 1\nf()") == "x?"
}

test "a function's own flags hold within one call of it" {
  expect verdicts("def f(a):\n if a: return\n if a: x\nf(1)\nx = 1") == ""
  expect verdicts("def f(a):\n if a: return\n a.append(1)\n if a: x\nf([])\nx = 1") == "x?"
}

test "a function's own variable is reported as before, and just once" {
  expect verdicts("def f(): x += 1\nf()\nx = 1") == "x!"
}

test "an exit ends a route inside a call, and doesn't stop the call being followed" {
  expect verdicts("def f(): exit(); x\nf()\nx = 1") == ""
  expect verdicts("def f(): exit(x)\nf()\ny\nx = y = 1") == "x?"
}

test "a probe may be in a function, or call one" {
  expect verdicts("def f():\n try: x\n except NameError: pass\nf()\nx = 1") == ""
  expect verdicts("def f(): x\ntry: f()\nexcept NameError: pass\nx = 1") == ""
  expect verdicts("try:\n def f(): x\nexcept NameError: pass\nf()\nx = 1") == "x?"
}

test "a route shows nothing from a call that has returned" {
  expect route_in_file("def f():\n if a: g()\ndef main():\n f()\n x\nf()\nmain()\nx = 1")
    == "7: 'main' is called"
  expect route_in_file("def f(): x\nf()\nf()\nx = 1") == "2: 'f' is called"
}

test "a call is only followed on a route that has run the def" {
  expect verdicts("try:\n import x\n def f(): x\nexcept E: pass\nf()") == "f?"
  expect verdicts("if a:\n def f(): x\nif b: x = 1\nif a: f()") == "x?"
  expect verdicts("input()\nx = 1\ndef input(): x\ninput()") == ""
  expect verdicts("def f(): x\ndel f\nf()\nx = 1") == "f!"
}

test "import * isn't another meaning of a function's name" {
  expect verdicts("try:\n from m import *\nexcept E: pass\ndef f(): x\nf()\nx = 1") == "x?"
}

test "of many functions' reads of one variable, just the unguarded are reported" {
  reads = [each("x", "if a: x"), each("x", "if a: x"), each("x", "if a: x"), each("x", "if a: x")]
  var source = "if a: x = 1\n"
  for number, read in reads { source.add("def f{number}():\n {read}\nf{number}()\n") }
  expect verdicts(source) == reads.filter(read => read == "x").map(_ => "x?").join(" ")
}

// Only the second call gets to the read, once the first has emptied rows. So the route has to
// forget what it knew of the parameter as it goes into that call.
test "a function that calls itself starts afresh with its own flags and lists" {
  (first_call, second_call) = each(("a", "pass"), ("len(a)", "for r in a: return"))
  expect verdicts("""
    def f(a):
        if {first_call}:
            rows.clear()
            return f([])
        {second_call}
        for r in rows: return
        x
    rows = g()
    assert len(rows)
    f([1])
    x = 1
    """)
    == "x?"
}
