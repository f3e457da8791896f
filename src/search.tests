import ./mutation { Changes }
import ./samples { flow_of, in_function, route, verdicts }

test "a flag that's tested twice is remembered" {
  expect in_function("if a: x = 1\nb(a)\nif a: return x") == ""
  expect in_function("if not a: x = 1\nif a: return\nreturn x") == ""
  expect in_function("if a: x = 1\nreturn a and x, x if a else 0") == ""
  expect in_function("if a and b: x = 1\nif b:\n if a: return x") == ""
  expect in_function("if a is not None: x = 1\nif a: return x") == ""
  expect in_function("if (c := a()): x = 1\nif c: return x") == ""
  expect in_function("if a: x = 1\nfor row in rows:\n if a: print(x)") == ""
  expect in_function("if b: del a\nif not b: return a") == ""
  expect in_function("if DEBUG: x = 1\nb()\nif DEBUG: return x") == ""
}

test "a flag that's set with the variable is remembered" {
  expect in_function("found = False\nfor x in rows: found = True\nif found: return x") == ""
  expect in_function("n = 0\nfor x in rows: n += 1\nif n: return x") == ""
  expect in_function("first = True\nfor row in rows:\n if not first: b(x)\n x = row; first = False")
    == ""
  expect in_function("ok = False\ntry: x = a(); ok = True\nfinally:\n if ok: b(x)") == ""
}

test "comparisons with constants are remembered" {
  expect in_function("if a == 'r': x = 1\nif a == 'r': return x") == ""
  expect in_function("if a == 'r': x = 1\nif a == 'w': return x") == "x?"
  expect in_function("assert a in \{1, 2}\nif a == 1: x = 1\nelif a == 2: x = 2\nreturn x") == ""
}

test "a flag doesn't excuse a read that can fail" {
  expect in_function("if a: x = 1\nif b: return x") == "x?"
  expect in_function("if a: x = 1\nif not a: return x") == "x?"
  expect in_function("if a: x = 1\nif a is not None: return x") == "x?"
  expect in_function("if a is True: x = 1\nif a == True: return x") == "x?"
  expect in_function("if a: x = 1\na = b\nif a: return x") == "x?"
  expect in_function("if a: x = 1\nif (a or b) is not None: return x") == "x?"
  expect in_function("if a: x = 1\nfor a in rows:\n if a: return x") == "x?"
  expect in_function("ok = False\ntry: ok = True; x = a()\nfinally:\n if ok: b(x)") == "x?"
  expect verdicts("def g():\n global G; G = 1\ndef f():\n if G: x = 1\n g()\n if G: return x")
    == "x?"
}

test "a route makes the detour that its flags need" {
  expect route("c = False\nfor row in rows:\n c = True\n if a: x = 1\nif c: return x")
    == "2: the loop runs; 4: `a` is false; 2: the loop ends; 5: `c` is true"
}

// Each of these flags is tested twice, so that the shortest route contradicts them all.
fn around_many_flags(between: Str) -> Text {
  var first = "", second = ""
  for number in 0..40 {
    first.add("if F{number}: b()\n")
    second.add("if not F{number}: b()\n")
  }

  first + between + second
}

test "many flags don't make the search explode" {
  expect in_function(around_many_flags("if a: x = 1\n") + "if a: return x") == ""
  expect in_function(around_many_flags("if a: x = 1\n") + "if b: return x") == "x?"
  expect in_function(around_many_flags("if a and b: x = 1\n") + "if a and b: return x") == ""
}

test "a search gives up when it has made too many visits" {
  function = flow_of("""
    def f(a, b, c):
        if a and b and c or not a and b and c or not b and c or not c: x = 1
        return x
    """)
  known = flags.find(function, Changes {})
  goal = Goal { variable: 3, ends: [function.nodes.size - 2] }
  expect unset_route(function, known, goal) is none

  guide = Guide.new(function, goal)
  expect explore(function, known, guide, ["a", "b", "c"], max_visits: 3) is :gave_up
}
