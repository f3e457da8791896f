import ./samples { in_function, verdicts }

fn between_two_tests(statement: Str) -> Text {
  in_function("if a: x = 1\n{statement}\nif a: return x")
}

test "a collection that may be changed isn't a flag" {
  statement = each(
    "a.append(1)",
    "add = a.append; add(1)",
    "a[b.key] = 1",
    "del a[:]",
    "fill(a, len(a))",
    "for row in a: b.fill(1, into=a)",
    "c = a; c.append(a[0])",
  )
  expect between_two_tests(statement) == "x?"
  expect in_function("c = []\nfill(c)\nif c: return x\nx = 1") == "x!"
  expect in_function("if not a: return\nwhile a: a.step()\nreturn x\nx = 1") == "x!"
}

test "looking at a collection, or passing a flag on, changes nothing" {
  statement = each("b(a[0], len(a), sorted(a))", "b(a.upper())", "b[1] = a", "b(a, verbose=a)")
  expect between_two_tests(statement) == ""
}

test "a collection isn't handed on by unpacking it, or by formatting or returning it with others" {
  statement = each("b(*a)", "b([*a])", "b('%s %s' % (a, b))", "print(a, *b)", "if b: return a, b")
  expect between_two_tests("len(a)\n{statement}") == ""
}

test "an item's key may be awaited" { expect between_two_tests("a[await b] = 1") == "x?" }

test "a string that's used as a collection is still compared with constants" {
  expect in_function("if a == 'rb': x = 1\nb(a, a[0])\nif a == 'rb': return x") == ""
}

test "whether a collection is None is still remembered" {
  expect in_function("if a is not None: x = 1; a.pop()\nif a: return x") == ""
  expect in_function("if Q is not None: x = 1; Q[x] = 1\nif Q is not None: del Q[x]") == ""
}

test "a global that another function fills isn't a flag" {
  expect verdicts("def g(): Q.append(1)\ndef f():\n if Q: x = 1\n g()\n if Q: return x") == "x?"
}

test "a collection isn't a flag if another function hands it on" {
  expect in_function("c = []\ndef g(): heappush(c, 1)\nif c: x = 1\ng()\nif c: return x") == "x?"
  expect verdicts("Q = []\ndef g(): fill(Q)\ndef f():\n if Q: x = 1\n g()\n if Q: return x") == "x?"
}

test "nor is one that a comprehension made, or that's kept in another" {
  expect in_function("c = [r for r in rows]\nif c: x = 1\nfill(c)\nif c: return x") == "x?"
  expect in_function("c = []\nb['c'] = c\nif c: x = 1\nfill(b)\nif c: return x") == "x?"
}

test "a constant that's assigned twice doesn't give a collection another holder" {
  expect in_function("c = d = None\nif b: c = list(b)\nif c: x = 1\nb()\nif c: return x") == ""
}

test "a global is still a flag if a function only declares it" {
  expect verdicts("G = g()\ndef f():\n global G\n if G: x = 1\n if G: return x") == ""
}

test "an outer variable is a flag just if no other function assigns that very variable" {
  (keyword, indent) = each(("global", ""), ("nonlocal", " "))
  (body, is_assigned) = each(
    ("{keyword} G; G = 1", true),
    ("{keyword} G; del G", true),
    ("{keyword} G; [G := r for r in rows]", true),
    ("{keyword} G; print(G)", false),
    ("G = 1", false),
    ("[G := r for r in rows]", false),
  )
  lines = "G = h()\ndef g(): {body}\ndef f():\n if G: x = 1\n g()\n if G: return x"
  source =
    (if indent.is_empty() { "" } else { "def outer():" }) + "\n{lines}".replace("\n", "\n{indent}")
  expect verdicts(source) == if is_assigned { "x?" } else { "" }
}
