import ./samples { in_function, route, verdicts }

const loop_and_read = "for x in rows: pass\nreturn x"

test "a length is checked on a branch that 0 couldn't take" {
  check = each(
    "if len(rows) == 0: return",
    "if not len(rows): return",
    "if len(rows) < 2: return",
    "if 0 >= len(rows): raise E",
    "if len(rows) != 3: return",
    "if a or len(rows) <= 0: return",
    "assert a and len(rows)",
    "assert 0 < len(rows) < 9",
    "assert len(rows := a()) > 0",
  )
  expect in_function("{check}\n{loop_and_read}") == ""
}

test "any other test leaves the loop as it was" {
  check = each(
    "if len(rows) > 0: return",
    "if len(rows) == 1: return",
    "if a and len(rows) == 0: return",
    "if len(rows) < a: return",
    "if len(rows) is None: return",
    "if len(rows) == '': return",
    "assert len(rows) < 5",
    "assert len(rows) > -1",
    "assert len(a)",
    "assert len(a or rows)",
    "assert a.len(rows)",
    "assert len(rows) + 1",
  )
  expect in_function("{check}\n{loop_and_read}") == "x?"
}

test "the loop may be over enumerate of the list, but not over anything else" {
  (sequence, expected) = each(
    ("enumerate(rows)", ""),
    ("enumerate(rows, 1)", ""),
    ("enumerate(rows, start=a or 1)", ""),
    ("enumerate(a, rows)", "x?"),
    ("enumerate(start=rows, iterable=a)", "x?"),
    ("enumerate(rows).others()", "x?"),
    ("rows[1:]", "x?"),
    ("a and rows", "x?"),
    ("zip(rows, a)", "x?"),
  )
  expect in_function("assert len(rows)\nfor x in {sequence}: pass\nreturn x") == expected
}

test "a file's own len or enumerate says nothing" {
  function = "def f(rows):\n assert len(rows)\n for x in enumerate(rows): pass\n return x"
  name = each("len", "enumerate")
  expect verdicts("{each("def {name}(a): pass", "from m import {name}")}\n{function}") == "x?"
  expect verdicts(function.replace("f(rows)", "f(rows, {name})")) == "x?"
}

test "a check is forgotten if the list may be emptied or replaced" {
  statement = each(
    "rows = a",
    "rows.pop()",
    "if a: rows.clear()",
    "del rows[0]",
    "rows[:] = a",
    "rows *= 0",
    "drain(rows)",
    "try: rows.remove(a); return\nexcept E: pass",
  )
  expect in_function("assert len(rows)\n{statement}\n{loop_and_read}") == "x?"
  expect in_function("{statement}\nassert len(rows)\n{loop_and_read}") == ""
}

test "reading a list or adding to it keeps the check" {
  statement = each(
    "print(len(rows))",
    "rows.append(a)",
    "rows += a",
    "rows.sort()",
    "rows[a] = b",
    "for y in rows: pass",
  )
  expect in_function("assert len(rows)\n{statement}\n{loop_and_read}") == ""
}

test "a loop that runs may still leave the variable unset" {
  expect route("assert len(rows)\nfor row in rows:\n if a: x = row\nreturn x")
    == "1: `len(rows)` is true; 2: the loop runs; 3: `a` is false; 2: the loop ends"
  expect in_function(
    "assert len(rows)\nfor y in rows:\n for z in rows: assert len(rows)\nreturn x\nx = 1"
  ) == "x!"
}

test "a list that was checked doesn't interrupt its loop before it has run" {
  attempt = "try:\n for x in rows: a(x)\nexcept E: return x"
  expect in_function("assert len(rows)\n{attempt}") == ""
  expect in_function("if b: assert len(rows)\n{attempt}") == "x?"
}

test "a check never makes a read certain" {
  expect in_function("x = 1\nassert len(rows)\nfor y in rows:\n del x\n break\nreturn x") == "x?"
}

test "a check says nothing of a comprehension, of another test or of an earlier loop" {
  expect in_function("assert len(rows)\n[x := y for y in rows]\nreturn x") == "x?"
  nested = "c = False\n[x := y for z in a if (c := True) for y in rows]\nif c: return x"
  expect in_function("assert len(rows)\n{nested}") == "x?"
  expect in_function("if len(rows): x = 1\nfor y in rows: pass\nif len(rows): return x") == "x?"
  expect in_function("for x in rows: pass\nif len(rows): return x") == "x?"
}

test "a check holds at the top level, and inside a call" {
  expect verdicts("rows = g()\nassert len(rows)\nfor x in rows: pass\nprint(x)") == ""
  script = "def f():\n for row in rows: return\n x\nrows = g()\nassert len(rows)\nf()\nx = 1"
  expect verdicts(script) == ""
  expect verdicts(script.replace("\nf()", "\nfrom m import *\ndel x\nf()")) == "x?"
}
