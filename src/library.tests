import ./samples { in_function }

// Returns the verdicts on c as a flag and as a checked list, if the statement follows its test.
fn as_flag_and_list(value: Str, statement: Str) -> (Text, Text) {
  (
    in_function("c = {value}\nif c: x = 1\n{statement}\nif c: return x"),
    in_function("c = {value}\nassert c\n{statement}\nfor x in c: pass\nreturn x"),
  )
}

test as_flag_and_list {
  "list(a)", "sorted(c)"    => ("", "")
  "list(a)", "b.join(c)"    => ("", "")
  "list(a)", "frozenset(c)" => ("x?", "")
  "list(a)", "b.sum(c)"     => ("", "x?")
  "list(a)", "c.append(b)"  => ("x?", "")
  "list(a)", "b(c)"         => ("x?", "x?")
  "a.read()", "pass"        => ("", "")
  "a.read()", "b(c)"        => ("", "x?")
  "a.list()", "b(c)"        => ("x?", "x?")
}
