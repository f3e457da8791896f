// test/needless_exceptions.py tries the exceptions that are left out.
import ./samples { route, route_in_file }

test "an exception that skips an assignment is kept, as a branch around one is" {
  expect route("try:\n a(); a(); a(); a(); a()\n if b: x = 1\nexcept: pass\nreturn x")
    == "2: an exception interrupts this line"
}

test "an exception that's the only way on to the read is kept" {
  expect route("try: return a()\nexcept: pass\nif b: x = 1\nreturn x")
    == "1: an exception interrupts this line; 3: `b` is false"
}

test "a probe's own exception is kept when another is left out" {
  lines = "try: x\nexcept NameError: pass\ntry: g(g(g(g(g()))))\nexcept: pass\nx\nx = 1"
  expect route_in_file(lines)
    == "1: 'x' is unset, which raises an exception; 2: the exception matches"
}
