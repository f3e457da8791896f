// test/clauses.py tries each built-in name, and each meaning that a file can give one.
import ./samples { in_function }

test "every exception matches BaseException" {
  expect in_function("try: x = a()\nexcept BaseException: x = 0\nfinally: print(x)") == ""
}
