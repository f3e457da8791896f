import ./samples { verdicts }

test "a class whose statement can't be reached gives no other object a method" {
  (condition, expected) = each(("a", "x?"), ("0", ""))
  expect verdicts("""
    if {condition}:
        class Db:
            def begin(self): return suppress(E)
    def f(db):
        with db.begin(): x = g()
        return x
    """)
    == expected
}

fn after_calling(method: Str, classes: Str) -> Text {
  verdicts("{classes}\n def run(self, a):\n  if a: x = 1\n  else: self.{method}()\n  return x")
}

// A test's class is found by other rules than an inherited method is.
test after_calling {
  "die", "class A:\n def die(self): raise E\nclass B(A):"               => ""
  "die", "class A:\n def die(self): raise E\nclass B(metaclass=A):"     => ""
  "die", "class O:\n class A:\n  def die(self): raise E\nclass B(A):"   => ""
  "die", "class O:\n class A:\n  def die(self): raise E\nclass B(O.A):" => "x?"
  "fail", "class A(Test): pass\nclass B(A):"                            => ""
  "fail", "class A(Test): pass\nclass B(metaclass=A):"                  => "x?"
  "fail", "class O:\n class A(Test): pass\nclass B(A):"                 => "x?"
  "fail", "class O:\n class A(Test): pass\nclass B(O.A):"               => ""
}
