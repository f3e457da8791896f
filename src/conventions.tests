import ./samples { in_function, route, verdicts }

test "a route doesn't go on after a call that exits" {
  call = each("sys.exit(1 if b else 2)", "exit()", "b.parser.error(*rows)", "self.skipTest()")
  expect in_function("try: x = a()\nexcept E: {call}\nreturn x") == ""
}

test "other calls return" {
  call = each("print(sys.exit)", "log.error('no')", "b.exit()", "self.fail('no')")
  expect in_function("try: x = a()\nexcept E: {call}\nreturn x") == "x?"
  expect verdicts("def f(a, quit):\n if a: x = 1\n else: quit()\n return x") == "x?"
}

test "an exit can still be caught" {
  expect in_function("try: sys.exit(); x = 1\nexcept SystemExit: return x") == "x!"
}

fn after_calling_die(definitions: Str) -> Text {
  verdicts("def f(a):\n if a: x = 1\n else: die()\n return x\n" + definitions)
}

test "the file's own functions that never return are found" {
  expect after_calling_die("def die(): raise E") == ""
  expect after_calling_die("def die(): stop()\ndef stop(): print(); sys.exit()") == ""
  expect after_calling_die("def die():\n if G: raise E") == "x?"
  expect after_calling_die("def die(): yield; raise E") == "x?"
  expect after_calling_die("def die(): raise NotImplementedError") == "x?"
  expect after_calling_die("def die(): raise E\ndef die(): pass") == "x?"
}

test "a guess that a call exits doesn't make a read certainly wrong" {
  expect in_function("if a: x = 1; exit()\nreturn x") == "x?"
}

test "an ordinary with statement lets an exception through" {
  statement = each("with", "async with")
  expect in_function("{statement} open(a) as b: x = b.read()\nreturn x") == ""
  expect in_function("try:\n {statement} a: x = b()\nexcept E: pass\nreturn x") == "x?"
}

test "one that's meant to swallow exceptions can skip an assignment" {
  managers = each("suppress(E)", "a, contextlib.suppress(E if b else F)", "self.assertRaises(E), a")
  expect route("{each("with", "async with")} {managers}:\n x = a()\nreturn x")
    .ends_with("1: the with statement swallows it")
}

fn after_quiet(definitions: Str) -> Text {
  verdicts("def f(a):\n with quiet(): x = a()\n return x\n" + definitions)
}

test "the file's own context managers are looked at" {
  expect after_quiet("class quiet:\n def __exit__(self, *e): return e[0] is E") == "x?"
  expect after_quiet("class quiet:\n def __exit__(self, *e): self.close()") == ""
  expect after_quiet("def quiet():\n try: yield\n except E: pass") == "x?"
  expect after_quiet("def quiet():\n try: yield\n finally: close()") == ""
  expect after_quiet("def quiet():\n with lock: yield") == ""
}

test "a guess that nothing is swallowed doesn't make a read certainly wrong" {
  expect in_function("if a:\n with b: x = 1; raise E\nreturn x") == "x?"
}

test "a method that always raises says nothing of a function with its name" {
  expect verdicts("""
    class Frozen:
        def set(self, value): raise TypeError
    def newest(rows):
        seen = set()
        for row in rows: last = row
        return last
    """)
    == "last?"
}

test "a function that always raises may be just a stand-in" {
  expect after_calling_die("try: from m import die\nexcept E:\n def die(): raise E") == "x?"
  expect after_calling_die("@singledispatch\ndef die(): raise E") == "x?"
}

test "a class's own fail isn't a test's" {
  expect verdicts("""
    class Job:
        def fail(self, why): self.why = why
        def run(self, text):
            try: count = int(text)
            except ValueError: self.fail('not a number')
            return count
    """)
    == "count?"
}

test "another file's fail is an exit just if the class or a base is named as a test" {
  (heading, is_test) = each(
    ("LoadTests(Job)", true),
    ("TestMixin", true),
    ("Loading(Job, m.BaseTestCase)", true),
    ("Loading(TestBase[int], metaclass=M)", true),
    ("Mixin", false),
    ("Latest(Job)", false),
    ("Nightly(Job[TestRow], runner=TestRunner)", false),
  )
  body = "def run(self, a):\n  if a: x = 1\n  else: self.fail('no')\n  return x"
  expect verdicts("class {heading}:\n {body}") == if is_test { "" } else { "x?" }
}

test "suppress is recognized on one side of a choice, or in a variable" {
  expect in_function("with suppress(E) if a else nullcontext(): x = b()\nreturn x") == "x?"
  expect in_function("c = suppress(E)\nwith c: x = b()\nreturn x") == "x?"
}

test "a function can return by swallowing its own exception" {
  expect after_calling_die(
    "class quiet:\n def __exit__(*e): return 1\ndef die():\n with quiet(): raise E"
  ) == "x?"
}

test "a context manager that survives an await's exception needn't swallow its body's" {
  expect after_quiet("async def quiet():\n try: await g()\n except E: pass\n yield") == ""
}

test "the file's own manager is found however it was made" {
  swallower = "def g(*a):\n try: yield\n except E: pass\n"
  expect after_quiet(swallower + "quiet = contextmanager(g)") == "x?"
  expect after_quiet("quiet = partial(suppress, E)") == "x?"
  expect after_quiet("class quiet:\n def handle(*e): return True\n __exit__ = handle") == "x?"
}

test "a manager may come from a private method or a class method" {
  (method, manager) = each(
    ("def __quiet(self): return suppress(E)", "self.__quiet()"),
    ("def __exit__(*e): return True\n @classmethod\n def of(cls): return cls()", "Quiet.of()"),
  )
  expect verdicts(
    "class Quiet:\n {method}\n def f(self, a):\n  with {manager}: x = a()\n  return x"
  ) == "x?"
}

test "the top level's managers are found in the same ways" {
  (definitions, manager) = each(
    ("class Db:\n def begin(self): return suppress(E)", "dbs['main'].begin()"),
    (
      "class Q:\n def __exit__(*e): return True\n @classmethod\n def of(cls): return cls()",
      "Q.of()",
    ),
    ("def g():\n try: yield\n except E: pass\nquiet = contextmanager(g)", "quiet()"),
    ("quiet = functools.partial(suppress, E)", "quiet()"),
    ("def handle(*e): return True\nclass Q: __exit__ = handle", "Q()"),
  )
  expect verdicts("{definitions}\nwith {manager}: x = a()\nprint(x)") == "x?"
}
