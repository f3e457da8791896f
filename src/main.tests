// These tests run the real main on a simulated machine.
import server/scenarios { CommandResult, run_command, write_file }

fn with_tool(scene: fn()) {
  scenarios.run(main, autostart: false, files: [("good.py", "def f(a):\n    return a\n")], scene)
}

test "a clean file prints nothing" with scenarios {
  with_tool(() => { expect run_command("good.py") == CommandResult {} })
}

test "a file that can't be checked never passes" with scenarios {
  with_tool(() => {
    write_file("broken.py", "a = 1\ndef f(:\n")
    expect run_command("broken.py good.py")
      == CommandResult { exit_code: 2, stderr: "unset-paths: broken.py:2: invalid syntax\n" }
    expect run_command("gone.py")
      == CommandResult { exit_code: 2, stderr: "unset-paths: gone.py: no such file or folder\n" }
    expect run_command("").exit_code == 2
  })
}

test "a doubtful read is shown with its route" with scenarios {
  with_tool(() => {
    write_file(
      "job.py",
      """
        def newest(rows):
            for row in rows:
                last = row
            return 'é', last
        """,
    )
    expect run_command("job.py good.py") == CommandResult {
      exit_code: 1,
      stdout: """
        job.py:4:17: 'last' may be unset in newest
          2 | for row in rows:  <- the loop runs zero times
          4 | return 'é', last  <- 'last' is read, but has no value


        """,
    }

    expect run_command("gone.py job.py").exit_code == 2
  })
}

test "a long line is cut, and its control characters aren't printed" with scenarios {
  with_tool(() => {
    write_file("odd.py", "def f():\n\tdel x\t# \u{1b}[2J" + "-".repeat(99))
    expect run_command("odd.py").stdout
      == "odd.py:2:6: 'x' is certainly unset in f\n"
        + "  2 | del x # \u{fffd}[2J{"-".repeat(48)}…  <- 'x' is deleted, but has no value\n\n"
  })
}

test "--distrust-with doubts every context manager" with scenarios {
  with_tool(() => {
    write_file("with.py", "def f(a):\n    with a:\n        x = a.read()\n    return x\n")
    expect run_command("with.py") == CommandResult {}
    expect run_command("--distrust-with with.py").stdout.starts_with("with.py:4:12: 'x' may be")
  })
}

test "a folder's Python files are checked, even after a broken one" with scenarios {
  with_tool(() => {
    for name in ["z.py", "jobs/b.py", "notes.txt", ".venv/c.py"] {
      write_file("app/{name}", "def f(): del x")
    }

    result = run_command("app/")
    expect result.exit_code == 1
    expect result.stdout.lines().filter(line => line.starts_with("app")) == [
      "app/jobs/b.py:1:14: 'x' is certainly unset in f",
      "app/z.py:1:14: 'x' is certainly unset in f",
    ]

    write_file("app/a.py", "def")
    expect run_command("app") == CommandResult {
      exit_code: 2,
      stdout: result.stdout,
      stderr: "unset-paths: app/a.py:1: invalid syntax\n",
    }
  })
}

test "a folder with nothing to check doesn't pass" with scenarios {
  with_tool(() => {
    write_file("docs/notes.txt", "")
    expect run_command("docs")
      == CommandResult { exit_code: 2, stderr: "unset-paths: docs: it has no .py files\n" }
  })
}

// Returns what's printed for a file job.py, having checked the exit code and standard error.
fn printed_for(source: Str) -> Text {
  write_file("job.py", source)
  result = run_command("job.py")
  expect result.stderr == "" and result.exit_code == if result.stdout.is_empty() { 0 } else { 1 }
  result.stdout
}

test "a variable after a positional-only parameter isn't a parameter" with scenarios {
  with_tool(() => {
    source = """
      def last(rows, /):
          for row in rows:
              pass
          return row
      """
    expect printed_for(source) == """
      job.py:4:12: 'row' may be unset in last
        2 | for row in rows:  <- the loop runs zero times
        4 | return row        <- 'row' is read, but has no value


      """
  })
}

test "a job's fail that comes from another file may return" with scenarios {
  with_tool(() => {
    source = """
      from jobs import Job

      class Nightly(Job):
          def run(self, path):
              try:
                  rows = open(path).readlines()
              except OSError:
                  self.fail("no rows")
              return rows
      """
    expect printed_for(source) == """
      job.py:9:16: 'rows' may be unset in Nightly.run
        6 | rows = open(path).readlines()  <- an exception interrupts this line
        7 | except OSError:                <- the exception matches
        9 | return rows                    <- 'rows' is read, but has no value


      """
  })
}

test "a test's fail doesn't return" with scenarios {
  with_tool(() => {
    source = """
      import unittest

      class Base(unittest.TestCase):
          pass

      class Loading(Base):
          def check(self, path):
              try:
                  rows = open(path).readlines()
              except OSError:
                  self.fail("no rows")
              return rows
      """
    expect printed_for(source) == ""
  })
}

test "a variable that a helper only counts with is checked" with scenarios {
  with_tool(() => {
    source = """
      def count(rows):
          def bump():
              nonlocal n
              n += 1
          for row in rows:
              n = 0
              bump()
          return n

      def latest(rows):
          def keep(value):
              nonlocal n
              n = value
          for row in rows:
              n = 0
          keep(1)
          return n
      """
    expect printed_for(source) == """
      job.py:8:12: 'n' may be unset in count
        5 | for row in rows:  <- the loop runs zero times
        8 | return n          <- 'n' is read, but has no value


      """
  })
}

test "a sort key's read is reported, and so is a later one" with scenarios {
  with_tool(() => {
    source = """
      def ranked(rows, by_size):
          if by_size:
              column = 1
          best = sorted(rows, key=lambda row: row[column])
          return best, column
      """
    expect printed_for(source) == """
      job.py:4:45: 'column' may be unset in ranked
        2 | if by_size:                                       <- `by_size` is false
        4 | best = sorted(rows, key=lambda row: row[column])  <- 'column' is read, but has no value

      job.py:5:18: 'column' may be unset in ranked
        2 | if by_size:          <- `by_size` is false
        5 | return best, column  <- 'column' is read, but has no value


      """
  })
}

test "a guarded sort key is fine, and other lambdas and methods aren't checked" with scenarios {
  with_tool(() => {
    source = """
      def guarded(rows, by_size):
          if by_size:
              column = 1
          if by_size:
              rows.sort(key=lambda row: row[column])

      def later(rows):
          options = dict(key=lambda row: row[column])
          class Picker:
              def pick(self, row):
                  return row[column]
          column = 1
          return Picker().pick(max(rows, **options))
      """
    expect printed_for(source) == ""
  })
}

test "a class's or a sort key's read is shown at its own place, and isn't certain" with scenarios {
  with_tool(() => {
    source = """
      def settings(big):
          if big:
              size = 100
          class Settings:
              limit = size
          return Settings

      def early(rows):
          rows.sort(key=lambda row: row[column])
          column = 1
      """
    expect printed_for(source) == """
      job.py:5:17: 'size' may be unset in settings
        2 | if big:       <- `big` is false
        5 | limit = size  <- 'size' is read, but has no value

      job.py:9:35: 'column' may be unset in early
        9 | rows.sort(key=lambda row: row[column])  <- 'column' is read, but has no value


      """
  })
}

test "a script's top level is checked" with scenarios {
  with_tool(() => {
    source = """
      import sys

      for row in sys.stdin:
          last = row
      print(last)

      if __name__ == "__main__":
          if len(sys.argv) > 1:
              name = sys.argv[1]
          print(name)
      """
    expect printed_for(source) == """
      job.py:5:7: 'last' may be unset in <module>
        3 | for row in sys.stdin:  <- the loop runs zero times
        5 | print(last)            <- 'last' is read, but has no value

      job.py:10:11: 'name' may be unset in <module>
         7 | if __name__ == "__main__":  <- `__name__ == "__main__"` is true
         8 | if len(sys.argv) > 1:       <- `len(sys.argv) > 1` is false
        10 | print(name)                 <- 'name' is read, but has no value


      """
    expect run_command("--functions-only job.py") == CommandResult {}
  })
}

test "the top level's reports take their places among the functions'" with scenarios {
  with_tool(() => {
    source = """
      import os

      if os.environ.get("BIG"):
          size = 100

      class Settings:
          limit = size

      def final(rows):
          for row in rows:
              pass
          return row

      total += 1
      """
    in_function = """
      job.py:12:12: 'row' may be unset in final
        10 | for row in rows:  <- the loop runs zero times
        12 | return row        <- 'row' is read, but has no value


      """
    expect printed_for(source) == """
      job.py:7:13: 'size' may be unset in <module>
        3 | if os.environ.get("BIG"):  <- `os.environ.get("BIG")` is false
        7 | limit = size               <- 'size' is read, but has no value

      {in_function}job.py:14:1: 'total' is certainly unset in <module>
        14 | total += 1  <- 'total' is read, but has no value


      """
    expect run_command("--functions-only job.py")
      == CommandResult { exit_code: 1, stdout: in_function }
  })
}

test "a script may rely on probes, built-ins, its given names and its functions" with scenarios {
  with_tool(() => {
    source = """
      import sys

      try:
          unicode
      except NameError:
          unicode = str
      __doc__ = __doc__ or "A job."
      for id in sys.argv[1:]:
          pass

      def load():
          global config
          config = \{}

      if len(sys.argv) > 2:
          config = \{"dry": True}
      else:
          load()
      if __name__ == "__main__":
          start = 1
      print(unicode, id, config)
      if __name__ == "__main__":
          print(start)
      """
    expect printed_for(source) == ""
  })
}

test "import * and exec may supply a value" with scenarios {
  with_tool(() => {
    write_file(
      "a.py",
      """
        try:
            from settings import *
        except ImportError:
            print("no settings")
        limit = limit * 2
        """,
    )
    write_file("b.py", "from settings import *\nlimit = limit * 2\n")
    write_file("c.py", "exec(input())\nlimit = limit * 2\n")
    expect run_command("a.py b.py c.py") == CommandResult {
      exit_code: 1,
      stdout: """
        a.py:5:9: 'limit' may be unset in <module>
          2 | from settings import *  <- an exception interrupts this line
          3 | except ImportError:     <- the exception matches
          5 | limit = limit * 2       <- 'limit' is read, but has no value

        c.py:2:9: 'limit' may be unset in <module>
          2 | limit = limit * 2  <- 'limit' is read, but has no value


        """,
    }
  })
}

test "a route shows each call that it's still inside" with scenarios {
  with_tool(() => {
    source = """
      try:
          import yaml
      except ImportError:
          print("it isn't installed")

      def load(text):
          return yaml.safe_load(text)

      def main(text):
          if text:
              print(load(text))

      if __name__ == "__main__":
          main(input())
      """
    expect printed_for(source) == """
      job.py:7:12: 'yaml' may be unset in <module>
         2 | import yaml                  <- an exception interrupts this line
         3 | except ImportError:          <- the exception matches
        13 | if __name__ == "__main__":   <- `__name__ == "__main__"` is true
        14 | main(input())                <- 'main' is called
        10 | if text:                     <- `text` is true
        11 | print(load(text))            <- 'load' is called
         7 | return yaml.safe_load(text)  <- 'yaml' is read, but has no value


      """
  })
}

test "a function may be called before what it needs is defined" with scenarios {
  with_tool(() => {
    source = """
      def main():
          return helper()

      main()

      def helper():
          return 1

      print(count)
      count = 0
      """
    expect printed_for(source) == """
      job.py:2:12: 'helper' may be unset in <module>
        4 | main()           <- 'main' is called
        2 | return helper()  <- 'helper' is read, but has no value

      job.py:9:7: 'count' is certainly unset in <module>
        9 | print(count)  <- 'count' is read, but has no value


      """
  })
}

test "a flag guards a read in a call, and unused functions and generators are left" with scenarios {
  with_tool(() => {
    source = """
      try:
          import yaml
          have_yaml = True
      except ImportError:
          have_yaml = False

      def load(text, tries):
          if tries:
              return load(text, tries - 1)
          if have_yaml:
              return yaml.safe_load(text)

      def unused():
          return yaml

      def rows():
          yield late

      load("1", 2)
      pending = rows()
      late = 1
      """
    expect printed_for(source) == ""
  })
}

test "a check of a list's length is believed" with scenarios {
  with_tool(() => {
    source = """
      def summarize(rows):
          if len(rows) == 0:
              return None
          total = 0
          for row in rows:
              total += row.amount
              last = row
          return total, last
      """
    expect printed_for(source) == ""
  })
}

test "a check of a list's truth is believed" with scenarios {
  with_tool(() => {
    source = """
      def newest(path):
          rows = [line for line in open(path)]
          if not rows:
              raise ValueError("no rows")
          for row in rows:
              last = row
          return last

      def widest(source):
          names = list(source)
          if names:
              for number, name in enumerate(names):
                  pass
              print(number, name)
      """
    expect printed_for(source) == ""
  })
}

test "a list may be built up before a top level checks it" with scenarios {
  with_tool(() => {
    source = """
      import sys

      rows = []
      for line in sys.stdin:
          rows.append(line)
      if not rows:
          sys.exit("no rows")
      for row in rows:
          last = row
      print(last)
      """
    expect printed_for(source) == ""
  })
}

test "a check may be in an assert, or joined with others" with scenarios {
  with_tool(() => {
    source = """
      def a(rows):
          assert len(rows)
          for row in rows:
              pass
          return row

      def b(rows):
          if rows is None or len(rows) < 2:
              return None
          for row in rows:
              pass
          return row

      def c(text, quiet):
          if not quiet and 0 < len(text):
              for letter in text:
                  pass
              print(letter)
      """
    expect printed_for(source) == ""
  })
}

test "a check that 0 passes, or of another list, isn't believed" with scenarios {
  with_tool(() => {
    source = """
      def small(rows):
          if len(rows) < 5:
              for row in rows:
                  last = row
              return last

      def other(rows, names):
          if len(names) == 0:
              return None
          for row in rows:
              last = row
          return last
      """
    expect printed_for(source) == """
      job.py:5:16: 'last' may be unset in small
        2 | if len(rows) < 5:  <- `len(rows) < 5` is true
        3 | for row in rows:   <- the loop runs zero times
        5 | return last        <- 'last' is read, but has no value

      job.py:12:12: 'last' may be unset in other
         8 | if len(names) == 0:  <- `len(names) == 0` is false
        10 | for row in rows:     <- the loop runs zero times
        12 | return last          <- 'last' is read, but has no value


      """
  })
}

test "a route that passes a check with an empty list shows the check" with scenarios {
  with_tool(() => {
    source = """
      def newest(rows):
          if len(rows) == 0:
              print("no rows")
          for row in rows:
              last = row
          return last
      """
    expect printed_for(source) == """
      job.py:6:12: 'last' may be unset in newest
        2 | if len(rows) == 0:  <- `len(rows) == 0` is true
        4 | for row in rows:    <- the loop runs zero times
        6 | return last         <- 'last' is read, but has no value


      """
  })
}

test "a loop that has to run may still leave the variable unset" with scenarios {
  with_tool(() => {
    source = """
      def last_paid(rows):
          if len(rows) == 0:
              return None
          for row in rows:
              if row.paid:
                  last = row
          return last
      """
    expect printed_for(source) == """
      job.py:7:12: 'last' may be unset in last_paid
        2 | if len(rows) == 0:  <- `len(rows) == 0` is false
        4 | for row in rows:    <- the loop runs
        5 | if row.paid:        <- `row.paid` is false
        4 | for row in rows:    <- the loop ends
        7 | return last         <- 'last' is read, but has no value


      """
  })
}

test "a getter's new list, a manager that only cleans up and guarded reads are fine"
    with scenarios {
  with_tool(() => {
    source = """
      from contextlib import contextmanager
      class Db:
          @contextmanager
          def transaction(self):
              try:
                  yield
              finally:
                  print("done")
          def fresh(self):
              return [n for n in range(3)]
      def load(text, verbose):
          db, errors = Db(), []
          if verbose:
              mark = "#"
          with Db().transaction():
              n = int(text)
          rows = db.fresh()
          if len(rows) == 0:
              return errors
          db.fresh()
          for row in rows:
              last = row
          if verbose:
              print(any((k := c == mark) for c in text))
          return n, last
      """
    expect printed_for(source) == ""
  })
}

test "a list that's made in a multiple assignment and handed on may change" with scenarios {
  with_tool(() => {
    source = """
      def check(n, errors):
          if n < 0:
              errors.append(n)
      def run(a, b):
          errors, warnings = [], []
          check(a, errors)
          if errors:
              note = "a is bad"
          check(b, errors)
          if errors:
              return note
      """
    expect printed_for(source) == """
      job.py:11:16: 'note' may be unset in run
         7 | if errors:   <- `errors` is false
        10 | if errors:   <- `errors` is true
        11 | return note  <- 'note' is read, but has no value


      """
  })
}

test "a manager that swallows exceptions is found on a call's result" with scenarios {
  with_tool(() => {
    source = """
      from contextlib import contextmanager
      class Db:
          @contextmanager
          def transaction(self):
              try:
                  yield
              except ValueError:
                  print("rolled back")
      def get_db():
          return Db()
      def load(text):
          with get_db().transaction():
              n = int(text)
          return n
      """
    expect printed_for(source) == """
      job.py:14:12: 'n' may be unset in load
        13 | n = int(text)                 <- an exception interrupts this line
        12 | with get_db().transaction():  <- the with statement swallows it
        14 | return n                      <- 'n' is read, but has no value


      """
  })
}

test "a list from the file's own getter may be emptied by a call" with scenarios {
  with_tool(() => {
    source = """
      class Mailer:
          def __init__(self):
              self.jobs = [1]
          def pending(self):
              return self.jobs
          def flush(self):
              self.jobs.clear()
          def run(self):
              rows = self.pending()
              if len(rows) == 0:
                  return None
              self.flush()
              for row in rows:
                  last = row
              return last
      """
    expect printed_for(source) == """
      job.py:15:16: 'last' may be unset in Mailer.run
        10 | if len(rows) == 0:  <- `len(rows) == 0` is false
        13 | for row in rows:    <- the loop runs zero times
        15 | return last         <- 'last' is read, but has no value


      """
  })
}

test "a generator expression's read is checked even if it has a :=" with scenarios {
  with_tool(() => {
    source = """
      def find(lines, strict):
          if strict:
              mark = "#"
          if any((n := s.count(mark)) for s in lines):
              return n
      """
    expect printed_for(source) == """
      job.py:4:26: 'mark' may be unset in find
        2 | if strict:                                    <- `strict` is false
        4 | if any((n := s.count(mark)) for s in lines):  <- the loop runs
        4 | if any((n := s.count(mark)) for s in lines):  <- 'mark' is read, but has no value


      """
  })
}

test "a route leaves out an exception that has nothing to do with the read" with scenarios {
  with_tool(() => {
    source = """
      def summarize(rows, log):
          try:
              log.write("start")
              log.flush()
          except OSError:
              pass
          for row in rows:
              last = row
          return last
      """
    expect printed_for(source) == """
      job.py:9:12: 'last' may be unset in summarize
        7 | for row in rows:  <- the loop runs zero times
        9 | return last       <- 'last' is read, but has no value


      """
  })
}

test "a private variable is spelled as the source spells it" with scenarios {
  with_tool(() => {
    source = """
      class Job:
          def run(self, wide):
              if wide:
                  __width = 20
              return __width
      """
    expect printed_for(source) == """
      job.py:5:16: '__width' may be unset in Job.run
        3 | if wide:        <- `wide` is false
        5 | return __width  <- '__width' is read, but has no value


      """
  })
}

test "a variable that every except clause assigns isn't reported" with scenarios {
  with_tool(() => {
    source = """
      def load(path):
          try:
              try:
                  text = open(path).read()
              except OSError:
                  text = ""
              except:
                  text = None
          finally:
              print(text)
      """
    expect printed_for(source) == ""
  })
}

test "--distrust-with shows the exception that a with swallows" with scenarios {
  with_tool(() => {
    write_file(
      "job.py",
      """
        def load(guard, text):
            with guard:
                count = int(text)
            return count
        """,
    )
    expect run_command("--distrust-with job.py") == CommandResult {
      exit_code: 1,
      stdout: """
        job.py:4:12: 'count' may be unset in load
          3 | count = int(text)  <- an exception interrupts this line
          2 | with guard:        <- the with statement swallows it
          4 | return count       <- 'count' is read, but has no value


        """,
    }
  })
}

test "a folder's report has the file's whole path, and a broken file outranks it" with scenarios {
  with_tool(() => {
    write_file("jobs/broken.py", "def f(:\n")
    for name in ["night/sum.py", ".venv/lib.py", "notes.txt"] {
      write_file(
        "jobs/{name}",
        """
          def newest(rows):
              for row in rows:
                  last = row
              return last
          """,
      )
    }

    expect run_command("jobs") == CommandResult {
      exit_code: 2,
      stdout: """
        jobs/night/sum.py:4:12: 'last' may be unset in newest
          2 | for row in rows:  <- the loop runs zero times
          4 | return last       <- 'last' is read, but has no value


        """,
      stderr: "unset-paths: jobs/broken.py:1: invalid syntax\n",
    }
  })
}

test "a variable may be deleted by del, or as an except block ends" with scenarios {
  with_tool(() => {
    source = """
      def tidy(rows, done):
          cache = list(rows)
          if done:
              del cache
          return cache

      def parse(text):
          error = None
          try:
              int(text)
          except ValueError as error:
              pass
          return error
      """
    expect printed_for(source) == """
      job.py:5:12: 'cache' may be unset in tidy
        3 | if done:      <- `done` is true
        4 | del cache     <- 'cache' is deleted
        5 | return cache  <- 'cache' is read, but has no value

      job.py:13:12: 'error' may be unset in parse
        10 | int(text)                    <- an exception interrupts this line
        11 | except ValueError as error:  <- the exception matches
        12 | pass                         <- 'error' is deleted as the except block ends
        13 | return error                 <- 'error' is read, but has no value


      """
  })
}

test "a subject may match no case" with scenarios {
  with_tool(() => {
    source = """
      def price(kind):
          match kind:
              case "adult":
                  cost = 10
              case "child":
                  cost = 5
          return cost
      """
    expect printed_for(source) == """
      job.py:7:12: 'cost' may be unset in price
        3 | case "adult":  <- the pattern doesn't match
        5 | case "child":  <- the pattern doesn't match
        7 | return cost    <- 'cost' is read, but has no value


      """
  })
}

test "an interrupted assignment is missing in a finally and in a handler" with scenarios {
  with_tool(() => {
    source = """
      def query(connect, sql):
          try:
              db = connect()
              return db.run(sql)
          finally:
              db.close()

      def load(path):
          try:
              text = open(path).read()
          except OSError:
              print("no", text)
      """
    expect printed_for(source) == """
      job.py:6:9: 'db' may be unset in query
        3 | db = connect()  <- an exception interrupts this line
        6 | db.close()      <- 'db' is read, but has no value

      job.py:12:21: 'text' is certainly unset in load
        10 | text = open(path).read()  <- an exception interrupts this line
        11 | except OSError:           <- the exception matches
        12 | print("no", text)         <- 'text' is read, but has no value


      """
  })
}

test "exits and a flag's values together leave nothing to report" with scenarios {
  with_tool(() => {
    source = """
      import sys

      def die(message):
          print(message)
          sys.exit(2)

      def size(parser, text, mode):
          try:
              width = int(text)
          except ValueError:
              die("not a number")
          if mode == "wide":
              margin = 4
          elif mode != "plain":
              parser.error("no such mode")
          if mode in ("wide",):
              width += margin
          return width
      """
    expect printed_for(source) == ""
  })
}

test "a flag's route shows the tests that let the read be reached" with scenarios {
  with_tool(() => {
    source = """
      def run(limit, mode):
          if limit is not None:
              left = limit
          if mode == "fast":
              step = 2
          if mode in ("fast", "slow"):
              print(step)
          if limit is None:
              return 0
          return left
      """
    expect printed_for(source) == """
      job.py:7:15: 'step' may be unset in run
        4 | if mode == "fast":            <- `mode == "fast"` is false
        6 | if mode in ("fast", "slow"):  <- `mode in ("fast", "slow")` is true
        7 | print(step)                   <- 'step' is read, but has no value


      """
  })
}
