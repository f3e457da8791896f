// Helpers for tests that check a sample of Python.
import ./bytecode { Python }
import ./report

// Lists the doubtful reads in brief, as in "x? y!", where ? is "may be unset" and ! is "certainly".
pub fn verdicts(source: Str) -> Text {
  report.check(Python.disassemble(source))
    .map(warning => warning.variable + if warning.is_certain { "!" } else { "?" })
    .join(" ")
}

// The same for the body of a function whose parameters are a, b and rows.
pub fn in_function(body: Str) -> Text {
  verdicts("def f(a, b, rows):\n " + body.replace("\n", "\n "))
}
