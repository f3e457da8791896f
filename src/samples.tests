// Helpers for tests that check a sample of Python.
import ./bytecode { Python }
import ./report

// Lists the doubtful reads in brief, as in "x? y!", where ? is "may be unset" and ! is "certainly".
pub fn verdicts(source: Str) -> Text {
  report.check(Python.disassemble(source))
    .map(warning => warning.variable + if warning.is_certain { "!" } else { "?" })
    .join(" ")
}

fn function_with(body: Str) -> Text { "async def f(a, b, rows):\n " + body.replace("\n", "\n ") }

// The same for the body of a function whose parameters are a, b and rows.
pub fn in_function(body: Str) -> Text { verdicts(function_with(body)) }

// Returns the route to the last doubtful read in such a body, without the read itself. Its lines
// count from the start of the body.
pub fn route(body: Str) -> Text {
  warnings = report.check(Python.disassemble(function_with(body)))
  remarks = (warnings.last() else panic("nothing was reported")).route
  remarks[..remarks.size - 1].map(remark => "{remark.line - 1}: {remark.text}").join("; ")
}
