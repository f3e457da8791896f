// Helpers for tests that check a sample of Python.
import ./bytecode { Python }
import ./definitions { Definitions }
import ./flow { Flow }
import ./report

// Lists the doubtful reads in brief, as in "x? y!", where ? is "may be unset" and ! is "certainly".
pub fn verdicts(source: Str) -> Text {
  report.check(Python.disassemble(source))
    .map(warning => warning.variable + if warning.is_certain { "!" } else { "?" })
    .join(" ")
}

fn function_with(body: Str) -> Text { "async def f(a, b, rows):\n " + body.replace("\n", "\n ") }

// The same for the body of a function whose parameters are a, b and rows.
pub fn in_function(body: Str) -> Text { verdicts(function_with(body)) }

// Returns the route to the last doubtful read in a whole file, without the read itself.
pub fn route_in_file(source: Str, first_line: Int = 1) -> Text {
  warnings = report.check(Python.disassemble(source))
  remarks = (warnings.last() else panic("nothing was reported")).route
  remarks[..remarks.size - 1]
    .map(remark => "{remark.line - first_line + 1}: {remark.text}")
    .join("; ")
}

// The same for a function's body, whose lines count from its start.
pub fn route(body: Str) -> Text { route_in_file(function_with(body), first_line: 2) }

// Returns the flow of a file's first function, as it's built, before any convention is applied.
pub fn flow_of(source: Str) -> Flow {
  module = Python.disassemble(source)
  flow.build(module, Definitions.new(module), module.codes[1])
}
