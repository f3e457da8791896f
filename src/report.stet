// Checks every function in a module, and words what was found.
import printf
import ./bytecode { Module }
import ./findings
import ./flow

// A doubtful read. Its line and column count from 1, and the column counts characters.
pub data Warning { line: Size, column: Size, variable: Text, function: Text, is_certain: Bool }

// Returns the warnings in the order of the source.
pub fn check(module: Module) -> List<Warning> {
  var warnings = List<Warning>()
  for code in module.codes {
    function = flow.build(code)
    for finding in findings.find(function) {
      span = finding.span
      warnings.push(Warning {
        line: span.line,
        column: module.lines[span.line - 1].first_bytes(span.column).char_count() + 1,
        variable: function.variables[finding.variable].name,
        function: function.name,
        is_certain: finding.is_certain,
      })
    }
  }

  warnings.sort_by(warning => (warning.line, warning.column))
  warnings
}

pub fn Warning.text(self, file: Str) -> Text {
  verdict = if @is_certain { "is certainly unset" } else { "may be unset" }
  heading = "{file}:{@line}:{@column}: '{@variable}' {verdict} in {@function}"
  printf.replace_control_chars(heading)
}
