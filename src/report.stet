// Checks every function in a module and its top level, and words what was found.
import printf
import ./bytecode { Module, Span }
import ./definitions { Definitions }
import ./findings { Finding }
import ./flags { Flags }
import ./flow { Flow, VariableId }
import ./story
import ./survey { Survey }
import ./top_level
import ./wording { Remark }

const widest_source = 60

// A doubtful read. Its line and column count from 1, and the column counts characters.
pub data Warning {
  line: Size,
  column: Size,
  variable: Text,  // As the compiler names it.
  spelling: Text,  // As the source does.
  function: Text,
  is_certain: Bool,
  route: List<Remark>,
  is_route_confirmed: Bool,
}

// Returns the warnings in the order of the source.
pub fn check(
  module: Module,
  distrusts_with: Bool = false,
  functions_only: Bool = false,
) -> List<Warning> {
  // No function's warning is lost, and none is added.
  claim every warnings_in() returned own {
    every warning in own { result.has(warning) }
  }

  claim every warning in result {
    any warnings_in() returned own { own.has(warning) }
  }

  claim warnings_in.calls.size == module.codes.size + if functions_only { 0 } else { 1 }

  var warnings = List<Warning>()
  defined = Definitions.new(module)
  file = Survey.new(module, defined, distrusts_with)
  for scope in 0..module.codes.size {
    warnings.append(warnings_in(file.flows[scope], file.flags_of_function(scope), module.lines))
  }

  if not functions_only {
    (script, known) = top_level.build(file)
    warnings.append(warnings_in(script, known, module.lines))
  }

  warnings.sort_by(warning => (warning.line, warning.column))
  warnings
}

// Whether the warning names this variable, and the line of this read.
spec fn Warning.is_about(self, function: Flow, variable: VariableId, span: Span) -> Bool {
  @line == span.line and function.variables.get(variable) is some(own) and own.name == @variable
}

fn warnings_in(function: Flow, known: Flags, lines: [Text]) -> List<Warning> {
  claim every variable: VariableId {
    every span: Span {
      findings.is_safe(function, known, variable, span)
        or any warning in result { warning.is_about(function, variable, span) }
    }
  }

  claim every warning in result {
    any finding: Finding {
      warning.is_about(function, finding.variable, finding.span)
        and findings.is_shown(function, finding)
        and (not warning.is_certain or findings.is_never_supplied(function, finding))
        and (not warning.is_certain
          or function.nodes.get(finding.route.end)?.can_be_certain == true)
        and (not warning.is_route_confirmed or known.agree_with(finding.route.steps))
    }
  }

  findings.find(function, known).map(finding => Warning {
    line: finding.span.line,
    column: lines[finding.span.line - 1].first_bytes(finding.span.column).char_count() + 1,
    variable: function.variables[finding.variable].name,
    spelling: wording.spelling(function.variables[finding.variable].name, lines, finding.span),
    function: function.name,
    is_certain: finding.is_certain,
    route: story.tell(function, known, lines, finding),
    is_route_confirmed: finding.route.is_confirmed,
  })
}

// Source may hold control characters, which mustn't reach a terminal.
fn printable(source: Str) -> Text { printf.replace_control_chars(source.replace("\t", " ")) }

// Returns a heading that editors can jump to, and below it a line for each turn of the route.
pub fn Warning.text(self, file: Str, lines: [Text]) -> Text {
  verdict = if @is_certain { "is certainly unset" } else { "may be unset" }
  var text = printable("{file}:{@line}:{@column}: '{@spelling}' {verdict} in {@function}") + "\n"

  sources =
    @route.map(remark => printable(wording.shorten(lines[remark.line - 1].trim(), widest_source)))
  var number_width = 0, source_width = 0
  for at, remark in @route {
    number_width = max(number_width, "{remark.line}".size)
    source_width = max(source_width, sources[at].char_count())
  }

  for at, remark in @route {
    number = "{remark.line}".pad_start(number_width)
    text.add("  {number} | {sources[at].pad_end(source_width)}  <- {printable(remark.text)}\n")
  }

  if not @is_route_confirmed {
    text.add("  The flags here are too tangled to follow, so there may be no such route.\n")
  }

  text
}
