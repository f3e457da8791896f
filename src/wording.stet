// Says in words what a route does at each of its turns.
import ./bytecode { Instruction, Span }
import ./comparisons
import ./flow { Flow, VariableId }
import ./routes { Step }

// What happens on one line of source.
pub data Remark { line: Size, text: Text }

const longest_quote = 40

// Returns the text, with an ellipsis in place of its end if it has more than `limit` characters.
pub fn shorten(text: Str, limit: Int) -> Text {
  var kept = "", count = 0
  for char in text.chars {
    if count == limit { return kept + "…" }
    kept.push_char(char)
    count += 1
  }

  kept
}

// Returns the part of each line that an expression takes up.
fn pieces_of(lines: [Text], span: Span) -> List<Text> {
  var pieces = List<Text>()
  for number in span.line..=span.end_line {
    line = lines[number - 1]
    start = if number == span.line { line.first_bytes(span.column).size } else { 0 }
    end = if number == span.end_line { line.first_bytes(span.end_column).size } else { line.size }
    pieces.push(line[start..end].trim())
  }

  pieces
}

// Returns the source of an expression, on one line.
fn source_of(lines: [Text], span: Span) -> Text { pieces_of(lines, span).join(" ") }

// Returns a variable's name as it's written at a read. Inside a class Job, the compiler turns
// `__width` into `_Job__width`.
pub fn spelling(name: Str, lines: [Text], span: Span) -> Text {
  written = source_of(lines, span)
  if written.starts_with("__") and name.ends_with(written) { written } else { name }
}

// The variable that a report is about, and its spelling.
pub data Reported { variable: VariableId, name: Text }

// Describes the last step of a route. Returns none if it's not a turn that the source shows.
pub fn remark(flow: Flow, lines: [Text], reported: Reported, steps: [Step]) -> Remark? {
  step = try steps.last()
  node = flow.nodes[step.node]
  if step.edge.way == :exception { return exception_remark(flow, reported, steps) }
  if step.edge.way == :call {
    return Remark {
      line: (try node.instruction.span).line,
      text: "'{node.leading_name}' is called",
    }
  }

  if node.action == :delete(reported.variable) { return deletion_remark(flow, reported, steps) }

  match node.instruction.opcode {
    :for_iter => Remark {
      line: (try node.instruction.span).line,
      text: if step.edge.way == :next { "the loop runs" } else { loop_end(steps[steps.size - 2]) },
    }
    :get_anext => Remark { line: (try node.instruction.span).line, text: "the loop runs" }
    else => if node.instruction.opcode.jumps_if() is not none {
      branch_remark(flow, lines, steps)
    } else {
      none
    }
  }
}

// `arrival` is the step that led to the loop's head.
fn loop_end(arrival: Step) -> Text {
  if arrival.edge.way == :next { "the loop runs zero times" } else { "the loop ends" }
}

fn exception_remark(flow: Flow, reported: Reported, steps: [Step]) -> Remark? {
  step = try steps.last()
  node = flow.nodes[step.node]
  line = (try node.instruction.span).line
  if node.action.needed() == reported.variable {
    return Remark { line, text: "'{reported.name}' is unset, which raises an exception" }
  }

  match node.instruction.opcode {
    :reraise => none
    :raise_varargs => Remark { line, text: "an exception is raised" }
    // An `async for` ends by an exception.
    :get_anext => Remark { line, text: loop_end(steps[steps.size - 2]) }
    else => Remark { line, text: "an exception interrupts this line" }
  }
}

fn deletion_remark(flow: Flow, reported: Reported, steps: [Step]) -> Remark? {
  name = reported.name
  at = (try steps.last()).node

  // At the end of `except E as e`, the compiler adds `e = None; del e`, both with the same span.
  span = flow.nodes[at].instruction.span
  before = flow.nodes[at - 1]
  is_added = before.action == :assign(reported.variable) and before.instruction.span == span
  located = try steps.last_where(step => flow.nodes[step.node].instruction.span is not none)
  Remark {
    line: (try flow.nodes[located.node].instruction.span).line,
    text: if is_added {
      "'{name}' is deleted as the except block ends"
    } else {
      "'{name}' is deleted"
    },
  }
}

fn branch_remark(flow: Flow, lines: [Text], steps: [Step]) -> Remark? {
  step = try steps.last()
  jump = flow.nodes[step.node].instruction
  span = try jump.span
  is_taken = step.edge.way == :jump
  if flow.is_with_exit(step.node) {
    return if is_taken {
      Remark { line: span.line, text: "the with statement swallows it" }
    } else {
      none
    }
  }

  // Find the instruction that gave the tested value, which `a or b` may have passed on.
  source = (try steps[..steps.size - 1].last_where(
    earlier => flow.nodes[earlier.node].instruction.target is none
      or flow.nodes[earlier.node].instruction.opcode == :send
  )).node
  tested = flow.nodes[source].instruction
  before = flow.nodes[source - 1].instruction
  tested_span = try tested.span

  // A pattern, or an except clause, jumps if it doesn't match.
  matches = if is_taken { "doesn't match" } else { "matches" }
  if tested.opcode == :check_exc_match or before.opcode == :check_eg_match {
    return Remark { line: span.line, text: "the exception {matches}" }
  }

  jumps_if = try jump.opcode.jumps_if()
  is_none_pattern = jumps_if == :is_not_none and source_of(lines, span) == "None"
  if is_none_pattern or is_pattern(tested, before) {
    return Remark { line: span.line, text: "the pattern {matches}" }
  }

  // The first half of `a < b < c` has the span of the whole, which it can only show to be false.
  is_first_half = before.opcode == :copy_top and before.argument == 2
  is_reversed = not is_first_half and is_flipped(tested, lines)
  outcome = if is_taken != is_reversed { jumps_if } else { jumps_if.opposite() }
  if is_first_half and outcome == :is_true { return none }

  expression = source_of(lines, tested_span)
  Remark { line: tested_span.line, text: "`{shorten(expression, longest_quote)}` {outcome.words}" }
}

// The compiler turns `not a in b` into `a not in b`, but leaves it with the span of `a in b`.
fn is_flipped(tested: Instruction, lines: [Text]) -> Bool {
  if tested.opcode is not :contains_op | :is_op { return false }
  span = tested.span else return false
  (tested.argument == 1) != comparisons.is_negated(pieces_of(lines, span).join("\n"))
}

// Whether the tested value comes from a `case`. There, a comparison has the span of its operand.
fn is_pattern(tested: Instruction, before: Instruction) -> Bool {
  match tested.opcode {
    :match_sequence | :match_mapping | :copy_top => true
    :compare_op | :is_op => tested.span == before.span and before.opcode != :copy_top
    else => false
  }
}
