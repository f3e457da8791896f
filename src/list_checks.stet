// Recognizes a check that a list isn't empty, and a loop that such a check could speak for.
import ./callees
import ./expressions { Expressions }
import ./flow { Way }
import ./scopes { Name }

// A branch that only goes this way if the list has items. A check of its truth needs it to be a
// list.
pub data Check { list: Name, way: Way, is_of_truth: Bool = false }

pub fn check_at(source: Expressions, branch: Size) -> Check? {
  outcome = try source.code.instructions[branch].opcode.jumps_if()
  if outcome is :is_none | :is_not_none { return none }
  if source.variable(branch, 0) is some(list) {
    return Check { list, way: if outcome == :is_true { :jump } else { :next }, is_of_truth: true }
  }

  (list, truth_if_empty) = try length_test(source, try source.operands.maker(branch, 0))
  Check { list, way: if truth_if_empty == (outcome == :is_true) { :next } else { :jump } }
}

// If this instruction makes a list's length, or compares it with a whole number, returns the list
// and the truth that a length of 0 would give.
fn length_test(source: Expressions, at: Size) -> (Name, Bool)? {
  comparison = source.code.instructions[at]
  if comparison.opcode != :compare_op { return (try measured_by(source, at), false) }
  right = try source.operands.maker(at, 0)

  // A `case` has the span of its constant, and its subject may have been measured long before.
  if comparison.span == source.code.instructions[right].span { return none }
  left = try source.operands.maker(at, 1)
  operator = Comparison.all[comparison.argument]
  if measured_by(source, left) is some(list) {
    return (list, operator.holds(0, try sign_of(source, right)))
  }

  (try measured_by(source, right), operator.holds(try sign_of(source, left), 0))
}

// These are in the order of compare_op's argument.
type Comparison = less | at_most | equal | unequal | greater | at_least

fn Comparison.holds(self, left: Int, right: Int) -> Bool {
  match self {
    :less => left < right
    :at_most => left <= right
    :equal => left == right
    :unequal => left != right
    :greater => left > right
    :at_least => left >= right
  }
}

// A whole number may be of any size, but its sign is enough to compare it with 0.
fn sign_of(source: Expressions, at: Size) -> Int? {
  :literal(spelling, is_true) = try source.code.instructions[at].constant else return none
  if spelling.starts_with("-0x") { return -1 }
  if not spelling.starts_with("0x") { return none }
  if is_true { 1 } else { 0 }
}

// Recognizes the call in `len(rows)`.
pub fn measured_by(source: Expressions, call: Size) -> Name? {
  if callees.library_name(source, call) == "len" { first_argument(source, call) } else { none }
}

// Recognizes the get_iter in `for row in rows` and `for number, row in enumerate(rows)`.
pub fn loop_at(source: Expressions, at: Size) -> Name? {
  instructions = source.code.instructions
  if instructions[at].opcode != :get_iter or instructions[at + 1].opcode != :for_iter {
    return none
  }

  if source.variable(at, 0) is some(list) { return list }
  call = try source.operands.maker(at, 0)
  if callees.library_name(source, call) == "enumerate" {
    first_argument(source, call)
  } else {
    none
  }
}

fn first_argument(source: Expressions, call: Size) -> Name? {
  count = source.code.instructions[call].argument
  if count > source.keywords(call).size { source.variable(call - 1, count - 1) } else { none }
}
