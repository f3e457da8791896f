// Compiles Python source, without running it, and lists what Python's dis module finds in it.
// bytecode.py answers the port.

// The opcodes of Python 3.11 that matter here, under dis's names. A conditional jump's name leaves
// out its direction, and every opcode that isn't listed is `other`.
pub type Opcode =
  | load_fast
  | store_fast
  | delete_fast
  | load_deref
  | store_deref
  | delete_deref
  | jump_forward
  | jump_backward
  | jump_backward_no_interrupt
  | pop_jump_if_true
  | pop_jump_if_false
  | pop_jump_if_none
  | pop_jump_if_not_none
  | jump_if_true_or_pop
  | jump_if_false_or_pop
  | for_iter
  | send
  | return_value
  | raise_varargs
  | reraise
  | other

// A stretch of source. Lines count from 1, and columns count bytes of UTF-8 from 0.
pub data Span { line: Size, column: Size, end_line: Size, end_column: Size }

// Instructions are numbered by their place in Code.instructions, and not by Python's byte offsets.
pub data Instruction {
  opcode: Opcode,
  name: Text,     // The variable or attribute that it names. It's empty if there's none.
  target: Size?,  // Where it may jump to.
  span: Span?,    // The compiler's own cleanup code has none.
}

// An exception in the instructions from `start` up to, but not including, `end` goes to `handler`.
pub data ExceptionRange { start: Size, end: Size, handler: Size }

// One code object: a function, a lambda, a comprehension, a class's body or the module's top level.
pub data Code {
  name: Text,  // Such as "Job.run".
  parameters: List<Text>,
  locals: List<Text>,  // This includes the parameters, and the variables that inner functions use.
  instructions: List<Instruction>,
  exception_ranges: List<ExceptionRange>,
}

// The top level is codes[0], and each code comes before those that are inside it.
pub data Module { lines: List<Text>, codes: List<Code> }

pub type Rejection = invalid(line: Size?, reason: Text) | wrong_python(version: Text)

pub port Python {
  disassemble(source: [u8]) readonly -> Module fails Rejection
}
