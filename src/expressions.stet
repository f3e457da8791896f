// Says which variable an instruction loads or stores, and which one an operand comes from.
import ./bytecode { Code, Constant, Module }
import ./definitions { Definitions }
import ./operands { Operands }
import ./scopes { Name }

pub type Expressions {
  pub readonly module: read Module,
  pub readonly code: read Code,
  pub readonly operands: Operands,
  pub readonly defined: read Definitions,
}

pub fn Expressions.new(module: Module, code: Code, defined: Definitions) -> Expressions {
  Expressions { module, code, operands: Operands.new(code), defined }
}

pub fn Expressions.loaded_at(self, at: Size) -> Name? {
  instruction = @code.instructions[at]
  if not instruction.opcode.is_load() { return none }
  @defined.scopes.name_in(@code.index, instruction)
}

pub fn Expressions.stored_at(self, at: Size) -> Name? {
  instruction = @code.instructions[at]
  if not instruction.opcode.is_store() { return none }
  @defined.scopes.name_in(@code.index, instruction)
}

// Returns the plain variable whose value has `above` others on top of it as `user` starts.
pub fn Expressions.variable(self, user: Size, above: Int) -> Name? {
  // This is `(rows := value)`.
  if above == 0
      and @code.before(user) is not none
      and @code.before(user - 1) is some(duplicate)
      and duplicate.opcode == :copy_top
      and duplicate.argument == 1
      and @stored_at(user - 1) is some(name) {
    return name
  }

  @loaded_at(try @operands.maker(user, above))
}

// Returns the names of a call's last arguments, each spelled as a constant is.
pub fn Expressions.keywords(self, call: Size) -> List<Constant> {
  @code.instructions[call - 2].keywords()
}
