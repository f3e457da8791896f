// Says which variable an operand comes from, and which of Python's functions a call calls.
import ./bytecode { Code, Constant, Module }
import ./definitions { Definition, Definitions }
import ./dotted_names
import ./operands { Operands }
import ./scopes { Name }

pub type Expressions {
  pub readonly module: read Module,
  pub readonly code: read Code,
  pub readonly operands: Operands,
  pub readonly defined: read Definitions,
}

pub fn Expressions.new(module: Module, code: Code, defined: Definitions) -> Expressions {
  Expressions { module, code, operands: Operands.new(code), defined }
}

pub fn Expressions.loaded_at(self, at: Size) -> Name? {
  instruction = @code.instructions[at]
  if instruction.opcode is not :load_fast | :load_deref | :load_global | :load_name { return none }
  @defined.scopes.name_in(@code.index, instruction)
}

pub fn Expressions.stored_at(self, at: Size) -> Name? {
  instruction = @code.instructions[at]
  if instruction.opcode is not :store_fast | :store_deref | :store_global | :store_name {
    return none
  }

  @defined.scopes.name_in(@code.index, instruction)
}

// Returns the plain variable whose value has `above` others on top of it as `user` starts.
pub fn Expressions.variable(self, user: Size, above: Int) -> Name? {
  // This is `(rows := value)`.
  if above == 0
      and @code.before(user) is not none
      and @code.before(user - 1) is some(duplicate)
      and duplicate.opcode == :copy_top
      and duplicate.argument == 1
      and @stored_at(user - 1) is some(name) {
    return name
  }

  @loaded_at(try @operands.maker(user, above))
}

// Returns "len" for that built-in, "json.load" for what's imported, and ".split" for a method. It's
// none if the file may have given the name a meaning of its own, or if this isn't a plain call.
pub fn Expressions.callee(self, call: Size) -> Text? {
  maker = try @callee_maker(call)
  instruction = @code.instructions[maker]
  if instruction.opcode is not :load_method | :load_attr { return @path_of(try @loaded_at(maker)) }
  if @variable(maker, 0) is some(owner) and @import_of(owner) is some(path) {
    return "{path}.{instruction.name}"
  }

  @method_at(maker)
}

// Returns ".split" where that's looked up, unless one of the file's classes has such a member.
pub fn Expressions.method_at(self, at: Size) -> Text? {
  name = @code.instructions[at].name
  if @defined.members.has(name) { none } else { ".{name}" }
}

// Returns the callee's place in Module.codes, if its name only ever stands for that one function.
pub fn Expressions.own_callee(self, call: Size) -> Size? {
  :function(index) = try @meaning_of(try @loaded_at(try @callee_maker(call))) else return none
  index
}

// Returns all the file's functions whose result this instruction may give, by a call or an `await`.
pub fn Expressions.own_callees(self, maker: Size) -> List<Size> {
  if @code.instructions[maker].opcode == :send {
    return @operands.find(maker - 2, 0).makers.flat_map(awaited => @own_callees(awaited))
  }

  @callee_paths(maker).flat_map(path => @defined.functions_of(@code.index, path))
}

// Returns the dotted names that a call's function may have. `g().f` is just ".f".
pub fn Expressions.callee_paths(self, call: Size) -> List<Text> {
  instruction = @code.instructions[call]
  callee = match instruction.opcode {
    :call => @operands.find(call - 1, instruction.argument)
    :call_function_ex => @operands.find(call, 1 + instruction.argument)
    else => return []
  }

  callee.makers.map(maker => dotted_names.ending_at(@code, maker))
}

fn Expressions.callee_maker(self, call: Size) -> Size? {
  instruction = @code.instructions[call]
  if instruction.opcode != :call { return none }
  @operands.maker(call - 1, instruction.argument)
}

fn Expressions.path_of(self, name: Name) -> Text? {
  if name.scope == 0 and not @defined.variables.has(name) { name.text } else { @import_of(name) }
}

fn Expressions.import_of(self, name: Name) -> Text? {
  :imported(path) = try @meaning_of(name) else return none

  // `from . import split` would pass for a method.
  if path.starts_with(".") { none } else { path }
}

fn Expressions.meaning_of(self, name: Name) -> Definition? {
  meanings = try @defined.variables.get(name)
  if meanings.all(meaning => meaning == meanings[0]) { meanings[0] } else { none }
}

// Returns the names of a call's last arguments, each spelled as a constant is.
pub fn Expressions.keywords(self, call: Size) -> List<Constant> {
  @code.instructions[call - 2].keywords()
}
