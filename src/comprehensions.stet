// Python compiles a comprehension or a generator expression as a function, which it calls at once
// with an iterator.
import ./bytecode { Module }
import ./dotted_names { last_part }
import ./operands { Operands }

// A list's, a set's or a dict's comprehension runs in that call. A generator expression is only
// made.
pub type Form = collection | generator

// Returns the form of the code that has this name, or none if it's any other kind of code.
pub fn form_of(code_name: Str) -> Form? {
  match last_part(code_name) {
    "<listcomp>" | "<setcomp>" | "<dictcomp>" => :collection
    "<genexpr>" => :generator
    else => none
  }
}

pub data Comprehension {
  index: Size,  // Its place in Module.codes.
  maker: Size,  // The instruction that makes its function.
  form: Form,
  starts_async: Bool,  // Its first loop is an `async for`.
}

// Returns the comprehension that this instruction calls.
pub fn called_at(module: Module, operands: Operands, call: Size) -> Comprehension? {
  code = operands.code
  if code.instructions[call].opcode != :call { return none }
  iterator = code.instructions[call - 2].opcode
  if iterator is not :get_iter | :get_aiter { return none }
  maker = try operands.maker(call - 1, 1)
  index = try code.function_made_at(maker)
  Comprehension {
    index,
    maker,
    form: try form_of(module.codes[index].name),
    starts_async: iterator == :get_aiter,
  }
}
