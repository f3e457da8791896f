// What the code inside a function does with that function's variables.
import ./bytecode { Code, Module }
import ./subjects

// Returns the variables of enclosing functions that this code, or code inside it, assigns or
// deletes.
pub fn outer_writes(module: Module, code: Code) -> Set<Text> {
  var names = Set<Text>()
  for instruction in code.instructions {
    if instruction.opcode is :store_deref | :delete_deref { names.add(instruction.name) }
    if instruction.constant is some(:code(inner)) {
      names.add_all(outer_writes(module, module.codes[inner]))
    }
  }

  names.retain(name => not code.locals.has(name))
  names
}

// Functions and methods that go through a generator before they return.
const consumers: [Str] = [
  "sum", "min", "max", "any", "all", "next", "list", "tuple", "set", "frozenset", "dict", "sorted",
  "join", "extend", "update",
]

// If this instruction loads a comprehension that shares variables and runs at once, returns its
// code.
pub fn comprehension_at(module: Module, code: Code, at: Size) -> read Code? {
  :code(index) = try code.instructions[at].constant else return none
  inner = module.codes[index]

  // The shared variables come just before it, as a tuple.
  shared = try code.before(at)
  if shared.opcode != :build_tuple { return none }
  match subjects.last_part(inner.name) {
    "<listcomp>" | "<setcomp>" | "<dictcomp>" => inner
    "<genexpr>" => {
      callee = try code.before(at - 1 - shared.argument)
      is_consumed = callee.opcode is :load_global | :load_method and consumers.has(callee.name)

      // After `if any((hit := x) for …)`, only knowing what `any` does would show that hit is set.
      if is_consumed and outer_writes(module, inner).is_empty() { inner } else { none }
    }
    else => none
  }
}
