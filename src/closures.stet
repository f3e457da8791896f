// What the code inside a function does with that function's variables.
import ./bytecode { Code, Interest, Module }
import ./callees
import ./class_bodies
import ./comprehensions
import ./operands { Operands }
import ./scopes { Scopes }
import ./sort_keys
import ./stack

// An update is `+=` or its like, which needs a value, and so can't supply the first.
pub data Write { name: Text, is_update: Bool }

// Returns how this code, or code inside it, assigns or deletes variables of enclosing functions.
pub fn outer_writes(module: Module, code: Code) -> Set<Write> {
  var writes = Set<Write>()
  for at, instruction in code.instructions {
    if instruction.opcode.is_write() and instruction.opcode.storage() == :cell {
      writes.add(Write { name: instruction.name, is_update: code.is_update(at) })
    }

    if instruction.constant is some(:code(inner)) {
      writes.add_all(outer_writes(module, module.codes[inner]))
    }
  }

  writes.retain(write => not code.locals.has(write.name))
  writes
}

// Functions and methods that go through a generator before they return.
const consumers: [Str] = [
  "sum", "min", "max", "any", "all", "next", "list", "tuple", "set", "frozenset", "dict", "sorted",
  "join", "extend", "update",
]

// The inner code whose reads count as its function's. That a generator or a sort key runs at once
// is only a guess from a function's name, and a metaclass may supply what a class's body reads.
pub table Kind  | can_be_certain: Bool {
  comprehension | true
  generator     | false
  class_body    | false
  sort_key      | false
}

pub data Inner { index: Size, kind: Kind }  // `index` is its place in Module.codes.

// Maps each call that runs inner code at once to that code, if it's of interest.
pub fn run_by_calls(
  module: Module,
  scopes: Scopes,
  code: Code,
  interest: Interest,
) -> Map<Size, Inner> {
  if interest == :locals and not code.instructions.any(each => each.opcode == :load_closure) {
    return Map()
  }

  var found = comprehensions_in(module, code, interest)
  for call, index in class_bodies.calls_in(scopes, code, interest) {
    found[call] = Inner { index, kind: :class_body }
  }

  for call, index in sort_keys.calls_in(module, code, interest) {
    found[call] = Inner { index, kind: :sort_key }
  }

  found
}

fn comprehensions_in(module: Module, code: Code, interest: Interest) -> Map<Size, Inner> {
  var found = Map<Size, Inner>()

  // class_bodies.as_function hides the loads of a class's members, which would lose the trail.
  operands = Operands.new(module.codes[code.index])
  for call, start in callees.starts(code) {
    called = comprehensions.called_at(module, operands, call) else continue
    index = code.reader_made_at(called.maker, interest) else continue
    match called.form {
      :collection => found[call] = Inner { index, kind: :comprehension }
      :generator => if is_consumed(code, start, call) {
        found[call] = Inner { index, kind: :generator }
      }
    }
  }

  found
}

// Whether the generator that's made from `start` to `call` is a consumer's first argument.
fn is_consumed(code: Code, start: Size, call: Size) -> Bool {
  callee = code.before(start) else return false
  if callee.opcode is not :load_global | :load_method or not consumers.has(callee.name) {
    return false
  }

  (user, above) = stack.consumer(code, call) else return false
  taker = code.instructions[user]

  // `dict(rows=…, size=1)` only keeps its arguments.
  may_be_keyword =
    code.instructions[user - 1].opcode == :kw_names and callee.name is "dict" | "update"
  taker.opcode == :precall and above == taker.argument - 1 and not may_be_keyword
}
