// Names the values that an instruction stores, returns, enters or passes to a call.
import ./bytecode { Code, Instruction, Module }
import ./callees
import ./dotted_names { last_part }
import ./stack

// Calling what one of these returns comes to calling its first argument, or that argument's class.
const library_wrappers: [Str] = [
  "contextmanager", "asynccontextmanager", "partial", "partialmethod", "staticmethod",
  "classmethod", "property", "type",
]

pub type Inputs { wrappers: Set<Text>, by_code: List<Map<Size, List<Text>>> }

pub fn Inputs.new(module: Module) -> Inputs {
  wrappers = wrappers_in(module)
  Inputs { by_code: module.codes.map(code => find(code, wrappers)), wrappers }
}

// Returns the dotted names of the values that an instruction in this scope takes.
pub fn Inputs.at(self, scope: Size, at: Size) -> List<Text> { @by_code[scope].get(at) else [] }

pub fn Inputs.is_wrapper(self, callee: Str) -> Bool { @wrappers.has(last_part(callee)) }

// An import may have renamed one.
fn wrappers_in(module: Module) -> Set<Text> {
  var found = Set.of(library_wrappers.map(name => "{name}"))
  for code in module.codes {
    for at, instruction in code.instructions {
      if instruction.opcode == :import_from and library_wrappers.has(instruction.name) {
        found.add(code.instructions[at + 1].name)
      }
    }
  }

  found
}

// Returns the dotted names with which a value may begin, for each instruction that stores, returns
// or enters it, or passes it to a call. A choice such as `a if b else c` has several. A call's come
// last first, and its kw_names has those that are passed by keyword.
//
// Each attribute that's taken on the way counts too, so `get_db().begin()` has "get_db" and
// ".begin". And a call of one of the `wrappers` has the names of its first argument.
fn find(code: Code, wrappers: Set<Text>) -> Map<Size, List<Text>> {
  var inputs = Map<Size, List<Text>>()
  called = callees.leading_names(code)

  // Where the value at each depth may have begun, and the same for those that jumps take along.
  var starts = Map<Int, Set<Size>>(), carried = Map<Size, Set<Size>>()
  for at, reached_at in stack.depths(code) {
    depth = reached_at else continue
    instruction = code.instructions[at]
    edit top = starts.get_or_insert(depth - 1, Set())
    if carried.get(at) is some(others) { top.add_all(others) }
    if instruction.opcode is :jump_forward | :jump_if_true_or_pop | :jump_if_false_or_pop
        and instruction.target is some(to) {
      carried.get_or_insert(to, Set()).add_all(top)
    }

    for slot in input_slots(instruction) {
      for start in starts.get_or_insert(depth - slot, Set()) {
        inputs.get_or_insert(at, []).push(dotted_names.starting_at(code, start))
      }
    }

    made = depth + instruction.stack_effect - 1
    if ends_lookup_on_result(code, at) {
      starts.get_or_insert(made - times_called(code, at), Set()).add(at)
    } else if wrappers.has(last_part(called[at])) {
      wrapped = starts.get(made + 2) else Set()
      starts.get_or_insert(made - times_called(code, at), Set()).add_all(wrapped)
    }

    other = depth - instruction.argument
    match instruction.opcode {
      :copy_top => starts[depth] = starts.get(other) else Set()
      :swap => {
        (upper, lower) = (starts.get(depth - 1) else Set(), starts.get(other) else Set())
        starts[other] = upper
        starts[depth - 1] = lower
      }
      else => starts[depth] = Set.of([at])
    }
  }

  inputs
}

// Whether this is the last of a run of attributes that doesn't start from a plain name.
fn ends_lookup_on_result(code: Code, at: Size) -> Bool {
  if not is_attribute(code.instructions[at]) or is_attribute(code.instructions[at + 1]) {
    return false
  }

  var first = at
  while code.before(first) is some(earlier) and is_attribute(earlier) { first -= 1 }
  code.before(first)?.opcode.is_load() != true
}

fn is_attribute(instruction: Instruction) -> Bool {
  instruction.opcode is :load_attr | :load_method
}

// Counts the calls in a row that start with the value made here, as in `f(a)(b)`. Each leaves its
// result one slot below its function.
fn times_called(code: Code, maker: Size) -> Int {
  var count = 0, at = maker
  while callees.call_of(code, at) is some(call) {
    count += 1
    at = call
  }

  count
}

// Returns how far down the stack each input is.
fn input_slots(instruction: Instruction) -> List<Int> {
  match instruction.opcode {
    _ if instruction.opcode.is_store() => [1]
    :return_value | :before_with | :before_async_with => [1]
    :store_attr => [2]
    :precall => List.filled_by(instruction.argument, position => position + 1)
    :kw_names => List.filled_by(instruction.keywords().size, position => position + 1)
    else => []
  }
}
