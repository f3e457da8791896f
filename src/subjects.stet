// Finds what an instruction works on, such as the function that a call calls, and which instruction
// takes a value. Bytecode names neither, so this follows the depth of the stack.
import ./bytecode { Code, Instruction, Span }

// Returns, for each call, the dotted name with which its function begins, as "sys.exit" for
// `sys.exit(1)`. It's empty for other instructions, or if that doesn't begin with a name.
pub fn of(code: Code) -> List<Text> {
  var subjects = List<Text>.filled(code.instructions.size, "")
  for call, start in call_starts(code) { subjects[call] = dotted_name(code.instructions[start..]) }
  subjects
}

// Maps each call to the instruction at which its function begins.
pub fn call_starts(code: Code) -> Map<Size, Size> {
  var found = Map<Size, Size>()

  // The latest instruction that started at each depth began the value that's just above it.
  var starts = Map<Int, Size>()
  for at, reached_at in depths(code) {
    depth = reached_at else continue
    if slots_down(code.instructions[at]) is some(down) and starts.get(depth - down) is some(start) {
      found[at] = start
    }

    starts[depth] = at
  }

  found
}

// Groups the calls by their place in the source, since the compiler may make copies of one.
pub fn calls_by_span(code: Code) -> Map<Span?, List<Size>> {
  var calls = Map<Span?, List<Size>>()
  for at, instruction in code.instructions {
    if instruction.opcode is :call | :call_function_ex {
      calls.get_or_insert(instruction.span, []).push(at)
    }
  }

  calls
}

// Returns the dotted names with which a value may begin, for each instruction that stores, returns
// or enters it, or passes it to a call. A choice such as `a if b else c` has several. A call's come
// last first, and its kw_names has those that are passed by keyword.
//
// Each attribute that's taken on the way counts too, so `get_db().begin()` has "get_db" and
// ".begin". And a call of one of the `wrappers` has the names of its first argument.
pub fn inputs_of(code: Code, wrappers: Set<Text>) -> Map<Size, List<Text>> {
  var inputs = Map<Size, List<Text>>()
  callees = of(code)

  // Where the value at each depth may have begun, and the same for those that jumps take along.
  var starts = Map<Int, Set<Size>>(), carried = Map<Size, Set<Size>>()
  for at, reached_at in depths(code) {
    depth = reached_at else continue
    instruction = code.instructions[at]
    edit top = starts.get_or_insert(depth - 1, Set())
    if carried.get(at) is some(others) { top.add_all(others) }
    if instruction.opcode is :jump_forward | :jump_if_true_or_pop | :jump_if_false_or_pop
        and instruction.target is some(to) {
      carried.get_or_insert(to, Set()).add_all(top)
    }

    for slot in input_slots(instruction) {
      for start in starts.get_or_insert(depth - slot, Set()) {
        inputs.get_or_insert(at, []).push(dotted_name(code.instructions[start..]))
      }
    }

    made = depth + instruction.stack_effect - 1
    if ends_lookup_on_result(code, at) {
      starts.get_or_insert(made - times_called(code, at), Set()).add(at)
    } else if wrappers.has(last_part(callees[at])) {
      wrapped = starts.get(made + 2) else Set()
      starts.get_or_insert(made - times_called(code, at), Set()).add_all(wrapped)
    }

    other = depth - instruction.argument
    match instruction.opcode {
      :copy_top => starts[depth] = starts.get(other) else Set()
      :swap => {
        (upper, lower) = (starts.get(depth - 1) else Set(), starts.get(other) else Set())
        starts[other] = upper
        starts[depth - 1] = lower
      }
      else => starts[depth] = Set.of([at])
    }
  }

  inputs
}

// Whether this is the last of a run of attributes that doesn't start from a plain name.
fn ends_lookup_on_result(code: Code, at: Size) -> Bool {
  if not is_attribute(code.instructions[at]) or is_attribute(code.instructions[at + 1]) {
    return false
  }

  var first = at
  while code.before(first) is some(earlier) and is_attribute(earlier) { first -= 1 }
  code.before(first)?.opcode is not some(:load_global | :load_name | :load_fast | :load_deref)
}

fn is_attribute(instruction: Instruction) -> Bool {
  instruction.opcode is :load_attr | :load_method
}

// Counts the calls in a row that start with the value made here, as in `f(a)(b)`. Each leaves its
// result one slot below its function.
fn times_called(code: Code, maker: Size) -> Int {
  var count = 0, at = maker
  while call_of(code, at) is some(call) {
    count += 1
    at = call
  }

  count
}

// Returns how far down the stack each input is.
fn input_slots(instruction: Instruction) -> List<Int> {
  match instruction.opcode {
    :store_fast | :store_deref | :store_global | :store_name => [1]
    :return_value | :before_with | :before_async_with => [1]
    :store_attr => [2]
    :precall => List.filled_by(instruction.argument, position => position + 1)
    :kw_names => List.filled_by(instruction.keywords().size, position => position + 1)
    else => []
  }
}

// Returns how far down the stack the subject is. By dis's count, a precall has already taken a
// call's arguments, and a function takes up two slots.
fn slots_down(instruction: Instruction) -> Int? {
  match instruction.opcode {
    :call => 2
    :call_function_ex => 3 + instruction.argument % 2
    else => none
  }
}

// Returns the depth of the stack as each instruction starts, or none if nothing leads to it.
fn depths(code: Code) -> List<Int?> {
  var found = List<Int?>.filled(code.instructions.size, none)
  var waiting: List<(Size, Int)> = [(0, 0)]
  for range in code.exception_ranges { waiting.push((range.handler, range.depth)) }
  while waiting.pop() is some((at, depth)) {
    if found[at] is not none { continue }
    found[at] = depth
    instruction = code.instructions[at]

    // A generator starts by popping the value that it's first sent, which dis doesn't count.
    effect = if instruction.opcode == :return_generator { 1 } else { instruction.stack_effect }
    if instruction.opcode.falls_through { waiting.push((at + 1, depth + effect)) }
    if instruction.target is some(target) {
      waiting.push((target, depth + instruction.jump_effect))
    }
  }

  found
}

fn dotted_name(instructions: [Instruction]) -> Text {
  var name = ""
  for instruction in instructions {
    match instruction.opcode {
      :push_null if name.is_empty() => {}
      :load_global | :load_name | :import_from | :load_fast | :load_deref if name.is_empty() =>
        name = instruction.name
      :load_attr | :load_method => name.add(".{instruction.name}")
      else => break
    }
  }

  name
}

// Returns the instruction that takes the value made here off the stack, and how many values are
// above it by then. It follows just one side of each branch on the way, as in `rows[a or b]`.
// `buried` is how many are above it to begin with.
pub fn consumer(code: Code, maker: Size, buried: Int = 0) -> (Size, Int)? {
  var above = buried, at = maker + 1
  while code.instructions.get(at) is some(instruction) {
    // In `rows or []`, the value is only kept if the branch jumps.
    is_kept = above == 0 and instruction.opcode is :jump_if_true_or_pop | :jump_if_false_or_pop
    if (is_kept or instruction.opcode is :jump_forward | :send)
        and instruction.target is some(to)
        and to > at {
      above += instruction.jump_effect
      at = to
      continue
    }

    // A branch takes just the value that it tests, and leaves nothing in its place.
    is_branch = instruction.opcode.jumps_if() is not none
    if above == 0 and (is_branch or instruction.opcode == :unpack_sequence) { return (at, above) }
    if above + instruction.stack_effect <= 0 and not is_branch { return (at, above) }
    above += instruction.stack_effect
    at += 1
  }

  none
}

// The same, but none if it's just one of the values that may be used, as in `a or (1, 2)`.
pub fn sure_consumer(code: Code, maker: Size) -> (Size, Int)? {
  next = code.instructions[maker + 1]
  if next.is_target or next.target is not none { none } else { consumer(code, maker) }
}

// Returns the call whose function is loaded here.
pub fn call_of(code: Code, callee: Size) -> Size? {
  (user, above) = try consumer(code, callee)
  taker = code.instructions[user]
  match taker.opcode {
    :precall if above == taker.argument => user + 1
    :call_function_ex if above == 1 + taker.argument => user
    else => none
  }
}

// Returns "exit" for "sys.exit".
pub fn last_part(name: Str) -> Str { name.cut_last('.').1 else name }
