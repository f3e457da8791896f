// Says what a call calls. Bytecode doesn't name that, so this follows the depth of the stack.
import ./bytecode { Code, Instruction, Span }
import ./dotted_names
import ./stack

// Returns, for each call, the dotted name with which its function begins, as "sys.exit" for
// `sys.exit(1)`. It's empty for other instructions, or if that doesn't begin with a name.
pub fn leading_names(code: Code) -> List<Text> {
  var names = List<Text>.filled(code.instructions.size, "")
  for call, start in starts(code) { names[call] = dotted_names.starting_at(code, start) }
  names
}

// Maps each call to the instruction at which its function begins.
pub fn starts(code: Code) -> Map<Size, Size> {
  var found = Map<Size, Size>()

  // The latest instruction that started at each depth began the value that's just above it.
  var latest = Map<Int, Size>()
  for at, reached_at in stack.depths(code) {
    depth = reached_at else continue
    if slots_down(code.instructions[at]) is some(down) and latest.get(depth - down) is some(start) {
      found[at] = start
    }

    latest[depth] = at
  }

  found
}

// Groups the calls by their place in the source, since the compiler may make copies of one.
pub fn calls_by_span(code: Code) -> Map<Span?, List<Size>> {
  var calls = Map<Span?, List<Size>>()
  for at, instruction in code.instructions {
    if instruction.opcode is :call | :call_function_ex {
      calls.get_or_insert(instruction.span, []).push(at)
    }
  }

  calls
}

// Returns how far down the stack a call's function is. By dis's count, a precall has already taken
// a call's arguments, and a function takes up two slots.
fn slots_down(instruction: Instruction) -> Int? {
  match instruction.opcode {
    :call => 2
    :call_function_ex => 3 + instruction.argument % 2
    else => none
  }
}

// Returns the call whose function is loaded here.
pub fn call_of(code: Code, callee: Size) -> Size? {
  (user, above) = try stack.consumer(code, callee)
  taker = code.instructions[user]
  match taker.opcode {
    :precall if above == taker.argument => user + 1
    :call_function_ex if above == 1 + taker.argument => user
    else => none
  }
}
