// Follows a value on the stack forward, to the instruction that takes it. Bytecode doesn't say
// which that is, so this counts the stack's depth. operands.stet follows a value back.
import ./bytecode { Code }

// Returns the depth of the stack as each instruction starts, or none if nothing leads to it.
pub fn depths(code: Code) -> List<Int?> {
  var found = List<Int?>.filled(code.instructions.size, none)
  var waiting: List<(Size, Int)> = [(0, 0)]
  for range in code.exception_ranges { waiting.push((range.handler, range.depth)) }
  while waiting.pop() is some((at, depth)) {
    if found[at] is not none { continue }
    found[at] = depth
    instruction = code.instructions[at]

    // A generator starts by popping the value that it's first sent, which dis doesn't count.
    effect = if instruction.opcode == :return_generator { 1 } else { instruction.stack_effect }
    if instruction.opcode.falls_through { waiting.push((at + 1, depth + effect)) }
    if instruction.target is some(target) {
      waiting.push((target, depth + instruction.jump_effect))
    }
  }

  found
}

// Returns the instruction that takes the value made here off the stack, and how many values are
// above it by then. It follows just one side of each branch on the way, as in `rows[a or b]`.
// `buried` is how many are above it to begin with.
pub fn consumer(code: Code, maker: Size, buried: Int = 0) -> (Size, Int)? {
  var above = buried, at = maker + 1
  while code.instructions.get(at) is some(instruction) {
    // In `rows or []`, the value is only kept if the branch jumps.
    is_kept = above == 0 and instruction.opcode is :jump_if_true_or_pop | :jump_if_false_or_pop
    if (is_kept or instruction.opcode is :jump_forward | :send)
        and instruction.target is some(to)
        and to > at {
      above += instruction.jump_effect
      at = to
      continue
    }

    // A branch takes just the value that it tests, and leaves nothing in its place.
    is_branch = instruction.opcode.jumps_if() is not none
    if above == 0 and (is_branch or instruction.opcode == :unpack_sequence) { return (at, above) }
    if above + instruction.stack_effect <= 0 and not is_branch { return (at, above) }
    above += instruction.stack_effect
    at += 1
  }

  none
}

// The same, but none if it's just one of the values that may be used, as in `a or (1, 2)`.
pub fn sure_consumer(code: Code, maker: Size) -> (Size, Int)? {
  next = code.instructions[maker + 1]
  if next.is_target or next.target is not none { none } else { consumer(code, maker) }
}
