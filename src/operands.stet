// Follows a value on the stack back to the instruction that made it.
import ./bytecode { Code, Instruction }

// A choice such as `a or b` has several makers. One that's copied has another use, as in
// `a = b = []`.
pub data Operand { makers: List<Size> = [], is_copied: Bool = false }

pub type Operands { pub readonly code: read Code, jumps_to: Map<Size, List<Size>> }

pub fn Operands.new(code: Code) -> Operands {
  var jumps_to = Map<Size, List<Size>>()
  for at, instruction in code.instructions {
    if instruction.target is some(to) { jumps_to.get_or_insert(to, []).push(at) }
  }

  Operands { code, jumps_to }
}

// Returns the value that has `above` others on top of it as the instruction `user` starts. Where
// the trail is lost, its maker is an instruction that makes nothing we know of.
pub fn Operands.find(self, user: Size, above: Int) -> Operand {
  var found = Operand {}, seen = Set<(Size, Int)>(), waiting: List<(Size, Int)> = [(user, above)]
  while waiting.pop() is some((next, depth)) {
    if not seen.add((next, depth)) { continue }
    arrivals = @arrivals(next)
    if arrivals.is_empty() { found.makers.push(next) }
    for (at, effect) in arrivals {
      instruction = @code.instructions[at]
      other = instruction.argument - 1
      match instruction.opcode {
        :swap =>
          waiting.push((at, if depth == 0 { other } else if depth == other { 0 } else { depth }))
        :copy_top => {
          if depth == 0 or depth - 1 == other { found.is_copied = true }
          waiting.push((at, if depth == 0 { other } else { depth - 1 }))
        }
        _ if depth >= @result_count(at, effect) => waiting.push((at, depth - effect))
        :unpack_sequence | :unpack_ex => {
          sequence = @find(at, 0)
          for maker in sequence.makers {
            if item_in(@code.instructions[maker], instruction, depth) is some(item) {
              found.is_copied = found.is_copied or sequence.is_copied
              waiting.push((maker, item))
            } else {
              found.makers.push_unique(at)
            }
          }
        }
        else => found.makers.push(at)
      }
    }
  }

  found
}

// If a tuple or a list is written out and then unpacked, returns how many items come after the one
// that goes to this target. A starred target gets a new list.
fn item_in(builder: Instruction, unpacker: Instruction, target: Int) -> Int? {
  if builder.opcode is not :build_tuple | :build_list { return none }
  count = builder.argument
  if unpacker.opcode == :unpack_sequence {
    return if count == unpacker.argument { count - 1 - target } else { none }
  }

  (before_star, after_star) = (unpacker.argument % 256, unpacker.argument / 256)
  if count < before_star + after_star or target == before_star { return none }
  if target < before_star { count - 1 - target } else { before_star + after_star - target }
}

// Returns what made such a value, if it has just one maker.
pub fn Operands.maker(self, user: Size, above: Int) -> Size? {
  [only] = @find(user, above).makers else return none
  only
}

// Returns the instructions that can run just before this one, and what each adds to the stack.
fn Operands.arrivals(self, at: Size) -> List<(Size, Int)> {
  var found = (@jumps_to.get(at) else []).map(jump => (jump, @code.instructions[jump].jump_effect))
  if @code.instructions.get(at - 1) is some(previous) and previous.opcode.falls_through {
    found.push((at - 1, previous.stack_effect))
  }

  found
}

// Returns the most values that an instruction may have made. dis only gives its net effect.
fn Operands.result_count(self, at: Size, effect: Int) -> Int {
  opcode = @code.instructions[at].opcode
  if opcode.is_write() or opcode.jumps_if() is not none { return 0 }
  match opcode {
    :store_attr | :store_subscr | :delete_subscr | :pop_top | :pop_except | :jump_forward
      | :jump_backward | :kw_names => 0
    :for_iter => max(effect, 0)
    :unpack_sequence | :unpack_ex | :load_method | :before_with | :other => max(effect + 1, 1)
    else => max(effect, 1)
  }
}
