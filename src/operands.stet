// Follows a value on the stack back to the instruction that made it.
import ./bytecode { Code }

// A choice such as `a or b` has several makers. One that's copied has another use, as in
// `a = b = []`.
pub data Operand { makers: List<Size> = [], is_copied: Bool = false }

pub type Operands { pub readonly code: read Code, jumps_to: Map<Size, List<Size>> }

pub fn Operands.new(code: Code) -> Operands {
  var jumps_to = Map<Size, List<Size>>()
  for at, instruction in code.instructions {
    if instruction.target is some(to) { jumps_to.get_or_insert(to, []).push(at) }
  }

  Operands { code, jumps_to }
}

// Returns the value that has `above` others on top of it as the instruction `user` starts. Where
// the trail is lost, its maker is an instruction that makes nothing we know of.
pub fn Operands.find(self, user: Size, above: Int) -> Operand {
  var found = Operand {}, seen = Set<(Size, Int)>(), waiting: List<(Size, Int)> = [(user, above)]
  while waiting.pop() is some((next, depth)) {
    if not seen.add((next, depth)) { continue }
    arrivals = @arrivals(next)
    if arrivals.is_empty() { found.makers.push(next) }
    for (at, effect) in arrivals {
      instruction = @code.instructions[at]
      other = instruction.argument - 1
      match instruction.opcode {
        :swap =>
          waiting.push((at, if depth == 0 { other } else if depth == other { 0 } else { depth }))
        :copy_top => {
          if depth == 0 or depth - 1 == other { found.is_copied = true }
          waiting.push((at, if depth == 0 { other } else { depth - 1 }))
        }
        else => if depth < @result_count(at, effect) {
          found.makers.push(at)
        } else {
          waiting.push((at, depth - effect))
        }
      }
    }
  }

  found
}

// The same for a value that has just one maker.
pub fn Operands.maker(self, user: Size, above: Int) -> Size? {
  [only] = @find(user, above).makers else return none
  only
}

// Returns the instructions that can run just before this one, and what each adds to the stack.
fn Operands.arrivals(self, at: Size) -> List<(Size, Int)> {
  var found = (@jumps_to.get(at) else []).map(jump => (jump, @code.instructions[jump].jump_effect))
  if @code.instructions.get(at - 1) is some(previous) and previous.opcode.falls_through {
    found.push((at - 1, previous.stack_effect))
  }

  found
}

// Returns the most values that an instruction may have made. dis only gives its net effect.
fn Operands.result_count(self, at: Size, effect: Int) -> Int {
  opcode = @code.instructions[at].opcode
  if opcode.jumps_if() is not none { return 0 }
  match opcode {
    :store_fast | :store_deref | :store_global | :store_name | :store_attr | :store_subscr
      | :pop_top | :jump_forward | :kw_names => 0
    :unpack_sequence | :load_method | :before_with | :other => max(effect + 1, 1)
    else => max(effect, 1)
  }
}
