// What's known of the values that the source writes out, such as `[a, b]` or `{'ok': False}`. The
// compiler builds one in several ways, by its kind and its length.
import ./bytecode { Code, Instruction }
import ./stack

pub data Known {
  harmless: Set<Size> = Set(),        // The instructions that can't raise, given their operands.
  nonempty_loops: Set<Size> = Set(),  // Each get_iter whose operand isn't empty.
}

data Literal {
  is_constant: Bool = false,  // If so, it can be hashed.
  is_dict: Bool = false,
  length: Size? = none,  // A tuple's or a list's.
  has_items: Bool = false,
}

// The operands of one instruction that are literals, by how many values are above them.
type ByDepth = Map<Int, Literal>

pub fn find(code: Code) -> Known {
  var known = Known {}, waiting = Map<Size, ByDepth>()
  for at, instruction in code.instructions {
    operands = waiting.swap_remove(at) else Map()
    if is_harmless(instruction, operands) { known.harmless.add(at) }
    if instruction.opcode == :get_iter and operands.get(0)?.has_items == true {
      known.nonempty_loops.add(at)
    }

    literal = made_by(instruction, operands) else continue
    (user, above) = stack.sure_consumer(code, at) else continue
    waiting.get_or_insert(user, Map())[above] = literal
  }

  known
}

fn made_by(instruction: Instruction, operands: ByDepth) -> Literal? {
  count = instruction.argument
  match instruction.opcode {
    :load_const => match try instruction.constant {
      :tuple(items) => Literal { is_constant: true, length: items.size, has_items: items.size > 0 }
      :literal(_, is_true) => Literal { is_constant: true, has_items: is_true }
      else => Literal { is_constant: true }
    }
    :build_tuple | :build_list => Literal { length: count, has_items: count > 0 }
    :build_set => Literal { has_items: count > 0 }
    :build_map | :build_const_key_map => Literal { is_dict: true, has_items: count > 0 }
    :list_to_tuple => try operands.get(0)
    :list_append | :set_add =>
      (try operands.get(1)).with_more(Literal { length: 1, has_items: true })
    :map_add => (try operands.get(2)).with_more(Literal { has_items: true })
    :list_extend | :set_update | :dict_update =>
      (try operands.get(1)).with_more(operands.get(0) else Literal {})
    else => none
  }
}

fn Literal.with_more(self, more: Literal) -> Literal {
  Literal {
    is_dict: @is_dict,
    length: if @length is some(own) and more.length is some(added) { own + added } else { none },
    has_items: @has_items or more.has_items,
  }
}

fn is_harmless(instruction: Instruction, operands: ByDepth) -> Bool {
  count = instruction.argument
  top = operands.get(0) else Literal {}
  match instruction.opcode {
    :build_set => are_constant(operands, List.filled_by(count, item => item))
    :build_map => are_constant(operands, List.filled_by(count, pair => 2 * pair + 1))
    :set_add => top.is_constant
    :map_add => are_constant(operands, [1])
    :list_extend => top.length is not none
    :set_update => top.length is not none and top.is_constant
    :dict_update => top.is_dict
    :unpack_sequence => top.length == count
    else => false
  }
}

fn are_constant(operands: ByDepth, places: [Int]) -> Bool {
  places.all(above => operands.get(above)?.is_constant == true)
}
