// Which instructions may empty a list, and which let other code get hold of one.
import ./callees
import ./expressions { Expressions }
import ./library
import ./stack

// Whether this instruction may remove items from some collection, or run code that does.
pub fn may_empty(source: Expressions, at: Size) -> Bool {
  instruction = source.code.instructions[at]
  match instruction.opcode {
    :call => {
      callee = callees.library_name(source, at) else return true
      has_key = source.keywords(at).has(:literal("'key'", true))
      has_key or not (library.is_reader(callee) or library.removes_nothing(callee))
    }
    :call_function_ex | :delete_subscr | :before_with | :yield_value => true
    :store_subscr => is_slice(source, at)
    :binary_op => instruction.is_in_place() and not instruction.adds_in_place()
    else => false
  }
}

// Whether the key on top of the stack is written as a slice.
pub fn is_slice(source: Expressions, user: Size) -> Bool {
  source.operands.maker(user, 0) is some(key)
    and source.code.instructions[key].opcode == :build_slice
}

// `emptied` has the instruction that may do it.
pub type Use = harmless | emptied(Size) | handed_on

// Returns what becomes of the list that's loaded here. Any use that isn't known hands it on.
pub fn use_of(source: Expressions, load: Size) -> Use {
  (user, above) = stack.consumer(source.code, load) else return :handed_on
  next = source.code.instructions[load + 1]
  if next.opcode is :load_method | :load_attr {
    if callees.library_method(source, load + 1) is some(method)
        and library.removes_nothing(method) {
      return :harmless
    }

    return if next.opcode == :load_method and not next.is_target {
      :emptied(user)
    } else {
      :handed_on
    }
  }

  opcode = source.code.instructions[user].opcode
  if opcode.jumps_if() is not none { return :harmless }
  match opcode {
    :get_iter | :contains_op | :compare_op | :is_op | :binary_subscr | :format_value
      | :unpack_sequence | :list_extend | :set_update | :dict_update | :dict_merge
      | :call_function_ex => :harmless
    :store_subscr | :delete_subscr | :binary_op => if opcode == :binary_op and above == 0 {
      :harmless
    } else if source.operands.maker(user, 1) != load {
      :handed_on
    } else if may_empty(source, user) {
      :emptied(user)
    } else {
      :harmless
    }
    :precall if only_reads(source, user + 1, above) => :harmless
    else => :handed_on
  }
}

// Whether the call just looks at the argument that has `above` others after it.
fn only_reads(source: Expressions, call: Size, above: Int) -> Bool {
  callee = callees.library_name(source, call) else return false
  keyword_count = source.keywords(call).size
  if above < keyword_count { return false }

  // `max(rows, others)` returns one of the two.
  if callee is "min" | "max" {
    return source.code.instructions[call].argument == keyword_count + 1
  }

  library.is_reader(callee) or callee is ".join" | ".extend" | ".format"
}

// Whether the value that's stored here is held somewhere else too. We trust that a loop's item
// isn't, nor a call's result, unless it's a dict's or one of the `getters`.
pub fn is_shared(source: Expressions, store: Size, getters: Set<Size>) -> Bool {
  value = source.operands.find(store, 0)
  is_just_tested = source.code.instructions[store + 1].opcode.jumps_if() is not none
  (value.is_copied and not is_just_tested)
    or value.makers.any(
      at => is_held(source, at)
        or callees.possible_functions(source, at).any(callee => getters.has(callee))
    )
}

// Whether this instruction gives a value that it looked up, and didn't make.
pub fn is_held(source: Expressions, maker: Size) -> Bool {
  match source.code.instructions[maker].opcode {
    :load_attr | :import_from => true
    :binary_subscr => not is_slice(source, maker)
    :call => callees.library_name(source, maker) is some(".get" | ".setdefault")
    :unpack_sequence => source.code.before(maker)?.opcode is not some(:call | :for_iter)
    else => source.loaded_at(maker) is not none
  }
}
