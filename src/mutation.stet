// Finds the variables whose truth may change with no assignment, as a list's does when it's filled
// or emptied. They aren't simple flags.
import ./flow { Flow }
import ./subjects

const resizing_methods: [Str] = [
  "append", "appendleft", "extend", "extendleft", "insert", "add", "update", "setdefault",
  "pop", "popleft", "popitem", "remove", "discard", "clear",
  "difference_update", "intersection_update", "symmetric_difference_update",
]

const constructors: [Str] = ["list", "dict", "set", "bytearray", "deque", "defaultdict"]

// Functions that leave their arguments alone.
const readers: [Str] = [
  "print", "repr", "str", "bool", "isinstance", "list", "tuple", "set", "dict",
  "sorted", "reversed", "enumerate", "zip", "sum", "min", "max", "any", "all", "join",
]

// The names that some function in a file changes from outside their own scope, as any call may do.
pub data SharedNames { reassigned: Set<Text> = Set(), resized: Set<Text> = Set() }

pub fn shared_names(flows: [Flow]) -> SharedNames {
  var shared = SharedNames {}
  for function in flows {
    for at, node in function.nodes {
      if node.action != :nothing { continue }
      name = node.instruction.name
      match node.instruction.opcode {
        :store_global | :delete_global | :store_deref | :delete_deref => shared.reassigned.add(name)
        :load_global | :load_deref if is_resized(function, at) => shared.resized.add(name)
        else => {}
      }
    }
  }

  shared
}

// What one instruction shows about the variable that it loads or assigns.
type Sign = is_changed | is_collection | is_handed_on

// Passing a Boolean to a function can't change it, so being handed on only counts for a variable
// that's also used as a collection.
pub fn changing_names(flow: Flow, shared: SharedNames) -> Set<Text> {
  var signs = Set<(Text, Sign)>()
  for at, node in flow.nodes {
    name = node.instruction.name
    if sign_at(flow, at) is some(sign) { signs.add((name, sign)) }
    if node.instruction.opcode is :load_global | :load_deref and shared.resized.has(name) {
      signs.add((name, :is_changed))
    }
  }

  var names = Set<Text>()
  for (name, sign) in signs {
    if sign == :is_changed or (sign == :is_handed_on and signs.has((name, :is_collection))) {
      names.add(name)
    }
  }

  names
}

fn sign_at(flow: Flow, at: Size) -> Sign? {
  match flow.nodes[at].instruction.opcode {
    :load_fast | :load_deref | :load_global => sign_of_load(flow, at)
    :store_fast | :store_deref => {
      source = try flow.before(at)
      is_built = source.instruction.opcode is :build_list | :list_extend | :build_map | :build_set
        or (source.instruction.opcode == :call
          and constructors.has(subjects.last_part(source.subject)))
      if is_built { :is_collection } else { none }
    }
    else => none
  }
}

// Returns whether the value that's loaded here has a method looked up, or an item set or deleted,
// in a way that can change its size.
fn is_resized(flow: Flow, at: Size) -> Bool {
  next = flow.nodes[at + 1].instruction
  if next.opcode is :load_method | :load_attr { return resizing_methods.has(next.name) }
  consumer(flow, at) is some((user, 1))
    and flow.nodes[user].instruction.opcode is :store_subscr | :delete_subscr
}

fn sign_of_load(flow: Flow, at: Size) -> Sign? {
  if is_resized(flow, at) { return :is_changed }

  // Something has to change in `while queue:`, or the loop wouldn't end. A comprehension's `if`
  // jumps back too, but to its `for`.
  next = flow.nodes[at + 1].instruction
  if next.opcode is :pop_jump_if_true | :pop_jump_if_false
      and next.target is some(to)
      and to <= at
      and flow.nodes[to].instruction.opcode is not :for_iter | :get_anext {
    return :is_changed
  }

  if next.opcode == :load_method { return none }
  (user, above) = try consumer(flow, at)
  match (flow.nodes[user].instruction.opcode, above) {
    (:binary_subscr, 1) | (:get_iter | :contains_op, 0) => :is_collection
    (:store_fast | :store_deref | :store_attr, _) => :is_handed_on
    (:kw_names | :precall, _) => {
      call = try flow.nodes[user..].first_where(node => node.instruction.opcode == :call)
      callee = subjects.last_part(call.subject)
      if callee == "len" {
        :is_collection
      } else if readers.has(callee) {
        none
      } else {
        :is_handed_on
      }
    }
    else => none
  }
}

// Returns the instruction that takes the value loaded here off the stack, and how many values are
// above it by then.
fn consumer(flow: Flow, load: Size) -> (Size, Int)? {
  var above = 0
  for at in load + 1..flow.nodes.size {
    effect = flow.nodes[at].instruction.stack_effect
    if above + effect <= 0 { return (at, above) }
    above += effect
  }

  none
}
