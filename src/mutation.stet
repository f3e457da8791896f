// Finds the variables whose truth may change with no assignment, as a list's does when it's filled
// or emptied. They aren't simple flags.
import ./bytecode { Opcode }
import ./flow { Flow, Node }
import ./subjects

const resizing_methods: [Str] = [
  "append", "appendleft", "extend", "extendleft", "insert", "add", "update", "setdefault",
  "pop", "popleft", "popitem", "remove", "discard", "clear",
  "difference_update", "intersection_update", "symmetric_difference_update", "subtract",
  "fromlist", "frombytes", "fromunicode", "fromfile",
]

const constructors: [Str] = ["list", "dict", "set", "bytearray", "deque", "Counter", "OrderedDict"]

// Functions that leave their arguments alone.
const readers: [Str] = [
  "print", "repr", "str", "bool", "isinstance", "list", "tuple", "set", "dict",
  "sorted", "reversed", "enumerate", "zip", "sum", "min", "max", "any", "all", "join",
]

// The names that some function in a file changes from outside their own scope, as any call may do.
pub data SharedNames { reassigned: Set<Text> = Set(), resized: Set<Text> = Set() }

pub fn shared_names(flows: [Flow]) -> SharedNames {
  var shared = SharedNames {}
  for function in flows {
    for at, node in function.nodes {
      if node.action != :nothing { continue }
      name = node.instruction.name
      match node.instruction.opcode {
        :store_global | :delete_global | :store_deref | :delete_deref => shared.reassigned.add(name)
        :load_global | :load_deref if is_resized(function, at) => shared.resized.add(name)
        else => {}
      }
    }
  }

  shared
}

// What one instruction shows about the variable that it loads or assigns.
type Sign = is_changed | is_collection | is_handed_on

// Passing a Boolean to a function can't change it, so being handed on only counts for a variable
// that's also used as a collection.
pub fn changing_names(flow: Flow, shared: SharedNames) -> Set<Text> {
  var signs = Set<(Text, Sign)>()
  takers = container_takers(flow)
  for at, node in flow.nodes {
    name = node.instruction.name
    if sign_at(flow, at, takers) is some(sign) { signs.add((name, sign)) }
    if node.instruction.opcode is :load_global | :load_deref and shared.resized.has(name) {
      signs.add((name, :is_changed))
    }
  }

  var names = Set<Text>()
  for (name, sign) in signs {
    if sign == :is_changed or (sign == :is_handed_on and signs.has((name, :is_collection))) {
      names.add(name)
    }
  }

  names
}

fn sign_at(flow: Flow, at: Size, takers: Map<Size, Size>) -> Sign? {
  match flow.nodes[at].instruction.opcode {
    :load_fast | :load_deref | :load_global => sign_of_load(flow, at, takers)
    :store_fast | :store_deref => sign_of_value(try flow.before(at))
    else => none
  }
}

// `source` is the instruction that made the value that's assigned.
fn sign_of_value(source: Node) -> Sign? {
  match source.instruction.opcode {
    :build_list | :list_extend | :build_set | :set_update => :is_collection
    :build_map | :build_const_key_map | :dict_update => :is_collection
    // Just looking up a key can add it.
    :call if subjects.last_part(source.subject) == "defaultdict" => :is_changed
    :call if constructors.has(subjects.last_part(source.subject)) => :is_collection
    else => none
  }
}

// Returns whether the value that's loaded here has a method looked up, or an item set or deleted,
// in a way that can change its size.
fn is_resized(flow: Flow, at: Size) -> Bool {
  next = flow.nodes[at + 1].instruction
  if next.opcode is :load_method | :load_attr { return resizing_methods.has(next.name) }
  (user, above) = consumer(flow, at) else return false

  // In `counts[key] += 1`, the new item is on top until it's swapped into place.
  is_container = above == 1 or (above == 2 and flow.nodes[user - 1].instruction.opcode == :swap)
  is_container and flow.nodes[user].instruction.opcode is :store_subscr | :delete_subscr
}

fn sign_of_load(flow: Flow, at: Size, takers: Map<Size, Size>) -> Sign? {
  if is_resized(flow, at) { return :is_changed }

  // Something has to change in `while queue:`, or the loop wouldn't end. A comprehension's `if`
  // jumps back too, but to its `for`.
  next = flow.nodes[at + 1].instruction
  if next.opcode is :pop_jump_if_true | :pop_jump_if_false
      and next.target is some(to)
      and to <= at
      and flow.nodes[to].instruction.opcode is not :for_iter | :get_anext {
    return :is_changed
  }

  if next.opcode == :load_method { return none }
  (user, above) = try consumer(flow, at)
  match (flow.nodes[user].instruction.opcode, above) {
    (:binary_subscr, 1) | (:get_iter | :contains_op, 0) => :is_collection
    (:build_tuple | :build_list | :list_append | :build_map | :build_const_key_map, _) =>
      sign_of_use(flow, try takers.get(user))
    (:call_function_ex, _) => none  // In `f(*rows)`, only the items are handed on.
    else => sign_of_use(flow, user)
  }
}

// Returns what's shown by assigning a value, or by passing it to a function.
fn sign_of_use(flow: Flow, user: Size) -> Sign? {
  match flow.nodes[user].instruction.opcode {
    :store_fast | :store_deref | :store_attr => :is_handed_on
    :kw_names | :precall | :call_function_ex => {
      call = try flow.nodes[user..].first_where(
        node => node.instruction.opcode is :call | :call_function_ex
      )
      callee = subjects.last_part(call.subject)
      if callee == "len" {
        :is_collection
      } else if readers.has(callee) {
        none
      } else {
        :is_handed_on
      }
    }
    else => none
  }
}

// Maps each instruction that builds or fills a container to the one that takes it once it's
// complete. The arguments of a call with * or ** are gathered in one. A long literal is filled an
// item at a time, so this works backward, and looks at each item once.
fn container_takers(flow: Flow) -> Map<Size, Size> {
  var takers = Map<Size, Size>()
  for at, node in reverse flow.nodes {
    opcode = node.instruction.opcode
    is_builder = opcode is :build_tuple | :build_list | :build_map | :build_const_key_map
    if not is_builder and not is_filler(opcode) { continue }
    (user, _) = consumer(flow, at) else continue
    taker = if is_filler(flow.nodes[user].instruction.opcode) { takers.get(user) } else { user }
    if taker is some(found) { takers[at] = found }
  }

  takers
}

fn is_filler(opcode: Opcode) -> Bool {
  opcode is :list_append | :list_extend | :list_to_tuple | :dict_merge | :dict_update
}

// Returns the instruction that takes the value loaded here off the stack, and how many values are
// above it by then. It follows just one side of each branch on the way, as in `rows[a or b]`.
fn consumer(flow: Flow, load: Size) -> (Size, Int)? {
  var above = 0, at = load + 1
  while at < flow.nodes.size {
    instruction = flow.nodes[at].instruction
    if instruction.opcode is :jump_forward | :send and instruction.target is some(to) and to > at {
      above += instruction.jump_effect
      at = to
      continue
    }

    // A branch takes just the value that it tests, and leaves nothing in its place.
    is_branch = instruction.opcode.jumps_if() is not none
    if above == 0 and is_branch { return (at, above) }
    if above + instruction.stack_effect <= 0 and not is_branch { return (at, above) }
    above += instruction.stack_effect
    at += 1
  }

  none
}
