// What bytecode allows, but Python programmers know not to happen. Such an edge is only marked as
// implausible, so a wrong guess here can lose a warning, but can't make a read certainly wrong.
import ./flow { Flow, Node }
import ./subjects { last_part }

const library_exits: [Str] = [
  "exit", "quit", "sys.exit", "os._exit", "os.abort", "assert_never", "typing.assert_never",
  "self.fail", "self.skipTest", "pytest.fail", "pytest.skip",
]

// The context managers, from the standard library and pytest, that are meant to swallow exceptions.
const library_swallowers: [Str] = ["suppress", "raises", "assertRaises", "assertRaisesRegex"]

// `flows` is all the code in one file. With `distrusts_with`, any context manager may swallow an
// exception.
pub fn apply(edit flows: [Flow], distrusts_with: Bool) {
  for edit function in flows { mark_swallowing(edit function, Set(), distrusts_with) }
  rule_out_exits(edit flows)

  own_swallowers = Set<Text>.of(flows.filter_map(swallower_name))
  for edit function in flows {
    mark_swallowing(edit function, own_swallowers, distrusts_with)
  }
}

fn mark_swallowing(edit function: Flow, own_swallowers: Set<Text>, distrusts_with: Bool) {
  for at in 0..function.nodes.size {
    exit = with_exit(function, at) else continue
    manager = last_part(function.nodes[at].subject)
    may_swallow = distrusts_with or library_swallowers.has(manager) or own_swallowers.has(manager)
    function.set_plausible(exit, :jump, may_swallow)
  }
}

// If a `with` statement enters its context manager here, returns the branch on what __exit__ says.
fn with_exit(function: Flow, at: Size) -> Size? {
  body = match function.nodes[at].instruction.opcode {
    :before_with => at + 1
    :before_async_with => try (try function.nodes[at..].first_where(
      node => node.instruction.opcode == :send
    )).instruction.target
    else => return none
  }

  for exit in (try function.nodes[body].handler)..function.nodes.size {
    if function.is_with_exit(exit) { return exit }
  }

  none
}

// If this function makes a context manager swallow exceptions, returns that manager's name. It's
// either a class's __exit__ that may return true, or a generator that outlives an exception.
fn swallower_name(function: Flow) -> Text? {
  if function.name.cut_last('.') is (class, some("__exit__" | "__aexit__")) {
    for at, node in function.nodes {
      if node.instruction.opcode != :return_value { continue }
      returned = function.before(at)?.instruction.constant
      if returned is not some(:null | :boolean(false)) { return last_part(class) }
    }
  }

  survives = function.nodes.any(
    node => node.instruction.opcode == :yield_value
      and node.handler is some(handler)
      and can_return(function, handler)
  )
  if survives { last_part(function.name) } else { none }
}

fn rule_out_exits(edit flows: [Flow]) {
  // Finding one function that never returns may show that its callers don't either.
  var own_exits = Set<Text>()
  loop {
    for edit function in flows { rule_out_returns(edit function, own_exits) }
    found = never_returning(flows)
    if found.size == own_exits.size { return }
    own_exits = found
  }
}

fn rule_out_returns(edit function: Flow, own_exits: Set<Text>) {
  for at in 0..function.nodes.size {
    node = function.nodes[at]
    if node.instruction.opcode is not :call | :call_function_ex { continue }
    if never_returns(node.subject, own_exits) and not function.has_parameter(node.subject) {
      function.set_plausible(at, :next, false)
    }
  }
}

fn never_returns(callee: Str, own_exits: Set<Text>) -> Bool {
  library_exits.has(callee)
    or callee.ends_with("parser.error")
    or callee.ends_with("parser.exit")
    or own_exits.has(callee.trim_prefix("self.").trim_prefix("cls."))
}

// Returns the names that only belong to functions that always raise or exit.
fn never_returning(flows: [Flow]) -> Set<Text> {
  var exiting = Set<Text>(), returning = Set<Text>()
  for function in flows {
    name = last_part(function.name)
    if function.nodes.any(excuses_not_returning) or can_return(function, 0) {
      returning.add(name)
    } else {
      exiting.add(name)
    }
  }

  exiting.difference(returning)
}

// Calling a generator or a coroutine returns at once, and an abstract method is overridden.
fn excuses_not_returning(node: Node) -> Bool {
  node.instruction.opcode == :return_generator or node.instruction.name == "NotImplementedError"
}

fn can_return(function: Flow, start: Size) -> Bool {
  var seen = List.filled(function.nodes.size, false), waiting: List<Size> = [start]
  while waiting.pop() is some(at) {
    if seen[at] { continue }
    seen[at] = true
    node = function.nodes[at]
    if node.instruction.opcode == :return_value { return true }
    for edge in node.edges {
      if edge.is_plausible { waiting.push(edge.to) }
    }
  }

  false
}
