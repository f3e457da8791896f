// What bytecode allows, but Python programmers know not to happen. Such an edge is only marked as
// implausible, so a wrong guess here can lose a warning, but can't make a read certainly wrong.
import ./flow { Flow, Node }
import ./subjects { last_part }

const library_exits: [Str] = [
  "exit", "quit", "sys.exit", "os._exit", "os.abort", "assert_never", "typing.assert_never",
  "self.fail", "self.skipTest", "pytest.fail", "pytest.skip",
]

// `flows` is all the code in one file.
pub fn apply(edit flows: [Flow]) {
  // Finding one function that never returns may show that its callers don't either.
  var own_exits = Set<Text>()
  loop {
    for edit function in flows { rule_out_returns(edit function, own_exits) }
    found = never_returning(flows)
    if found.size == own_exits.size { return }
    own_exits = found
  }
}

fn rule_out_returns(edit function: Flow, own_exits: Set<Text>) {
  for at in 0..function.nodes.size {
    node = function.nodes[at]
    if node.instruction.opcode is not :call | :call_function_ex { continue }
    if never_returns(node.subject, own_exits) and not function.has_parameter(node.subject) {
      function.set_plausible(at, :next, false)
    }
  }
}

fn never_returns(callee: Str, own_exits: Set<Text>) -> Bool {
  library_exits.has(callee)
    or callee.ends_with("parser.error")
    or callee.ends_with("parser.exit")
    or own_exits.has(callee.trim_prefix("self.").trim_prefix("cls."))
}

// Returns the names that only belong to functions that always raise or exit.
fn never_returning(flows: [Flow]) -> Set<Text> {
  var exiting = Set<Text>(), returning = Set<Text>()
  for function in flows {
    name = last_part(function.name)
    if function.nodes.any(excuses_not_returning) or can_return(function, 0) {
      returning.add(name)
    } else {
      exiting.add(name)
    }
  }

  exiting.difference(returning)
}

// Calling a generator or a coroutine returns at once, and an abstract method is overridden.
fn excuses_not_returning(node: Node) -> Bool {
  node.instruction.opcode == :return_generator or node.instruction.name == "NotImplementedError"
}

fn can_return(function: Flow, start: Size) -> Bool {
  var seen = List.filled(function.nodes.size, false), waiting: List<Size> = [start]
  while waiting.pop() is some(at) {
    if seen[at] { continue }
    seen[at] = true
    node = function.nodes[at]
    if node.instruction.opcode == :return_value { return true }
    for edge in node.edges {
      if edge.is_plausible { waiting.push(edge.to) }
    }
  }

  false
}
