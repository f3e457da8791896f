// What bytecode allows, but Python programmers know not to happen. Such an edge is only marked as
// implausible, so a wrong guess here can lose a warning, but can't make a read certainly wrong.
import ./definitions { Definitions }
import ./dotted_names { last_part }
import ./flow { Flow, Node }
import ./swallowers { Swallowers }

const library_exits: [Str] = [
  "exit", "quit", "sys.exit", "os._exit", "os.abort", "pytest.fail", "pytest.skip",
]

// What was found out about a whole file.
pub type Conventions {
  definitions: read Definitions,
  swallowers: Swallowers,
  own_exits: Set<Size>,
  distrusts_with: Bool,
}

// `flows` has one for each of Module.codes. With `distrusts_with`, any context manager may swallow
// an exception.
pub fn apply(edit flows: [Flow], definitions: Definitions, distrusts_with: Bool) -> Conventions {
  // A new swallower may let a function return, and so let a generator that calls it be another.
  var swallowers = Swallowers.new(definitions)
  loop {
    for edit function in flows { mark_swallowing(edit function, swallowers, distrusts_with) }

    own_exits = rule_out_exits(edit flows, definitions)
    if not swallowers.grow(flows) {
      return Conventions { definitions, swallowers, own_exits, distrusts_with }
    }
  }
}

// Does the same for another flow of the code at `scope`, and learns nothing from it.
pub fn Conventions.apply_to(self, edit function: Flow, scope: Size) {
  mark_swallowing(edit function, @swallowers, @distrusts_with)
  rule_out_returns(edit function, scope, @definitions, @own_exits)
}

fn mark_swallowing(edit function: Flow, swallowers: Swallowers, distrusts_with: Bool) {
  for at in 0..function.nodes.size {
    exit = with_exit(function, at) else continue
    may_swallow = distrusts_with or swallowers.is_taken_at(function.nodes[at].position)
    function.set_plausible(exit, :jump, may_swallow)
  }
}

// If a `with` statement enters its context manager here, returns the branch on what __exit__ says.
fn with_exit(function: Flow, at: Size) -> Size? {
  body = match function.nodes[at].instruction.opcode {
    :before_with => at + 1
    :before_async_with => try (try function.nodes[at..].first_where(
      node => node.instruction.opcode == :send
    )).instruction.target
    else => return none
  }

  for exit in (try function.nodes[body].handler)..function.nodes.size {
    if function.is_with_exit(exit) { return exit }
  }

  none
}

// Returns the file's own functions that never return.
fn rule_out_exits(edit flows: [Flow], definitions: Definitions) -> Set<Size> {
  // Finding one function that never returns may show that its callers don't either.
  var own_exits = Set<Size>()
  loop {
    known_count = own_exits.size
    for scope in 0..flows.size {
      rule_out_returns(edit flows[scope], scope, definitions, own_exits)
      if not flows[scope].nodes.any(excuses_not_returning) and not flows[scope].can_return(0) {
        own_exits.add(scope)
      }
    }

    if own_exits.size == known_count { return own_exits }
  }
}

fn rule_out_returns(
  edit function: Flow,
  scope: Size,
  definitions: Definitions,
  own_exits: Set<Size>,
) {
  for at in 0..function.nodes.size {
    node = function.nodes[at]
    if node.instruction.opcode is not :call | :call_function_ex { continue }
    is_exit = never_returns(node.leading_name, scope, definitions, own_exits)
    function.set_plausible(at, :next, not is_exit)
  }
}

// Whether everything that the callee's name may stand for, in this scope, always raises or exits.
fn never_returns(callee: Str, scope: Size, definitions: Definitions, own_exits: Set<Size>) -> Bool {
  (first, rest) = callee.cut('.')
  name = definitions.scopes.look_up(scope, first)
  if callee.ends_with("parser.error") or callee.ends_with("parser.exit") {
    return no_member_returns(last_part(callee), definitions, own_exits)
  }

  if first is "self" | "cls" and rest is some(method) {
    class = definitions.scopes.parent(name.scope)

    // A unittest.TestCase stops by these, but a job may well have a `fail` that returns.
    stops_test = method == "skipTest" or (method == "fail" and definitions.is_test(class))
    return (stops_test or definitions.has_member(class, method))
      and not definitions.assigned_attributes.has(method)
      and no_member_returns(method, definitions, own_exits)
  }

  candidates = definitions.variables.get(name) else return is_library_exit(callee)
  candidates.all(candidate => match candidate {
    :function(index) => rest is none and own_exits.has(index)
    :imported(path) => is_library_exit(path + callee[first.size..])
    :other => false
  })
}

// Any of the file's classes may be the one that a method is called on.
fn no_member_returns(method: Str, definitions: Definitions, own_exits: Set<Size>) -> Bool {
  members = definitions.members.get(method) else return true
  members.all(member => member.definition is :function(index) and own_exits.has(index))
}

fn is_library_exit(path: Str) -> Bool {
  library_exits.has(path) or last_part(path) == "assert_never"
}

// Calling a generator or a coroutine returns at once, and an abstract method is overridden.
fn excuses_not_returning(node: Node) -> Bool {
  node.instruction.opcode == :return_generator or node.instruction.name == "NotImplementedError"
}
