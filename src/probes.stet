// A script asks whether a name exists by reading it in a `try` that catches NameError. We call such
// a read a probe.
import ./flow { Flow }

// Returns, for each node, whether it's in the body of a `try` with a clause that names NameError.
pub fn find(function: Flow) -> List<Bool> {
  // A `try`'s handler and the tests of its clauses share one block that cleans up after them.
  var cleanups = Set<Size?>()
  for at, node in function.nodes {
    if node.instruction.opcode is :check_exc_match | :check_eg_match
        and names_name_error(function, at) {
      cleanups.add(node.handler)
    }
  }

  List.filled_by(function.nodes.size, at => is_caught(function, at, cleanups))
}

// A clause's test begins at the handler, or where the clause before it jumps to.
fn names_name_error(function: Flow, check: Size) -> Bool {
  var at = check
  while function.before(at) is some(node) and node.instruction.opcode != :push_exc_info {
    if node.instruction.name == "NameError" { return true }
    at -= 1
  }

  false
}

fn is_caught(function: Flow, at: Size, cleanups: Set<Size?>) -> Bool {
  handler = function.nodes[at].handler else return false
  node = function.nodes[handler]
  (node.instruction.opcode == :push_exc_info and cleanups.has(node.handler))
    or is_caught(function, handler, cleanups)
}
