// Decides which of a function's reads are doubtful, and which are certainly wrong.
import ./bytecode { Span }
import ./flags { Flags }
import ./flow { Flow, VariableId }
import ./routes
import ./search { Goal, Route }

pub data Finding { variable: VariableId, span: Span, is_certain: Bool, route: Route }

// Returns, for each variable, the instructions that need its value, grouped by their place in the
// source. The compiler makes several copies of a `finally` block or a `while` loop's test, and a
// read there is certainly wrong only if all its copies are.
fn reads_in(flow: Flow) -> List<Map<Span, List<Size>>> {
  var reads = List.filled(flow.variables.size, Map<Span, List<Size>>())
  for at, node in flow.nodes {
    // A deletion with no span is the compiler's own, which comes straight after an assignment.
    if node.action.needed() is some(variable) and node.instruction.span is some(span) {
      reads[variable].get_or_insert(span, []).push(at)
    }
  }

  reads
}

pub fn find(flow: Flow, flags: Flags) -> List<Finding> {
  var findings = List<Finding>()
  for variable, reads in reads_in(flow) {
    if reads.is_empty() { continue }
    arrivals = routes.arrivals(flow, variable)
    for span, copies in reads {
      if not copies.any(at => arrivals[at].without_value) { continue }
      route = search.unset_route(flow, flags, Goal { variable, ends: copies }) else continue
      is_certain = not copies.any(at => arrivals[at].with_value)
      findings.push(Finding { variable, span, is_certain, route })
    }
  }

  findings
}
