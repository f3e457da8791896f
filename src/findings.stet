// Decides which of a function's reads are doubtful, and which are certainly wrong.
import ./bytecode { Span }
import ./flags { Flags }
import ./flow { Flow, VariableId }
import ./needless_exceptions
import ./routes { Step, leads_to, supplies }
import ./search { Goal, Route, arrives_unset }
import ./suspects { Batch }

pub data Finding { variable: VariableId, span: Span, is_certain: Bool, route: Route }

// Whether this node is a copy of the read of this variable at this place in the source.
spec fn is_copy(flow: Flow, at: Int, variable: VariableId, span: Span) -> Bool {
  node = flow.nodes.get(at) else return false
  (node.action == :use(variable) or node.action == :delete(variable))
    and node.instruction.span == span
}

// Whether the finding's route gets to its read, and doesn't supply a value.
pub spec fn is_shown(flow: Flow, finding: Finding) -> Bool {
  route = finding.route
  is_copy(flow, route.end, finding.variable, finding.span)
    and leads_to(flow, finding.variable, route.steps, route.end)
    and not supplies(flow, finding.variable, route.steps)
}

// Whether no route at all supplies a value to any copy of the finding's read.
pub spec fn is_never_supplied(flow: Flow, finding: Finding) -> Bool {
  every route: List<Step> {
    every end in 0..flow.nodes.size {
      if is_copy(flow, end, finding.variable, finding.span)
          and leads_to(flow, finding.variable, route, end) {
        not supplies(flow, finding.variable, route)
      }
    }
  }
}

// Whether each read of the variable at this place is safe from every route that we warn about, if
// it's one that we check.
pub spec fn is_safe(flow: Flow, flags: Flags, variable: VariableId, span: Span) -> Bool {
  every route: List<Step> {
    every end in 0..flow.nodes.size {
      if is_copy(flow, end, variable, span) and flow.nodes[end].is_checked {
        not arrives_unset(flow, flags, variable, route, end)
      }
    }
  }
}

spec fn is_among(findings: [Finding], variable: VariableId, span: Span) -> Bool {
  any finding in findings { finding.variable == variable and finding.span == span }
}

// Returns, for each variable, the instructions that need its value, grouped by their place in the
// source. The compiler makes several copies of a `finally` block or a `while` loop's test, and a
// read there is certainly wrong only if all its copies are.
fn reads_in(flow: Flow) -> List<Map<Span, List<Size>>> {
  claim every variable, by_span in result {
    every span, copies in by_span {
      every at: Size { copies.has(at) == is_copy(flow, at, variable, span) }
    }
  }

  claim every node in flow.nodes {
    if node.action.needed() is some(variable) and node.instruction.span is some(span) {
      variable < result.size and result[variable].has(span)
    }
  }

  var reads = List.filled(flow.variables.size, Map<Span, List<Size>>())
  for at, node in flow.nodes {
    invariant every earlier in 0..at {
      if flow.nodes[earlier].action.needed() is some(variable)
          and flow.nodes[earlier].instruction.span is some(span) {
        variable < reads.size and reads[variable].has(span)
      }
    }

    invariant every variable, by_span in reads {
      every span, copies in by_span {
        every other: Size {
          copies.has(other) == (other < at and is_copy(flow, other, variable, span))
        }
      }
    }

    // A deletion with no span is the compiler's own, which comes straight after an assignment.
    if node.action.needed() is some(variable) and node.instruction.span is some(span) {
      reads[variable].get_or_insert(span, []).push(at)
    }
  }

  reads
}

pub fn find(flow: Flow, flags: Flags) -> List<Finding> {
  // So a variable that every route assigns is never reported.
  claim every finding in result { is_shown(flow, finding) }
  claim every finding in result {
    if finding.route.is_confirmed { flags.agree_with(finding.route.steps) }
  }

  claim every finding in result {
    if finding.is_certain { is_never_supplied(flow, finding) }
  }

  // Nor is a read certain if it's in a generator, a sort key or a class's body.
  claim every finding in result {
    if finding.is_certain { flow.nodes.get(finding.route.end)?.can_be_certain == true }
  }

  // A read that we don't check is never reported.
  claim every finding in result { flow.nodes.get(finding.route.end)?.is_checked == true }

  // No read is left out, unless flags or conventions rule out each route on which it's unset.
  claim every variable: VariableId {
    every span: Span {
      is_among(result, variable, span) or is_safe(flow, flags, variable, span)
    }
  }

  var findings = List<Finding>()
  all_reads = reads_in(flow)
  has_calls = flow.nodes.any(node => node.edges.any(edge => edge.way == :call))
  var batch = Batch.around(flow, 0)
  for variable, reads in all_reads {
    invariant batch.is_complete(flow)
    invariant every earlier in 0..variable {
      every span, _ in all_reads[earlier] {
        is_among(findings, earlier, span) or is_safe(flow, flags, earlier, span)
      }
    }

    checked = checked_among(flow, reads)
    if checked.is_empty() { continue }
    if not batch.has(variable) { batch = Batch.around(flow, variable) }
    if checked.any(at => batch.suspects(variable, at)) {
      findings.append(find_among(flow, flags, variable, reads, has_calls))
    }
  }

  findings
}

fn checked_among(flow: Flow, reads: Map<Span, List<Size>>) -> List<Size> {
  claim every _, copies in reads {
    every at in copies { result.has(at) or flow.nodes.get(at)?.is_checked == false }
  }

  var checked = List<Size>()
  for _, copies in reads {
    checked.append(copies.filter(at => flow.nodes[at].is_checked))
  }

  checked
}

// Does the work of `find` for one variable, given all its reads.
fn find_among(
  flow: Flow,
  flags: Flags,
  variable: VariableId,
  reads: Map<Span, List<Size>>,
  has_calls: Bool,
) -> List<Finding> {
  proved require every span, copies in reads {
    every at: Size { copies.has(at) == is_copy(flow, at, variable, span) }
  }

  claim every finding in result {
    is_shown(flow, finding)
      and flow.nodes.get(finding.route.end)?.is_checked == true
      and (not finding.route.is_confirmed or flags.agree_with(finding.route.steps))
      and (not finding.is_certain or is_never_supplied(flow, finding))
      and (not finding.is_certain or flow.nodes.get(finding.route.end)?.can_be_certain == true)
  }

  claim every span, _ in reads {
    is_among(result, variable, span) or is_safe(flow, flags, variable, span)
  }

  var findings = List<Finding>(), safe = Set<Size>(), can_sweep = has_calls and reads.size > 1
  arrivals = routes.arrivals(flow, variable)
  for span, copies in reads {
    invariant every other, _ in reads {
      _rest.has(other)
        or is_among(findings, variable, other)
        or is_safe(flow, flags, variable, other)
    }

    invariant every route: List<Step> {
      every end in safe { not arrives_unset(flow, flags, variable, route, end) }
    }

    ends = copies.filter(at => flow.nodes[at].is_checked)
    if not ends.any(at => arrivals[at].without_value and not safe.has(at)) { continue }
    goal = Goal { variable, ends }
    shortest = search.unset_route(flow, flags, goal) else {
      // What guards this read may guard hundreds of functions' reads, and a search for any one of
      // those would go through all the functions.
      if can_sweep {
        safe = search.safe_ends(flow, flags, Goal { variable, ends: checked_among(flow, reads) })
        can_sweep = false
      }

      continue
    }

    route = needless_exceptions.leave_out(flow, flags, goal, shortest)
    if not (ends.has(route.end) and routes.leaves_unset(flow, variable, route.steps, route.end)) {
      panic("the search returned a route that doesn't leave the variable unset")
    }

    is_certain = not copies.any(at => arrivals[at].with_value or not flow.nodes[at].can_be_certain)
    findings.push(Finding { variable, span, is_certain, route })
  }

  findings
}
