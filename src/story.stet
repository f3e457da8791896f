// Tells a route as the few source lines where it turns. A branch is left out if either way would
// have done.
import ./findings { Finding }
import ./flags { Flags }
import ./flow { Flow }
import ./list_flags
import ./wording { Remark, Reported }

pub fn tell(flow: Flow, known: Flags, lines: [Text], finding: Finding) -> List<Remark> {
  steps = finding.route.steps
  verb = if flow.nodes[finding.route.end].action is :delete(_) { "deleted" } else { "read" }
  name = wording.spelling(flow.variables[finding.variable].name, lines, finding.span)
  reported = Reported { variable: finding.variable, name }
  var remarks: List<Remark> = [
    Remark { line: finding.span.line, text: "'{name}' is {verb}, but has no value" },
  ]

  // Work backward, since a branch matters if its other way skips something that's told later.
  detours = Detours.new(flow, finding)
  var next_told = steps.size, missed_checks = Set<Size>()
  for position, step in reverse steps {
    other_way =
      flow.nodes[step.node].edges.first_where(edge => edge.way != :exception and edge != step.edge)
    if step.edge.way is :next | :jump
        and not missed_checks.has(position)
        and other_way is some(edge)
        and edge.is_plausible
        and detours.rejoins_at(edge.to) is some(rejoin)
        and position <= rejoin <= next_told {
      continue
    }

    remark = wording.remark(flow, lines, reported, steps[..position + 1]) else continue
    next_told = position
    missed_checks.extend(list_flags.missed_checks(flow, known, steps[..position + 1]))

    // A pattern is tested in several pieces, and only the last one's outcome counts.
    later = remarks[remarks.size - 1]
    is_piece = later.line == remark.line
      and [later, remark].all(each => each.text.starts_with("the pattern"))
    if not is_piece { remarks.push(remark) }
  }

  remarks.reverse()
  remarks
}

// What happens to a run that leaves the route at each node, if no exception is raised.
type Detours {
  furthest: List<Size?>,       // The latest position at which it can come back to the route.
  meets_variable: List<Bool>,  // Whether it can read, assign or delete the variable before that.
}

fn Detours.new(flow: Flow, finding: Finding) -> Detours {
  route = finding.route.steps.map(step => step.node) + [finding.route.end]
  var furthest = List<Size?>.filled(flow.nodes.size, none)
  var is_on_route = List.filled(flow.nodes.size, false)
  for position, node in route {
    furthest[node] = position
    is_on_route[node] = true
  }

  var seen = copy is_on_route
  for position, node in reverse route {
    for earlier in leading_to(flow, node, edit seen) { furthest[earlier] = position }
  }

  var meets_variable = List.filled(flow.nodes.size, false)
  seen = is_on_route
  for at, node in flow.nodes {
    is_met = node.action.assigns(finding.variable) or node.action.needed() == finding.variable
    if seen[at] or not is_met { continue }
    meets_variable[at] = true
    for earlier in leading_to(flow, at, edit seen) { meets_variable[earlier] = true }
  }

  Detours { furthest, meets_variable }
}

// Returns where a detour from this node is back on the route, if it has made no difference.
fn Detours.rejoins_at(self, node: Size) -> Size? {
  if @meets_variable[node] { none } else { @furthest[node] }
}

// Returns the nodes that lead to `end` with no exception and through no node that has been seen,
// and marks them as seen.
fn leading_to(flow: Flow, end: Size, edit seen: [Bool]) -> List<Size> {
  var found = List<Size>(), waiting: List<Size> = [end]
  while waiting.pop() is some(at) {
    for source in flow.nodes[at].sources {
      if seen[source] { continue }
      if flow.nodes[source].edges.any(
        edge => edge.to == at and edge.is_plausible and edge.way != :exception
      ) {
        seen[source] = true
        found.push(source)
        waiting.push(source)
      }
    }
  }

  found
}
