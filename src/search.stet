// Looks for a short route on which a variable has no value when it's needed.
import ./flow { Flow, VariableId }
import ./routes { Step }

// A place that the search has got to. `came_by` is the visit before it, and the step from there.
type Visit { node: Size, has_value: Bool, came_by: (Size, Step)? }

// A route, and the instruction where it ends.
pub data Route { steps: List<Step>, end: Size }

// Returns a plausible route that gets to one of `ends` without a value, in the fewest instructions.
pub fn unset_route(flow: Flow, variable: VariableId, ends: [Size]) -> Route? {
  var visits = List<Visit>(), seen = Set<(Size, Bool)>()
  visits.push(Visit { node: 0, has_value: flow.variables[variable].is_parameter, came_by: none })
  var next = 0
  while next < visits.size {
    visit = visits[next]
    if not visit.has_value and ends.has(visit.node) { return route_to(visits, next) }

    node = flow.nodes[visit.node]
    for edge in node.edges {
      if not edge.is_plausible and node.action.needed() != variable { continue }
      has_value =
        routes.has_value_after(node.action, edge.way, variable, visit.has_value) else continue
      if seen.add((edge.to, has_value)) {
        visits.push(Visit {
          node: edge.to,
          has_value,
          came_by: (next, Step { node: visit.node, edge }),
        })
      }
    }

    next += 1
  }

  none
}

fn route_to(visits: [Visit], last: Size) -> Route {
  var steps = List<Step>(), at = last
  while visits[at].came_by is some((earlier, step)) {
    steps.push(step)
    at = earlier
  }

  steps.reverse()
  Route { steps, end: visits[last].node }
}
