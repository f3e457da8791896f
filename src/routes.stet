// Routes through a function, and whether they give one variable a value.
import ./flow { Action, Edge, Flow, VariableId, Way }

// One instruction of a route, and the edge by which the route leaves it.
pub data Step { node: Size, edge: Edge }

// Whether the route leaves the variable with a value: the last assignment or deletion that wasn't
// interrupted is an assignment, or there's none and the variable starts with a value.
pub spec fn supplies(flow: Flow, variable: VariableId, route: [Step]) -> Bool {
  last =
    route.last() else return flow.variables.get(variable) is some(own) and own.starts_with_value
  if last.edge.way != :exception and last.node < flow.nodes.size {
    if flow.nodes[last.node].action == :assign(variable) { return true }
    if flow.nodes[last.node].action == :assign_all { return true }
    if flow.nodes[last.node].action == :delete(variable) { return false }
  }

  supplies(flow, variable, route[..route.size - 1])
}

// Whether the route follows edges from the function's start to `end`. Where it reads or deletes the
// variable, it has to raise an exception just if there's no value.
pub spec fn leads_to(flow: Flow, variable: VariableId, route: [Step], end: Int) -> Bool {
  last = route.last() else return end == 0
  node = flow.nodes.get(last.node) else return false
  earlier = route[..route.size - 1]
  needs_value = node.action == :use(variable) or node.action == :delete(variable)
  if needs_value and supplies(flow, variable, earlier) == (last.edge.way == :exception) {
    return false
  }

  node.edges.has(last.edge) and last.edge.to == end and leads_to(flow, variable, earlier, last.node)
}

// Returns whether the variable has a value once an instruction is left in this way, or none if it
// can't be left in this way.
pub fn has_value_after(action: Action, way: Way, variable: VariableId, had_value: Bool) -> Bool? {
  // An assignment that's interrupted doesn't count, and one that completes does.
  claim if way == :exception and not had_value { result == false }
  claim if way != :exception and (action == :assign(variable) or action == :assign_all) {
    result == true
  }

  is_interrupted = way == :exception
  if action.needed() == variable and had_value == is_interrupted { return none }
  if is_interrupted { return had_value }
  if action.assigns(variable) { return true }
  had_value and action != :delete(variable)
}

// The ways in which routes can arrive at one instruction.
pub data Arrivals { with_value: Bool = false, without_value: Bool = false }

pub fn Arrivals.has(self, has_value: Bool) -> Bool {
  if has_value { @with_value } else { @without_value }
}

fn Arrivals.add(edit self, has_value: Bool) {
  if has_value { @with_value = true } else { @without_value = true }
}

// Whether taking this edge leads to an arrival that has been found.
spec fn is_followed(
  found: [Arrivals],
  action: Action,
  edge: Edge,
  variable: VariableId,
  had_value: Bool,
) -> Bool {
  has_value = has_value_after(action, edge.way, variable, had_value) else return true
  edge.to < found.size and found[edge.to].has(has_value)
}

spec fn is_explored(
  flow: Flow,
  variable: VariableId,
  found: [Arrivals],
  at: Int,
  had_value: Bool,
) -> Bool {
  node = flow.nodes.get(at) else return true
  every edge in node.edges { is_followed(found, node.action, edge, variable, had_value) }
}

// Whether the arrivals include the function's start, and every step from one of them.
spec fn is_complete(flow: Flow, variable: VariableId, found: [Arrivals]) -> Bool {
  found.size > 0 and found[0].has(supplies(flow, variable, [])) and every at in 0..found.size {
    every had_value: Bool {
      if found[at].has(had_value) { is_explored(flow, variable, found, at, had_value) }
    }
  }
}

proof fn complete_covers(
  flow: Flow,
  variable: VariableId,
  found: [Arrivals],
  route: [Step],
  end: Int,
) {
  require is_complete(flow, variable, found)
  claim if leads_to(flow, variable, route, end) {
    0 <= end < found.size and found[end].has(supplies(flow, variable, route))
  }

  if route.last() is some(last) {
    complete_covers(flow, variable, found, route[..route.size - 1], last.node)
  }
}

// Returns the arrivals at each instruction, by every edge, whether it's plausible or not.
pub fn arrivals(flow: Flow, variable: VariableId) -> List<Arrivals> {
  // No route is missed, however long it is.
  claim every route: List<Step> {
    every end in 0..flow.nodes.size {
      if leads_to(flow, variable, route, end) { result[end].has(supplies(flow, variable, route)) }
    }
  }

  claim result.size == flow.nodes.size

  var found = List.filled(flow.nodes.size, Arrivals {})
  starts_with_value = flow.variables[variable].starts_with_value
  found[0].add(starts_with_value)
  var waiting: List<(Size, Bool)> = [(0, starts_with_value)]
  while waiting.pop() is some((at, had_value)) {
    invariant found.size == flow.nodes.size and found[0].has(starts_with_value)

    // Each arrival has had its edges followed, or is waiting for that.
    invariant every other in 0..found.size {
      every value: Bool {
        if found[other].has(value) {
          waiting.has((other, value)) or is_explored(flow, variable, found, other, value)
        }
      }
    }

    node = flow.nodes[at]
    for done, edge in node.edges {
      invariant every earlier in node.edges[..done] {
        is_followed(found, node.action, earlier, variable, had_value)
      }

      invariant every other in 0..found.size {
        every value: Bool {
          if found[other].has(value) and (other != at or value != had_value) {
            waiting.has((other, value)) or is_explored(flow, variable, found, other, value)
          }
        }
      }

      has_value = has_value_after(node.action, edge.way, variable, had_value) else continue
      if not found[edge.to].has(has_value) {
        found[edge.to].add(has_value)
        waiting.push((edge.to, has_value))
      }
    }
  }

  prove every route: List<Step> {
    every end in 0..flow.nodes.size {
      if leads_to(flow, variable, route, end) { found[end].has(supplies(flow, variable, route)) }
    }
  } by {
    complete_covers(flow, variable, found, route, end)
  }

  found
}

// Whether this is a route to `end` that leaves the variable without a value.
pub fn leaves_unset(flow: Flow, variable: VariableId, route: [Step], end: Size) -> Bool {
  claim if result {
    leads_to(flow, variable, route, end) and not supplies(flow, variable, route)
  }

  var at: Size = 0, has_value = flow.variables[variable].starts_with_value
  for done, step in route {
    invariant leads_to(flow, variable, route[..done], at)
    invariant has_value == supplies(flow, variable, route[..done])

    node = flow.nodes[at]
    if step.node != at or not node.edges.has(step.edge) { return false }
    has_value = has_value_after(node.action, step.edge.way, variable, has_value) else return false
    at = step.edge.to
  }

  at == end and not has_value
}
