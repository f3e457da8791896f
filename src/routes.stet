// Routes through a function, and whether they give one variable a value.
import ./flow { Action, Edge, Flow, VariableId, Way }

// One instruction of a route, and the edge by which the route leaves it.
pub data Step { node: Size, edge: Edge }

// Whether the route leaves the variable with a value: the last assignment or deletion that wasn't
// interrupted is an assignment, or there's none and the variable is a parameter.
pub spec fn supplies(flow: Flow, variable: VariableId, route: [Step]) -> Bool {
  last = route.last() else return flow.variables.get(variable) is some(own) and own.is_parameter
  if last.edge.way != :exception and last.node < flow.nodes.size {
    if flow.nodes[last.node].action == :assign(variable) { return true }
    if flow.nodes[last.node].action == :delete(variable) { return false }
  }

  supplies(flow, variable, route[..route.size - 1])
}

// Whether the route follows edges from the function's start to `end`. Where it reads or deletes the
// variable, it has to raise an exception just if there's no value.
pub spec fn leads_to(flow: Flow, variable: VariableId, route: [Step], end: Int) -> Bool {
  last = route.last() else return end == 0
  node = flow.nodes.get(last.node) else return false
  earlier = route[..route.size - 1]
  needs_value = node.action == :use(variable) or node.action == :delete(variable)
  if needs_value and supplies(flow, variable, earlier) == (last.edge.way == :exception) {
    return false
  }

  node.edges.has(last.edge) and last.edge.to == end and leads_to(flow, variable, earlier, last.node)
}

// Returns whether the variable has a value once an instruction is left in this way, or none if it
// can't be left in this way.
pub fn has_value_after(action: Action, way: Way, variable: VariableId, had_value: Bool) -> Bool? {
  // An assignment that's interrupted doesn't count, and one that completes does.
  claim if way == :exception and not had_value { result == false }
  claim if way != :exception and action == :assign(variable) { result == true }

  is_interrupted = way == :exception
  if action.needed() == variable and had_value == is_interrupted { return none }
  if is_interrupted { return had_value }
  if action == :assign(variable) { return true }
  had_value and action != :delete(variable)
}

// The ways in which routes can arrive at one instruction.
pub data Arrivals { with_value: Bool = false, without_value: Bool = false }

pub fn Arrivals.has(self, has_value: Bool) -> Bool {
  if has_value { @with_value } else { @without_value }
}

fn Arrivals.add(edit self, has_value: Bool) {
  if has_value { @with_value = true } else { @without_value = true }
}

// Returns the arrivals at each instruction, by every edge, whether it's plausible or not.
pub fn arrivals(flow: Flow, variable: VariableId) -> List<Arrivals> {
  var found = List.filled(flow.nodes.size, Arrivals {})
  is_parameter = flow.variables[variable].is_parameter
  found[0].add(is_parameter)
  var waiting: List<(Size, Bool)> = [(0, is_parameter)]
  while waiting.pop() is some((at, had_value)) {
    node = flow.nodes[at]
    for edge in node.edges {
      has_value = has_value_after(node.action, edge.way, variable, had_value) else continue
      if not found[edge.to].has(has_value) {
        found[edge.to].add(has_value)
        waiting.push((edge.to, has_value))
      }
    }
  }

  found
}
