// An exception skips the rest of its `try`, so the shortest route often has one that the failure
// doesn't need. This looks for a route that runs on without it.
import ./bytecode { Opcode, Span }
import ./flags { Flags }
import ./flow { Flow, Node, VariableId }
import ./routes { Step }
import ./search { Goal, Route }

// An instruction's place in the source, which the compiler's copies of it share.
data Site { span: Span?, opcode: Opcode }

fn site_of(node: Node) -> Site {
  Site { span: node.instruction.span, opcode: node.instruction.opcode }
}

// Returns a route to the goal that has no unrelated exception, unless the failure needs it.
pub fn leave_out(flow: Flow, flags: Flags, goal: Goal, take route: Route) -> Route {
  claim if result.is_confirmed { result == route or flags.agree_with(result.steps) }

  // Usually one search does without them all. If not, halving soon finds those that are needed.
  var best = copy route, waiting: List<List<Site>> = [unrelated(flow, goal.variable, route)]
  var listed = Set.of(waiting[0])
  while waiting.pop() is some(sites) {
    taken = interrupted_sites(flow, best)
    kept = taken.filter(site => not sites.has(site))
    if kept.size == taken.size { continue }
    if search.unset_route(only_raising_at(copy flow, goal.variable, Set.of(kept)), flags, goal)
          is some(other)
        and (other.is_confirmed or not best.is_confirmed)
        and interrupted_sites(flow, other).size < taken.size {
      best = other

      // An exception in a `finally` can only be run past once the one that led there has gone.
      others = unrelated(flow, goal.variable, best).filter(site => not listed.has(site))
      listed.extend(others)
      waiting.push(others)
    } else if sites.size > 1 {
      waiting.push(copy sites[..sites.size / 2])
      waiting.push(copy sites[sites.size / 2..])
    }
  }

  best
}

// Whether an exception from this instruction is a new one. An `async for` ends by one, too.
fn is_interruptible(node: Node) -> Bool { node.instruction.opcode is not :reraise | :get_anext }

fn is_interrupted(flow: Flow, step: Step) -> Bool {
  step.edge.way == :exception and is_interruptible(flow.nodes[step.node])
}

fn interrupted_sites(flow: Flow, route: Route) -> List<Site> {
  route.steps.filter(step => is_interrupted(flow, step)).map(step => site_of(flow.nodes[step.node]))
}

// Returns the flow with no new exception that's plausible, except at these sites. The search may
// take the one from the variable's own read either way, so that edge has to stay as it is.
fn only_raising_at(take flow: Flow, variable: VariableId, sites: Set<Site>) -> Flow {
  for at in 0..flow.nodes.size {
    node = flow.nodes[at]
    if is_interruptible(node)
        and node.action.needed() != variable
        and not sites.has(site_of(node)) {
      flow.set_plausible(at, :exception, false)
    }
  }

  flow
}

// Returns the sites of the route's exceptions that skip no assignment of the variable.
fn unrelated(flow: Flow, variable: VariableId, route: Route) -> List<Site> {
  var found = List<Site>(), later = Set.of([site_of(flow.nodes[route.end])])
  for position, step in reverse route.steps {
    site = site_of(flow.nodes[step.node])
    if is_interrupted(flow, step)
        and runs_on_to(flow, variable, ways_around(flow, route.steps[..position + 1]), later) {
      found.push(site)
    }

    if site.span is not none { later.add(site) }
  }

  found
}

// Returns where a run would go in place of the last step. For a `raise`, that's the other way of
// the branch that led to it.
fn ways_around(flow: Flow, steps: [Step]) -> List<Size> {
  for step in reverse steps {
    others = ways_on(flow, step.node).filter(to => to != step.edge.to)
    if not others.is_empty() { return others }
  }

  []
}

fn ways_on(flow: Flow, at: Size) -> List<Size> {
  flow.nodes[at].edges
    .filter(edge => edge.is_plausible and edge.way is :next | :jump)
    .map(edge => edge.to)
}

// Whether a run from these nodes can get to one of the sites, and can't assign the variable first.
fn runs_on_to(
  flow: Flow,
  variable: VariableId,
  take waiting: List<Size>,
  sites: Set<Site>,
) -> Bool {
  var seen = Set<Size>(), has_arrived = false
  while waiting.pop() is some(at) {
    if not seen.add(at) { continue }
    if flow.nodes[at].action.assigns(variable) { return false }
    if sites.has(site_of(flow.nodes[at])) {
      has_arrived = true
    } else {
      waiting.append(ways_on(flow, at))
    }
  }

  has_arrived
}
