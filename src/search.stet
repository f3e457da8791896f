// Looks for a short route on which a variable has no value when it's needed, and on which every
// flag is consistent.
//
// Remembering every flag would double the work for each one. So the search starts by remembering
// none, and adds those that its route turns out to contradict.
import ./flags { Flags }
import ./flow { Edge, Flow, VariableId }
import ./memory { Memory }
import ./routes { Step, leads_to, supplies }

part proofs/search

// `is_confirmed` is false if the search gave up, in which case the route contradicts some flag.
pub data Route { steps: List<Step>, end: Size, is_confirmed: Bool = true }

// What's being looked for: a route to one of `ends`, on which `variable` is left unset.
pub data Goal { variable: VariableId, ends: List<Size> }

// Flags can spell out any problem in logic, so some functions would keep a full search busy for
// years. This is how many visits one search may make, beyond two for each instruction.
const max_extra_visits = 200_000

// Whether each step is one that we warn about. The exception from the variable's own read always
// is.
pub spec fn is_plausible(flow: Flow, variable: VariableId, steps: [Step]) -> Bool {
  every step in steps {
    step.edge.is_plausible
      or (flow.nodes.get(step.node) is some(node)
        and (node.action == :use(variable) or node.action == :delete(variable)))
  }
}

// Whether a run that takes these steps gets to `end` with the variable unset, and neither a flag
// nor a convention rules it out.
pub spec fn arrives_unset(
  flow: Flow,
  flags: Flags,
  variable: VariableId,
  steps: [Step],
  end: Int,
) -> Bool {
  leads_to(flow, variable, steps, end)
    and not supplies(flow, variable, steps)
    and is_plausible(flow, variable, steps)
    and flags.agree_with(steps)
}

pub fn unset_route(flow: Flow, flags: Flags, goal: Goal) -> Route? {
  // No route is missed, however long it is, and even if the search gives up.
  claim if result is none {
    every steps: List<Step> {
      every end in goal.ends { not arrives_unset(flow, flags, goal.variable, steps, end) }
    }
  }

  claim if result is some(route) and route.is_confirmed { flags.agree_with(route.steps) }

  guide = Guide.new(flow, goal)
  max_visits = 2 * flow.nodes.size + max_extra_visits
  var route = match explore(flow, flags, guide, [], max_visits) {
    :found(shortest) => shortest
    :no_route => return none
    :gave_up => panic("with no flags to remember, each place is visited at most once")
  }

  var remembered = List<Text>(), nearest = List<Text>()
  loop {
    contradicted = flags.contradicted_by(route.steps)
    nearest.push(contradicted.last() else return route)
    remembered.extend(contradicted)

    // If flags rule out every route, it's usually those that are tested nearest the read. That's
    // far quicker to show without the others.
    if nearest.size < remembered.size
        and explore(flow, flags, guide, nearest, max_visits) is :no_route {
      return none
    }

    match explore(flow, flags, guide, remembered, max_visits) {
      :found(better) => route = better
      :no_route => return none
      :gave_up => break
    }
  }

  if remembered.any(flag => explore(flow, flags, guide, [flag], max_visits) is :no_route) {
    return none
  }

  Route { ..route, is_confirmed: false }
}

// Returns some of the goal's ends that no such route gets to. It takes one search for all of those,
// and one for each of the others.
pub fn safe_ends(flow: Flow, flags: Flags, goal: Goal) -> Set<Size> {
  claim every steps: List<Step> {
    every end in result { not arrives_unset(flow, flags, goal.variable, steps, end) }
  }

  var left = copy goal
  while unset_route(flow, flags, left) is some(route) {
    if not route.is_confirmed { return Set() }
    left.ends.retain(end => end != route.end)
  }

  Set.of(left.ends)
}

// An instruction, and whether the variable has a value as it starts.
data Place { node: Size, has_value: Bool }

fn Place.index(self) -> Size {
  2 * @node + if @has_value { 1 } else { 0 }
}

// Returns where an edge leads, or none if a route in a report can't take it.
fn Place.follow(self, flow: Flow, variable: VariableId, edge: Edge) -> Place? {
  action = flow.nodes[@node].action
  if not edge.is_plausible and action.needed() != variable { return none }
  Place {
    node: edge.to,
    has_value: try routes.has_value_after(action, edge.way, variable, @has_value),
  }
}

// For each Place, the fewest steps to the goal if flags are ignored. It's none if there's no route.
type Guide { variable: VariableId, distances: List<Size?> }

spec fn distance_of(distances: [Size?], place: Place) -> Size? {
  try distances.get(2 * place.node + if place.has_value { 1 } else { 0 })
}

// Whether a place has a distance whenever one of its edges leads to `next`.
spec fn is_traced(
  flow: Flow,
  variable: VariableId,
  distances: [Size?],
  place: Place,
  next: Place,
) -> Bool {
  node = flow.nodes.get(place.node) else return true
  distance_of(distances, place) is not none
    or every edge in node.edges { place.follow(flow, variable, edge) != next }
}

// Whether every place that leads to one with a distance has a distance too.
spec fn Guide.is_complete(self, flow: Flow) -> Bool {
  every place: Place {
    every next: Place {
      if distance_of(@distances, next) is not none {
        is_traced(flow, @variable, @distances, place, next)
      }
    }
  }
}

fn Guide.new(flow: Flow, goal: Goal) -> Guide {
  claim result.variable == goal.variable and result.is_complete(flow)
  claim every node in goal.ends {
    distance_of(result.distances, Place { node, has_value: false }) == 0
  }

  var distances = List<Size?>.filled(2 * flow.nodes.size, none), waiting = Deque<(Place, Size)>()
  for node in goal.ends {
    end = Place { node, has_value: false }
    distances[end.index()] = 0
    waiting.push_back((end, 0))
  }

  while waiting.pop_front() is some((place, distance)) {
    // Each place with a distance has passed one on to those that lead to it, or is waiting to.
    invariant every next: Place {
      if distance_of(distances, next) is some(far) and not waiting.items().has((next, far)) {
        every other: Place { is_traced(flow, goal.variable, distances, other, next) }
      }
    }

    for done, node in flow.nodes[place.node].sources {
      invariant every next: Place {
        if next != place
            and distance_of(distances, next) is some(far)
            and not waiting.items().has((next, far)) {
          every other: Place { is_traced(flow, goal.variable, distances, other, next) }
        }
      }

      invariant every other: Place {
        if flow.nodes[place.node].sources[..done].has(other.node) {
          is_traced(flow, goal.variable, distances, other, place)
        }
      }

      for has_value in [false, true] {
        earlier = Place { node, has_value }
        if distances[earlier.index()] is not none { continue }
        if flow.nodes[node].edges.any(edge => earlier.follow(flow, goal.variable, edge) == place) {
          distances[earlier.index()] = distance + 1
          waiting.push_back((earlier, distance + 1))
        }
      }
    }
  }

  Guide { variable: goal.variable, distances }
}

// `came_by` is the visit before this one, and the step from there.
type Visit { place: Place, state: Size, came_by: (Size, Step)? }

type Ending = found(Route) | no_route | gave_up

// Whether no route arrives with the variable unset at a place that the guide leads to.
spec fn is_out_of_reach(flow: Flow, flags: Flags, guide: Guide) -> Bool {
  every steps: List<Step> {
    every node: Size {
      if distance_of(guide.distances, Place { node, has_value: false }) == 0 {
        not arrives_unset(flow, flags, guide.variable, steps, node)
      }
    }
  }
}

// Always goes on from the visit that's nearest the goal. So with no flags it walks straight down a
// shortest route, and with some it makes a detour only where it has to.
fn explore(flow: Flow, flags: Flags, guide: Guide, remembered: [Text], max_visits: Int) -> Ending {
  proved require guide.is_complete(flow)
  claim if result is :no_route { is_out_of_reach(flow, flags, guide) }

  start = Place { node: 0, has_value: flow.variables[guide.variable].starts_with_value }
  start_distance = guide.distances[start.index()] else {
    proof start_is_cut_off(flow, flags, guide)
    return :no_route
  }

  var memory = Memory.new(flags, remembered), seen = Set<(Place, Size)>.of([(start, 0)])
  var visits: List<Visit> = [Visit { place: start, state: 0, came_by: none }]
  var waiting = Heap<(Size, Size)>()
  waiting.push((start_distance, 0), (a, b) => a < b)
  while waiting.pop((a, b) => a < b) is some((distance, current)) {
    invariant seen.has((start, 0)) and covers(memory, 0, flags, [])
    invariant are_in_step(guide, memory, seen, visits, waiting.items())

    // Each visit has had its edges followed, or is waiting for that.
    invariant every at, visit in visits {
      is_waiting(guide, waiting.items(), at, visit)
        or is_explored(flow, flags, guide, memory, seen, visit.place, visit.state)
    }

    if distance == 0 { return :found(route_to(visits, current)) }
    if visits.size > max_visits { return :gave_up }

    visit = visits[current]
    for done, edge in flow.nodes[visit.place.node].edges {
      invariant seen.has((start, 0)) and covers(memory, 0, flags, [])
      invariant are_in_step(guide, memory, seen, visits, waiting.items())
      invariant current < visits.size and visits[current] == visit
      invariant every at, other in visits {
        at == current
          or is_waiting(guide, waiting.items(), at, other)
          or is_explored(flow, flags, guide, memory, seen, other.place, other.state)
      }

      invariant every earlier in flow.nodes[visit.place.node].edges[..done] {
        is_followed(flow, flags, guide, memory, seen, visit.place, visit.state, earlier)
      }

      step = Step { node: visit.place.node, edge }
      place = visit.place.follow(flow, guide.variable, edge) else continue
      remaining = guide.distances[place.index()] else continue
      spec known = memory
      spec seen_before = seen
      after = memory.after(visit.state, flags, step)
      if after is some(state) and seen.add((place, state)) {
        waiting.push((remaining, visits.size), (a, b) => a < b)
        visits.push(Visit { place, state, came_by: (current, step) })
      }

      // This makes the proof much quicker.
      proof stays_followed(flow, flags, guide, known, seen_before, memory, seen)
    }
  }

  proof all_is_explored(flow, flags, guide, memory, seen)
  :no_route
}

fn route_to(visits: [Visit], last: Size) -> Route {
  var steps = List<Step>(), at = last
  while visits[at].came_by is some((earlier, step)) {
    steps.push(step)
    at = earlier
  }

  steps.reverse()
  Route { steps, end: visits[last].place.node }
}
