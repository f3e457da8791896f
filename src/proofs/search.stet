// Why a search that runs out of visits to make has missed no route.
part of search

// Whether each place and state that has been seen has a visit, and `waiting` has visits' distances.
spec fn are_in_step(
  guide: Guide,
  memory: Memory,
  seen: Set<(Place, Size)>,
  visits: [Visit],
  waiting: [(Size, Size)],
) -> Bool {
  memory.has_state(0)
    and every visit in visits { memory.has_state(visit.state) }
    and every (_, state) in seen { memory.has_state(state) }
    and every (place, state) in seen {
      any visit in visits { visit.place == place and visit.state == state }
    }
    and every (distance, at) in waiting {
      at < visits.size and distance_of(guide.distances, visits[at].place) == distance
    }
}

spec fn is_waiting(guide: Guide, waiting: [(Size, Size)], at: Size, visit: Visit) -> Bool {
  distance_of(guide.distances, visit.place) is some(distance) and waiting.has((distance, at))
}

// Whether taking the step from a place and a state leads to some that have been seen, if it
// matters.
spec fn is_followed(
  flow: Flow,
  flags: Flags,
  guide: Guide,
  memory: Memory,
  seen: Set<(Place, Size)>,
  place: Place,
  state: Size,
  edge: Edge,
) -> Bool {
  if place.node >= flow.nodes.size { return true }
  step = Step { node: place.node, edge }
  next = place.follow(flow, guide.variable, edge) else return true
  distance_of(guide.distances, next) is none
    or memory.rules_out(state, flags, step)
    or any next_state: Size {
      seen.has((next, next_state)) and memory.carries(state, flags, step, next_state)
    }
}

spec fn is_explored(
  flow: Flow,
  flags: Flags,
  guide: Guide,
  memory: Memory,
  seen: Set<(Place, Size)>,
  place: Place,
  state: Size,
) -> Bool {
  node = flow.nodes.get(place.node) else return false
  distance_of(guide.distances, place) != 0 and every edge in node.edges {
    is_followed(flow, flags, guide, memory, seen, place, state, edge)
  }
}

proof fn stays_followed(
  flow: Flow,
  flags: Flags,
  guide: Guide,
  earlier: Memory,
  seen_before: Set<(Place, Size)>,
  memory: Memory,
  seen: Set<(Place, Size)>,
) {
  require memory.extends(earlier)
  require every (place, state) in seen_before {
    earlier.has_state(state) and seen.has((place, state))
  }

  claim every place: Place {
    every state: Size {
      every edge: Edge {
        if earlier.has_state(state)
            and is_followed(flow, flags, guide, earlier, seen_before, place, state, edge) {
          is_followed(flow, flags, guide, memory, seen, place, state, edge)
        }
      }
    }
  }
}

// Whether the state allows every value that a flag may have after these steps.
spec fn covers(memory: Memory, state: Size, flags: Flags, steps: [Step]) -> Bool {
  every flag: Text {
    every value: Size {
      if flags.may_have(steps, flag, value) { memory.allows(state, flag, value) }
    }
  }
}

// If a route ends at a place with a distance, the function's start has one too.
proof fn start_has_distance(flow: Flow, guide: Guide, steps: [Step], end: Size) {
  require guide.is_complete(flow)

  spec place = Place { node: end, has_value: supplies(flow, guide.variable, steps) }
  spec start = Place { node: 0, has_value: supplies(flow, guide.variable, []) }
  claim if leads_to(flow, guide.variable, steps, end)
      and is_plausible(flow, guide.variable, steps)
      and distance_of(guide.distances, place) is not none {
    distance_of(guide.distances, start) is not none
  }

  if steps.last() is some(last) {
    start_has_distance(flow, guide, steps[..steps.size - 1], last.node)
  }
}

proof fn start_is_cut_off(flow: Flow, flags: Flags, guide: Guide) {
  require guide.is_complete(flow)
  require distance_of(guide.distances, Place {
    node: 0,
    has_value: supplies(flow, guide.variable, []),
  }) is none

  claim is_out_of_reach(flow, flags, guide)

  prove every steps: List<Step> {
    every node: Size {
      if distance_of(guide.distances, Place { node, has_value: false }) == 0 {
        not arrives_unset(flow, flags, guide.variable, steps, node)
      }
    }
  } by {
    start_has_distance(flow, guide, steps, node)
  }
}

// Once all that was seen has been explored, any route toward the goal has been seen to its end.
proof fn route_was_seen(
  flow: Flow,
  flags: Flags,
  guide: Guide,
  memory: Memory,
  seen: Set<(Place, Size)>,
  steps: [Step],
  end: Size,
) {
  require guide.is_complete(flow)
  require seen.has((Place { node: 0, has_value: supplies(flow, guide.variable, []) }, 0))
  require covers(memory, 0, flags, [])
  require every (place, state) in seen {
    is_explored(flow, flags, guide, memory, seen, place, state)
  }

  spec place = Place { node: end, has_value: supplies(flow, guide.variable, steps) }
  claim if leads_to(flow, guide.variable, steps, end)
      and is_plausible(flow, guide.variable, steps)
      and flags.agree_with(steps)
      and distance_of(guide.distances, place) is not none {
    any state: Size {
      seen.has((place, state)) and covers(memory, state, flags, steps)
    }
  }

  if steps.last() is some(last) {
    route_was_seen(flow, flags, guide, memory, seen, steps[..steps.size - 1], last.node)
  }
}

proof fn all_is_explored(
  flow: Flow,
  flags: Flags,
  guide: Guide,
  memory: Memory,
  seen: Set<(Place, Size)>,
) {
  require guide.is_complete(flow)
  require seen.has((Place { node: 0, has_value: supplies(flow, guide.variable, []) }, 0))
  require covers(memory, 0, flags, [])
  require every (place, state) in seen {
    is_explored(flow, flags, guide, memory, seen, place, state)
  }

  claim is_out_of_reach(flow, flags, guide)

  prove every steps: List<Step> {
    every node: Size {
      if distance_of(guide.distances, Place { node, has_value: false }) == 0 {
        not arrives_unset(flow, flags, guide.variable, steps, node)
      }
    }
  } by {
    route_was_seen(flow, flags, guide, memory, seen, steps, node)
  }
}
