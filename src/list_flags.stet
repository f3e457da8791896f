// A loop over a list that a route has checked runs at least once. Each such list gets a flag that
// no variable holds. The flow stays as it is, so a check can't make a read certain.
import ./flags { Fact, Flags }
import ./flow { Flow, Way }
import ./lists { Event, Lists }
import ./routes { Step }
import ./scopes { Name }

// The flag's values. A loop's head is the same node each time round, so `gone_round` tells a loop
// that ends from one that runs zero times.
type State = has_items | empty | empty_generator | gone_round

// What a step does to the flag: the states that stay possible, and those that become so.
table Effect   | kept: [State]                           | renewed: [State] {
  check_length | []                                      | [:has_items]
  check_truth  | [:empty_generator]                      | [:has_items]
  show_list    | [:empty]                                | [:has_items]
  assign_list  | []                                      | [:has_items, :empty]
  assign_other | []                                      | [:has_items, :empty, :empty_generator]
  remove_items | [:empty_generator]                      | [:has_items, :empty]
  start        | [:empty, :empty_generator]              | [:has_items]
  stop_at_once | [:empty, :empty_generator]              | []
  stop         | [:empty, :empty_generator, :gone_round] | []
}

// Only the end of a loop can contradict a route.
claim every effect: Effect {
  effect is :stop_at_once | :stop or effect.renewed.has(:has_items)
}

// Only a check can rule out an empty list.
claim every effect: Effect {
  effect is :check_length | :check_truth or effect.kept.has(:empty) or effect.renewed.has(:empty)
}

fn Effect.fact(self) -> Fact {
  Fact {
    allowed: State.all.map(state => @kept.has(state) or @renewed.has(state)),
    renewed: State.all.map(state => @renewed.has(state)),
  }
}

pub fn flag_of(list: Name) -> Text { "len {list.qualified()}" }

// The nodes that do something with one list, and what each does.
type Events = List<(Size, Event)>

pub fn add(edit known: Flags, function: Flow, all: Lists) {
  var events_of = Map<Name, Events>(), scopes = Set<Size>()
  for at, node in function.nodes {
    scopes.add(node.position.scope)
    if all.events.get(node.position) is some((list, event)) {
      events_of.get_or_insert(list, []).push((at, event))
    }
  }

  for list, events in events_of {
    if not events.any(((_, event)) => event is :checked(_, _)) { continue }
    if not events.any(((_, event)) => event == :looped) { continue }
    is_shared = if all.is_always_shared(list, scopes) {
      List.filled(function.nodes.size, true)
    } else {
      shared_nodes(function, events)
    }

    risks = first_risks(function, all, events, is_shared).map(at => (at, Event.emptied))
    known.add_hidden(flag_of(list), State.all.size, facts_for(function, events + risks))
  }
}

fn facts_for(function: Flow, events: Events) -> Map<(Size, Way), Fact> {
  var facts = Map<(Size, Way), Fact>()
  for (at, event) in events {
    match event {
      :checked(way, false) => facts[(at, way)] = Effect.check_length.fact()
      :checked(way, true) => facts[(at, way)] = Effect.check_truth.fact()
      :shown_to_be_list => facts[(at, :next)] = Effect.show_list.fact()
      :assigned(true, _) => facts[(at, :next)] = Effect.assign_list.fact()
      :assigned(false, _) => facts[(at, :next)] = Effect.assign_other.fact()
      :emptied => for way in [Way.next, :exception] {
        facts[(at, way)] = Effect.remove_items.fact()
      }
      :handed_on => {}
      :looped => {
        facts[(at, :next)] = Effect.start.fact()
        facts[(at, :exception)] = Effect.stop_at_once.fact()
        for way in [Way.jump, :exception] { facts[(at + 1, way)] = Effect.stop.fact() }
      }
    }
  }

  // The jump back to a loop's head may be a check as well.
  for (at, event) in events {
    if event != :looped { continue }
    for source in function.nodes[at + 1].sources {
      if source == at { continue }
      edit fact = facts.get_or_insert((source, :jump), Effect.start.fact())
      fact.allowed[Int(State.gone_round)] = true
      fact.renewed[Int(State.gone_round)] = true
    }
  }

  facts
}

// Returns, for each node, whether some route to it lets other code get hold of the list.
fn shared_nodes(function: Flow, events: Events) -> List<Bool> {
  var starts = List<Size>(), renewals = Set<Size>()
  for (at, event) in events {
    if event.shares() { starts.push(at) }
    if event is :assigned(_, false) { renewals.add(at) }
  }

  reached_from(function, starts, at => renewals.has(at))
}

// Returns the first nodes after each check at which other code may empty the list. Later ones have
// nothing to add.
fn first_risks(function: Flow, all: Lists, events: Events, is_shared: [Bool]) -> List<Size> {
  if not is_shared.has(true) { return [] }
  checks = events.filter(((_, event)) => event is :checked(_, _)).map(((at, _)) => at)
  var found = List<Size>()
  _ = reached_from(function, checks, at => {
    is_risk = is_shared[at] and all.risks.has(function.nodes[at].position)
    if is_risk { found.push(at) }
    is_risk
  })

  found
}

// Marks the nodes that routes get to from the starts. They only go on from an end into a call.
fn reached_from(function: Flow, take waiting: List<Size>, is_end: fn(Size) -> Bool) -> List<Bool> {
  var reached = List.filled(function.nodes.size, false)
  while waiting.pop() is some(at) {
    if reached[at] { continue }
    reached[at] = true
    has_ended = is_end(at)
    for edge in function.nodes[at].edges {
      if not has_ended or edge.way == :call { waiting.push(edge.to) }
    }
  }

  reached
}

// If the route's last step ends a loop that never ran, returns the positions of the checks that
// would have made it run, had they gone the other way.
pub fn missed_checks(function: Flow, known: Flags, steps: [Step]) -> List<Size> {
  [.., arrival, last] = steps else return []
  is_skipped = function.nodes[last.node].instruction.opcode == :for_iter
    and last.edge.way == :jump
    and arrival.edge.way == :next
  if not is_skipped { return [] }

  // Only a list's flag has a fact about the end of a loop.
  some([flag]) = known.facts_of(last)?.keys() else return []
  var possible = List.filled(State.all.size, true), missed = List<Size>()
  for position, step in steps {
    for edge in function.nodes[step.node].edges {
      if step.edge.way == :exception or edge.way == step.edge.way { continue }
      if function.nodes[step.node].instruction.opcode.jumps_if() is none { continue }
      other = known.facts_of(Step { ..step, edge })?.get(flag) else continue
      var otherwise = copy possible
      _ = other.apply(edit otherwise)
      if not otherwise[Int(State.empty)] and not otherwise[Int(State.empty_generator)] {
        missed.push(position)
      }
    }

    fact = known.facts_of(step)?.get(flag) else continue
    _ = fact.apply(edit possible)
    if fact.renewed[Int(State.empty)] { missed.clear() }
  }

  missed
}
