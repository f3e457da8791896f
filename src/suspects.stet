// A quick first pass, which finds the few variables that are worth a search. A file's top level may
// have thousands, so this follows 64 at a time, with a bit for each that's set if it may be unset.
import ./flow { Action, Flow, VariableId, Way }
import ./routes { Step, leads_to, supplies }

// What's known of the variables from 64 * `number` on, as each node starts.
pub type Batch { number: Size, unset: List<u64> }

pub fn Batch.has(self, variable: VariableId) -> Bool { variable / 64 == @number }

// If this is false, every route to the node supplies a value.
pub fn Batch.suspects(self, variable: VariableId, at: Size) -> Bool {
  has_bit(@unset[at], variable % 64)
}

// Whether the batch suspects each of its variables wherever a route leaves it unset.
pub spec fn Batch.is_complete(self, flow: Flow) -> Bool {
  @unset.size == flow.nodes.size and every variable: VariableId {
    every route: List<Step> {
      every end in 0..flow.nodes.size {
        if @has(variable)
            and leads_to(flow, variable, route, end)
            and not supplies(flow, variable, route) {
          has_bit(@unset[end], variable % 64)
        }
      }
    }
  }
}

pub fn Batch.around(flow: Flow, variable: VariableId) -> Batch {
  claim result.has(variable) and result.is_complete(flow)

  number = variable / 64
  var unset = List.filled(flow.nodes.size, u64(0))
  unset[0] = u64.max_value()
  var waiting = List<Size>()
  for at in reverse 0..flow.nodes.size {
    invariant every later in at..flow.nodes.size { waiting.has(later) }

    waiting.push(at)
  }

  while waiting.pop() is some(at) {
    // Each node has passed its bits on, or is waiting to.
    invariant every other in 0..unset.size {
      waiting.has(other) or is_passed_on(flow, number, unset, other)
    }

    node = flow.nodes[at]
    before = unset[at]
    for done, edge in node.edges {
      invariant waiting.has(at) or unset[at] == before
      invariant every earlier in node.edges[..done] {
        earlier.to < unset.size
          and includes(unset[earlier.to], after(node.action, earlier.way, number, before))
      }

      invariant every other in 0..unset.size {
        other == at or waiting.has(other) or is_passed_on(flow, number, unset, other)
      }

      merged = unset[edge.to] | after(node.action, edge.way, number, before)
      if merged != unset[edge.to] {
        unset[edge.to] = merged
        waiting.push(edge.to)
      }
    }
  }

  prove every other: VariableId {
    every route: List<Step> {
      every end in 0..flow.nodes.size {
        if other / 64 == number
            and leads_to(flow, other, route, end)
            and not supplies(flow, other, route) {
          has_bit(unset[end], other % 64)
        }
      }
    }
  } by {
    route_is_covered(flow, number, unset, other, route, end)
  }

  Batch { number, unset }
}

spec fn includes(mask: u64, part: u64) -> Bool {
  every bit in 0..64 {
    if has_bit(part, bit) { has_bit(mask, bit) }
  }
}

spec fn is_passed_on(flow: Flow, number: Size, unset: [u64], at: Size) -> Bool {
  node = flow.nodes.get(at) else return true
  before = unset.get(at) else return true
  every edge in node.edges {
    edge.to < unset.size and includes(unset[edge.to], after(node.action, edge.way, number, before))
  }
}

proof fn route_is_covered(
  flow: Flow,
  number: Size,
  unset: [u64],
  variable: VariableId,
  route: [Step],
  end: Size,
) {
  require unset.size == flow.nodes.size and unset.size > 0
  require every bit in 0..64 { has_bit(unset[0], bit) }
  require every at in 0..unset.size { is_passed_on(flow, number, unset, at) }
  claim if variable / 64 == number
      and leads_to(flow, variable, route, end)
      and not supplies(flow, variable, route) {
    end < unset.size and has_bit(unset[end], variable % 64)
  }

  if route.last() is some(last) {
    route_is_covered(flow, number, unset, variable, route[..route.size - 1], last.node)
  }
}

fn has_bit(mask: u64, bit: Int) -> Bool {
  require 0 <= bit < 64

  ((mask >> bit) & 1) == 1
}

fn after(action: Action, way: Way, number: Size, unset: u64) -> u64 {
  if way == :exception { return unset }
  match action {
    :assign(variable) if variable / 64 == number => unset & ~(u64(1) << (variable % 64))
    :delete(variable) if variable / 64 == number => unset | (u64(1) << (variable % 64))
    :assign_all => 0
    else => unset
  }
}
