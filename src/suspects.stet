// A quick first pass, which finds the few variables that are worth a search. A file's top level may
// have thousands, so this follows 64 at a time, with a bit for each that's set if it may be unset.
import ./flow { Action, Flow, VariableId, Way }
import ./routes { Step, leads_to, supplies }

// What's known of the variables from 64 * `number` on, as each node starts.
pub type Batch { number: Size, unset: List<u64> }

pub fn Batch.has(self, variable: VariableId) -> Bool { variable / 64 == @number }

// If this is false, every route to the node supplies a value.
pub fn Batch.suspects(self, variable: VariableId, at: Size) -> Bool {
  has_bit(@unset[at], variable % 64)
}

// Whether the batch suspects each of its variables wherever a route leaves it unset.
pub spec fn Batch.is_complete(self, flow: Flow) -> Bool {
  @unset.size == flow.nodes.size and every variable: VariableId {
    every route: List<Step> {
      every end in 0..flow.nodes.size {
        if @has(variable)
            and leads_to(flow, variable, route, end)
            and not supplies(flow, variable, route) {
          has_bit(@unset[end], variable % 64)
        }
      }
    }
  }
}

pub fn Batch.around(flow: Flow, variable: VariableId) -> Batch {
  claim result.has(variable) and result.is_complete(flow)

  number = variable / 64
  var unset = List.filled(flow.nodes.size, u64(0))
  unset[0] = u64.max_value()
  var waiting = List<Size>.filled_by(flow.nodes.size, at => flow.nodes.size - 1 - at)
  while waiting.pop() is some(at) {
    node = flow.nodes[at]
    before = unset[at]
    for edge in node.edges {
      merged = unset[edge.to] | after(node.action, edge.way, number, before)
      if merged != unset[edge.to] {
        unset[edge.to] = merged
        waiting.push(edge.to)
      }
    }
  }

  Batch { number, unset }
}

fn has_bit(mask: u64, bit: Int) -> Bool {
  require 0 <= bit < 64

  ((mask >> bit) & 1) == 1
}

fn after(action: Action, way: Way, number: Size, unset: u64) -> u64 {
  if way == :exception { return unset }
  match action {
    :assign(variable) if variable / 64 == number => unset & ~(u64(1) << (variable % 64))
    :delete(variable) if variable / 64 == number => unset | (u64(1) << (variable % 64))
    :assign_all => 0
    else => unset
  }
}
