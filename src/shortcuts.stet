// Two statements compile to branches that depend on a hidden value, so their bytecode has routes
// that no run takes. This adds an edge for what does happen, and makes the usual one implausible.
import ./flow { Flow }

pub fn add(edit function: Flow) {
  for at in 0..function.nodes.size {
    match function.nodes[at].instruction.opcode {
      :get_iter => enter_literal_loop(edit function, at)
      :check_eg_match => leave_star_clause(edit function, at)
      :prep_reraise_star => function.set_plausible(at + 2, :next, false)
      else => {}
    }
  }
}

// A loop over `(1, 2)`, `[a, b]` or `range(3)` runs at least once.
fn enter_literal_loop(edit function: Flow, get_iter: Size) {
  if function.nodes[get_iter + 1].instruction.opcode != :for_iter { return }
  if not function.nodes[get_iter].has_nonempty_literal
      and not follows_nonempty_range(function, get_iter) {
    return
  }

  function.set_plausible(get_iter, :next, false)
  function.set_plausible(get_iter, :exception, false)
  function.add_jump(get_iter, get_iter + 2)
}

fn follows_nonempty_range(function: Flow, at: Size) -> Bool {
  source = function.before(at) else return false
  source.leading_name == "range"
    and source.instruction.opcode == :call
    and source.instruction.argument == 1
    and function.before(at - 3)?.instruction.opcode == :load_global
    and function.before(at - 2)?.instruction.constant is some(:literal(spelling, true))
    and spelling.starts_with("0x")
}

// All of a `try`'s `except*` clauses lead to one branch, which raises whatever is left over. A run
// only gets past it if a clause matched and finished, so go there straight from the clause's end.
fn leave_star_clause(edit function: Flow, check: Size) {
  mismatch = mismatch_of(function, check)
  var last = mismatch
  while function.nodes[last].instruction.opcode != :prep_reraise_star {
    is_clause = function.nodes[last].instruction.opcode == :check_eg_match
    last = if is_clause { mismatch_of(function, last) } else { last + 1 }
  }

  for source in copy function.nodes[mismatch + 1].sources {
    // A clause that raises gets there too, by `list_append; pop_top; jump_forward`.
    has_raised = function.nodes[source - 2].instruction.opcode == :list_append
      and function.nodes[source - 1].instruction.opcode == :pop_top
    if source != mismatch and not has_raised { function.add_jump(source, last + 3) }
  }
}

fn mismatch_of(function: Flow, check: Size) -> Size {
  function.nodes[check + 2].instruction.target else panic("a branch follows check_eg_match")
}
