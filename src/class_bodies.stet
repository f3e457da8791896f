// A class's body runs at its `class` statement, so its reads count as its function's.
import ./bytecode { Code, Interest }
import ./callees
import ./flow { Flow }
import ./scopes { Scopes }

// Maps each call that makes a class to its body's place in Module.codes, if it's of interest.
pub fn calls_in(scopes: Scopes, code: Code, interest: Interest) -> Map<Size, Size> {
  var found = Map<Size, Size>()
  copies = callees.calls_by_span(code)
  for at, instruction in code.instructions {
    index = code.reader_made_at(at, interest) else continue
    if not scopes.is_class(index) { continue }
    calls = copies.get(instruction.span) else panic("a class's call has its statement's span")
    for call in calls { found[call] = index }
  }

  found
}

// A class loads its own members and globals alike by name. Returns its body with the globals loaded
// as a function's are, and with the members no longer looking like variables.
pub fn as_function(take body: Code) -> Code {
  members = body.members()
  for edit instruction in body.instructions {
    if instruction.opcode is :load_name | :store_name {
      instruction.opcode = if members.has(instruction.name) { :other } else { :load_global }
    }
  }

  body
}

// Sends every route through each class's body, so that a read there comes before those after it. A
// body in which a route may end can still be skipped, so it never hides what follows the statement.
pub fn rule_out_skipping(edit function: Flow) {
  for body in copy function.class_bodies {
    var may_end = false
    for at in body.start..body.end { may_end = may_end or may_end_route(function, at) }
    function.set_plausible(body.entry, :next, may_end)
  }
}

// Whether this is a `raise`, an exit, or the end of a `while` loop.
fn may_end_route(function: Flow, at: Size) -> Bool {
  node = function.nodes[at]
  match node.instruction.opcode {
    :raise_varargs => true
    :call | :call_function_ex => node.edges.any(edge => edge.way == :next and not edge.is_plausible)
    :jump_forward => false  // Inner code returns by one, to an earlier node.
    else => node.instruction.target is some(to)
      and to <= at
      and function.nodes[to].instruction.opcode != :for_iter
  }
}
