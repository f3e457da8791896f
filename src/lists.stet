// What each of a file's instructions does with a list in a plain variable. A tuple, a string, a set
// or a dict counts as a list.
import ./bytecode { Module }
import ./closures
import ./definitions { Definitions }
import ./expressions { Expressions }
import ./flow { Position, Way }
import ./list_changes
import ./list_checks
import ./scopes { Name }
import ./subjects { last_part }

pub type Event =
  | checked(Way)  // A branch only goes this way if the list has items.
  | looped        // A `for` statement over it starts.
  | assigned

pub type Lists {
  pub readonly events: Map<Position, (Name, Event)> = Map(),
  pub readonly risks: Set<Position> = Set(),  // Where some list may be emptied.
}

pub fn Lists.new(module: Module, defined: Definitions) -> Lists {
  var found = Lists {}
  for scope, code in module.codes {
    source = Expressions.new(code, defined)
    kind = last_part(code.name)
    has_statements = not closures.is_comprehension(kind) and kind != "<genexpr>"
    for at in 0..code.instructions.size {
      position = Position { scope, at }
      if list_changes.may_empty(source, at) { found.risks.add(position) }
      if source.stored_at(at) is some(list) {
        // An update keeps the same list. Whether it empties it depends on its operator.
        if not closures.is_update(code, at) { found.events[position] = (list, :assigned) }
      } else if has_statements and list_checks.check_at(source, at) is some(check) {
        found.events[position] = (check.list, :checked(check.way))
      } else if has_statements and list_checks.loop_at(source, at) is some(list) {
        found.events[position] = (list, :looped)
      }
    }
  }

  found
}
