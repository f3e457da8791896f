// What each of a file's instructions does with a list in a plain variable. A tuple, a string, a set
// or a dict counts as a list.
import ./bytecode { Module }
import ./comprehensions
import ./definitions { Definitions }
import ./expressions { Expressions }
import ./flow { Flow, Position, Way }
import ./getters
import ./list_changes
import ./list_checks
import ./list_kinds { Kinds }
import ./scopes { Name }

pub type Event =
  | checked(Way, may_be_generator: Bool)  // A branch only goes this way if the list has items.
  | shown_to_be_list
  | looped  // A `for` statement over it starts.
  | assigned(is_list: Bool, is_shared: Bool)
  | emptied  // Or it may be.
  | handed_on

// Whether other code may hold the list after this.
pub fn Event.shares(self) -> Bool { self is :handed_on | :assigned(_, true) }

pub type Lists {
  pub readonly events: Map<Position, (Name, Event)> = Map(),
  pub readonly risks: Set<Position> = Set(),  // Where a list that other code holds may be emptied.
  shared_by_owner: Set<Name> = Set(),
  changed_by_others: Set<Name> = Set(),
}

// `flows` has one for each of Module.codes.
pub fn Lists.new(module: Module, defined: Definitions, flows: [Flow]) -> Lists {
  var found = Lists {}, assigned_by_others = Set<Name>()
  if not has_checked_loop(module, defined) { return found }
  kinds = Kinds.new(module, defined)
  own_getters = getters.find(module, defined, flows)
  for scope, code in module.codes {
    source = Expressions.new(module, code, defined)
    for at in 0..code.instructions.size {
      if list_changes.may_empty(source, at) { found.risks.add(Position { scope, at }) }
      (place, list, event) = event_for(source, kinds, own_getters, at) else continue
      found.events[Position { scope, at: place }] = (list, event)
      if list.scope == scope {
        if event.shares() { found.shared_by_owner.add(list) }
      } else if event is :assigned(_, _) | :emptied | :handed_on {
        found.changed_by_others.add(list)
        if event is :assigned(_, _) { assigned_by_others.add(list) }
      }
    }
  }

  // Any call may have put a generator in such a variable.
  found.events.retain(
    (_, (list, event)) => event is not :checked(_, true) or not assigned_by_others.has(list)
  )

  found
}

// Most files have no list that's both checked and looped over, and need none of this work.
fn has_checked_loop(module: Module, defined: Definitions) -> Bool {
  var checked = Set<Name>(), looped = Set<Name>()
  for code in module.codes {
    source = Expressions.new(module, code, defined)
    for at in 0..code.instructions.size {
      if list_checks.check_at(source, at) is some(check) { checked.add(check.list) }
      if list_checks.loop_at(source, at) is some(list) { looped.add(list) }
    }
  }

  checked.has_any(looped)
}

// Returns the event that this instruction leads to, and where it happens.
fn event_for(
  source: Expressions,
  kinds: Kinds,
  own_getters: Set<Size>,
  at: Size,
) -> (Size, Name, Event)? {
  if source.loaded_at(at) is some(list) {
    next = source.code.instructions[at + 1]
    return match list_changes.use_of(source, at) {
      :harmless if next.opcode == :load_method and next.name == "append" and not next.is_target =>
        (at + 1, list, :shown_to_be_list)
      :harmless => none
      :emptied(user) => (user, list, :emptied)
      :handed_on if kinds.is_fixed(list) => none
      :handed_on => (at, list, :handed_on)
    }
  }

  if source.stored_at(at) is some(list) {
    // An update keeps the same list. Whether it empties it depends on its operator.
    if source.code.is_update(at) { return none }
    is_shared = not kinds.is_fixed(list) and list_changes.is_shared(source, at, own_getters)
    return (at, list, :assigned(kinds.stores_list(source, at), is_shared))
  }

  if list_checks.measured_by(source, at) is some(list) { return (at, list, :shown_to_be_list) }

  if comprehensions.form_of(source.code.name) is not none { return none }
  if list_checks.check_at(source, at) is some(check) {
    return (
      at,
      check.list,
      :checked(check.way, check.is_of_truth and not kinds.is_list(check.list)),
    )
  }

  (at, try list_checks.loop_at(source, at), :looped)
}

// Whether other code may get at the list all the way through a flow that's made of these scopes.
pub fn Lists.is_always_shared(self, list: Name, scopes: Set<Size>) -> Bool {
  @changed_by_others.has(list) or (not scopes.has(list.scope) and @shared_by_owner.has(list))
}
