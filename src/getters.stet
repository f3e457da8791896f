// Finds the file's getters: the functions that may return a list that's held somewhere else too.
import ./bytecode { Module }
import ./callees
import ./definitions { Definitions }
import ./expressions { Expressions }
import ./flow { Flow }
import ./list_changes

// `flows` has one for each of Module.codes, and the result has places there.
pub fn find(module: Module, defined: Definitions, flows: [Flow]) -> Set<Size> {
  var waiting = List<Size>(), returners = Map<Size, List<Size>>()
  for scope, code in module.codes {
    source = Expressions.new(module, code, defined)
    trail = Trail.new(source, flows[scope])
    if trail.is_held(source) { waiting.push(scope) }
    for maker in trail.makers {
      for callee in callees.possible_functions(source, maker) {
        returners.get_or_insert(callee, []).push(scope)
      }
    }
  }

  // A function that returns a getter's result is another.
  var found = Set<Size>()
  while waiting.pop() is some(scope) {
    if found.add(scope) and returners.get(scope) is some(others) { waiting.extend(others) }
  }

  found
}

// Where a function's results come from, by way of its own variables.
type Trail {
  makers: Set<Size> = Set(),
  loads: Set<Size> = Set(),  // Those of a variable while it has a value that may be returned.
  has_argument: Bool = false,
}

fn Trail.new(source: Expressions, function: Flow) -> Trail {
  code = source.code
  var trail = Trail {}, takers = List<Size>(), seen = Set<(Size, Text)>()
  for at, instruction in code.instructions {
    if instruction.opcode == :return_value { takers.push(at) }
  }

  while takers.pop() is some(taker) {
    for maker in source.operands.find(taker, 0).makers {
      if source.loaded_at(maker) is some(name) and name.scope == code.index {
        takers.append(trail.follow_back(source, function, maker, edit seen))
      } else {
        trail.makers.add(maker)
      }
    }
  }

  trail
}

// Returns the assignments that may have given a variable the value that's loaded here.
fn Trail.follow_back(
  edit self,
  source: Expressions,
  function: Flow,
  load: Size,
  edit seen: Set<(Size, Text)>,
) -> List<Size> {
  code = source.code
  text = code.instructions[load].name
  var stores = List<Size>(), waiting: List<Size> = [load]
  while waiting.pop() is some(at) {
    if not seen.add((at, text)) { continue }
    if at == 0 and code.parameters.has(text) { @has_argument = true }

    // Inner code's nodes come after the function's own. An update keeps the same list.
    if code.instructions.get(at)?.name == text {
      if source.loaded_at(at) is not none { @loads.add(at) }
      if source.stored_at(at) is not none and not code.is_update(at) {
        stores.push(at)
        continue
      }
    }

    waiting.extend(function.nodes[at].sources)
  }

  stores
}

// Whether the function may return what it was given, looked up or stored.
fn Trail.is_held(self, source: Expressions) -> Bool {
  @has_argument
    or @makers.any(at => list_changes.is_held(source, at) or may_look_up(source, at))
    or stored_values(source).any(at => @makers.has(at) or @loads.has(at))
}

// A class's own `get` usually calls a dict's.
fn may_look_up(source: Expressions, call: Size) -> Bool {
  callees.trailing_names(source, call).any(
    path => path.cut_last('.') is (owner, some("get" | "setdefault"))
      and owner != "self"
      and not source.defined.functions_of(source.code.index, path).is_empty()
  )
}

// Returns the makers of what this code puts in an attribute, an item or an outer variable.
fn stored_values(source: Expressions) -> List<Size> {
  var found = List<Size>()
  for at, instruction in source.code.instructions {
    above = match instruction.opcode {
      :store_attr => 1
      :store_subscr => 2
      _ if source.stored_at(at) is some(name) and name.scope != source.code.index => 0
      else => continue
    }

    found.append(source.operands.find(at, above).makers)
  }

  found
}
