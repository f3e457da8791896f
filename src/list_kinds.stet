// Which values are known to be lists. A list is true just if it has items, but an empty generator
// is true too.
import ./bytecode { Module }
import ./callees
import ./comprehensions
import ./definitions { Definitions }
import ./expressions { Expressions }
import ./library
import ./list_changes
import ./scopes { Name }

// Where a value comes from.
type Origin =
  | fixed  // A tuple, a string, or a constant that no loop could go over.
  | list
  | unknown
  | variable(Name)
  | result(Size)  // The function's place in Module.codes.

// What a whole file shows: the origins that may give an unknown value, and those that may give a
// list.
pub type Kinds { defined: read Definitions, unknown: Set<Origin>, lists: Set<Origin> }

pub fn Kinds.new(module: Module, defined: Definitions) -> Kinds {
  var takers = Map<Origin, List<Origin>>()
  for code in module.codes {
    for (origin, taker) in transfers_in(Expressions.new(module, code, defined)) {
      takers.get_or_insert(origin, []).push(taker)
    }
  }

  // `import *` may replace any global.
  has_star = module.codes[0].instructions.any(each => each.opcode == :import_star)
  var unknown: List<Origin> = [:unknown]
  for name, _ in defined.variables {
    if has_star and name.scope == 0 { unknown.push(:variable(name)) }
  }

  Kinds { defined, unknown: spread(takers, unknown), lists: spread(takers, [:list]) }
}

// Whether the variable only ever holds a list or its like.
pub fn Kinds.is_list(self, name: Name) -> Bool {
  @defined.variables.has(name) and not @unknown.has(:variable(name))
}

// Whether it only ever holds something that can't be emptied.
pub fn Kinds.is_fixed(self, name: Name) -> Bool {
  @is_list(name) and not @lists.has(:variable(name))
}

pub fn Kinds.stores_list(self, source: Expressions, store: Size) -> Bool {
  not origins_of(source, store).any(origin => @unknown.has(origin))
}

// Returns each origin of a value that this code assigns, returns or is passed, with what takes it.
fn transfers_in(source: Expressions) -> List<(Origin, Origin)> {
  code = source.code
  var found = List<(Origin, Origin)>()
  for text in code.parameters {
    origin: Origin = if text == code.tuple_parameter {
      :fixed
    } else if text == code.dict_parameter {
      :list
    } else {
      :unknown
    }

    found.push((origin, :variable(Name { scope: code.index, text })))
  }

  for at, instruction in code.instructions {
    if source.stored_at(at) is some(name) and not code.is_update(at) {
      for origin in origins_of(source, at) { found.push((origin, :variable(name))) }
    } else if instruction.opcode == :return_value {
      for origin in origins_of(source, at) { found.push((origin, :result(code.index))) }
    } else if instruction.opcode == :return_generator {
      found.push((:unknown, :result(code.index)))
    }
  }

  found
}

fn spread(takers: Map<Origin, List<Origin>>, take waiting: List<Origin>) -> Set<Origin> {
  var reached = Set<Origin>()
  while waiting.pop() is some(origin) {
    if reached.add(origin) and takers.get(origin) is some(next) { waiting.extend(next) }
  }

  reached
}

// Returns those of the value that's on top of the stack as this instruction starts.
fn origins_of(source: Expressions, user: Size) -> List<Origin> {
  source.operands.find(user, 0).makers.map(maker => origin_at(source, maker))
}

fn origin_at(source: Expressions, maker: Size) -> Origin {
  if source.loaded_at(maker) is some(name) {
    return if source.defined.variables.has(name) { :variable(name) } else { :unknown }
  }

  match source.code.instructions[maker].opcode {
    :load_const | :build_tuple | :list_to_tuple | :format_value | :build_string => :fixed
    :build_list | :build_set | :build_map | :build_const_key_map | :list_append | :list_extend
      | :set_add | :set_update | :map_add | :dict_update => :list
    // None of Python's iterators comes from an operator or a slice.
    :binary_op => :list
    :binary_subscr if list_changes.is_slice(source, maker) => :list
    :call if comprehensions.called_at(source.module, source.operands, maker)?.form == :collection =>
      :list
    :call => match callees.library_name(source, maker) {
      some(callee) if library.makes_list(callee) => :list
      some(callee) if library.makes_fixed(callee) => :fixed
      else => if callees.sure_function(source, maker) is some(index) {
        :result(index)
      } else {
        :unknown
      }
    }
    else => :unknown
  }
}
