// Finds the variables whose truth may change with no assignment, as a list's does when it's filled
// or emptied. They aren't simple flags.
import ./bytecode { Code, Module, Opcode }
import ./callees
import ./comprehensions
import ./dotted_names { last_part }
import ./flow { Flow }
import ./library
import ./operands { Operands }
import ./scopes { Name, Scopes }
import ./stack { consumer }

// What one instruction shows about the variable that it loads or assigns.
type Sign = is_reassigned | is_resized | is_collection | is_handed_on

// What a whole file shows about its variables, since any call may run any of its code.
pub type Signs { seen: Set<(Name, Sign)> }

// Of the names that one function uses, those that a call may assign, and those whose truth may
// change with no assignment.
pub data Changes { reassigned: Set<Text> = Set(), resized: Set<Text> = Set() }

pub fn Signs.new(module: Module, scopes: Scopes) -> Signs {
  var seen = Set<(Name, Sign)>()
  loaded = loaded_names(module, scopes)
  for scope, code in module.codes {
    reader = Reader {
      module,
      code,
      operands: Operands.new(code),
      callees: callees.leading_names(code),
      takers: container_takers(code),
    }

    for at, instruction in code.instructions {
      name = scopes.name_in(scope, instruction) else continue
      is_own = name.scope == scope
      if loaded.has(name) {
        for sign in reader.signs_at(at, is_own) { seen.add((name, sign)) }
      }

      if instruction.opcode.is_write() and not is_own { seen.add((name, :is_reassigned)) }
    }
  }

  Signs { seen }
}

// Any other variable is only tested as it's assigned, so its value needn't be traced.
fn loaded_names(module: Module, scopes: Scopes) -> Set<Name> {
  var loaded = Set<Name>()
  for scope, code in module.codes {
    for instruction in code.instructions {
      if not instruction.opcode.is_load() { continue }
      loaded.add(scopes.name_in(scope, instruction) else panic("a load names a variable"))
    }
  }

  loaded
}

// `scope` is the function's place in Module.codes.
pub fn Signs.changes_in(self, function: Flow, scope: Size, scopes: Scopes) -> Changes {
  var changes = Changes {}
  for node in function.nodes {
    name = scopes.name_in(scope, node.instruction) else continue
    if @seen.has((name, :is_reassigned)) { changes.reassigned.add(name.text) }
    if @may_resize(name) { changes.resized.add(name.text) }
  }

  changes
}

// The same for all of the file's variables, by their qualified names.
pub fn Signs.all_changes(self) -> Changes {
  var changes = Changes {}
  for (name, sign) in @seen {
    if sign == :is_reassigned { changes.reassigned.add(name.qualified()) }
    if @may_resize(name) { changes.resized.add(name.qualified()) }
  }

  changes
}

// Passing a Boolean to a function can't change it, so being handed on only counts for a variable
// that's also used as a collection.
fn Signs.may_resize(self, name: Name) -> Bool {
  @seen.has((name, :is_resized))
    or (@seen.has((name, :is_handed_on)) and @seen.has((name, :is_collection)))
}

// Reads the signs in one code.
type Reader {
  module: read Module,
  code: read Code,
  operands: Operands,
  callees: List<Text>,
  takers: Map<Size, Size>,
}

// `is_own` says whether the variable belongs to this code.
fn Reader.signs_at(self, at: Size, is_own: Bool) -> List<Sign> {
  match @code.instructions[at].opcode.access() {
    some(:load) => {
      if is_resized(@code, at) or is_loop_test(@code, at) { return [:is_resized] }
      [@sign_of_value(at, is_own) else return []]
    }
    some(:store) => @signs_of_store(at, is_own)
    else => []
  }
}

fn Reader.signs_of_store(self, at: Size, is_own: Bool) -> List<Sign> {
  // In `a = b = []` and `f(a := [])`, the store takes a copy, and the value goes on to another use.
  takes_copy =
    @code.before(at) is some(source) and source.opcode == :copy_top and source.argument == 1
  value = @operands.find(if takes_copy { at - 1 } else { at }, 0)
  if value.makers.all(maker => @code.instructions[maker].opcode == :load_const) { return [] }

  var signs = value.makers.filter_map(maker => @sign_of_maker(maker))
  if value.is_copied { signs.push(:is_handed_on) }
  if takes_copy and @sign_of_value(at, is_own) is some(sign) { signs.push(sign) }
  signs
}

fn Reader.sign_of_maker(self, at: Size) -> Sign? {
  opcode = @code.instructions[at].opcode
  if is_builder(opcode) or is_filler(opcode) {
    return if opcode is :build_tuple | :list_to_tuple { none } else { :is_collection }
  }

  if opcode != :call { return none }
  callee = last_part(@callees[at])
  if callee == "defaultdict" { return :is_resized }  // Just looking up a key can add it.

  // A plain generator expression counts here, unlike in list_kinds.stet. There a wrong guess would
  // hide a crash, and here it only has a flag forgotten.
  is_comprehension = comprehensions.called_at(@module, @operands, at)?.starts_async == false
  if is_comprehension or library.is_named_like_constructor(callee) { :is_collection } else { none }
}

// Returns what's shown by the use of the value that this instruction leaves on top of the stack.
fn Reader.sign_of_value(self, at: Size, is_own: Bool) -> Sign? {
  if @code.instructions[at + 1].opcode == :load_method { return none }

  (user, above) = try consumer(@code, at)
  opcode = @code.instructions[user].opcode
  match (opcode, above) {
    (:binary_subscr, 1) | (:get_iter | :contains_op, 0) => :is_collection
    (:store_subscr, 0) => none  // It's just the key.
    // In `f(*rows)` and `a, b = rows`, only the items are handed on.
    (:call_function_ex | :unpack_sequence, _) => none
    // A comprehension goes round again once it has added an item to its result.
    (:list_append | :map_add, _) if @code.instructions[user + 1].opcode == :jump_backward =>
      :is_handed_on
    (:list_append | :map_add, _) => @sign_of_use(try @takers.get(user), is_own)
    else => @sign_of_use(if is_builder(opcode) { try @takers.get(user) } else { user }, is_own)
  }
}

// Returns what's shown by storing a value, or by passing it to other code.
fn Reader.sign_of_use(self, user: Size, is_own: Bool) -> Sign? {
  opcode = @code.instructions[user].opcode
  match opcode {
    _ if opcode.is_store() => :is_handed_on
    :store_attr | :store_subscr | :yield_value | :make_function => :is_handed_on
    // These pass on the items of a tuple or a list that the value was put in.
    :unpack_sequence | :get_iter => :is_handed_on
    // In `a, b = c, d`, the values change places before they're stored.
    :swap => {
      (next, _) = try consumer(@code, user, buried: @code.instructions[user].argument - 1)
      @sign_of_use(next, is_own)
    }
    // Once a function returns, it can't test its own variables again.
    :return_value => if is_own { none } else { :is_handed_on }
    :kw_names | :precall | :call_function_ex => {
      distance = try @code.instructions[user..].find_where(
        instruction => instruction.opcode is :call | :call_function_ex
      )
      callee = last_part(@callees[user + distance])
      if callee == "len" {
        :is_collection
      } else if library.is_named_like_reader(callee) {
        none
      } else {
        :is_handed_on
      }
    }
    else => none
  }
}

// Returns whether the value that's loaded here has a method looked up, or an item set or deleted,
// in a way that can change its size.
fn is_resized(code: Code, at: Size) -> Bool {
  next = code.instructions[at + 1]
  if next.opcode is :load_method | :load_attr { return library.is_resizing_method(next.name) }
  (user, above) = consumer(code, at) else return false

  // In `counts[key] += 1`, the new item is on top until it's swapped into place.
  is_container = above == 1 or (above == 2 and code.instructions[user - 1].opcode == :swap)
  is_container and code.instructions[user].opcode is :store_subscr | :delete_subscr
}

// Something has to change in `while queue:`, or the loop wouldn't end. A comprehension's `if` jumps
// back too, but to its `for`.
fn is_loop_test(code: Code, at: Size) -> Bool {
  next = code.instructions[at + 1]
  next.opcode is :pop_jump_if_true | :pop_jump_if_false
    and next.target is some(to)
    and to <= at
    and code.instructions[to].opcode is not :for_iter | :get_anext
}

// Maps each instruction that builds or fills a container to the one that takes it once it's
// complete, along with any that it's inside. The arguments of a call with * or ** are gathered in
// one. A long literal is filled an item at a time, so this works backward, and looks at each item
// once.
fn container_takers(code: Code) -> Map<Size, Size> {
  var takers = Map<Size, Size>()
  for at, instruction in reverse code.instructions {
    if not is_builder(instruction.opcode) and not is_filler(instruction.opcode) { continue }
    (user, _) = consumer(code, at) else continue
    opcode = code.instructions[user].opcode
    taker = if is_builder(opcode) or is_filler(opcode) { takers.get(user) } else { user }
    if taker is some(found) { takers[at] = found }
  }

  takers
}

fn is_builder(opcode: Opcode) -> Bool {
  opcode is :build_tuple | :build_list | :build_set | :build_map | :build_const_key_map
}

fn is_filler(opcode: Opcode) -> Bool {
  opcode is :list_append | :list_extend | :list_to_tuple | :set_add | :set_update | :map_add
    | :dict_merge | :dict_update
}
