// Finds the names that may stand for a context manager that swallows exceptions, or for something
// that makes one.
import ./definitions { Definitions }
import ./dotted_names { last_part }
import ./flow { Flow, Position }
import ./scopes { Name }

// The context managers, from the standard library and pytest, that are meant to swallow exceptions.
const library_swallowers: [Str] = ["suppress", "raises", "assertRaises", "assertRaisesRegex"]

const exit_names: [Str] = ["__exit__", "__aexit__"]

// What a method calls its own object or class.
const own_names: [Str] = ["self", "cls", "self.__class__"]

type Holder =
  | variable(Name)
  | attribute(Text)       // We can't tell whose it is, so this is any object's.
  | code(Size)            // A class or a function, by its place in Module.codes.
  | own_maker(Text)       // A method that gives one if it's called on one, as by returning `cls()`.
  | exit_stacks_in(Size)  // Those of a function that enters a swallower with one.

pub type Swallowers { definitions: read Definitions, holders: Set<Holder> = Set() }

pub fn Swallowers.new(definitions: Definitions) -> Swallowers { Swallowers { definitions } }

// Whether this instruction may store, return, enter or pass on a swallower.
pub fn Swallowers.is_taken_at(self, position: Position) -> Bool {
  @has_any(@definitions.inputs.at(position.scope, position.at), position.scope)
}

// Whether a value in this scope may be a swallower, if it has one of these dotted names.
fn Swallowers.has_any(self, paths: [Text], scope: Size) -> Bool {
  paths.any(path => @has(path, scope))
}

fn Swallowers.has(self, path: Str, scope: Size) -> Bool {
  last = last_part(path)
  if library_swallowers.has(last) { return true }
  if last.ends_with("ExitStack") and @holders.has(:exit_stacks_in(scope)) { return true }
  if path.cut_last('.') is (owner, some(_)) {
    return @holders.has(:attribute(last))
      or ((last == "__class__" or @holders.has(:own_maker(last))) and @has(owner, scope))
  }

  // A class's body sees its own members by their plain names.
  is_member =
    @definitions.classes.is_made(scope) and @definitions.variables.has(Name { scope, text: path })
  if is_member and @holders.has(:attribute(path)) { return true }

  name = @definitions.scopes.look_up(scope, path)
  class = @definitions.scopes.parent(name.scope)
  @holders.has(:variable(name))
    or (own_names.has(path) and @definitions.classes.is_made(class) and @holders.has(:code(class)))
    or (@definitions.variables.get(name) is some(candidates)
      and candidates.any(each => each is :function(index) and @holders.has(:code(index))))
}

// Adds the names that those found so far lead to. Returns whether any was new.
pub fn Swallowers.grow(edit self, flows: [Flow]) -> Bool {
  known_count = @holders.size
  for scope, function in flows {
    parent = @definitions.scopes.parent(scope)
    name = @definitions.scopes.name_of(scope)
    if exit_names.has(name.text) and may_return_true(function) { @add_code(parent) }
    if outlives_exception(function) or @is_swallowing_class(flows, scope) { @add_code(scope) }
    if @definitions.classes.is_made(parent) and @returns_own(function) {
      @holders.add(:own_maker(name.text))
    }

    for at, node in function.nodes {
      if @is_taken_at(node.position) { @follow(function, scope, at) }
    }
  }

  @holders.size > known_count
}

// Whether this is a class that inherits from a swallower, or whose __exit__ may return true.
fn Swallowers.is_swallowing_class(self, flows: [Flow], scope: Size) -> Bool {
  class = @definitions.classes.get(scope) else return false
  @has_any(class.arguments, @definitions.scopes.parent(scope))
    or exit_names.any(
      text => @definitions.variables.has(Name { scope, text })
        and @definitions.functions_of(scope, text).any(index => may_return_true(flows[index]))
    )
}

// Whether this method may return its own object, or a new one of its class.
fn Swallowers.returns_own(self, method: Flow) -> Bool {
  var own = Set.of(own_names.map(name => "{name}"))
  for node in method.nodes {
    inputs = @definitions.inputs.at(node.position.scope, node.position.at)
    if not inputs.any(path => own.has(path)) { continue }
    if node.instruction.opcode == :return_value { return true }
    if node.instruction.opcode.is_store() and node.instruction.opcode.is_local() {
      own.add(node.instruction.name)
    }
  }

  false
}

// Notes where the instruction that takes a swallower puts it.
fn Swallowers.follow(edit self, function: Flow, scope: Size, at: Size) {
  instruction = function.nodes[at].instruction
  match instruction.opcode {
    :return_value => @add_code(scope)
    :store_attr => @holders.add(:attribute(instruction.name))
    :precall => if last_part(function.nodes[at + 1].leading_name) is "enter_context"
        | "enter_async_context" {
      @holders.add(:exit_stacks_in(scope))
    }
    else => if @definitions.scopes.name_in(scope, instruction) is some(name) { @add_name(name) }
  }
}

fn Swallowers.add_code(edit self, scope: Size) {
  @holders.add(:code(scope))
  @add_name(@definitions.scopes.name_of(scope))
}

fn Swallowers.add_name(edit self, name: Name) {
  is_member = @definitions.classes.is_made(name.scope)
  @holders.add(if is_member { :attribute(name.text) } else { :variable(name) })
}

fn may_return_true(function: Flow) -> Bool {
  for at, node in function.nodes {
    if node.instruction.opcode != :return_value { continue }
    returned = function.before(at)?.instruction.constant
    if returned is not some(:null | :boolean(false)) { return true }
  }

  false
}

// Whether this is a generator that can return after an exception is thrown into it.
fn outlives_exception(function: Flow) -> Bool {
  for at, node in function.nodes {
    if node.instruction.opcode != :yield_value { continue }

    // An `await` yields too. The next instruction says which it was, and 3 means an await.
    is_await = function.nodes[at + 1].instruction.argument == 3
    if not is_await and node.handler is some(handler) and function.can_return(handler) {
      return true
    }
  }

  false
}
