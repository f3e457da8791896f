// Finds the names that may stand for a context manager that swallows exceptions, or for something
// that makes one.
import ./definitions { Definitions }
import ./flow { Flow }
import ./scopes { Name }
import ./subjects { last_part }

// The context managers, from the standard library and pytest, that are meant to swallow exceptions.
const library_swallowers: [Str] = ["suppress", "raises", "assertRaises", "assertRaisesRegex"]

type Holder =
  | variable(Name)
  | attribute(Text)       // We can't tell whose it is, so this is any object's.
  | code(Size)            // A class or a function, by its place in Module.codes.
  | exit_stacks_in(Size)  // Those of a function that enters a swallower with one.

pub type Swallowers { definitions: read Definitions, holders: Set<Holder> = Set() }

pub fn Swallowers.new(definitions: Definitions) -> Swallowers { Swallowers { definitions } }

// Whether a value in this scope may be a swallower, if it begins with one of these dotted names.
pub fn Swallowers.has_any(self, paths: [Text], scope: Size) -> Bool {
  paths.any(path => @has(path, scope))
}

fn Swallowers.has(self, path: Str, scope: Size) -> Bool {
  last = last_part(path)
  if library_swallowers.has(last) { return true }
  if last.ends_with("ExitStack") and @holders.has(:exit_stacks_in(scope)) { return true }
  if path.has('.') { return @holders.has(:attribute(last)) }

  name = @definitions.scopes.look_up(scope, path)
  class = @definitions.scopes.parent(name.scope)
  @holders.has(:variable(name))
    or (path == "self" and @definitions.bases.has(class) and @holders.has(:code(class)))
    or (@definitions.variables.get(name) is some(candidates)
      and candidates.any(each => each is :function(index) and @holders.has(:code(index))))
}

// Adds the names that those found so far lead to. Returns whether any was new.
pub fn Swallowers.grow(edit self, flows: [Flow]) -> Bool {
  known_count = @holders.size
  for scope, function in flows {
    parent = @definitions.scopes.parent(scope)
    if is_swallowing_exit(function) { @add_code(flows[parent], parent) }
    if outlives_exception(function)
        or (@definitions.bases.get(scope) is some(bases) and @has_any(bases, parent)) {
      @add_code(function, scope)
    }

    for at, node in function.nodes {
      if @has_any(node.inputs, scope) { @follow(function, scope, at) }
    }
  }

  @holders.size > known_count
}

// Notes where the instruction that takes a swallower puts it.
fn Swallowers.follow(edit self, function: Flow, scope: Size, at: Size) {
  instruction = function.nodes[at].instruction
  match instruction.opcode {
    :return_value => @add_code(function, scope)
    :store_attr => @holders.add(:attribute(instruction.name))
    :precall => if last_part(function.nodes[at + 1].subject) is "enter_context"
        | "enter_async_context" {
      @holders.add(:exit_stacks_in(scope))
    }
    else => if @definitions.scopes.name_in(scope, instruction) is some(name) { @add_name(name) }
  }
}

fn Swallowers.add_code(edit self, function: Flow, scope: Size) {
  @holders.add(:code(scope))
  parent = @definitions.scopes.parent(scope)
  text = last_part(function.name)
  is_member = @definitions.bases.has(parent)
  @add_name(
    if is_member { Name { scope: parent, text } } else { @definitions.scopes.look_up(parent, text) }
  )
}

fn Swallowers.add_name(edit self, name: Name) {
  is_member = @definitions.bases.has(name.scope)
  @holders.add(if is_member { :attribute(name.text) } else { :variable(name) })
}

// Whether this is an __exit__ method that may return true.
fn is_swallowing_exit(function: Flow) -> Bool {
  if last_part(function.name) is not "__exit__" | "__aexit__" { return false }
  for at, node in function.nodes {
    if node.instruction.opcode != :return_value { continue }
    returned = function.before(at)?.instruction.constant
    if returned is not some(:null | :boolean(false)) { return true }
  }

  false
}

// Whether this is a generator that can return after an exception is thrown into it.
fn outlives_exception(function: Flow) -> Bool {
  for at, node in function.nodes {
    if node.instruction.opcode != :yield_value { continue }

    // An `await` yields too. The next instruction says which it was, and 3 means an await.
    is_await = function.nodes[at + 1].instruction.argument == 3
    if not is_await and node.handler is some(handler) and function.can_return(handler) {
      return true
    }
  }

  false
}
