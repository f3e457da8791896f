// Everything that a file binds to each of its names, so that we can tell what a call may run.
import ./bytecode { Code, Module }
import ./callees
import ./dotted_names { last_part }
import ./inputs
import ./scopes { Name, Scopes }
import ./stack

pub type Definition =
  // Its place in Module.codes. A decorator may replace it, which makes it `other`.
  | function(Size)
  | imported(Text)  // Such as "sys.exit".
  | other

// Calling what one of these returns comes to calling its first argument, or that argument's class.
const library_wrappers: [Str] = [
  "contextmanager", "asynccontextmanager", "partial", "partialmethod", "staticmethod",
  "classmethod", "property", "type",
]

// A class statement's name and bases, without any keyword such as `metaclass=`.
data Heading { name: Text, bases: List<Text> }

pub type Definitions {
  pub readonly scopes: Scopes,
  pub readonly variables: Map<Name, List<Definition>> = Map(),
  pub readonly members: Map<Text, List<Definition>> = Map(),  // What any class's body defines.
  pub readonly assigned_attributes: Set<Text> = Set(),
  pub readonly bases: Map<Size, List<Text>> = Map(),  // For each class, as they're written.
  classes: Map<Name, List<Size>> = Map(),
  base_names: Set<Text> = Set(),  // What any class inherits from.
  headings: Map<Size, Heading> = Map(),
  statements: Map<Name, List<Size>> = Map(),  // Classes, by the code that they're written in.
  inputs: List<Map<Size, List<Text>>> = [],   // For each code, as inputs.find gives them.
  functions: Map<Name, List<Size>> = Map(),   // Each `def` or lambda, even if it's decorated.
  // The dotted names that each variable is assigned, and the scopes where that's done.
  aliases: Map<Name, List<(Size, Text)>> = Map(),
  owners: Map<Text, Set<Size>> = Map(),  // The classes that define each member.
}

pub fn Definitions.new(module: Module) -> Definitions {
  var found = Definitions { scopes: Scopes.new(module) }
  wrappers = wrappers_in(module)
  for scope, code in module.codes {
    if not code.is_class() {
      found.functions.get_or_insert(found.scopes.name_of(scope), []).push(scope)
    }

    for text in code.parameters { found.define(Name { scope, text }, :other) }
    called = callees.leading_names(code)
    taken = inputs.find(code, wrappers)
    for at, instruction in code.instructions {
      if instruction.opcode == :store_attr { found.assigned_attributes.add(instruction.name) }
      if instruction.opcode.is_store() {
        name = found.scopes.name_in(scope, instruction) else panic("a store names a variable")
        definition = definition_at(code, at, called)
        found.define(name, definition)
        if instruction.opcode == :store_name and scope != 0 {
          found.members.get_or_insert(name.text, []).push(definition)
          found.owners.get_or_insert(name.text, Set()).add(scope)
        }

        if definition is :function(index) {
          found.functions.get_or_insert(name, []).push_unique(index)
        } else if code.instructions[at - 1].opcode != :call
            or wrappers.has(last_part(called[at - 1])) {
          for path in taken.get(at) else [] {
            found.aliases.get_or_insert(name, []).push((scope, path))
          }
        }
      }

      // A class's body is made into a function, which is passed to a call along with the bases.
      if instruction.constant is some(:code(inner)) and module.codes[inner].is_class() {
        name = found.scopes.look_up(scope, found.scopes.name_of(inner).text)
        found.classes.get_or_insert(name, []).push(inner)
        (call, _) = stack.consumer(code, at + 1) else panic("a class's body is used")
        arguments = taken.get(call) else []
        found.bases[inner] = arguments
        for base in arguments { found.base_names.add(last_part(base)) }

        has_keywords = code.instructions[call - 1].opcode == :kw_names
        keyword_count = if has_keywords { taken.get(call - 1)?.size else 0 } else { 0 }
        found.headings[inner] = Heading {
          name: last_part(module.codes[inner].name),
          bases: arguments[keyword_count..].filter(base => not base.starts_with(".")),
        }

        found.statements.get_or_insert(Name { scope, text: name.text }, []).push(inner)
      }
    }

    found.inputs.push(taken)
  }

  found
}

// An import may have renamed one.
fn wrappers_in(module: Module) -> Set<Text> {
  var found = Set.of(library_wrappers.map(name => "{name}"))
  for code in module.codes {
    for at, instruction in code.instructions {
      if instruction.opcode == :import_from and library_wrappers.has(instruction.name) {
        found.add(code.instructions[at + 1].name)
      }
    }
  }

  found
}

// Returns the dotted names of the values that an instruction in this scope takes.
pub fn Definitions.inputs_at(self, scope: Size, at: Size) -> List<Text> {
  @inputs[scope].get(at) else []
}

// Returns the file's functions that the dotted name may stand for in this scope.
pub fn Definitions.functions_of(self, scope: Size, path: Str) -> List<Size> {
  var found = List<Size>(), seen = Set<Name>(), waiting = @candidates(scope, path)
  while waiting.pop() is some(name) {
    if not seen.add(name) { continue }
    if @functions.get(name) is some(own) { found.extend(own) }
    aliases = @aliases.get(name) else continue
    for (its_scope, its_path) in aliases { waiting.append(@candidates(its_scope, its_path)) }
  }

  found
}

// Where we can't tell whose member a path means, it may be any class's, unless it's imported. But
// a class with no subclass keeps `self` to itself.
fn Definitions.candidates(self, scope: Size, path: Str) -> List<Name> {
  known = @resolve(scope, path).filter(name => @variables.has(name))
  if not known.is_empty() or not path.has('.') { return known }
  meanings = @variables.get(@scopes.look_up(scope, path.cut('.').0))
  if meanings is some(all) and all.all(meaning => meaning is :imported(_)) { return [] }
  text = last_part(path)
  if path == "self.{text}" {
    own = Name { scope: @scopes.parent(@scopes.look_up(scope, "self").scope), text }
    is_final = @bases.has(own.scope) and not @base_names.has(@scopes.name_of(own.scope).text)
    if is_final and @variables.has(own) { return [own] }
  }

  owners = @owners.get(text) else return []
  owners.map(class => Name { scope: class, text })
}

fn Definitions.define(edit self, name: Name, definition: Definition) {
  @variables.get_or_insert(name, []).push(definition)
}

// Whether this class defines the member, or one of its bases in this file does.
pub fn Definitions.has_member(self, class: Size, text: Str) -> Bool {
  var seen = Set<Size>(), waiting: List<Size> = [class]
  while waiting.pop() is some(scope) {
    bases = @bases.get(scope) else continue
    if not seen.add(scope) { continue }
    if @variables.has(Name { scope, text }) { return true }
    for base in bases {
      if @classes.get(@scopes.look_up(scope, base)) is some(found) { waiting.extend(found) }
    }
  }

  false
}

// Whether "Test" is in the name of this class or of a base, following the bases in this file.
pub fn Definitions.is_test(self, class: Size) -> Bool {
  var seen = Set<Size>(), waiting: List<Size> = [class]
  while waiting.pop() is some(scope) {
    heading = @headings.get(scope) else continue
    if not seen.add(scope) { continue }
    if names_test(heading.name) { return true }
    for base in heading.bases {
      if names_test(base) { return true }
      for name in @resolve(@scopes.parent(scope), base) {
        if @statements.get(name) is some(found) { waiting.extend(found) }

        // An import may have renamed it.
        meanings = @variables.get(name) else continue
        if meanings.any(each => each is :imported(path) and names_test(path)) { return true }
      }
    }
  }

  false
}

fn names_test(path: Str) -> Bool { last_part(path).contains("Test") }

// Returns the variables or members of classes that a path such as `Outer.Base` may mean here.
fn Definitions.resolve(self, scope: Size, path: Str) -> List<Name> {
  (outer, some(text)) = path.cut_last('.') else {
    own = Name { scope, text: path }
    return [if @variables.has(own) { own } else { @scopes.look_up(scope, path) }]
  }

  var members = List<Name>()
  for name in @resolve(scope, outer) {
    classes = @statements.get(name) else continue
    for class in classes { members.push(Name { scope: class, text }) }
  }

  members
}

fn definition_at(code: Code, at: Size, called: [Text]) -> Definition {
  source = code.before(at) else return :other
  match source.opcode {
    :import_name => :imported(source.name.cut('.').0)
    :import_from => {
      statement = code.instructions[..at].last_where(each => each.opcode == :import_name)
        else panic("import_name comes before import_from")
      :imported("{statement.name}.{source.name}")
    }
    :call if called[at - 1] is "staticmethod" | "classmethod" =>
      function_before(code, at - 2) else :other
    else => function_before(code, at) else :other
  }
}

fn function_before(code: Code, at: Int) -> Definition? {
  if code.before(at) is none { none } else { :function(try code.function_made_at(at - 1)) }
}
