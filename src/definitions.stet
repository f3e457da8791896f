// Everything that a file binds to each of its names, so that we can tell what a call may run.
import ./bytecode { Code, Module }
import ./callees
import ./classes { Classes }
import ./dotted_names { last_part }
import ./inputs { Inputs }
import ./scopes { Name, Scopes }

pub type Definition =
  // Its place in Module.codes. A decorator may replace it, which makes it `other`.
  | function(Size)
  | imported(Text)  // Such as "sys.exit".
  | other

// What a class's body assigns to a name. `class` is that body's place in Module.codes.
pub data Member { class: Size, definition: Definition }

pub type Definitions {
  pub readonly scopes: Scopes,
  pub readonly inputs: Inputs,
  pub readonly classes: Classes,
  pub readonly variables: Map<Name, List<Definition>> = Map(),
  pub readonly members: Map<Text, List<Member>> = Map(),  // Those of all the classes.
  pub readonly assigned_attributes: Set<Text> = Set(),
  functions: Map<Name, List<Size>> = Map(),  // Each `def` or lambda, even if it's decorated.
  // The dotted names that each variable is assigned, and the scopes where that's done.
  aliases: Map<Name, List<(Size, Text)>> = Map(),
}

pub fn Definitions.new(module: Module) -> Definitions {
  scopes = Scopes.new(module)
  inputs = Inputs.new(module)
  var found = Definitions { classes: Classes.new(module, scopes, inputs), scopes, inputs }
  for scope, code in module.codes {
    stores = stores_in(code, scope, found.scopes)
    found.add_variables(code, scope, stores)
    found.add_members(code, scope, stores)
    found.add_functions(scope, stores)
  }

  found
}

// An instruction that assigns a variable. If that's a call's result, `callee` is its leading name.
data Store { at: Size, name: Name, definition: Definition, callee: Text? }

fn stores_in(code: Code, scope: Size, scopes: Scopes) -> List<Store> {
  var stores = List<Store>()
  called = callees.leading_names(code)
  for at, instruction in code.instructions {
    if not instruction.opcode.is_store() { continue }
    stores.push(Store {
      at,
      name: scopes.name_in(scope, instruction) else panic("a store names a variable"),
      definition: definition_at(code, at, called),
      callee: if code.instructions[at - 1].opcode == :call { called[at - 1] } else { none },
    })
  }

  stores
}

fn Definitions.add_variables(edit self, code: Code, scope: Size, stores: [Store]) {
  for text in code.parameters {
    @variables.get_or_insert(Name { scope, text }, []).push(:other)
  }

  for store in stores {
    @variables.get_or_insert(store.name, []).push(store.definition)
  }
}

// An object gets a member from its class's body, or by having an attribute assigned.
fn Definitions.add_members(edit self, code: Code, scope: Size, stores: [Store]) {
  for instruction in code.instructions {
    if instruction.opcode == :store_attr { @assigned_attributes.add(instruction.name) }
  }

  if not @scopes.is_class(scope) { return }
  for store in stores {
    if code.instructions[store.at].opcode != :store_name { continue }
    member = Member { class: scope, definition: store.definition }
    @members.get_or_insert(store.name.text, []).push(member)
  }
}

// Notes which names may stand for the code at `scope`, or for a function that it assigns.
fn Definitions.add_functions(edit self, scope: Size, stores: [Store]) {
  if scope != 0 and not @scopes.is_class(scope) {
    @functions.get_or_insert(@scopes.name_of(scope), []).push(scope)
  }

  for store in stores {
    if store.definition is :function(index) {
      @functions.get_or_insert(store.name, []).push_unique(index)
      continue
    }

    // Only a wrapper's result stands for what it was given.
    if store.callee is some(callee) and not @inputs.is_wrapper(callee) { continue }
    for path in @inputs.at(scope, store.at) {
      @aliases.get_or_insert(store.name, []).push((scope, path))
    }
  }
}

// Returns the file's functions that the dotted name may stand for in this scope.
pub fn Definitions.functions_of(self, scope: Size, path: Str) -> List<Size> {
  var found = List<Size>(), seen = Set<Name>(), waiting = @candidates(scope, path)
  while waiting.pop() is some(name) {
    if not seen.add(name) { continue }
    if @functions.get(name) is some(own) { found.extend(own) }
    aliases = @aliases.get(name) else continue
    for (its_scope, its_path) in aliases { waiting.append(@candidates(its_scope, its_path)) }
  }

  found
}

// Where we can't tell whose member a path means, it may be any class's, unless it's imported. But
// a class with no subclass keeps `self` to itself.
fn Definitions.candidates(self, scope: Size, path: Str) -> List<Name> {
  known = @resolve(scope, path).filter(name => @variables.has(name))
  if not known.is_empty() or not path.has('.') { return known }
  meanings = @variables.get(@scopes.look_up(scope, path.cut('.').0))
  if meanings is some(all) and all.all(meaning => meaning is :imported(_)) { return [] }
  text = last_part(path)
  if path == "self.{text}" {
    own = Name { scope: @scopes.parent(@scopes.look_up(scope, "self").scope), text }
    is_final =
      @classes.is_made(own.scope) and not @classes.is_inherited(@scopes.name_of(own.scope).text)
    if is_final and @variables.has(own) { return [own] }
  }

  members = @members.get(text) else return []
  members.map(member => Name { scope: member.class, text })
}

// Whether this class defines the member, or one of its bases in this file does. Any plain name in a
// heading is followed, since the caller goes on to look at every class's member of that name.
pub fn Definitions.has_member(self, start: Size, text: Str) -> Bool {
  @classes.any_in_lineage(start, (body, class, edit parents) => {
    if @variables.has(Name { scope: body, text }) { return true }
    for path in class.arguments { parents.append(@classes.named(@scopes, body, path)) }
    false
  })
}

// Whether "Test" is in the name of this class or of a base, following the bases in this file.
// That's enough to end a route, so only real bases count, and each is looked up as Python would.
pub fn Definitions.is_test(self, start: Size) -> Bool {
  @classes.any_in_lineage(start, (body, class, edit parents) => {
    if names_test(class.name) or class.bases.any(base => names_test(base)) { return true }
    for base in class.bases {
      for name in @resolve(@scopes.parent(body), base) {
        if @imports_test(name) { return true }
        parents.append(@classes.defining(@scopes, name))
      }
    }

    false
  })
}

// An import may have renamed a test's class.
fn Definitions.imports_test(self, name: Name) -> Bool {
  meanings = @variables.get(name) else return false
  meanings.any(each => each is :imported(path) and names_test(path))
}

fn names_test(path: Str) -> Bool { last_part(path).contains("Test") }

// Returns the variables or members of classes that a path such as `Outer.Base` may mean here.
fn Definitions.resolve(self, scope: Size, path: Str) -> List<Name> {
  (outer, some(text)) = path.cut_last('.') else {
    own = Name { scope, text: path }
    return [if @variables.has(own) { own } else { @scopes.look_up(scope, path) }]
  }

  var members = List<Name>()
  for name in @resolve(scope, outer) {
    for class in @classes.defining(@scopes, name) { members.push(Name { scope: class, text }) }
  }

  members
}

fn definition_at(code: Code, at: Size, called: [Text]) -> Definition {
  source = code.before(at) else return :other
  match source.opcode {
    :import_name => :imported(source.name.cut('.').0)
    :import_from => {
      statement = code.instructions[..at].last_where(each => each.opcode == :import_name)
        else panic("import_name comes before import_from")
      :imported("{statement.name}.{source.name}")
    }
    :call if called[at - 1] is "staticmethod" | "classmethod" =>
      function_before(code, at - 2) else :other
    else => function_before(code, at) else :other
  }
}

fn function_before(code: Code, at: Int) -> Definition? {
  if code.before(at) is none { none } else { :function(try code.function_made_at(at - 1)) }
}
