// Which variable a name refers to, where several functions of a file use that name.
import ./bytecode { Instruction, Module }
import ./dotted_names { last_part }

// A variable. Its scope is the place in Module.codes of the code that owns it, so a global's is 0.
pub data Name { scope: Size, text: Text }

// Returns a spelling that no other variable of the file has. A global's is just its name.
pub fn Name.qualified(self) -> Text {
  if @scope == 0 { @text } else { "{@scope}.{@text}" }
}

// `name` is as its `def` or `class` statement spells it.
data Scope { parent: Size, name: Text, locals: Set<Text>, members: Set<Text> }

pub type Scopes { all: List<Scope> }

pub fn Scopes.new(module: Module) -> Scopes {
  var all = module.codes.map(code => Scope {
    parent: 0,
    name: last_part(code.name),
    locals: Set.of(code.locals),
    members: code.members(),
  })

  for parent, code in module.codes {
    for instruction in code.instructions {
      if instruction.constant is some(:code(inner)) { all[inner].parent = parent }
    }
  }

  Scopes { all }
}

// Returns the code that this one is written in.
pub fn Scopes.parent(self, scope: Size) -> Size { @all[scope].parent }

// Whether this code is a class's body.
pub fn Scopes.is_class(self, scope: Size) -> Bool {
  scope != 0 and not @all[scope].members.is_empty()
}

// Returns the variable or the member that's assigned by this code's `def` or `class` statement.
pub fn Scopes.name_of(self, scope: Size) -> Name {
  parent = @parent(scope)
  text = @mangled(parent, @all[scope].name)
  if @is_class(parent) { Name { scope: parent, text } } else { @look_up(parent, text) }
}

// Anywhere inside a class Job, the compiler turns `__width` into `_Job__width`.
fn Scopes.mangled(self, scope: Size, text: Str) -> Text {
  if scope == 0 or not text.starts_with("__") or text.ends_with("__") { return text }
  if not @is_class(scope) { return @mangled(@parent(scope), text) }
  class = @all[scope].name
  stem = class[class.skip(0, "_")..]
  if stem.is_empty() { text } else { "_{stem}{text}" }
}

// Returns the variable that a plain name refers to in this scope. A class's body has no locals, so
// its methods don't see its names.
pub fn Scopes.look_up(self, scope: Size, text: Str) -> Name {
  var owner = scope
  while owner != 0 and not @all[owner].locals.has(text) { owner = @all[owner].parent }
  Name { scope: owner, text }
}

// Returns the variable that an instruction in this scope loads, assigns or deletes.
pub fn Scopes.name_in(self, scope: Size, instruction: Instruction) -> Name? {
  text = instruction.name
  match try instruction.opcode.storage() {
    :global => Name { scope: 0, text }
    :cell => @look_up(scope, text)
    :by_name if instruction.opcode.is_load() and not @all[scope].members.has(text) => Name {
      scope: 0,
      text,
    }
    :fast | :by_name => Name { scope, text }
  }
}
