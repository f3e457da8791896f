// A file's `class` statements, and what each inherits from.
import ./bytecode { Module }
import ./dotted_names { last_part }
import ./inputs { Inputs }
import ./scopes { Name, Scopes }
import ./stack

pub data Class {
  name: Text,
  // Every dotted name in its heading, as Inputs gives them. Those of keywords such as `metaclass=`
  // come first.
  arguments: List<Text>,
  keyword_count: Size,
}

// Returns just the names that its bases begin with. A metaclass's name says nothing of the class.
pub fn Class.bases(self) -> List<Text> {
  @arguments[@keyword_count..].filter(base => not base.starts_with("."))
}

// Both are places in Module.codes.
data Statement { written_in: Size, body: Size }

pub type Classes {
  by_body: Map<Size, Class> = Map(),
  by_variable: Map<Name, List<Statement>> = Map(),
  inherited: Set<Text> = Set(),  // The last word of each name in any heading.
}

pub fn Classes.new(module: Module, scopes: Scopes, inputs: Inputs) -> Classes {
  var found = Classes {}
  for scope, code in module.codes {
    for at, instruction in code.instructions {
      some(:code(body)) = instruction.constant else continue
      if not scopes.is_class(body) { continue }

      // A class's body is made into a function, which is passed to a call along with the bases.
      (call, _) = stack.consumer(code, at + 1) else panic("a class's body is used")
      has_keywords = code.instructions[call - 1].opcode == :kw_names
      class = Class {
        name: last_part(module.codes[body].name),
        arguments: inputs.at(scope, call),
        keyword_count: if has_keywords { inputs.at(scope, call - 1).size } else { 0 },
      }

      for path in class.arguments { found.inherited.add(last_part(path)) }
      found.by_body[body] = class
      variable = scopes.look_up(scope, scopes.name_of(body).text)
      found.by_variable.get_or_insert(variable, []).push(Statement { written_in: scope, body })
    }
  }

  found
}

// Returns the class whose body is at this place in Module.codes.
pub fn Classes.get(self, body: Size) -> read Class? { @by_body.get(body) }

// The compiler drops a statement that can't be reached, but may keep its body. Scopes.is_class is
// still true of that, since it decides what the names inside mean. But the class is never made, so
// no object has its methods.
pub fn Classes.is_made(self, body: Size) -> Bool { @by_body.has(body) }

// Whether any class's heading has this word.
pub fn Classes.is_inherited(self, word: Str) -> Bool { @inherited.has(word) }

// Returns the bodies of the classes that a plain name may mean in this scope. One that's written in
// another class counts too, since a class's heading can see the members around it.
pub fn Classes.named(self, scopes: Scopes, scope: Size, text: Str) -> List<Size> {
  statements = @by_variable.get(scopes.look_up(scope, text)) else return []
  statements.map(statement => statement.body)
}

// Returns just those whose statements are in the name's own scope.
pub fn Classes.defining(self, scopes: Scopes, name: Name) -> List<Size> {
  statements = @by_variable.get(scopes.look_up(name.scope, name.text)) else return []
  statements.filter(each => each.written_in == name.scope).map(each => each.body)
}

// Whether this class or one of its ancestors passes the test. `parents` gives the bodies of the
// classes that one inherits from.
pub fn Classes.any_in_lineage(
  self,
  start: Size,
  parents: fn(Size, Class) -> List<Size>,
  passes: fn(Size, Class) -> Bool,
) -> Bool {
  var seen = Set<Size>(), waiting: List<Size> = [start]
  while waiting.pop() is some(body) {
    class = @by_body.get(body) else continue
    if not seen.add(body) { continue }
    if passes(body, class) { return true }
    waiting.append(parents(body, class))
  }

  false
}
