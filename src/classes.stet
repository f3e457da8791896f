// A file's `class` statements, and what each inherits from.
import ./bytecode { Module }
import ./dotted_names { last_part }
import ./inputs { Inputs }
import ./scopes { Name, Scopes }
import ./stack

pub data Class {
  name: Text,
  arguments: List<Text>,  // Every dotted name in its heading, as Inputs gives them.
  bases: List<Text>,      // Just those that its bases begin with, and so not a metaclass's.
}

pub type Classes {
  by_body: Map<Size, Class> = Map(),
  // The bodies for each variable's name, grouped by the scope that their statements are in.
  by_variable: Map<Name, Map<Size, List<Size>>> = Map(),
  inherited: Set<Text> = Set(),  // The last word of each name in any heading.
}

pub fn Classes.new(module: Module, scopes: Scopes, inputs: Inputs) -> Classes {
  var found = Classes {}
  for scope, code in module.codes {
    for at, instruction in code.instructions {
      some(:code(body)) = instruction.constant else continue
      if not scopes.is_class(body) { continue }

      // A class's body is made into a function, which is passed to a call along with the bases.
      (call, _) = stack.consumer(code, at + 1) else panic("a class's body is used")
      has_keywords = code.instructions[call - 1].opcode == :kw_names
      keyword_count = if has_keywords { inputs.at(scope, call - 1).size } else { 0 }
      arguments = inputs.at(scope, call)
      class = Class {
        name: last_part(module.codes[body].name),
        bases: arguments[keyword_count..].filter(base => not base.starts_with(".")),
        arguments,
      }

      for path in class.arguments { found.inherited.add(last_part(path)) }
      found.by_body[body] = class
      variable = scopes.look_up(scope, scopes.name_of(body).text)
      found.by_variable.get_or_insert(variable, Map()).get_or_insert(scope, []).push(body)
    }
  }

  found
}

// Returns the class whose body is at this place in Module.codes.
pub fn Classes.get(self, body: Size) -> read Class? { @by_body.get(body) }

// The compiler drops a statement that can't be reached, but may keep its body. Scopes.is_class is
// still true of that, since it decides what the names inside mean. But the class is never made, so
// no object has its methods.
pub fn Classes.is_made(self, body: Size) -> Bool { @by_body.has(body) }

// Whether any class's heading has this word.
pub fn Classes.is_inherited(self, word: Str) -> Bool { @inherited.has(word) }

// Returns the bodies of the classes that a plain name may mean in this scope. One that's written in
// another class counts too, since a class's heading can see the members around it.
pub fn Classes.named(self, scopes: Scopes, scope: Size, text: Str) -> List<Size> {
  by_scope = @by_variable.get(scopes.look_up(scope, text)) else return []
  var found = List<Size>()
  for _, bodies in by_scope { found.extend(bodies) }
  found
}

// Returns just those whose statements are in the name's own scope.
pub fn Classes.defining(self, scopes: Scopes, name: Name) -> List<Size> {
  @by_variable.get(scopes.look_up(name.scope, name.text))?.get(name.scope) else []
}

// Whether this class or one of its ancestors passes a test. `visit` is given each class and its
// body, and says whether that one passes. If not, it adds the bodies of the classes to go on to.
pub fn Classes.any_in_lineage(
  self,
  start: Size,
  visit: fn(Size, Class, edit List<Size>) -> Bool,
) -> Bool {
  var seen = Set<Size>(), waiting: List<Size> = [start]
  while waiting.pop() is some(body) {
    class = @by_body.get(body) else continue
    if seen.add(body) and visit(body, class, edit waiting) { return true }
  }

  false
}
