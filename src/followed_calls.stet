// Which calls are followed from the top level into the file's own functions.
import ./bytecode { Module, Span }
import ./callees
import ./definitions { Definitions }
import ./flow { Flow }
import ./scopes { Name }

// Maps the name of each function that can be followed to its place in Module.codes.
pub fn followable(module: Module, defined: Definitions) -> Map<Text, Size> {
  var found = Map<Text, Size>()
  top_level = module.codes[0]
  for at, store in top_level.instructions {
    if not store.opcode.is_store() { continue }
    index = top_level.function_made_at(at - 1) else continue
    code = module.codes[index]

    // A `def` in a `finally` is compiled twice. A lambda has a name of its own.
    meanings = defined.variables.get(Name { scope: 0, text: store.name })
      else panic("a store defines its name")
    if meanings.all(meaning => meaning == :function(index))
        and code.name == store.name
        and not code.instructions.any(each => each.opcode == :return_generator) {
      found[store.name] = index
    }
  }

  found
}

// Returns the nodes that call one of the functions by its plain name.
pub fn find(module: Module, caller: Flow, functions: Map<Text, Size>) -> List<Size> {
  // The compiler may make copies of a call, and they have the same span.
  var called = Set<(Text, Span?)>()
  for node in caller.nodes {
    load = node.instruction
    if load.opcode != :load_global or not functions.has(load.name) { continue }
    code = module.codes[node.position.scope]
    call = callees.sure_call_of(code, node.position.at) else continue
    called.add((load.name, code.instructions[call].span))
  }

  var found = List<Size>()
  for at, node in caller.nodes {
    if functions.has(node.leading_name) and called.has((node.leading_name, node.instruction.span)) {
      found.push(at)
    }
  }

  found
}
