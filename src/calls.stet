// Which calls are followed from the top level into the file's own functions.
import ./bytecode { Code, Module, Span }
import ./callees
import ./definitions { Definitions }
import ./flow { Flow }
import ./scopes { Name }
import ./stack

// Maps the name of each function that can be followed to its place in Module.codes.
pub fn followable(module: Module, defined: Definitions) -> Map<Text, Size> {
  var found = Map<Text, Size>()
  top_level = module.codes[0]
  for at, store in top_level.instructions {
    if store.opcode is not :store_name | :store_global { continue }
    index = top_level.reader_made_at(at - 1, :globals) else continue
    code = module.codes[index]

    // A `def` in a `finally` is compiled twice. A lambda has a name of its own.
    meanings = defined.variables.get(Name { scope: 0, text: store.name })
      else panic("a store defines its name")
    if meanings.all(meaning => meaning == :function(index))
        and code.name == store.name
        and not code.instructions.any(each => each.opcode == :return_generator) {
      found[store.name] = index
    }
  }

  found
}

// Returns the nodes that call one of the functions by its plain name, which is their subject.
pub fn find(caller: Flow, functions: Map<Text, Size>) -> List<Size> {
  code = Code {
    index: caller.nodes[0].position.scope,
    name: caller.name,
    parameters: [],
    locals: [],
    instructions: caller.nodes.map(node => node.instruction),
    exception_ranges: [],
  }

  // The compiler may make copies of a call, and they have the same span.
  var called = Set<(Text, Span?)>()
  for at, load in code.instructions {
    if load.opcode == :load_global
        and functions.has(load.name)
        and call_of(code, at) is some(call) {
      called.add((load.name, code.instructions[call].span))
    }
  }

  var found = List<Size>()
  for at, node in caller.nodes {
    if functions.has(node.subject) and called.has((node.subject, node.instruction.span)) {
      found.push(at)
    }
  }

  found
}

// Returns the call whose function is loaded here, unless that's just one side of a choice.
fn call_of(code: Code, callee: Size) -> Size? {
  (user, above) = try stack.sure_consumer(code, callee)
  is_decorator = code.instructions[user].opcode == :call and above == 1
  if is_decorator { user } else { callees.call_of(code, callee) }
}
