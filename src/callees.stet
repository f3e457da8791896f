// Says what a call calls. Bytecode doesn't name that, and the answer depends on what's asked:
//
//   call                  leading_names   trailing_names   library_name
//   len(rows)             "len"           "len"            "len", unless the file has its own
//   js.load(file)         "js.load"       "js.load"        "json.load", after `import json as js`
//   read().split()        "read"          ".split"         ".split"
//   (first or second)()   "first"         both names       none
//
// A leading name needs nothing but the code, so it serves while a file's definitions are still
// being found, and it says where a chain such as `suppress(E).twice()` began. Trailing names say
// what's really called, so they're what to look up among the file's functions. A library name is
// the only one that's checked against what the file defines and imports.
import ./bytecode { Code, Instruction, Span }
import ./definitions { Definition, Definitions }
import ./dotted_names
import ./expressions { Expressions }
import ./scopes { Name }
import ./stack

// Returns, for each call, the dotted name with which its function begins, as "sys.exit" for
// `sys.exit(1)`. It's empty for other instructions, or if that doesn't begin with a name.
pub fn leading_names(code: Code) -> List<Text> {
  var names = List<Text>.filled(code.instructions.size, "")
  for call, start in starts(code) { names[call] = dotted_names.starting_at(code, start) }
  names
}

// Returns the dotted names with which a call's function may end.
pub fn trailing_names(source: Expressions, call: Size) -> List<Text> {
  instruction = source.code.instructions[call]
  function = match instruction.opcode {
    :call => source.operands.find(call - 1, instruction.argument)
    :call_function_ex => source.operands.find(call, 1 + instruction.argument)
    else => return []
  }

  function.makers.map(maker => dotted_names.ending_at(source.code, maker))
}

// Returns "len" for that built-in, "json.load" for what's imported, and ".split" for a method. It's
// none if the file may have given the name a meaning of its own, or if this isn't a plain call.
pub fn library_name(source: Expressions, call: Size) -> Text? {
  maker = try function_maker(source, call)
  instruction = source.code.instructions[maker]
  if instruction.opcode is not :load_method | :load_attr {
    name = try source.loaded_at(maker)
    is_builtin = name.scope == 0 and not source.defined.variables.has(name)
    return if is_builtin { name.text } else { import_of(source.defined, name) }
  }

  if source.variable(maker, 0) is some(owner) and import_of(source.defined, owner) is some(path) {
    return "{path}.{instruction.name}"
  }

  library_method(source, maker)
}

// Returns ".split" where that's looked up, unless one of the file's classes has such a member.
pub fn library_method(source: Expressions, at: Size) -> Text? {
  name = source.code.instructions[at].name
  if source.defined.members.has(name) { none } else { ".{name}" }
}

// Returns the callee's place in Module.codes, if its name only ever stands for that one function.
pub fn sure_function(source: Expressions, call: Size) -> Size? {
  name = try source.loaded_at(try function_maker(source, call))
  :function(index) = try only_meaning(source.defined, name) else return none
  index
}

// Returns all the file's functions whose result this instruction may give, by a call or an `await`.
pub fn possible_functions(source: Expressions, maker: Size) -> List<Size> {
  if source.code.instructions[maker].opcode == :send {
    awaited = source.operands.find(maker - 2, 0)
    return awaited.makers.flat_map(call => possible_functions(source, call))
  }

  trailing_names(source, maker)
    .flat_map(path => source.defined.functions_of(source.code.index, path))
}

fn function_maker(source: Expressions, call: Size) -> Size? {
  instruction = source.code.instructions[call]
  if instruction.opcode != :call { return none }
  source.operands.maker(call - 1, instruction.argument)
}

fn import_of(defined: Definitions, name: Name) -> Text? {
  :imported(path) = try only_meaning(defined, name) else return none

  // `from . import split` would pass for a method.
  if path.starts_with(".") { none } else { path }
}

fn only_meaning(defined: Definitions, name: Name) -> Definition? {
  meanings = try defined.variables.get(name)
  if meanings.all(meaning => meaning == meanings[0]) { meanings[0] } else { none }
}

// Maps each call to the instruction at which its function begins. A call that nothing leads to is
// left out.
pub fn starts(code: Code) -> Map<Size, Size> {
  var found = Map<Size, Size>()

  // The latest instruction that started at each depth began the value that's just above it.
  var latest = Map<Int, Size>()
  for at, reached_at in stack.depths(code) {
    depth = reached_at else continue
    if slots_down(code.instructions[at]) is some(down) and latest.get(depth - down) is some(start) {
      found[at] = start
    }

    latest[depth] = at
  }

  found
}

// Groups the calls by their place in the source, since the compiler may make copies of one.
pub fn calls_by_span(code: Code) -> Map<Span?, List<Size>> {
  var calls = Map<Span?, List<Size>>()
  for at, instruction in code.instructions {
    if instruction.opcode is :call | :call_function_ex {
      calls.get_or_insert(instruction.span, []).push(at)
    }
  }

  calls
}

// Returns how far down the stack a call's function is. By dis's count, a precall has already taken
// a call's arguments, and a function takes up two slots.
fn slots_down(instruction: Instruction) -> Int? {
  match instruction.opcode {
    :call => 2
    :call_function_ex => 3 + instruction.argument % 2
    else => none
  }
}

// Returns the call whose function may be the value that's loaded here, as `f` is in `(f or g)()`.
pub fn call_of(code: Code, callee: Size) -> Size? {
  (user, above) = try stack.consumer(code, callee)
  taker = code.instructions[user]
  match taker.opcode {
    :precall if above == taker.argument => user + 1
    :call_function_ex if above == 1 + taker.argument => user
    else => none
  }
}

// The same, but none if the function is just one side of a choice. Using it as a decorator counts
// here, since that runs it, though it's compiled as a call that has no arguments.
pub fn sure_call_of(code: Code, callee: Size) -> Size? {
  (user, above) = try stack.sure_consumer(code, callee)
  is_decorator = code.instructions[user].opcode == :call and above == 1
  if is_decorator { user } else { call_of(code, callee) }
}
