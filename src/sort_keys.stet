// Finds the lambdas that are written as the `key=` of `sorted`, `min`, `max` or a `.sort` method.
import ./bytecode { Code, Constant, Interest, Module }
import ./callees { call_of }
import ./dotted_names { last_part }
import ./stack

const sorting_functions: [Str] = ["sorted", "min", "max"]

// Maps each such call to its lambda's place in Module.codes, if that's of interest.
pub fn calls_in(module: Module, code: Code, interest: Interest) -> Map<Size, Size> {
  var sorts = Set<Size>(), keys = Map<Size, Key>()
  for at in 0..code.instructions.size {
    if loads_sorter(code, at) and call_of(code, at) is some(call) { sorts.add(call) }
    if code.reader_made_at(at, interest) is some(index)
        and is_plain_lambda(module.codes[index])
        and keyword_use(code, at, sorts) is some((call, :literal("'key'", _))) {
      keys[call] = Key { index, maker: at }
    }
  }

  // The compiler may give each side of a choice its own copy of the call. If the choice is in a
  // later argument, they all have this key. Otherwise the lambda may be just one side of it.
  var found = Map<Size, Size>()
  calls = callees.calls_by_span(code)
  for call, key in keys {
    copies = calls.get(code.instructions[call].span) else panic("each call is listed")
    if code.instructions[key.maker..call].any(each => each.target is not none)
        or copies.all(other => keys.get(other)?.index == key.index) {
      for other in copies { found[other] = key.index }
    }
  }

  found
}

// A lambda's place in Module.codes, and the instruction that makes it.
data Key { index: Size, maker: Size }

// Calling a lambda that yields only makes a generator.
fn is_plain_lambda(inner: Code) -> Bool {
  last_part(inner.name) == "<lambda>"
    and not inner.instructions.any(each => each.opcode == :return_generator)
}

fn loads_sorter(code: Code, at: Size) -> Bool {
  name = code.instructions[at].name
  match code.instructions[at].opcode {
    :load_global | :load_fast | :load_deref => sorting_functions.has(name)
    :load_method | :load_attr =>
      name == "sort" or (sorting_functions.has(name) and code.before(at)?.name == "builtins")
    else => false
  }
}

// If the value that's made here is a keyword argument of one of the calls, returns the call and the
// keyword.
fn keyword_use(code: Code, maker: Size, calls: Set<Size>) -> (Size, Constant)? {
  (user, above) = try stack.sure_consumer(code, maker)
  opcode = code.instructions[user].opcode
  call = match opcode {
    :kw_names => user + 2
    :precall => user + 1
    :build_map | :build_const_key_map => try call_with_dict(code, user)
    else => return none
  }

  if not calls.has(call) { return none }
  keyword = match opcode {
    :build_map => try constant_under(code, maker, user, above)
    :build_const_key_map => {
      :tuple(names) = try code.instructions[user - 1].constant else return none
      try names.get(names.size - above)
    }
    else => try code.instructions[call - 2].keywords().reversed().get(above)
  }

  (call, keyword)
}

// A call with * or ** gathers its keywords in a dict. Returns the call that this dict is for.
fn call_with_dict(code: Code, builder: Size) -> Size? {
  var dict = builder
  loop {
    (user, above) = try stack.sure_consumer(code, dict)
    match code.instructions[user].opcode {
      :dict_merge => dict = user
      :call_function_ex if above == 0 and code.instructions[user].argument == 1 => return user
      else => return none
    }
  }
}

// Returns the constant that `user` takes from just under the value that's made at `maker`.
fn constant_under(code: Code, maker: Size, user: Size, above: Int) -> Constant? {
  for at, instruction in reverse code.instructions[..maker] {
    if instruction.opcode == :load_const and stack.consumer(code, at) == (user, above + 1) {
      return instruction.constant
    }
  }

  none
}
