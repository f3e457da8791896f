// Reads a name such as `sys.exit` from the instructions that load it.
import ./bytecode { Code }

// Returns the name with which the value that starts here begins, so `g().f` gives "g". It's empty
// if the value doesn't begin with a name.
pub fn starting_at(code: Code, start: Size) -> Text {
  var name = ""
  for instruction in code.instructions[start..] {
    match instruction.opcode {
      :push_null if name.is_empty() => {}
      :import_from if name.is_empty() => name = instruction.name
      _ if instruction.opcode.is_load() and name.is_empty() => name = instruction.name
      :load_attr | :load_method => name.add(".{instruction.name}")
      else => break
    }
  }

  name
}

// Returns the name with which the value that's made here ends, so `g().f` gives ".f". It's empty if
// the value doesn't end with a name.
pub fn ending_at(code: Code, maker: Size) -> Text {
  instruction = code.instructions[maker]
  match instruction.opcode {
    _ if instruction.opcode.is_load() => instruction.name
    :load_method | :load_attr => {
      owner = if code.before(maker) is none { "" } else { ending_at(code, maker - 1) }
      "{owner}.{instruction.name}"
    }
    else => ""
  }
}

// Returns "exit" for "sys.exit".
pub fn last_part(name: Str) -> Str { name.cut_last('.').1 else name }
