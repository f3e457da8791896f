test "a function's variables and jumps are listed" {
  module = Python.disassemble("""
    def last(rows, *rest, key, **options):
        for row in rows:
            pass
        return row
    """)
  code = module.codes[1]
  expect code.name == "last"
  expect code.parameters == ["rows", "key", "rest", "options"]
  expect code.locals == ["rows", "key", "rest", "options", "row"]

  header = code.instructions.first_where(each => each.opcode == :for_iter) else panic("no loop")
  after = code.instructions[header.target else panic("no target")]
  expect after.opcode == :load_fast and after.name == "row"
  expect after.span == Span { line: 4, column: 11, end_line: 4, end_column: 14 }
}

test "exception ranges count instructions" {
  code = Python.disassemble("def f(a):\n try: b = a\n except: pass").codes[1]
  range = code.exception_ranges[0]
  expect code.instructions[range.start..range.end].map(each => each.name) == ["a", "b"]
}

test "the source isn't run" {
  expect Python.disassemble("import os\nos._exit(1)\nwhile True: pass").codes.size == 1
}

test "lines are decoded and split as Python does it" {
  latin = concat(["# coding: latin-1\r\na = '", [0xe9], "'\rb = 1"])
  expect Python.disassemble(latin).lines == ["# coding: latin-1", "a = 'é'", "b = 1"]
  expect Python.disassemble(concat([[0xef, 0xbb, 0xbf], "a = 1"])).lines == ["a = 1"]
  expect Python.disassemble(concat(["# ", [0xff], "\na = 1"])).lines[1] == "a = 1"
}

test "unusual source that Python accepts is listed" {
  expect Python.disassemble("a = 0x" + "f".repeat(9000)).codes.size == 1
  expect Python.disassemble("# coding: idna\na = 1").lines[1] == "a = 1"
}

test "source that Python refuses is rejected" {
  expect Python.disassemble("a = 1\ndef f(:") fails :invalid(2, "invalid syntax")
  expect Python.disassemble(concat(["a", [0]])) fails :invalid(_, _)
  expect Python.disassemble("# coding: nonsense\n") fails :invalid(none, _)
  expect Python.disassemble("a = " + "-".repeat(100_000) + "1") fails :invalid(none, _)
}

test "an opcode's access and storage are as its name says" {
  opcode = each(Opcode.all)
  (verb, place) = opcode.name.cut('_')
  storage: Storage? = match place else "" {
    "fast" => :fast
    "deref" => :cell
    "global" => :global
    "name" if verb != "import" => :by_name
    else => none
  }

  expect opcode.storage() == storage
  expect opcode.access() == if storage is none { none } else { Access.from_name(verb) }
}
