import ./bytecode { Python }

// Lists what made the value that's assigned to x, by its name or else by its opcode.
fn makers_of_x(statement: Str) -> Text {
  code = Python.disassemble(statement).codes[0]
  store = code.instructions.find_where(each => each.opcode == :store_name and each.name == "x")
    else panic("x isn't assigned")
  value = Operands.new(code).find(store, 0)
  words = value.makers
    .map(at => code.instructions[at])
    .map(maker => if maker.name.is_empty() { "{maker.opcode.name}" } else { maker.name })
  words.sorted().join(" ") + if value.is_copied { ", copied" } else { "" }
}

test "a value is made by the last instruction of its expression" {
  expect makers_of_x("x = a") == "a"
  expect makers_of_x("x = a.b") == "b"
  expect makers_of_x("x = [a, b]") == "build_list"
  expect makers_of_x("x = list(a).b()") == "call"
}

test "a choice has a maker for each side" {
  expect makers_of_x("x = a or b and c\npass\nd()") == "a b c"
  expect makers_of_x("x = a if b else c\nd(); d()") == "a c"
}

test "a value is followed past others" {
  expect makers_of_x("x, y = a, b(c or d, e=[f for f in g])") == "a"
  expect makers_of_x("y, x = a, b") == "b"
  expect makers_of_x("y, x, z = a, b, c") == "b"
}

test "a value is followed through a tuple or a list that's written out and unpacked" {
  statement =
    each("w, x, y, z = b, a, c, d", "(y, x), z = [b, a], c", "x, *y = [a]", "*y, x = b, a")
  expect makers_of_x(statement) == "a"
  expect makers_of_x("x, y = (a, b) if c else d\ne(); e()") == "a unpack_sequence"
}

test "a value that's assigned twice is copied" {
  expect makers_of_x(each("x = y = a", "y = x = a", "y = (x := a)", "x = (y := a)")) == "a, copied"
}

test "an item isn't mistaken for what it came from" {
  expect makers_of_x(each("x, y = [a]", "y, x = [a]")) == "unpack_sequence"
  expect makers_of_x(each("x, *y = a", "*y, x = a", "y, *x = a, b", "x, y, *z = [a]"))
    == "unpack_ex"
  expect makers_of_x("for x in [a]: pass") == "for_iter"
}
