import ./bytecode { Python }

// Lists the comprehensions that a function calls, if this is its body.
fn called_in(body: Str) -> Text {
  module = Python.disassemble("async def f(a, b):\n {body}")
  operands = Operands.new(module.codes[1])
  List
    .filled_by(operands.code.instructions.size, at => at)
    .filter_map(at => called_at(module, operands, at))
    .map(found => (if found.starts_async { "async " } else { "" }) + found.form.name)
    .join(", ")
}

test called_in {
  "[b for r in a]"                     => "collection"
  "\{r for r in a or b}.pop()"         => "collection"
  "\{r: b for r in await a}"           => "collection"
  "sum(r for r in [s for s in a < b])" => "collection, generator"
  "(r async for r in a)"               => "async generator"
  "(lambda r: r)(iter(a))"             => ""
}
