import ./bytecode
import ./samples { flow_of }

// Lists the ways out of the first instruction that has this opcode.
fn Flow.ways_from(self, opcode: bytecode.Opcode) -> List<Way> {
  node = @nodes.first_where(each => each.instruction.opcode == opcode) else panic("no {opcode}")
  node.edges.filter(edge => edge.is_plausible).map(edge => edge.way)
}

test "assignments, reads and deletions are found" {
  flow = flow_of("def f(a):\n b = a.b\n del a")
  expect flow.variables == [
    Variable { name: "a", starts_with_value: true },
    Variable { name: "b", starts_with_value: false },
  ]
  expect flow.nodes.map(node => node.action).filter(action => action != :nothing)
    == [:use(0), :assign(1), :delete(0)]
}

test "a loop can run or end, and a return leads nowhere" {
  flow = flow_of("def f(rows):\n for row in rows: pass")
  expect flow.ways_from(:for_iter) == [:next, :jump]
  expect flow.ways_from(:jump_backward) == [:jump]
  expect flow.ways_from(:return_value).is_empty()
}

test "only what can raise leads to the handler" {
  flow = flow_of("def f(rows):\n try:\n  for row in rows: a = 1\n except: pass")
  expect flow.ways_from(:for_iter) == [:next, :jump, :exception]
  expect flow.ways_from(:load_const) == [:next]
  expect flow.ways_from(:store_fast) == [:next]
}

test "unpacking a literal raises only if it's the wrong size" {
  expect flow_of("def f():\n try: a, b = 1, 2\n except: pass").ways_from(:unpack_sequence)
    == [:next]
  expect flow_of("def f():\n try: a, b = 1, 2, 3\n except: pass").ways_from(:unpack_sequence)
    == [:next, :exception]
}

// In these statements, some other instruction raises too, so a verdict wouldn't show that this one
// had lost its edge. test/raising.py tries the rest.
test "an instruction can raise even if its neighbors can too" {
  (opcode, statement): (bytecode.Opcode, Str) = each(
    (:get_iter, "for b in a: pass"),
    (:for_iter, "for b in a: pass"),
    (:get_anext, "async for b in a: pass"),
    (:send, "await a"),
    (:yield_value, "await a"),
    (:before_async_with, "async with a: pass"),
    (:set_update, "\{*a}"),
    (:dict_merge, "a(**a)"),
    (:reraise, "with a: pass"),
    (:check_exc_match, "try: a()\n  except a: pass\n  except: pass"),
  )
  flow = flow_of("async def f(a):\n try:\n  {statement}\n except: pass")
  expect flow.ways_from(opcode).has(:exception)
}

test "a mismatch stands for an exception in an except clause's test, if it leads the same way" {
  clauses = "def f(a):\n try: a()\n except E: pass\n except (m.F, G): pass"
  expect flow_of(clauses).ways_from(:load_global) == [:next]
  expect flow_of(clauses + "\n except: pass").ways_from(:load_global) == [:next, :exception]
}
