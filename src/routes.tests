import ./samples { flow_of }

test "the check on a route refuses one that assigns, skips a step or ends elsewhere" {
  function = flow_of("def f():\n x = 1\n del x\n return x")
  read = function.nodes.size - 2
  steps = List.filled_by(read, node => Step { node, edge: function.nodes[node].edges[0] })
  expect leaves_unset(function, 0, steps, read)
  expect not leaves_unset(function, 0, steps[..read - 1], read - 1)
  expect not leaves_unset(function, 0, steps[1..], read)
  expect not leaves_unset(function, 0, steps, read - 1)
}
