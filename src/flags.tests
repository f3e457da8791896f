import ./samples { flow_of }

// Returns the flags that are contradicted by leaving the function's instructions in order, and by
// taking or not taking each branch as `jumps` says.
fn contradicted(body: Str, jumps: [Bool]) -> Text {
  function = flow_of("def f(a, b):\n " + body.replace("\n", "\n "))
  var steps = List<Step>(), branches = 0
  for at, node in function.nodes {
    if node.edges.is_empty() { continue }
    is_branch = node.edges.size == 2
    steps.push(Step {
      node: at,
      edge: node.edges[if is_branch and jumps[branches] { 1 } else { 0 }],
    })

    if is_branch { branches += 1 }
  }

  find(function, Changes {}).contradicted_by(steps).join(" ")
}

test "two tests of a flag have to agree" {
  expect contradicted("if a: b()\nif a: b()", [true, false]) == "a"
  expect contradicted("if a: b()\nif a: b()", [true, true]) == ""
  expect contradicted("if a: b()\nif not a: b()", [true, true]) == "a"
  expect contradicted("if a: b()\na = b\nif a: b()", [true, false]) == ""
}

// Python says what each test makes of each constant.
table Sample | source: Str | is_true: Bool | is_none: Bool | is_one: Bool {
  null       | "None"      | false         | true          | false
  yes        | "True"      | true          | false         | true
  no         | "False"     | false         | false         | false
  one        | "1"         | true          | false         | true
  zero       | "0"         | false         | false         | false
  text       | "'1'"       | true          | false         | false
  empty      | "()"        | false         | false         | false
}

test "a test has to agree with the constant that was assigned" {
  sample = each(Sample.all)
  assignment = each("a = {sample.source}", "b = a = {sample.source}", "b, a = 7, {sample.source}")
  (condition, holds) = each(
    ("a", sample.is_true),
    ("a is None", sample.is_none),
    ("a is not True", sample != :yes),
    ("a == 1", sample.is_one),
    ("a != True", not sample.is_one),
    ("a in (None, 1)", sample.is_none or sample.is_one),
  )
  body = "{assignment}\nif {condition}: b()"
  expect contradicted(body, [holds]) == "a" and contradicted(body, [not holds]) == ""
}

test "nothing is concluded where a comparison could go either way" {
  body = each(
    "a = 1.0\nif a == 1: b()",
    "a = 1\nif a == 1.0: b()",
    "a = 'x'\nif a in 'xy': b()",
    "b, a = b(), 0\nif b: b()",
    "a, b = b(), 0\nif a: b()",
  )
  expect contradicted(body, [each(true, false)]) == ""
}

test "a fact can rule out one value, keep another and renew a third" {
  was_possible = each(true, false)
  var possible = [true, was_possible, false]
  expect Fact { allowed: [false, true, true], renewed: [false, false, true] }.apply(edit possible)
  expect possible == [false, was_possible, true]
}
