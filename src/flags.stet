// Finds a function's simple flags, and what each assignment or branch shows about them.
import ./bytecode { Constant }
import ./flag_values { Question, Value }
import ./flow { Action, Flow, Node, Way }
import ./mutation { Changes }
import ./routes { Step }

// After some step, a flag has one of the values that `allowed` marks. It can only have one that it
// couldn't have before if `renewed` marks that too.
pub data Fact { allowed: List<Bool>, renewed: List<Bool> }

fn tested(take allowed: List<Bool>) -> Fact {
  Fact { renewed: List.filled(allowed.size, false), allowed }
}

fn assigned(take allowed: List<Bool>) -> Fact { Fact { renewed: allowed, allowed } }

// Narrows or replaces the values that the flag may have. Returns false if none is left, which means
// that no run takes this step.
pub fn Fact.apply(self, edit possible: [Bool]) -> Bool {
  require possible.size == @allowed.size
  claim every at in 0..possible.size {
    possible[at] == (@allowed[at] and (@renewed.get(at) == true or (old possible)[at]))
  }

  claim result == possible.has(true)

  for at, is_allowed in @allowed { possible[at] = is_allowed and (@renewed[at] or possible[at]) }

  possible.has(true)
}

pub type Flags { value_counts: Map<Text, Size>, facts: Map<(Size, Way), Map<Text, Fact>> }

// Returns what a route learns by taking this step, for each flag that it learns something of.
pub fn Flags.facts_of(self, step: Step) -> read Map<Text, Fact>? {
  @facts.get((step.node, step.edge.way))
}

pub spec fn Flags.fact(self, step: Step, flag: Text) -> Fact? {
  try (try @facts_of(step)).get(flag)
}

fn Flags.add(edit self, node: Size, way: Way, flag: Str, take fact: Fact) {
  @facts.get_or_insert((node, way), Map())[flag] = fact
}

// Whether the flag may have its value with this number after the step, given whether it might
// before.
pub spec fn Flags.keeps(self, step: Step, flag: Text, value: Int, was_possible: Bool) -> Bool {
  fact = @fact(step, flag) else return was_possible
  fact.allowed.get(value) == true and (fact.renewed.get(value) == true or was_possible)
}

// Whether the flag may have that value once a run has taken these steps.
pub spec fn Flags.may_have(self, steps: [Step], flag: Text, value: Int) -> Bool {
  last = steps.last() else return true
  @keeps(last, flag, value, @may_have(steps[..steps.size - 1], flag, value))
}

// Whether each of these steps that shows something of a flag leaves it some value that it may have.
pub spec fn Flags.agree_with(self, steps: [Step]) -> Bool {
  last = steps.last() else return true
  if not @agree_with(steps[..steps.size - 1]) { return false }
  every flag: Text {
    if @fact(last, flag) is some(fact) {
      any value in 0..fact.allowed.size { @may_have(steps, flag, value) }
    }
  }
}

pub fn Flags.names(self) -> List<Text> { @value_counts.keys() }

// Has a route forget what it knew of the name, if that's a flag, as it leaves a node in this way.
pub fn Flags.forget(edit self, node: Size, way: Way, flag: Str) {
  count = @value_counts.get(flag) else return
  @add(node, way, flag, assigned(List.filled(count, true)))
}

// Adds a flag that no variable holds. It's false at the start, each of `changes` sets it as a route
// goes on from that node, and only while it's true can a route go into one of the calls.
pub fn Flags.add_gate(edit self, flag: Str, changes: [(Size, Bool)], calls: [Size]) {
  @value_counts[flag] = 2
  @add(0, :next, flag, assigned([true, false]))
  for (node, truth) in changes { @add(node, :next, flag, assigned([not truth, truth])) }

  for node in calls { @add(node, :call, flag, tested([false, true])) }
}

// Adds another flag that no variable holds. It may have any of its values at the start.
pub fn Flags.add_hidden(edit self, flag: Str, value_count: Size, facts: Map<(Size, Way), Fact>) {
  @value_counts[flag] = value_count
  for (node, way), fact in facts { @add(node, way, flag, fact) }
}

pub fn Flags.value_count(self, flag: Str) -> Size {
  @value_counts.get(flag) else panic("a flag's name comes from one of its facts")
}

// A flag that isn't known may have any value.
spec fn is_listed(known: Map<Text, List<Bool>>, flag: Text, value: Size) -> Bool {
  values = known.get(flag) else return true
  values.get(value) == true
}

// Returns the flags that would need two values at once for a run to take these steps, in
// the order that this shows.
pub fn Flags.contradicted_by(self, steps: [Step]) -> List<Text> {
  claim if result.is_empty() { @agree_with(steps) }

  var known = Map<Text, List<Bool>>(), contradicted = Set<Text>()
  for done, step in steps {
    invariant if contradicted.is_empty() { @agree_with(steps[..done]) }
    invariant every flag: Text {
      every value: Size {
        if is_listed(known, flag, value) { @may_have(steps[..done], flag, value) }
      }
    }

    facts = @facts_of(step) else continue
    for flag, fact in facts {
      invariant every other: Text {
        every value: Size {
          if is_listed(known, other, value) {
            if _rest.has(other) {
              @may_have(steps[..done], other, value)
            } else {
              @keeps(step, other, value, @may_have(steps[..done], other, value))
            }
          }
        }
      }

      invariant if contradicted.is_empty() {
        @agree_with(steps[..done]) and every other, its_fact in facts {
          _rest.has(other) or any value in 0..its_fact.allowed.size {
            @keeps(step, other, value, @may_have(steps[..done], other, value))
          }
        }
      }

      edit possible = known.get_or_insert(flag, List.filled(fact.allowed.size, true))
      if not fact.apply(edit possible) { contradicted.add(flag) }
    }
  }

  contradicted.keys()
}

// A branch that asks about a flag, and jumps if it gets the answer `jumps_on`.
data Test { node: Size, flag: Text, question: Question, jumps_on: Bool }

pub fn find(flow: Flow, changes: Changes) -> Flags {
  var tests = List<Test>()
  for at in 0..flow.nodes.size {
    if test_at(flow, at, changes) is some(found) and found.question.is_simple() {
      tests.push(found)
    }
  }

  var flags = Flags { value_counts: Map(), facts: Map() }, values_of = Map<Text, List<Value>>()
  for flag, own_tests in tests.group_by(each => each.flag) {
    values = flag_values.values_for(own_tests.map(each => each.question))
    for each in own_tests {
      for way in [Way.next, :jump] {
        answer = (way == :jump) == each.jumps_on
        may_change = each.question.is_about_contents() and changes.resized.has(flag)
        allowed = values.map(
          value => value.answer(each.question) == answer or (may_change and value is :other(_))
        )
        flags.add(each.node, way, flag, tested(allowed))
      }
    }

    flags.value_counts[flag] = values.size
    values_of[flag] = values
  }

  for at, node in flow.nodes {
    if node.action is not :assign(_) { continue }
    flag = node.instruction.name
    values = values_of.get(flag) else continue
    allowed = if assigned_constant(flow, at) is some(constant) {
      flag_values.after_assigning(constant, values)
    } else {
      List.filled(values.size, true)
    }

    flags.add(at, :next, flag, assigned(allowed))
  }

  flags
}

// Recognizes a branch on `flag` or `flag is None`, or on a comparison of `flag` with a constant.
fn test_at(flow: Flow, node: Size, changes: Changes) -> Test? {
  outcome = try flow.nodes[node].instruction.opcode.jumps_if()
  jumps_on = outcome is :is_true | :is_none
  is_about_none = outcome is :is_none | :is_not_none
  if flag_before(flow, node, changes) is some(flag) {
    question: Question = if is_about_none { :same_as(:null) } else { :truth }
    return Test { node, flag, question, jumps_on }
  }

  if is_about_none { return none }
  comparison = (try flow.before(node)).instruction
  constant = try (try flow.before(node - 1)).instruction.constant
  flag = try flag_before(flow, node - 2, changes)

  // For compare_op, 2 is == and 3 is !=. For the others, 1 adds a `not`.
  (question, is_negated): (Question, Bool) = match (
    comparison.opcode,
    comparison.argument,
    constant,
  ) {
    (:compare_op, 2 | 3, _) => (:one_of([constant]), comparison.argument == 3)
    (:is_op, _, _) => (:same_as(constant), comparison.argument == 1)
    (:contains_op, _, :tuple(items)) => (:one_of(items), comparison.argument == 1)
    else => return none
  }

  Test { node, flag, question, jumps_on: jumps_on != is_negated }
}

// Returns the variable whose value is on top of the stack as this instruction starts.
fn flag_before(flow: Flow, at: Int, changes: Changes) -> Text? {
  node = try flow.before(at)
  name = node.instruction.name
  is_flag = match flag_action(flow, node) {
    :use(_) => true
    :assign(_) => is_duplicate(try flow.before(at - 1))  // This is `(flag := value)`.
    :delete(_) | :assign_all => false
    :nothing => node.instruction.opcode is :load_global | :load_deref
      and not name.is_empty()
      and not changes.reassigned.has(name)
  }

  if is_flag { name } else { none }
}

// The flow doesn't show each change of a variable that inner code updates, so it isn't a flag.
fn flag_action(flow: Flow, node: Node) -> Action {
  match node.action {
    :use(variable) | :assign(variable) if flow.variables[variable].is_updated_elsewhere => :nothing
    else => node.action
  }
}

fn is_duplicate(node: Node) -> Bool {
  node.instruction.opcode == :copy_top and node.instruction.argument == 1
}

// Recognizes each assignment in `a = 0`, `a = b = 0` and `a, b = 0, 1`.
fn assigned_constant(flow: Flow, at: Size) -> Constant? {
  var first = at, assigned_earlier = 0, is_only_copied = true
  loop {
    node = try flow.before(first)
    if node.instruction.constant is some(constant) {
      // Each earlier assignment has to have taken a copy, and left the constant on the stack.
      return if is_only_copied { constant } else { none }
    }

    if node.instruction.opcode == :unpack_sequence {
      :tuple(items) = try (try flow.before(first - 1)).instruction.constant else return none
      return if assigned_earlier == at - first { items.get(assigned_earlier) } else { none }
    }

    if flag_action(flow, node) is :assign(_) {
      assigned_earlier += 1
      is_only_copied = is_only_copied and is_duplicate(try flow.before(first - 1))
    } else if not is_duplicate(node) {
      return none
    }

    first -= 1
  }
}
