// The flow between a function's instructions: where each one can lead, and what it does to the
// function's variables.
import ./bytecode { Code, Instruction, Interest, Module, Opcode }
import ./callees
import ./class_bodies
import ./clauses { Clauses }
import ./closures { Inner, Write }
import ./definitions { Definitions }
import ./literals

// A variable's place in Flow.variables.
pub type VariableId = Size

pub data Variable {
  name: Text,
  starts_with_value: Bool,             // A parameter does, and so does a name such as `__file__`.
  is_updated_elsewhere: Bool = false,  // Inner code may change its value, if it has one.
}

pub type Action =
  | nothing
  | assign(VariableId)
  | assign_all  // This is `from m import *`.
  | use(VariableId)
  | delete(VariableId)

// A `call` leads into a function, and no edge leads back out. The call's other edges stand for its
// returning or raising.
pub type Way = next | jump | exception | call

// An edge that isn't plausible is one that a run could take, but that we don't warn about. No route
// in a report takes one, but they all count before a read is called certainly wrong.
pub data Edge { to: Size, way: Way, is_plausible: Bool = true }

// An instruction's place in its code, and that code's place in Module.codes.
pub data Position { scope: Size, at: Size }

// An exception that nothing in the function handles has no edge, and nor does a return.
pub data Node {
  instruction: Instruction,
  position: Position,
  leading_name: Text,  // That of the function that it calls, as callees.stet explains.
  action: Action,
  edges: List<Edge>,
  handler: Size?,              // Where an exception would go, even if this instruction raises none.
  can_be_certain: Bool,        // This is false in some inner code, as closures.Kind says.
  has_nonempty_literal: Bool,  // It's a get_iter, for a literal that isn't empty.
  is_checked: Bool = true,     // If not, its read is never reported, though it may fail.
  sources: List<Size> = [],    // The nodes that have an edge to this one.
}

// Its nodes go from `start` up to `end`. The node `entry` jumps to them, or goes on and skips them.
pub data ClassBody { entry: Size, start: Size, end: Size }

// The function starts at nodes[0].
pub type Flow {
  pub readonly name: Text,
  pub readonly variables: List<Variable>,
  pub readonly nodes: List<Node>,
  pub readonly class_bodies: List<ClassBody>,
}
  // The search works backward from a read, and would miss a route whose edge had no source.
  claim every at in 0..@nodes.size { has_sources(@nodes, at) }

// Whether each edge from this node is listed in the node that it leads to.
pub spec fn has_sources(nodes: [Node], at: Size) -> Bool {
  node = nodes.get(at) else return true
  every edge in node.edges { edge.to < nodes.size and nodes[edge.to].sources.has(at) }
}

// Returns what this opcode does, given the variable that it names.
pub fn Action.on(variable: VariableId, opcode: Opcode) -> Action {
  match opcode.access() {
    some(:load) => :use(variable)
    some(:store) => :assign(variable)
    some(:delete) => :delete(variable)
    none => :nothing
  }
}

// Flags go by name, and only loads and stores say anything of one. So these are the instructions
// whose names have to be kept apart when two codes share a flow.
pub fn names_local_flag(opcode: Opcode) -> Bool { opcode.is_local() and opcode.access() != :delete }

// Returns the variable that has to have a value for this action to succeed.
pub fn Action.needed(self) -> VariableId? {
  match self {
    :use(variable) | :delete(variable) => variable
    :assign(_) | :assign_all | :nothing => none
  }
}

pub fn Action.assigns(self, variable: VariableId) -> Bool {
  self == :assign(variable) or self == :assign_all
}

pub fn Flow.set_plausible(edit self, at: Size, way: Way, is_plausible: Bool) {
  for edit edge in @nodes[at].edges {
    if edge.way == way { edge.is_plausible = is_plausible }
  }
}

pub fn Flow.add_jump(edit self, from: Size, to: Size) {
  @nodes[from].edges.push(Edge { to, way: :jump })
  @nodes[to].sources.push(from)
}

// Returns the node that always runs just before this one. Where two routes meet, there's none.
pub fn Flow.before(self, at: Int) -> read Node? {
  if (try @nodes.get(at)).instruction.is_target { none } else { @nodes.get(at - 1) }
}

// Whether this is the jump that's taken if a `with` statement's __exit__ swallows an exception.
pub fn Flow.is_with_exit(self, at: Size) -> Bool {
  if @nodes[at].instruction.opcode != :pop_jump_if_true { return false }
  next = @nodes[at + 1].instruction
  next.opcode == :reraise and next.argument == 2
}

// Whether plausible edges lead from this node to a return.
pub fn Flow.can_return(self, start: Size) -> Bool {
  var seen = List.filled(@nodes.size, false), waiting: List<Size> = [start]
  while waiting.pop() is some(at) {
    if seen[at] { continue }
    seen[at] = true
    node = @nodes[at]
    if node.instruction.opcode == :return_value { return true }
    for edge in node.edges {
      if edge.is_plausible { waiting.push(edge.to) }
    }
  }

  false
}

// Whatever the interest, only the code's locals are its variables.
pub fn build(
  module: Module,
  defined: Definitions,
  code: Code,
  interest: Interest = :locals,
) -> Flow {
  var builder = Builder { defined, interest }
  builder.add(module, code, Setting {})
  var nodes = take builder.nodes
  if interest == :locals and not builder.class_bodies.is_empty() {
    hide_shadowed_globals(edit nodes)
  }

  // Any call might assign a variable that an inner function assigns, so those are left out.
  var variables = List<Variable>(), ids = Map<Text, VariableId>()
  for name in code.locals {
    // A class keeps `__class__` for its methods. Where its body uses that name, it's an outer one.
    if name == "__class__" and defined.scopes.is_class(code.index) { continue }
    if builder.written_elsewhere.has(Write { name, is_update: false }) { continue }
    ids[name] = variables.size
    variables.push(Variable {
      name,
      starts_with_value: code.parameters.has(name),
      is_updated_elsewhere: builder.written_elsewhere.has(Write { name, is_update: true }),
    })
  }

  for at in 0..nodes.size {
    opcode = nodes[at].instruction.opcode
    if opcode.is_local() and ids.get(nodes[at].instruction.name) is some(id) {
      nodes[at].action = Action.on(id, opcode)
    }
  }

  Flow.new(code.name, variables, nodes, builder.class_bodies)
}

pub fn Flow.new(
  name: Str,
  take variables: List<Variable>,
  take nodes: List<Node>,
  take class_bodies: List<ClassBody> = [],
) -> Flow {
  for edit node in nodes { node.sources.clear() }
  list_sources(edit nodes)
  Flow { name, variables, nodes, class_bodies }
}

fn list_sources(edit nodes: [Node]) {
  claim every at in 0..nodes.size { has_sources(nodes, at) }

  for at in 0..nodes.size {
    edges = copy nodes[at].edges
    for done, edge in edges {
      invariant every listed in edges[..done] {
        listed.to < nodes.size and nodes[listed.to].sources.has(at)
      }

      nodes[edge.to].sources.push(at)
    }
  }
}

// Python compiles inner code, such as a comprehension, on its own. We add its nodes to those of the
// function around it, so that routes run through it. A Setting says how it fits in there.
data Setting {
  returns_to: Size? = none,
  handler: Size? = none,
  hidden: Set<Text> = Set(),  // The inner code's own variables, and those of any around it.
  can_be_certain: Bool = true,
}

type Builder {
  defined: read Definitions,
  interest: Interest,
  nodes: List<Node> = [],
  written_elsewhere: Set<Write> = Set(),
  class_bodies: List<ClassBody> = [],
}

fn Builder.add(edit self, module: Module, code: Code, setting: Setting) {
  base = @nodes.size
  handlers = handlers_of(code)
  names = callees.leading_names(code)
  known = literals.find(code)
  tests = Clauses.new(code, @defined)
  for at, original in code.instructions {
    instruction = setting.adapt(original, base)
    handler = if handlers[at] is some(own) { base + own } else { setting.handler }
    var edges = List<Edge>()
    if instruction.opcode.falls_through { edges.push(Edge { to: base + at + 1, way: :next }) }
    if instruction.target is some(to) {
      edges.push(Edge { to, way: :jump, is_plausible: not tests.matches_all(at - 1) })
    }

    // A variable that's unset gets a report of its own, so don't blame others for its exception.
    if handler is some(to) and (instruction.opcode.raises != :no or jumps_back(code, at)) {
      is_harmless = known.harmless.has(at) or tests_boolean(code, at) or tests.is_harmless(at)
      is_plausible = jumps_back(code, at) or (instruction.opcode.raises == :yes and not is_harmless)
      edges.push(Edge { to, way: :exception, is_plausible })
    }

    leading_name = if setting.hidden.has(names[at].cut('.').0) { "" } else { names[at] }
    @nodes.push(Node {
      instruction,
      position: Position { scope: code.index, at },
      leading_name,
      action: :nothing,
      edges,
      handler,
      can_be_certain: setting.can_be_certain,
      has_nonempty_literal: known.nonempty_loops.has(at),
    })
  }

  // Only a comprehension's assignments count as its function's. After `if any((hit := x) for …)`,
  // only knowing what `any` does would show that hit is set.
  var comprehensions = Set<Size>()
  for call, inner in closures.run_by_calls(module, @defined.scopes, code, @interest) {
    if inner.kind == :comprehension { comprehensions.add(inner.index) }
    @add_inner(module, inner, base + call, setting)
  }

  for instruction in code.instructions {
    if instruction.constant is some(:code(inner)) and not comprehensions.has(inner) {
      for write in closures.outer_writes(module, module.codes[inner]) {
        if not setting.hidden.has(write.name) { @written_elsewhere.add(write) }
      }
    }
  }
}

// Inner code goes just before the node that calls it, so that the call still gives the result.
fn Builder.add_inner(edit self, module: Module, inner: Inner, call: Size, outer: Setting) {
  code = module.codes[inner.index]
  setting = Setting {
    returns_to: call,
    handler: @nodes[call].handler,
    hidden: Set.of(code.locals).union(outer.hidden),
    can_be_certain: outer.can_be_certain and inner.kind.can_be_certain,
  }

  entry = call - 1
  start = @nodes.size
  match inner.kind {
    :comprehension | :generator => {
      @nodes[entry].edges = [Edge { to: start, way: :next }]
      @add(module, code, setting)
    }
    // It may never be called. It can't assign our variables, so a second call would add nothing.
    :sort_key => {
      @nodes[entry].edges.push(Edge { to: start, way: :jump })
      @add(module, code, setting)
    }
    :class_body => {
      @nodes[entry].edges.push(Edge { to: start, way: :jump })
      @add(module, class_bodies.as_function(code), setting)
      @class_bodies.push(ClassBody { entry, start, end: @nodes.size })
    }
  }
}

// Flags go by name, and a class may read a global that's named like one of the function's
// variables.
fn hide_shadowed_globals(edit nodes: [Node]) {
  var variables = Set<Text>()
  for node in nodes {
    if names_local_flag(node.instruction.opcode) { variables.add(node.instruction.name) }
  }

  for edit node in nodes {
    if node.instruction.opcode == :load_global and variables.has(node.instruction.name) {
      node.instruction.name = ""
    }
  }
}

// Returns the instruction as it stands in a Flow, where its code starts at the node `base`.
fn Setting.adapt(self, take instruction: Instruction, base: Size) -> Instruction {
  instruction.target = instruction.target.map(target => base + target)
  returns_to = @returns_to else return instruction
  match instruction.opcode {
    :return_value => return Instruction { ..instruction, opcode: :jump_forward, target: returns_to }
    :return_generator | :yield_value => instruction.opcode = :other
    _ if names_local_flag(instruction.opcode) and @hidden.has(instruction.name) =>
      instruction.name = ""
    else => {}
  }

  instruction
}

// Returns where an exception in each instruction goes. Python's ranges never overlap.
fn handlers_of(code: Code) -> List<Size?> {
  var handlers = List<Size?>.filled(code.instructions.size, none)
  for range in code.exception_ranges {
    for at in range.start..range.end { handlers[at] = range.handler }
  }

  handlers
}

// Whether this is a `while` loop's last branch, which notices Ctrl-C whatever it tests.
fn jumps_back(code: Code, at: Size) -> Bool {
  instruction = code.instructions[at]
  instruction.opcode.jumps_if() is not none and instruction.target is some(to) and to <= at
}

// Whether this is a branch on a Boolean, whose truth can be taken with no exception.
fn tests_boolean(code: Code, at: Size) -> Bool {
  code.instructions[at].opcode is :pop_jump_if_true | :pop_jump_if_false
    and code.before(at)?.opcode
      is some(:is_op | :check_exc_match | :match_sequence | :match_mapping)
}
