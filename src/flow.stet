// The flow between a function's instructions: where each one can lead, and what it does to the
// function's variables.
import ./bytecode { Code, Instruction }
import ./subjects

// A variable's place in Flow.variables.
pub type VariableId = Size

pub data Variable { name: Text, is_parameter: Bool }

pub type Action = nothing | assign(VariableId) | use(VariableId) | delete(VariableId)

pub type Way = next | jump | exception

// An edge that isn't plausible is one that a run could take, but that we don't warn about. No route
// in a report takes one, but they all count before a read is called certainly wrong.
pub data Edge { to: Size, way: Way, is_plausible: Bool = true }

// An exception that nothing in the function handles has no edge, and nor does a return.
pub data Node {
  instruction: Instruction,
  subject: Text,  // What the instruction works on, as subjects.of gives it.
  action: Action,
  edges: List<Edge>,
  handler: Size?,            // Where an exception would go, even if this instruction raises none.
  sources: List<Size> = [],  // The nodes that have an edge to this one.
}

// The function starts at nodes[0].
pub data Flow { name: Text, variables: List<Variable>, nodes: List<Node> }

// Returns the variable that has to have a value for this action to succeed.
pub fn Action.needed(self) -> VariableId? {
  match self {
    :use(variable) | :delete(variable) => variable
    :assign(_) | :nothing => none
  }
}

pub fn Flow.has_parameter(self, name: Str) -> Bool {
  @variables.any(variable => variable.is_parameter and variable.name == name)
}

pub fn Flow.set_plausible(edit self, at: Size, way: Way, is_plausible: Bool) {
  for edit edge in @nodes[at].edges {
    if edge.way == way { edge.is_plausible = is_plausible }
  }
}

// Returns the node that always runs just before this one. Where two routes meet, there's none.
pub fn Flow.before(self, at: Int) -> read Node? {
  if (try @nodes.get(at)).instruction.is_target { none } else { @nodes.get(at - 1) }
}

// Whether this is the jump that's taken if a `with` statement's __exit__ swallows an exception.
pub fn Flow.is_with_exit(self, at: Size) -> Bool {
  if @nodes[at].instruction.opcode != :pop_jump_if_true { return false }
  next = @nodes[at + 1].instruction
  next.opcode == :reraise and next.argument == 2
}

pub fn build(code: Code) -> Flow {
  variables = code.locals.map(name => Variable { name, is_parameter: code.parameters.has(name) })
  var ids = Map<Text, VariableId>()
  for id, variable in variables { ids[variable.name] = id }

  handlers = handlers_of(code)
  names = subjects.of(code)
  var nodes = List<Node>()
  for at, instruction in code.instructions {
    action = if ids.get(instruction.name) is some(id) {
      action_on(id, instruction)
    } else {
      :nothing
    }

    nodes.push(Node {
      instruction,
      subject: names[at],
      handler: handlers[at],
      action,
      edges: edges_from(code, at, handlers[at]),
    })
  }

  for at in 0..nodes.size {
    for edge in copy nodes[at].edges { nodes[edge.to].sources.push(at) }
  }

  Flow { name: code.name, variables, nodes }
}

fn action_on(variable: VariableId, instruction: Instruction) -> Action {
  match instruction.opcode {
    :store_fast => :assign(variable)
    :load_fast => :use(variable)
    :delete_fast => :delete(variable)
    else => :nothing
  }
}

// Returns where an exception in each instruction goes. Python's ranges never overlap.
fn handlers_of(code: Code) -> List<Size?> {
  var handlers = List<Size?>.filled(code.instructions.size, none)
  for range in code.exception_ranges {
    for at in range.start..range.end { handlers[at] = range.handler }
  }

  handlers
}

fn edges_from(code: Code, at: Size, handler: Size?) -> List<Edge> {
  instruction = code.instructions[at]
  var edges = List<Edge>()
  if instruction.opcode.falls_through { edges.push(Edge { to: at + 1, way: :next }) }
  if instruction.target is some(to) { edges.push(Edge { to, way: :jump }) }

  // A variable that's unset gets a report of its own, so don't blame others for its exception.
  if handler is some(to) and instruction.opcode.raises != :no {
    is_plausible = instruction.opcode.raises == :yes and not is_harmless(code, at)
    edges.push(Edge { to, way: :exception, is_plausible })
  }

  edges
}

// Some opcodes that can raise don't when they work on a literal, as in `a, b = 0, 1` or `c = {}`.
fn is_harmless(code: Code, at: Size) -> Bool {
  instruction = code.instructions[at]
  before = code.before(at)
  match instruction.opcode {
    :build_map => instruction.argument == 0
    :list_extend => before?.constant is some(:tuple(_))
    :unpack_sequence =>
      before?.constant is some(:tuple(items)) and items.size == instruction.argument
    :pop_jump_if_true | :pop_jump_if_false => before?.opcode is some(:is_op | :check_exc_match)
    else => names_exception_class(code.instructions[at..])
  }
}

// Whether these instructions begin with the rest of an `except` clause's test. If that raises, it
// leads where a mismatch does, and a mismatch is the likelier story.
fn names_exception_class(instructions: [Instruction]) -> Bool {
  after_names =
    instructions.first_where(each => each.opcode is not :load_global | :load_attr | :build_tuple)
  after_names?.opcode is some(:check_exc_match | :check_eg_match)
}
