// The flow of a file's top level, whose variables are the file's globals, and of the functions that
// it calls.
//
// A function can't assign a variable that's checked, or a flag. So a route only has to go into a
// call to reach a read there, and one copy of each function does for all its calls.
import ./bytecode { Instruction, Module }
import ./definitions { Definitions }
import ./flags { Flags }
import ./flow { Action, Edge, Flow, Node, Variable, VariableId }
import ./followed_calls
import ./globals
import ./list_flags
import ./probes
import ./scopes { Name }
import ./search { Goal }
import ./survey { Survey }

pub fn build(file: Survey) -> (Flow, Flags) {
  module = file.module
  var linker = Linker.new(module, file.defined), waiting = Deque<Size>()
  waiting.push_back(0)
  while waiting.pop_front() is some(scope) {
    if linker.starts.has(scope) { continue }
    known_count = linker.calls.size
    linker.add(module, file.flow_for_globals(scope), scope)
    for call in linker.calls[known_count..] { waiting.push_back(call.callee) }
  }

  for call in linker.calls {
    to = linker.starts.get(call.callee) else panic("each callee was added")
    linker.nodes[call.node].edges.push(Edge { to, way: :call })
  }

  var script = Flow.new(module.codes[0].name, take linker.variables, take linker.nodes)
  trust_reads(edit script)
  var known = file.flags_of_script(script)
  forget_replaced(edit known, script)
  forget_callers(edit known, linker.calls, module)
  require_definitions(edit known, linker.calls, script)
  trust_safe_probes(edit script, known)
  (script, known)
}

// The caller and the callee are places in Module.codes.
data Call { node: Size, caller: Size, callee: Size }

// Joins the flows of the top level and its functions into one.
type Linker {
  functions: Map<Text, Size>,
  has_back_door: Bool,
  global_ids: Map<Text, VariableId>,
  variables: List<Variable>,  // The functions' locals are here too, but only to serve as flags.
  nodes: List<Node> = [],
  starts: Map<Size, Size> = Map(),  // The first node of each code that has been added.
  calls: List<Call> = [],
}

fn Linker.new(module: Module, defined: Definitions) -> Linker {
  variables = globals.variables(module)
  var global_ids = Map<Text, VariableId>()
  for id, variable in variables { global_ids[variable.name] = id }
  Linker {
    functions: followed_calls.followable(module, defined),
    has_back_door: globals.has_back_door(module),
    global_ids,
    variables,
  }
}

fn Linker.add(edit self, module: Module, function: Flow, scope: Size) {
  start = @nodes.size
  @starts[scope] = start
  is_probe = probes.find(function)
  for at in followed_calls.find(module, function, @functions) {
    callee = @functions.get(function.nodes[at].leading_name) else panic("it calls a function")
    if not is_probe[at] {
      @calls.push(Call { node: start + at, caller: scope, callee })
    }
  }

  for at, original in function.nodes {
    var node = moved(original, start, @variables.size)
    if flow.names_local_flag(node.instruction.opcode) and not node.instruction.name.is_empty() {
      node.instruction.name = Name { scope, text: node.instruction.name }.qualified()
    }

    node.is_checked = node.action == :nothing and not is_probe[at]
    if node.action == :nothing { node.action = @action_on_global(node.instruction) }
    if scope != 0 or @has_back_door { node.can_be_certain = false }
    @nodes.push(node)
  }

  @variables.extend(function.variables)
}

fn Linker.action_on_global(self, instruction: Instruction) -> Action {
  if instruction.opcode == :import_star { return :assign_all }
  if instruction.opcode.storage() != :global { return :nothing }
  if instruction.opcode.is_load() and globals.is_builtin(instruction.name) { return :nothing }
  variable = @global_ids.get(instruction.name) else return :nothing
  Action.on(variable, instruction.opcode)
}

// Returns the node as it stands once its flow's nodes and variables come after others.
fn moved(take node: Node, first_node: Size, first_variable: VariableId) -> Node {
  node.instruction.target = node.instruction.target.map(to => first_node + to)
  node.handler = node.handler.map(to => first_node + to)
  for edit edge in node.edges { edge.to += first_node }
  node.action = match node.action {
    :assign(variable) => :assign(first_variable + variable)
    :use(variable) => :use(first_variable + variable)
    :delete(variable) => :delete(first_variable + variable)
    :assign_all | :nothing => node.action
  }

  node
}

// A variable that's unset gets a report of its own, so don't blame others for its exception. Nor
// can reading a name that Python supplies raise one.
fn trust_reads(edit script: Flow) {
  stores = script.nodes.filter(node => node.instruction.opcode == :store_global)
  assigned = Set.of(stores.map(node => node.instruction.name))
  for at in 0..script.nodes.size {
    node = script.nodes[at]
    name = node.instruction.name
    is_supplied = node.instruction.opcode == :load_global
      and (globals.is_builtin(name) or globals.is_given(name))
    is_variable = node.action.needed() is not none
      or (node.instruction.opcode == :load_global and assigned.has(name))
    if is_supplied or (is_variable and node.is_checked) {
      script.set_plausible(at, :exception, false)
    }
  }
}

// A probe gets no report, so its exception has to count for what it interrupts, if it can happen.
fn trust_safe_probes(edit script: Flow, known: Flags) {
  var probes_of = Map<VariableId, List<Size>>()
  for at, node in script.nodes {
    is_global = node.instruction.opcode is :load_global | :delete_global
    if is_global and not node.is_checked and node.action.needed() is some(variable) {
      probes_of.get_or_insert(variable, []).push(at)
    }
  }

  for variable, ends in probes_of {
    for at in search.safe_ends(script, known, Goal { variable, ends }) {
      script.set_plausible(at, :exception, false)
    }
  }
}

// Once a variable is deleted, its name may stand for a built-in. And `import *` may replace any
// name but one like `__name__`, if the file leaves that alone.
fn forget_replaced(edit known: Flags, script: Flow) {
  replaceable = known.names().filter(
    flag => not globals.is_given(flag) or script.variables.any(variable => variable.name == flag)
  )

  for at, node in script.nodes {
    if node.action == :assign_all {
      for flag in replaceable { known.forget(at, :next, flag) }
    }

    if node.action is :delete(_) and globals.is_builtin(node.instruction.name) {
      known.forget(at, :next, node.instruction.name)
    }
  }
}

// A route never comes back from a call, so it's done with the caller's own flags. That leaves
// nothing known of a function's parameters, even if it calls itself. Otherwise a read could be
// missed that only the second call gets to, once the first has emptied a global list.
fn forget_callers(edit known: Flags, followed: [Call], module: Module) {
  for call in followed {
    for text in module.codes[call.caller].locals {
      name = Name { scope: call.caller, text }
      known.forget(call.node, :call, name.qualified())
      known.forget(call.node, :call, list_flags.flag_of(name))
    }
  }
}

// Until its `def` has run, a function's name is unset or stands for something else. So a `def` that
// comes after `import yaml` in a `try` can rely on that import.
fn require_definitions(edit known: Flags, followed: [Call], script: Flow) {
  var changes = Map<Text, List<(Size, Bool)>>()
  for at, node in script.nodes {
    opcode = node.instruction.opcode
    if opcode is :store_global | :delete_global {
      changes.get_or_insert(node.instruction.name, []).push((at, opcode == :store_global))
    }
  }

  for name, nodes in followed.map(call => call.node).group_by(at => script.nodes[at].leading_name) {
    known.add_gate("def {name}", changes.get(name) else panic("its def is there"), nodes)
  }
}
