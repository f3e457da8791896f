// The flow of a file's top level, whose variables are the file's globals.
import ./bytecode { Code, Module }
import ./class_bodies
import ./conventions { Conventions }
import ./definitions { Definitions }
import ./flags { Flags }
import ./flow { Flow, Node, VariableId }
import ./globals
import ./mutation { Signs }
import ./probes
import ./routes
import ./search { Goal }
import ./shortcuts

pub fn build(
  module: Module,
  defined: Definitions,
  assumed: Conventions,
  signs: Signs,
) -> (Flow, Flags) {
  var own = flow.build(module, as_function(module.codes[0]), :globals)
  shortcuts.add(edit own)
  assumed.apply_to(edit own, 0)
  class_bodies.rule_out_skipping(edit own)

  variables = globals.variables(module)
  var ids = Map<Text, VariableId>(), nodes = copy own.nodes
  for id, variable in variables { ids[variable.name] = id }
  has_back_door = globals.has_back_door(module)
  is_probe = probes.find(own)
  for at, edit node in nodes {
    set_action(edit node, ids)
    node.is_checked = not is_probe[at]
    if has_back_door { node.can_be_certain = false }
  }

  var script = Flow.new(own.name, variables, nodes)
  trust_reads(edit script)
  var known = flags.find(script, signs.changes_in(script, 0, defined.scopes))
  forget_replaced(edit known, script)
  trust_safe_probes(edit script, known)
  (script, known)
}

// Returns the top level with its variables loaded and stored as a function's globals are.
fn as_function(take code: Code) -> Code {
  for edit instruction in code.instructions {
    instruction.opcode = match instruction.opcode {
      :load_name => :load_global
      :store_name => :store_global
      :delete_name => :delete_global
      else => instruction.opcode
    }
  }

  code
}

fn set_action(edit node: Node, ids: Map<Text, VariableId>) {
  if node.instruction.opcode == :import_star { node.action = :assign_all }
  variable = ids.get(node.instruction.name) else return
  match node.instruction.opcode {
    :load_global if not globals.is_builtin(node.instruction.name) => node.action = :use(variable)
    :store_global => node.action = :assign(variable)
    :delete_global => node.action = :delete(variable)
    else => {}
  }
}

// A variable that's unset gets a report of its own, so don't blame others for its exception. Nor
// can reading a name that Python supplies raise one.
fn trust_reads(edit script: Flow) {
  for at in 0..script.nodes.size {
    node = script.nodes[at]
    name = node.instruction.name
    is_supplied = node.instruction.opcode == :load_global
      and (globals.is_builtin(name) or globals.is_given(name))
    if is_supplied or (node.is_checked and node.action.needed() is not none) {
      script.set_plausible(at, :exception, false)
    }
  }
}

// A probe gets no report, so its exception has to count for what it interrupts, if it can happen.
fn trust_safe_probes(edit script: Flow, known: Flags) {
  var probes_of = Map<VariableId, List<Size>>()
  for at, node in script.nodes {
    if not node.is_checked and node.action.needed() is some(variable) {
      probes_of.get_or_insert(variable, []).push(at)
    }
  }

  for variable, reads in probes_of {
    arrivals = routes.arrivals(script, variable)
    for at in reads {
      if not arrivals[at].without_value
          or search.unset_route(script, known, Goal { variable, ends: [at] }) is none {
        script.set_plausible(at, :exception, false)
      }
    }
  }
}

// Once a variable is deleted, its name may stand for a built-in. And `import *` may replace any
// name but one like `__name__`, if the file leaves that alone.
fn forget_replaced(edit known: Flags, script: Flow) {
  replaceable = known.names().filter(
    flag => not globals.is_given(flag) or script.variables.any(variable => variable.name == flag)
  )

  for at, node in script.nodes {
    if node.action == :assign_all {
      for flag in replaceable { known.forget(at, flag) }
    }

    if node.action is :delete(_) and globals.is_builtin(node.instruction.name) {
      known.forget(at, node.instruction.name)
    }
  }
}
