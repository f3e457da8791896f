// What's found out about a whole file before any search, and the steps that prepare a flow and its
// flags. Functions and the top level go through the same steps.
import ./bytecode { Code, Interest, Module }
import ./class_bodies
import ./conventions { Conventions }
import ./definitions { Definitions }
import ./flags { Flags }
import ./flow { Flow }
import ./list_flags
import ./lists { Lists }
import ./mutation { Changes, Signs }
import ./shortcuts

pub type Survey {
  pub readonly module: read Module,
  pub readonly defined: read Definitions,
  pub readonly flows: List<Flow>,  // For each of Module.codes, one that follows its own variables.
  assumed: Conventions,
  signs: Signs,
  all_lists: Lists,
}

pub fn Survey.new(module: Module, defined: Definitions, distrusts_with: Bool) -> Survey {
  (flows, assumed) = prepare(
    module,
    defined,
    module.codes,
    :locals,
    (edit drafts) => conventions.apply(edit drafts, defined, distrusts_with),
  )

  all_lists = Lists.new(module, defined, flows)
  Survey { module, defined, flows, assumed, signs: Signs.new(module, defined.scopes), all_lists }
}

// Returns another flow of the code at this place in Module.codes, for following the file's globals.
pub fn Survey.flow_for_globals(self, scope: Size) -> Flow {
  (flows, _) = prepare(
    @module,
    @defined,
    [with_globals(@module.codes[scope])],
    :globals,
    (edit drafts) => @assumed.apply_to(edit drafts[0], scope),
  )

  flows[0]
}

// The conventions are learned from all of a file's flows at once, and only applied to later ones,
// so that step is the caller's. It has to come before the last, which looks for exits.
fn prepare<T>(
  module: Module,
  defined: Definitions,
  codes: [Code],
  interest: Interest,
  apply_conventions: fn(edit [Flow]) -> T,
) -> (List<Flow>, T) {
  var flows = codes.map(code => flow.build(module, defined, code, interest))
  for edit function in flows { shortcuts.add(edit function) }
  learned = apply_conventions(edit flows)
  for edit function in flows { class_bodies.rule_out_skipping(edit function) }
  (flows, learned)
}

// Returns the top level with its variables loaded and stored as a function's globals are.
fn with_globals(take code: Code) -> Code {
  for edit instruction in code.instructions {
    instruction.opcode = match instruction.opcode {
      :load_name => :load_global
      :store_name => :store_global
      :delete_name => :delete_global
      else => instruction.opcode
    }
  }

  code
}

// Returns the flags of one of `flows`.
pub fn Survey.flags_of_function(self, scope: Size) -> Flags {
  function = @flows[scope]
  @flags_in(function, @signs.changes_in(function, scope, @defined.scopes))
}

// The same for a flow that joins several codes, and so has qualified names.
pub fn Survey.flags_of_script(self, script: Flow) -> Flags {
  @flags_in(script, @signs.all_changes())
}

fn Survey.flags_in(self, function: Flow, changes: Changes) -> Flags {
  var known = flags.find(function, changes)
  list_flags.add(edit known, function, @all_lists)
  known
}
