// What's known of the tests of `except` clauses, such as the `(OSError, KeyError)` in one.
import ./bytecode { Code }
import ./definitions { Definitions }
import ./globals
import ./scopes { Name }

pub type Clauses {
  code: read Code,
  infallible: Set<Size> = Set(),    // The instructions of tests that name only built-in exceptions.
  catching_all: Set<Size> = Set(),  // The last of those, if one of its names is BaseException.
}

pub fn Clauses.new(code: Code, defined: Definitions) -> Clauses {
  var found = Clauses { code }
  for check, instruction in code.instructions {
    if instruction.opcode != :check_exc_match { continue }
    loads = globals_tested_at(code, check) else continue
    names = loads.map(at => code.instructions[at].name)
    if not names.all(text => is_builtin_exception(text, defined)) { continue }
    found.infallible.extend(loads + [check])
    if names.has("BaseException") { found.catching_all.add(check) }
  }

  found
}

// Returns the loads in a test that's just a global's name, or a tuple of those.
fn globals_tested_at(code: Code, check: Size) -> List<Size>? {
  tested = try code.before(check)
  (end, count) = if tested.opcode == :build_tuple {
    (check - 1, tested.argument)
  } else {
    (check, 1)
  }

  var loads = List<Size>()
  for at in end - count..end {
    if (try code.before(at + 1)).opcode != :load_global { return none }
    loads.push(at)
  }

  loads
}

fn is_builtin_exception(text: Str, defined: Definitions) -> Bool {
  globals.is_builtin_exception(text) and not defined.variables.has(Name { scope: 0, text })
}

// Whether this is the end of a test that every exception matches.
pub fn Clauses.matches_all(self, at: Int) -> Bool { at >= 0 and @catching_all.has(at) }

// Whether this is part of a test, and a route needn't have an exception in it.
pub fn Clauses.is_harmless(self, at: Size) -> Bool { @infallible.has(at) or @is_like_mismatch(at) }

// Whether an exception here leads where mismatches would, which is the likelier story. That isn't
// so if a later clause matches every exception.
fn Clauses.is_like_mismatch(self, at: Size) -> Bool {
  var next = at
  loop {
    match @code.instructions[next].opcode {
      :load_global | :load_attr | :build_tuple => next += 1
      :check_eg_match => return true
      :check_exc_match if not @matches_all(next) => {
        next = @code.instructions[next + 1].target else panic("a branch follows check_exc_match")
        if @code.instructions[next].opcode == :reraise { return true }
      }
      else => return false
    }
  }
}
