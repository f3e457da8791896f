// Which names are a file's top-level variables, and which have a value that the file didn't give.
import ./bytecode { Code, Module }
import ./closures { Write }
import ./comprehensions
import ./flow { Variable }

// test/globals.py compares these two lists with Python's.
const given_names: [Str] = [
  "__annotations__", "__builtins__", "__cached__", "__doc__", "__file__", "__loader__", "__name__",
  "__package__", "__path__", "__spec__",
]

const builtins: Set<Text> = Set.of(
  """
    ArithmeticError AssertionError AttributeError BaseException BaseExceptionGroup BlockingIOError
    BrokenPipeError BufferError BytesWarning ChildProcessError ConnectionAbortedError
    ConnectionError ConnectionRefusedError ConnectionResetError DeprecationWarning EOFError Ellipsis
    EncodingWarning EnvironmentError Exception ExceptionGroup FileExistsError FileNotFoundError
    FloatingPointError FutureWarning GeneratorExit IOError ImportError ImportWarning
    IndentationError IndexError InterruptedError IsADirectoryError KeyError KeyboardInterrupt
    LookupError MemoryError ModuleNotFoundError NameError NotADirectoryError NotImplemented
    NotImplementedError OSError OverflowError PendingDeprecationWarning PermissionError
    ProcessLookupError RecursionError ReferenceError ResourceWarning RuntimeError RuntimeWarning
    StopAsyncIteration StopIteration SyntaxError SyntaxWarning SystemError SystemExit TabError
    TimeoutError TypeError UnboundLocalError UnicodeDecodeError UnicodeEncodeError UnicodeError
    UnicodeTranslateError UnicodeWarning UserWarning ValueError Warning ZeroDivisionError
    __build_class__ __doc__ __import__ __loader__ __name__ __package__ __spec__ abs aiter all anext
    any ascii bin bool breakpoint bytearray bytes callable chr classmethod compile complex copyright
    credits delattr dict dir divmod enumerate eval exec exit filter float format frozenset getattr
    globals hasattr hash help hex id input int isinstance issubclass iter len license list locals
    map max memoryview min next object oct open ord pow print property quit range repr reversed
    round set setattr slice sorted staticmethod str sum super tuple type vars zip
    """.words()
    .map(word => "{word}")
)

// Code that has one of these can assign a global without naming it.
const back_doors: [Str] = ["exec", "globals", "locals", "vars"]

pub fn is_builtin(name: Str) -> Bool { builtins.has(name) }

// test/clauses.py tries each built-in name.
pub fn is_builtin_exception(name: Str) -> Bool {
  is_builtin(name) and name[0] is 'A'..='Z' and name is not "Ellipsis" | "NotImplemented"
}

pub fn is_given(name: Str) -> Bool { given_names.has(name) }

pub fn has_back_door(module: Module) -> Bool {
  module.codes.any(
    code => code.locals.any(name => back_doors.has(name))
      or code.instructions.any(each => back_doors.has(each.name))
  )
}

// Returns the top-level variables that are checked. Any call might assign one that other code
// assigns, so those are left out.
pub fn variables(module: Module) -> List<Variable> {
  var assigned = Set.of(module.dropped_assignments), written_elsewhere = Set<Write>()
  for code in module.codes {
    is_own = is_top_level(code)
    for at, instruction in code.instructions {
      name = instruction.name
      if is_own {
        if instruction.opcode is :store_name | :store_global { assigned.add(name) }
      } else if instruction.opcode is :store_global | :delete_global {
        written_elsewhere.add(Write { name, is_update: code.is_update(at) })
      }
    }
  }

  assigned.retain(name => not written_elsewhere.has(Write { name, is_update: false }))
  assigned.map(name => Variable {
    name,
    starts_with_value: is_given(name),
    is_updated_elsewhere: written_elsewhere.has(Write { name, is_update: true }),
  })
}

// Whether this is the top level or one of its comprehensions, whose `:=` assigns its variables.
fn is_top_level(code: Code) -> Bool {
  code.name.split('.')
    .all(part => part == "<module>" or comprehensions.form_of(part) == :collection)
}
