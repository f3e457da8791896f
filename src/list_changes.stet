// Which instructions may empty a list.
import ./expressions { Expressions }

// Built-ins that leave their arguments alone.
const readers: [Str] = [
  "len", "print", "repr", "str", "bool", "int", "float", "isinstance", "range", "open", "list",
  "tuple", "set", "frozenset", "dict", "sorted", "reversed", "enumerate", "zip", "sum", "min",
  "max", "any", "all",
]

// The methods of a list, a tuple, a set, a dict and a string that remove nothing.
const harmless_methods: Set<Text> = Set.of(
  """
    add append capitalize casefold center copy count difference encode endswith expandtabs extend
    find format format_map fromkeys get index insert intersection isalnum isalpha isascii isdecimal
    isdigit isdisjoint isidentifier islower isnumeric isprintable isspace issubset issuperset istitle
    isupper items join keys ljust lower lstrip maketrans partition removeprefix removesuffix replace
    reverse rfind rindex rjust rpartition rsplit rstrip setdefault sort split splitlines startswith
    strip swapcase symmetric_difference title translate union update upper values zfill
    """.words()
    .map(word => ".{word}")
)

// The argument of the binary_op in `a += b`. The other operators that work in place come after it.
const add_in_place = 13

// Whether this instruction may remove items from some collection, or run code that does.
pub fn may_empty(source: Expressions, at: Size) -> Bool {
  instruction = source.code.instructions[at]
  match instruction.opcode {
    :call => {
      callee = source.callee(at) else return true
      has_key = source.keywords(at).has(:literal("'key'", true))
      has_key or not (readers.has(callee) or harmless_methods.has(callee))
    }
    :call_function_ex | :delete_subscr | :before_with | :yield_value => true
    :store_subscr => is_slice(source, at)
    :binary_op => instruction.argument > add_in_place
    else => false
  }
}

// Whether the key on top of the stack is written as a slice.
pub fn is_slice(source: Expressions, user: Size) -> Bool {
  source.operands.maker(user, 0) is some(key)
    and source.code.instructions[key].opcode == :build_slice
}
