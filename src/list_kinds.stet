// Which values are known to be lists. A list is true just if it has items, but an empty generator
// is true too.
import ./closures
import ./expressions { Expressions }
import ./list_changes
import ./subjects { last_part }

// Calls that return a list or its like, as Expressions.callee spells them.
const list_makers: [Str] = [
  "list", "set", "dict", "bytearray", "sorted", "collections.deque", "collections.Counter",
  "collections.OrderedDict", "collections.defaultdict", "json.load", "json.loads", "os.listdir",
  "glob.glob", "re.findall", "re.split", "tuple", "frozenset", "str", "bytes", "repr", "input",
  ".split", ".rsplit", ".splitlines", ".readlines", ".fetchall", ".findall", ".copy", ".read",
  ".readline", ".read_text", ".strip", ".lstrip", ".rstrip", ".lower", ".upper", ".replace",
  ".join", ".format",
]

// Whether the value that's stored here is a list, or something that no loop could go over.
pub fn stores_list(source: Expressions, store: Size) -> Bool {
  source.operands.find(store, 0).makers.all(maker => makes_list(source, maker))
}

fn makes_list(source: Expressions, maker: Size) -> Bool {
  match source.code.instructions[maker].opcode {
    :load_const | :build_tuple | :list_to_tuple | :format_value | :build_string => true
    :build_list | :build_set | :build_map | :build_const_key_map | :list_append | :list_extend
      | :set_add | :set_update | :map_add | :dict_update => true
    // None of Python's iterators comes from an operator or a slice.
    :binary_op => true
    :binary_subscr => list_changes.is_slice(source, maker)
    :call => is_comprehension(source, maker)
      or (source.callee(maker) is some(callee) and list_makers.has(callee))
    else => false
  }
}

// A comprehension is a function that's called at once, with an iterator.
fn is_comprehension(source: Expressions, call: Size) -> Bool {
  if source.code.instructions[call - 2].opcode != :get_iter { return false }
  maker = source.operands.maker(call - 1, 1) else return false
  index = source.code.reader_made_at(maker, :globals) else return false
  closures.is_comprehension(last_part(source.module.codes[index].name))
}
