// What Python's own functions and methods do with collections. Two parts of the program ask.
//
// The rules for a checked list ask by callees.library_name, which has been checked against the
// file's own definitions. The rules for a flag, in mutation.stet, ask by the last word of a call's
// leading name, which any object's method may share. So they know fewer names.
import ./dotted_names { last_part }

// Built-ins that leave their arguments alone.
const common_readers: [Str] = [
  "print", "repr", "str", "bool", "isinstance", "list", "tuple", "set", "dict", "sorted",
  "reversed", "enumerate", "zip", "sum", "min", "max", "any", "all",
]

// So do these, but a flag's rules don't trust them. There `len` is a sign of a collection, and the
// others count as handing a value on, which can only have a flag forgotten.
const other_readers: [Str] = ["len", "int", "float", "range", "open", "frozenset"]

pub fn is_reader(library_name: Str) -> Bool {
  common_readers.has(library_name) or other_readers.has(library_name)
}

// A last word doesn't say whether it's a method's, so `join` is here. A checked list's rules have
// it among the methods.
pub fn is_named_like_reader(word: Str) -> Bool { common_readers.has(word) or word == "join" }

// Calls that always return a new collection whose size can change.
const constructors: [Str] = [
  "list", "set", "dict", "bytearray", "sorted", "collections.deque", "collections.Counter",
  "collections.OrderedDict", "collections.defaultdict",
]

const constructor_words: Set<Text> = Set.of(constructors.map(name => "{last_part(name)}"))

// These return no generator, which is all that a check of a list's truth needs. But as last words,
// names such as `load`, `read` and `replace` don't show a value that can be resized.
const other_list_makers: [Str] = [
  "json.load", "json.loads", "os.listdir", "glob.glob", "re.findall", "re.split", ".split",
  ".rsplit", ".splitlines", ".readlines", ".fetchall", ".findall", ".copy", ".read", ".replace",
]

// Calls that return a tuple, a string or their like.
const fixed_makers: [Str] = [
  "tuple", "frozenset", "str", "bytes", "repr", "input", ".readline", ".read_text", ".strip",
  ".lstrip", ".rstrip", ".lower", ".upper", ".join", ".format",
]

pub fn makes_list(library_name: Str) -> Bool {
  constructors.has(library_name) or other_list_makers.has(library_name)
}

pub fn makes_fixed(library_name: Str) -> Bool { fixed_makers.has(library_name) }

pub fn is_named_like_constructor(word: Str) -> Bool { constructor_words.has(word) }

// Adding an item can change a flag's truth, but can't undo a check that a list has items. So
// `append` and its like are in both of these lists.
const resizing_methods: [Str] = [
  "append", "appendleft", "extend", "extendleft", "insert", "add", "update", "setdefault",
  "pop", "popleft", "popitem", "remove", "discard", "clear",
  "difference_update", "intersection_update", "symmetric_difference_update", "subtract",
  "fromlist", "frombytes", "fromunicode", "fromfile",
]

// The methods of a list, a tuple, a set, a dict and a string that remove nothing.
const harmless_methods: Set<Text> = Set.of(
  """
    add append capitalize casefold center copy count difference encode endswith expandtabs extend
    find format format_map fromkeys get index insert intersection isalnum isalpha isascii isdecimal
    isdigit isdisjoint isidentifier islower isnumeric isprintable isspace issubset issuperset istitle
    isupper items join keys ljust lower lstrip maketrans partition removeprefix removesuffix replace
    reverse rfind rindex rjust rpartition rsplit rstrip setdefault sort split splitlines startswith
    strip swapcase symmetric_difference title translate union update upper values zfill
    """.words()
    .map(word => ".{word}")
)

pub fn is_resizing_method(word: Str) -> Bool { resizing_methods.has(word) }

pub fn removes_nothing(library_name: Str) -> Bool { harmless_methods.has(library_name) }
