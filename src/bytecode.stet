// Compiles Python source, without running it, and lists what Python's dis module finds in it.
// bytecode.py answers the port.

// When an instruction can raise an exception. Running out of memory isn't counted.
pub type Raising = no | if_unset | yes

// The opcodes of Python 3.11 that matter here, under dis's names. A conditional jump's name leaves
// out its direction, COPY is `copy_top`, LOAD_CLASSDEREF is `load_deref`, and every opcode that
// isn't listed is `other`. A backward jump raises because that's where a loop notices Ctrl-C.
pub table Opcode             | falls_through: Bool | raises: Raising {
  load_fast                  | true                | :if_unset
  store_fast                 | true                | :no
  delete_fast                | true                | :if_unset
  load_deref                 | true                | :if_unset
  store_deref                | true                | :no
  delete_deref               | true                | :if_unset
  jump_forward               | false               | :no
  jump_backward              | false               | :yes
  jump_backward_no_interrupt | false               | :no
  pop_jump_if_true           | true                | :yes
  pop_jump_if_false          | true                | :yes
  pop_jump_if_none           | true                | :no
  pop_jump_if_not_none       | true                | :no
  jump_if_true_or_pop        | true                | :yes
  jump_if_false_or_pop       | true                | :yes
  for_iter                   | true                | :yes
  send                       | true                | :yes
  return_value               | false               | :no
  raise_varargs              | false               | :yes
  reraise                    | false               | :yes
  load_const                 | true                | :no
  load_closure               | true                | :no
  load_assertion_error       | true                | :no
  make_function              | true                | :no
  build_tuple                | true                | :no
  build_list                 | true                | :no
  list_append                | true                | :no
  is_op                      | true                | :no
  pop_top                    | true                | :no
  push_null                  | true                | :no
  copy_top                   | true                | :no
  swap                       | true                | :no
  kw_names                   | true                | :no
  precall                    | true                | :no
  push_exc_info              | true                | :no
  pop_except                 | true                | :no
  build_map                  | true                | :yes
  list_extend                | true                | :yes
  unpack_sequence            | true                | :yes
  unpack_ex                  | true                | :yes
  get_iter                   | true                | :yes
  get_aiter                  | true                | :yes
  get_anext                  | true                | :yes
  load_global                | true                | :yes
  load_name                  | true                | :yes
  store_name                 | true                | :yes
  delete_name                | true                | :yes
  import_name                | true                | :yes
  import_from                | true                | :yes
  import_star                | true                | :yes
  load_attr                  | true                | :yes
  compare_op                 | true                | :yes
  match_sequence             | true                | :no
  match_mapping              | true                | :no
  check_exc_match            | true                | :yes
  check_eg_match             | true                | :yes
  contains_op                | true                | :yes
  store_global               | true                | :no
  delete_global              | true                | :yes
  load_method                | true                | :yes
  call                       | true                | :yes
  call_function_ex           | true                | :yes
  return_generator           | true                | :no
  before_with                | true                | :yes
  before_async_with          | true                | :yes
  yield_value                | true                | :yes
  binary_op                  | true                | :yes
  binary_subscr              | true                | :yes
  store_subscr               | true                | :yes
  delete_subscr              | true                | :yes
  store_attr                 | true                | :yes
  format_value               | true                | :yes
  build_string               | true                | :yes
  build_slice                | true                | :yes
  build_set                  | true                | :yes
  build_const_key_map        | true                | :no
  set_add                    | true                | :yes
  map_add                    | true                | :yes
  set_update                 | true                | :yes
  dict_update                | true                | :yes
  dict_merge                 | true                | :yes
  list_to_tuple              | true                | :no
  prep_reraise_star          | true                | :no
  other                      | true                | :yes
}

// What an instruction does with the variable that it names.
pub type Access = load | store | delete

pub table Opcode.access(self) -> Access? {
  :load_fast or :load_deref or :load_global or :load_name => :load
  :store_fast or :store_deref or :store_global or :store_name => :store
  :delete_fast or :delete_deref or :delete_global or :delete_name => :delete
  else => none
}

// Where that variable is kept. A function's is `fast`, or in a `cell` if inner code shares it. The
// top level and a class's body keep theirs `by_name`.
pub type Storage = fast | cell | global | by_name

pub table Opcode.storage(self) -> Storage? {
  :load_fast or :store_fast or :delete_fast    => :fast
  :load_deref or :store_deref or :delete_deref => :cell
  :load_global or :store_global or :delete_global => :global
  :load_name or :store_name or :delete_name    => :by_name
  else                                         => none
}

pub fn Opcode.is_load(self) -> Bool { @access() == :load }
pub fn Opcode.is_store(self) -> Bool { @access() == :store }

// Whether it assigns or deletes a variable.
pub fn Opcode.is_write(self) -> Bool { @access() is some(:store | :delete) }

// Whether its variable is some function's.
pub fn Opcode.is_local(self) -> Bool { @storage() is some(:fast | :cell) }

// What a conditional jump can find out about the value that it tests.
pub table Outcome | words: Str {
  is_true         | "is true"
  is_false        | "is false"
  is_none         | "is None"
  is_not_none     | "isn't None"
}

pub table Outcome.opposite(self) -> Outcome {
  :is_true     => :is_false
  :is_false    => :is_true
  :is_none     => :is_not_none
  :is_not_none => :is_none
}

// Returns none unless this is a conditional jump.
pub table Opcode.jumps_if(self) -> Outcome? {
  :pop_jump_if_true or :jump_if_true_or_pop   => :is_true
  :pop_jump_if_false or :jump_if_false_or_pop => :is_false
  :pop_jump_if_none                           => :is_none
  :pop_jump_if_not_none                       => :is_not_none
  else                                        => none
}

// A stretch of source. Lines count from 1, and columns count bytes of UTF-8 from 0.
pub data Span { line: Size, column: Size, end_line: Size, end_column: Size }

pub type Constant =
  | null
  | boolean(Bool)
  | literal(spelling: Text, is_true: Bool)  // An int, a str or bytes. Equal ones are spelled alike.
  | tuple(items: List<Constant>)            // A tuple or a frozenset.
  | code(Size)                              // Its place in Module.codes.
  | opaque(is_true: Bool)                   // Anything else, such as a float.

// Instructions are numbered by their place in Code.instructions, and not by Python's byte offsets.
pub data Instruction {
  opcode: Opcode,
  argument: Size,       // This is 0 if there's none.
  name: Text,           // The variable or attribute that it names. It's empty if there's none.
  target: Size?,        // Where it may jump to.
  is_target: Bool,      // Whether something jumps here.
  constant: Constant?,  // What load_const loads, or the names that kw_names gives.
  stack_effect: Int,    // How much it adds to the stack if it doesn't jump.
  jump_effect: Int,     // The same if it does.
  span: Span?,          // The compiler's own cleanup code has none.
}

// Returns the names that a kw_names gives to the last of a call's arguments.
pub fn Instruction.keywords(self) -> List<Constant> {
  if @opcode == :kw_names and @constant is some(:tuple(names)) { names } else { [] }
}

// A binary_op's argument says which operator it is. Those that work in place come last, from `+=`.
const add_in_place = 13

// Whether this is the operator in `a += b`, `a -= b` or their like.
pub fn Instruction.is_in_place(self) -> Bool { @opcode == :binary_op and @argument >= add_in_place }

pub fn Instruction.adds_in_place(self) -> Bool { @is_in_place() and @argument == add_in_place }

// An exception in the instructions from `start` up to, but not including, `end` goes to `handler`,
// which starts with `depth` values on the stack.
pub data ExceptionRange { start: Size, end: Size, handler: Size, depth: Size }

// One code object: a function, a lambda, a comprehension, a class's body or the module's top level.
pub data Code {
  index: Size,  // Its place in Module.codes.
  name: Text,   // Such as "Job.run".
  parameters: List<Text>,
  tuple_parameter: Text? = none,  // The one that's written as `*args`.
  dict_parameter: Text? = none,  // And as `**options`.
  locals: List<Text>,  // This includes the parameters, and the variables that inner functions use.
  instructions: List<Instruction>,
  exception_ranges: List<ExceptionRange>,
}

// Returns the instruction that always runs just before this one. Where two routes meet, there's
// none.
pub fn Code.before(self, at: Int) -> read Instruction? {
  if (try @instructions.get(at)).is_target { none } else { @instructions.get(at - 1) }
}

// Whether this store is the end of `a += b` or its like.
pub fn Code.is_update(self, store: Size) -> Bool {
  @before(store) is some(source) and source.is_in_place()
}

// If this instruction makes a function, returns its place in Module.codes.
pub fn Code.function_made_at(self, at: Size) -> Size? {
  if @instructions[at].opcode != :make_function { return none }
  some(:code(index)) = @instructions[at - 1].constant else panic("a function has code")
  index
}

// Which variables are being followed into inner code. Any code may read a global, but only a
// closure can read a function's locals.
pub type Interest = locals | globals

// If this instruction makes a function that may read them, returns its place in Module.codes.
pub fn Code.reader_made_at(self, at: Size, interest: Interest) -> Size? {
  index = try @function_made_at(at)
  is_closure = (@instructions[at].argument & has_closure) != 0
  if interest == :globals or is_closure { index } else { none }
}

const has_closure = 8  // A bit of make_function's argument.

// Only a class's body and the top level keep their variables by name.
pub fn Code.members(self) -> Set<Text> {
  Set.of(@instructions.filter(each => each.opcode == :store_name).map(each => each.name))
}

// The top level is codes[0], and each code comes before those that are inside it.
pub data Module {
  lines: List<Text>,
  codes: List<Code>,
  // What the top level only assigns in code that can't be reached.
  dropped_assignments: List<Text>,
}

pub type Rejection = invalid(line: Size?, reason: Text) | wrong_python(version: Text)

pub port Python {
  disassemble(source: [u8]) readonly -> Module fails Rejection
}
