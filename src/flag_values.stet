// The values that a flag can have, as far as a function's tests can tell them apart.
import ./bytecode { Constant }

// Every Python object belongs to exactly one of a flag's values. `equal_to` covers whatever equals
// a literal that the flag is compared with, apart from True and False.
pub type Value =
  | null
  | boolean(Bool)
  | equal_to(spelling: Text, is_true: Bool)
  | other(is_true: Bool)

// What a test asks about a flag.
pub type Question = truth | same_as(Constant) | one_of(List<Constant>)

// Python's True equals 1, and its False equals 0.
fn as_number(truth: Bool) -> Value {
  :equal_to(if truth { "0x1" } else { "0x0" }, truth)
}

// Returns the value of the objects that equal this constant, or none if we can't tell which do.
fn equals_of(constant: Constant) -> Value? {
  match constant {
    :null => :null
    :boolean(truth) => as_number(truth)
    :literal(spelling, is_true) => :equal_to(spelling, is_true)
    :tuple(_) | :code(_) | :opaque(_) => none
  }
}

// Whether each value has a definite answer to the question.
pub fn Question.is_simple(self) -> Bool {
  match self {
    :truth => true
    :same_as(constant) => constant is :null | :boolean(_)
    :one_of(constants) => constants.all(constant => equals_of(constant) is not none)
  }
}

// Whether resizing a collection can change the answer. Only a bytearray can equal a literal.
pub fn Question.is_about_contents(self) -> Bool {
  match self {
    :truth => true
    :same_as(_) => false
    :one_of(constants) =>
      constants.any(constant => constant is :literal(spelling, _) and spelling.starts_with("b"))
  }
}

// Returns the values of a flag that is asked these questions.
pub fn values_for(questions: [Question]) -> List<Value> {
  var values = Set<Value>.of([:null, :boolean(false), :boolean(true), :other(false), :other(true)])
  for question in questions {
    if question is :one_of(constants) { values.extend(constants.filter_map(equals_of)) }
  }

  values.keys()
}

pub fn Value.is_true(self) -> Bool {
  match self {
    :null => false
    :boolean(truth) | :equal_to(_, truth) | :other(truth) => truth
  }
}

pub fn Value.answer(self, question: Question) -> Bool {
  match question {
    :truth => @is_true()
    :same_as(constant) => if constant is :boolean(truth) {
      self == :boolean(truth)
    } else {
      self == :null
    }
    :one_of(constants) => {
      compared = if self is :boolean(truth) { as_number(truth) } else { self }
      constants.any(constant => equals_of(constant) == compared)
    }
  }
}

// Returns, for each of a flag's values, whether the flag may have it once it's assigned the
// constant.
pub fn after_assigning(constant: Constant, values: [Value]) -> List<Bool> {
  exact: Value = match constant {
    :null => :null
    :boolean(truth) => :boolean(truth)
    :literal(spelling, is_true) => if values.has(:equal_to(spelling, is_true)) {
      :equal_to(spelling, is_true)
    } else {
      :other(is_true)
    }
    :tuple(items) => :other(not items.is_empty())
    :code(_) => :other(true)
    // A float such as 1.0 may equal a literal.
    :opaque(is_true) => return values.map(value => value != :null and value.is_true() == is_true)
  }

  values.map(value => value == exact)
}
