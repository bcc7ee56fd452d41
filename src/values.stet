// The values of a running program, and the errors that it can end with.
import ./rope { Rope }
import ./syntax { Builtin, Literal }

// A position in the heap.
pub type Address = Size

pub type Value =
  | nil
  | bool(Bool)
  | int(Int)
  | string(Rope)
  | list(Address)
  | function(Address)
  | builtin(Builtin)  // Only ever a callee.
  | cell(Address)
  | record(Address)
  | placeholder(Address)

// An error in the program that's being run. No case has a name that flattening may change, so that
// a program and its flat version fail with equal faults.
pub type Fault =
  | wrong_operands(symbol: Text)
  | not_a_condition
  | not_a_function
  | wrong_argument_count(wanted: Int, given: Int)
  | division_by_zero
  | overflow
  | string_too_long
  | outside_list(index: Int, length: Size)
  | nothing_to_pop
  | used_before_let(script_name: Text)
  | malformed  // Only a program that the compiler would refuse can do this.

pub fn Fault.message(self) -> Text {
  match self {
    :wrong_operands(symbol) => "`{symbol}` was given the wrong type of value"
    :not_a_condition => "a condition is neither true nor false"
    :not_a_function => "a value that isn't a function was called"
    :wrong_argument_count(wanted, given) =>
      "a function takes {wanted.with_noun("argument", "arguments")}, but was given {given}"
    :division_by_zero => "division by zero"
    :overflow => "a number doesn't fit in 64 bits"
    :string_too_long => "a string is too long"
    :outside_list(index, length) => "index {index} is outside a list of length {length}"
    :nothing_to_pop => "`pop` was given an empty list"
    :used_before_let(name) => "`{name}` is used before its `let` has run"
    :malformed => "the program refers to something that isn't there"
  }
}

pub fn Value.from_literal(literal: Literal) -> Value {
  match literal {
    :nil => :nil
    :bool(truth) => :bool(truth)
    :int(number) => :int(number)
    :string(string) => :string(string)
  }
}

pub fn Value.address(self) -> Address? {
  match self {
    :nil | :bool(_) | :int(_) | :string(_) | :builtin(_) => none
    :list(address)
      | :function(address)
      | :cell(address)
      | :record(address)
      | :placeholder(address) => address
  }
}

pub fn Value.is_true(self) -> Bool {
  :bool(truth) = self else fail Fault.not_a_condition
  truth
}
