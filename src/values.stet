// The values of a running program, and what the operators do with them.
import ./rope { Rope, Ropes }
import ./syntax { Builtin, Literal, Operator, Prefix }

// A position in the heap.
pub type Address = Size

pub type Value =
  | nil
  | bool(Bool)
  | int(Int)
  | string(Rope)
  | list(Address)
  | function(Address)
  | builtin(Builtin)  // Only ever a callee.
  | cell(Address)
  | record(Address)
  | placeholder(Address)

// An error in the program that's being run. No case has a name that flattening may change, so that
// a program and its flat version fail with equal faults.
pub type Fault =
  | wrong_operands(symbol: Text)
  | not_a_condition
  | not_a_function
  | wrong_argument_count(wanted: Int, given: Int)
  | division_by_zero
  | overflow
  | string_too_long
  | outside_list(index: Int, length: Size)
  | nothing_to_pop
  | used_before_let(script_name: Text)
  | malformed  // Only a program that the compiler would refuse can do this.

pub fn Fault.message(self) -> Text {
  match self {
    :wrong_operands(symbol) => "`{symbol}` was given the wrong type of value"
    :not_a_condition => "a condition is neither true nor false"
    :not_a_function => "a value that isn't a function was called"
    :wrong_argument_count(wanted, given) =>
      "a function takes {wanted.with_noun("argument", "arguments")}, but was given {given}"
    :division_by_zero => "division by zero"
    :overflow => "a number doesn't fit in 64 bits"
    :string_too_long => "a string is too long"
    :outside_list(index, length) => "index {index} is outside a list of length {length}"
    :nothing_to_pop => "`pop` was given an empty list"
    :used_before_let(name) => "`{name}` is used before its `let` has run"
    :malformed => "the program refers to something that isn't there"
  }
}

pub fn Value.from_literal(literal: Literal) -> Value {
  match literal {
    :nil => :nil
    :bool(truth) => :bool(truth)
    :int(number) => :int(number)
    :string(string) => :string(string)
  }
}

pub fn Value.printed(self) -> Text {
  match self {
    :nil => "nil"
    :bool(truth) => "{truth}"
    :int(number) => "{number}"
    :string(string) => string.text()
    :list(_) => panic("a list's text comes from the memory that holds its items")
    :function(_) | :builtin(_) => "<function>"
    :cell(_) => "<cell>"
    :record(_) => "<record>"
    :placeholder(_) => "<pending>"
  }
}

fn Value.to_rope(self, edit ropes: Ropes) -> Rope {
  if self is :string(string) { string } else { ropes.piece(@printed()) }
}

pub fn Value.address(self) -> Address? {
  match self {
    :nil | :bool(_) | :int(_) | :string(_) | :builtin(_) => none
    :list(address)
      | :function(address)
      | :cell(address)
      | :record(address)
      | :placeholder(address) => address
  }
}

pub fn Value.is_true(self) -> Bool {
  :bool(truth) = self else fail Fault.not_a_condition
  truth
}

pub fn apply_prefix(operator: Prefix, operand: Value) -> Value {
  match operator {
    :negate => calculate(:subtract, :int(0), operand)
    :invert => :bool(not operand.is_true())
  }
}

// Whether the left operand is the answer, so that the right one mustn't be evaluated.
pub fn short_circuits(operator: Operator, left: Value) -> Bool {
  (operator == :either and left.is_true()) or (operator == :both and not left.is_true())
}

pub fn apply(edit ropes: Ropes, operator: Operator, left: Value, right: Value) -> Value {
  match (operator, left, right) {
    (:equal, :string(a), :string(b)) => :bool(ropes.are_equal(a, b))
    (:unequal, :string(a), :string(b)) => :bool(not ropes.are_equal(a, b))
    (:add, :string(_), _) | (:add, _, :string(_)) => {
      start = left.to_rope(edit ropes)
      end = right.to_rope(edit ropes)
      :string(ropes.join(start, end) else fail Fault.string_too_long)
    }
    else => calculate(operator, left, right)
  }
}

// Applies an operator that doesn't have to look inside a string.
fn calculate(operator: Operator, left: Value, right: Value) -> Value {
  match (operator, left, right) {
    (:either, _, _) => :bool(left.is_true() or right.is_true())
    (:both, _, _) => :bool(left.is_true() and right.is_true())
    // Functions have no identity, which lets the pass build a closure wherever one is needed.
    (_, :function(_), :function(_)) => fail Fault.wrong_operands(operator.symbol)
    (:equal, _, _) => :bool(left == right)
    (:unequal, _, _) => :bool(left != right)
    (:at_most, :int(a), :int(b)) => :bool(a <= b)
    (:at_least, :int(a), :int(b)) => :bool(a >= b)
    (:less, :int(a), :int(b)) => :bool(a < b)
    (:greater, :int(a), :int(b)) => :bool(a > b)
    (:divide | :remainder, :int(_), :int(0)) => fail Fault.division_by_zero
    (:add, :int(a), :int(b)) => narrow(i128(a) + b)
    (:subtract, :int(a), :int(b)) => narrow(i128(a) - b)
    (:multiply, :int(a), :int(b)) => narrow(i128(a) * b)
    (:divide, :int(a), :int(b)) => narrow(i128(a) / b)
    (:remainder, :int(a), :int(b)) => narrow(i128(a) % b)
    else => fail Fault.wrong_operands(operator.symbol)
  }
}

fn narrow(exact: i128) -> Value { :int(Int.of(exact) else fail Fault.overflow) }

test "arithmetic is exact, or it's a fault" {
  lowest = Value.int(Int.min_value())
  expect calculate(:divide, :int(-7), :int(2)) == :int(-3)
  expect calculate(:remainder, :int(-7), :int(2)) == :int(-1)
  expect calculate(:remainder, lowest, :int(-1)) == :int(0)
  expect calculate(each(:add, :multiply, :divide), lowest, :int(-1)) fails :overflow
  expect apply_prefix(:negate, lowest) fails :overflow
  expect calculate(each(:divide, :remainder), :int(1), :int(0)) fails :division_by_zero
}

test "numbers are ordered" {
  answers = [Operator.less, :at_most, :at_least, :greater].map(operator => {
    [1, 2, 3].map(left => calculate(operator, :int(left), :int(2)).printed()).join(" ")
  })

  expect answers == ["true false false", "true true false", "false true true", "false false true"]
}

test "anything joins a string, and two functions can't be compared" {
  var ropes = Ropes()
  (label, a, another_a) = (ropes.piece("n="), ropes.piece("a"), ropes.piece("a"))
  expect apply(edit ropes, :add, :string(label), :int(1)).printed() == "n=1"
  expect apply(edit ropes, :equal, :string(a), :string(another_a)) == :bool(true)
  expect calculate(:unequal, :function(0), :nil) == :bool(true)
  expect calculate(:equal, :function(0), :function(0)) fails :wrong_operands("==")
  expect calculate(:both, :bool(true), :int(1)) fails :not_a_condition
}
