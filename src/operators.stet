// What each operator does with the values of a running program.
import ./display
import ./memory { Memory }
import ./rope { Rope }
import ./syntax { Operator, Prefix }
import ./values { Fault, Value }

pub fn apply_prefix(operator: Prefix, operand: Value) -> Value {
  match (operator, operand) {
    (:negate, :int(number)) => narrow(-i128(number))
    (:negate, _) => fail Fault.wrong_operands("-")
    (:invert, _) => :bool(not operand.is_true())
  }
}

// Whether the left operand is the answer, so that the right one mustn't be evaluated.
pub fn short_circuits(operator: Operator, left: Value) -> Bool {
  (operator == :either and left.is_true()) or (operator == :both and not left.is_true())
}

pub fn apply(edit memory: Memory, operator: Operator, left: Value, right: Value) -> Value {
  match (operator, left, right) {
    (:either, _, _) => :bool(left.is_true() or right.is_true())
    (:both, _, _) => :bool(left.is_true() and right.is_true())
    // Functions have no identity, which lets the pass build a closure wherever one is needed.
    (_, :function(_), :function(_)) => fail Fault.wrong_operands(operator.symbol)
    (:equal, _, _) => :bool(are_equal(edit memory, left, right))
    (:unequal, _, _) => :bool(not are_equal(edit memory, left, right))
    (:at_most, :int(a), :int(b)) => :bool(a <= b)
    (:at_least, :int(a), :int(b)) => :bool(a >= b)
    (:less, :int(a), :int(b)) => :bool(a < b)
    (:greater, :int(a), :int(b)) => :bool(a > b)
    (:divide | :remainder, :int(_), :int(0)) => fail Fault.division_by_zero
    (:add, :int(a), :int(b)) => narrow(i128(a) + b)
    (:subtract, :int(a), :int(b)) => narrow(i128(a) - b)
    (:multiply, :int(a), :int(b)) => narrow(i128(a) * b)
    (:divide, :int(a), :int(b)) => narrow(i128(a) / b)
    (:remainder, :int(a), :int(b)) => narrow(i128(a) % b)
    (:add, :string(_), _) | (:add, _, :string(_)) => join(edit memory, left, right)
    else => fail Fault.wrong_operands(operator.symbol)
  }
}

fn narrow(exact: i128) -> Value { :int(Int.of(exact) else fail Fault.overflow) }

// A list's value is its address, so it equals only itself.
fn are_equal(edit memory: Memory, left: Value, right: Value) -> Bool {
  if (left, right) is (:string(a), :string(b)) {
    memory.ropes.are_equal(a, b)
  } else {
    left == right
  }
}

fn join(edit memory: Memory, left: Value, right: Value) -> Value {
  start = to_rope(edit memory, left)
  end = to_rope(edit memory, right)
  :string(memory.ropes.join(start, end) else fail Fault.string_too_long)
}

fn to_rope(edit memory: Memory, value: Value) -> Rope {
  if value is :string(string) { return string }
  text = display.text_of(memory, value)

  // A list's text is a copy of any size, so dead scopes could hold a lot of these.
  if value is :list(_) { memory.charge(text.size) }
  memory.ropes.piece(text)
}
