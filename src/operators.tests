import server/scenarios
import ./command { expect_error }
import ./scripts { outcome }

fn calculate(operator: Operator, left: Value, right: Value) -> Value {
  var memory = Memory()
  apply(edit memory, operator, left, right)
}

test "arithmetic is exact, or it's a fault" {
  lowest = Value.int(Int.min_value())
  expect calculate(:divide, :int(-7), :int(2)) == :int(-3)
  expect calculate(:remainder, :int(-7), :int(2)) == :int(-1)
  expect calculate(:remainder, lowest, :int(-1)) == :int(0)
  expect calculate(each(:add, :multiply, :divide), lowest, :int(-1)) fails :overflow
  expect apply_prefix(:negate, lowest) fails :overflow
  expect calculate(each(:divide, :remainder), :int(1), :int(0)) fails :division_by_zero
}

test "numbers are ordered" {
  answers = [Operator.less, :at_most, :at_least, :greater].map(operator => {
    results = [1, 2, 3].map(left => calculate(operator, :int(left), :int(2)))
    results.map(each => display.text_of(Memory(), each)).join(" ")
  })

  expect answers == ["true false false", "true true false", "false true true", "false false true"]
}

test "anything joins a string, and two functions can't be compared" {
  var memory = Memory()
  label = Value.string(memory.ropes.piece("n="))
  (a, another_a) = (Value.string(memory.ropes.piece("a")), Value.string(memory.ropes.piece("a")))

  joined = apply(edit memory, :add, label, :int(1))
  expect display.text_of(memory, joined) == "n=1"
  expect apply(edit memory, :equal, a, another_a) == :bool(true)
  expect calculate(:unequal, :function(0), :nil) == :bool(true)
  expect calculate(:equal, :function(0), :function(0)) fails :wrong_operands("==")
  expect calculate(:both, :bool(true), :int(1)) fails :not_a_condition
}

test "`+` joins any value to a string, but not a list to a number" with scenarios {
  script: List<Text> = [
    `let xs = [1, "a"];`,
    `print(xs + "!", "!" + xs, nil + "", "" + fn() {}, xs == "" + xs);`,
    `print(-7 / 2, -7 % 2);`,
    `print(xs + 1);`,
  ]
  output = `[1, "a"]! ![1, "a"] nil <function> false` + "\n-3 -1\n"
  expect_error(script, output, "`+` was given the wrong type of value", line: 4, flat_line: 8)
}

test "a list is the wrong type for arithmetic and for ordering" {
  symbol = each("+", "-", "*", "/", "%", "<", "<=", ">", ">=")
  expect outcome(each("[] {symbol} [];", "[] {symbol} 1;", "1 {symbol} [];"))
    == "`{symbol}` was given the wrong type of value"
}

test "a list is neither a condition nor a function" {
  expect outcome(each(`![];`, `[] || true;`, `true && [];`, `if [] {}`))
    == "a condition is neither true nor false"
  expect outcome(`[]();`) == "a value that isn't a function was called"
}
