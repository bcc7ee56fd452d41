// Works out what a generated script should do, from the generator's own tree. It shares no code
// with the parser or the machine, and finds each name by its Id.
import ./sample { Block, Guarded, Id, Script, Step, Term, script_id }

// `scope` is a position in the Walker's scopes.
type Value = nil | bool(Bool) | int(Int) | function(Id, scope: Size)

// A scope says which of the slots each name has. A slot holds none until its `let` has run.
type Walker {
  script: read Script,
  scopes: List<Map<Id, Size>>,
  slots: List<Value?> = [],
  output: Text = "",
}

pub fn expected_output(script: Script) -> Text {
  var walker = Walker { script, scopes: [Map()] }
  _ = walker.block(script.entities[script_id].body, 0)
  walker.output
}

fn Walker.open(edit self, declared: [Id], outer: Size) -> Size {
  var scope = copy @scopes[outer]
  for id in declared {
    scope[id] = @slots.size
    is_function = @script.entities[id].is_function
    @slots.push(if is_function { Value.function(id, @scopes.size) } else { none })
  }

  @scopes.push(scope)
  @scopes.size - 1
}

// This and `step` return the value of a `return`, if one was reached.
fn Walker.block(edit self, block: Block, outer: Size) -> Value? {
  scope = @open(block.declared, outer)
  for step in block.steps {
    if @step(step, scope) is some(returned) { return returned }
  }

  none
}

fn Walker.step(edit self, step: Step, scope: Size) -> Value? {
  match step {
    :set(id, term) => {
      value = @value(term, scope)
      @slots[@scopes[scope][id]] = value
    }
    :print(terms) => {
      words = terms.map(term => shown(@value(term, scope)))
      @output.add(words.join(" ") + "\n")
    }
    :leave(term) => return @value(term, scope)
    :choose(first, otherwise) => return if @holds(first, scope) {
      @block(first.body, scope)
    } else {
      @block(otherwise, scope)
    }
    :repeat(turn) => while @holds(turn, scope) {
      if @block(turn.body, scope) is some(returned) { return returned }
    }
    :block(inner) => return @block(inner, scope)
  }

  none
}

fn Walker.holds(edit self, guarded: Guarded, scope: Size) -> Bool {
  @value(guarded.condition, scope) == :bool(true)
}

fn Walker.value(edit self, term: Term, scope: Size) -> Value {
  match term {
    :int(number) => :int(number)
    :name(id) =>
      @slots[@scopes[scope][id]] else panic("an accepted script reads no variable too early")
    :lambda(id) => :function(id, scope)
    :binary(symbol, left, right, _) => {
      (:int(a), :int(b)) = (@value(left, scope), @value(right, scope)) else panic("two numbers")
      on_numbers(symbol, a, b)
    }
    :call(callee, arguments, _) => {
      function = @value(callee, scope)
      @call(function, arguments.map(argument => @value(argument, scope)))
    }
  }
}

fn Walker.call(edit self, callee: Value, arguments: [Value]) -> Value {
  :function(id, outer) = callee else panic("only functions are called")
  function = @script.entities[id]
  scope = @open(function.parameters, outer)
  for at, parameter in function.parameters { @slots[@scopes[scope][parameter]] = arguments[at] }
  @block(function.body, scope) else :nil
}

fn on_numbers(symbol: Str, a: Int, b: Int) -> Value {
  match symbol {
    "==" => :bool(a == b)
    "<" => :bool(a < b)
    "<=" => :bool(a <= b)
    "+" => :int(a + b)
    "-" => :int(a - b)
    "*" => :int(a * b)
    "%" => :int(a % b)
    else => panic("the generator writes no other operator")
  }
}

fn shown(value: Value) -> Text {
  match value {
    :nil => "nil"
    :bool(truth) => if truth { "true" } else { "false" }
    :int(number) => "{number}"
    :function(_, _) => "<function>"
  }
}
