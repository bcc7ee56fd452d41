// Works out what a generated script should do, from the generator's own tree. It shares no code
// with the parser or the machine, and finds each name by its Id.
import ./sample { Block, Guarded, Id, Problem, Script, Step, Term, script_id }

// `scope` is a position in the Walker's scopes, and a list is a position in its lists.
type Value =
  | nil
  | bool(Bool)
  | int(Int)
  | string(Text)
  | list(Size)
  | function(Id, scope: Size, Origin)

// `maker` is the function whose code made the list.
data Items { values: List<Value>, maker: Id }

// Which function's code made a function's value, and how many `let`s had run by then.
data Origin { maker: Id = script_id, lets_run: Int = 0 }

// Things that a run may do, which are noted so that a test can tell that they're being tried.
pub type Event =
  | let_fn_called
  | reassigned_let_fn
  | else_if_taken
  | short_circuit
  | return_from_loop
  // A function whose value was made before a variable's `let` uses the variable afterward.
  | late_read_of_copy
  | late_read_of_cell
  | late_read_of_nil
  | late_write
  | late_use_from_helper  // The value wasn't made by the variable's owner.
  // These end the run.
  | early_read_of_copy
  | early_read_of_cell
  | early_write
  | early_use_of_let_fn

// The same, for what only a script with lists can do.
pub type ListEvent =
  | changed_by_another_function
  | equal_to_itself
  | joined_to_string
  | shown_inside_itself
  | function_from_list_called
  | builtin_hidden
  | break_from_for
  | break_from_while
  | continue_in_for
  | continue_in_while
  | return_from_for
  | resized_during_for
  // A function uses a variable of a turn that has ended.
  | read_of_ended_turn
  | write_to_ended_turn
  | use_of_skipped_let

// How a statement may end, other than by going on to the next.
type Exit = returned(Value) | jumped(keyword: Text)

// A scope says which of the slots each name has. A slot holds none until its `let` has run.
type Walker {
  script: read Script,
  scopes: List<Map<Id, Size>>,
  slots: List<Value?> = [],
  lists: List<Items> = [],
  lets: Map<Size, Int> = Map(),  // For each slot whose `let` has run, how many had run before it.
  // The slots of the variables that `for` loops have moved on from.
  ended_turns: Set<Size> = Set(),
  skipped_lets: Set<Size> = Set(),  // The slots that a `break` or `continue` left without a value.
  running: (Id, Origin) = (script_id, Origin {}),
  unfinished_calls: Int = 0,
  outcome: Outcome = Outcome {},
}

// `steps` counts the calls and the turns of loops, and `depth` is the most calls at once.
pub data Outcome {
  output: Text = "",
  failure: Problem? = none,
  events: Set<Event> = Set(),
  list_events: Set<ListEvent> = Set(),
  steps: Size = 0,
  depth: Size = 0,
}

pub fn run(script: Script) -> Outcome {
  var walker = Walker { script, scopes: [Map()] }
  _ = walker.block(script.entities[script_id].body, 0) catch failure {
    walker.outcome.failure = failure
  }

  walker.outcome
}

fn Walker.open(edit self, declared: [Id], outer: Size) -> Size {
  var scope = copy @scopes[outer]
  for id in declared {
    scope[id] = @slots.size
    is_function = @script.entities[id].is_function
    @slots.push(if is_function { Value.function(id, @scopes.size, Origin {}) } else { none })
  }

  @scopes.push(scope)
  @scopes.size - 1
}

fn Walker.block(edit self, block: Block, outer: Size) -> Exit? {
  scope = @open(block.declared, outer)
  for step in block.steps {
    exit = @step(step, scope) else continue
    for id in block.declared {
      slot = @scopes[scope][id]
      if exit is :jumped(_) and @slots[slot] is none { @skipped_lets.add(slot) }
    }

    return exit
  }

  none
}

fn Walker.step(edit self, step: Step, scope: Size) -> Exit? {
  match step {
    :declare(id, term) => {
      value = @value(term, scope)
      if term is :lambda(_) { @outcome.events.add(:reassigned_let_fn) }
      @lets[@scopes[scope][id]] = @lets.size
      @slots[@scopes[scope][id]] = value
    }
    :assign(id, term, at) => {
      value = @value(term, scope)
      @note_use(id, scope, is_write: true)
      _ = @current_value(id, scope, at)
      @slots[@scopes[scope][id]] = value
    }
    :set_item(list, index, term, at) => {
      operands = [list, index, term].map(each => @value(each, scope))
      (id, position) = @place(operands[0], operands[1], at)
      @note_change(id)
      @lists[id].values[position] = operands[2]
    }
    :evaluate(term) => _ = @value(term, scope)
    :print(terms) => {
      words = terms.map(term => @value(term, scope)).map(value => @shown(value))
      @outcome.output.add(words.join(" ") + "\n")
    }
    :leave(term) => return Exit.returned(@value(term, scope))
    :choose(branches, otherwise) => {
      for index, branch in branches {
        if not @holds(branch, scope) { continue }
        if index > 0 { @outcome.events.add(:else_if_taken) }
        return @block(branch.body, scope)
      }

      return @block(otherwise, scope)
    }
    :repeat(turn) => while @holds(turn, scope) {
      @outcome.steps += 1
      exit = @block(turn.body, scope) else continue
      match exit {
        :jumped("continue") => @outcome.list_events.add(:continue_in_while)
        :jumped(_) => {
          @outcome.list_events.add(:break_from_while)
          break
        }
        :returned(_) => {
          @outcome.events.add(:return_from_loop)
          return exit
        }
      }
    }
    :walk(variable, list, body, at) => {
      :list(id) = @value(list, scope) else fail wrong_type("for", at)
      return @walk(variable, id, body, scope)
    }
    :jump(keyword) => return Exit.jumped(keyword)
    :block(inner) => return @block(inner, scope)
  }

  none
}

fn Walker.walk(edit self, variable: Id, list: Size, body: Block, outer: Size) -> Exit? {
  first_length = @lists[list].values.size
  var index = 0
  while index < @lists[list].values.size {
    if @lists[list].values.size != first_length { @outcome.list_events.add(:resized_during_for) }
    scope = @open([variable], outer)
    slot = @scopes[scope][variable]
    @slots[slot] = @lists[list].values[index]
    index += 1
    @outcome.steps += 1

    exit = @block(body, scope)
    @ended_turns.add(slot)
    match exit {
      none => {}
      some(:jumped("continue")) => @outcome.list_events.add(:continue_in_for)
      some(:jumped(_)) => {
        @outcome.list_events.add(:break_from_for)
        break
      }
      some(:returned(_)) => {
        @outcome.list_events.add(:return_from_for)
        return exit
      }
    }
  }

  none
}

fn Walker.current_value(edit self, id: Id, scope: Size, at: Size) -> Value {
  if @script.entities[id].name is "len" | "push" | "pop" {
    @outcome.list_events.add(:builtin_hidden)
  }

  @slots[@scopes[scope][id]] else fail Problem {
    message: "`{@script.entities[id].name}` is used before its `let` has run",
    at,
  }
}

fn Walker.new_function(self, id: Id, scope: Size) -> Value {
  :function(id, scope, Origin { maker: @running.0, lets_run: @lets.size })
}

// Only notes events, and has no effect on the run.
fn Walker.note_use(edit self, id: Id, scope: Size, is_write: Bool) {
  variable = @script.entities[id]
  slot = @scopes[scope][id]
  if @skipped_lets.has(slot) { @outcome.list_events.add(:use_of_skipped_let) }
  if @ended_turns.has(slot) {
    @outcome.list_events.add(if is_write { :write_to_ended_turn } else { :read_of_ended_turn })
  }

  (function, origin) = @running
  is_late = @lets.get(slot) is some(earlier) and earlier >= origin.lets_run
  if variable.owner == function or (@slots[slot] is not none and not is_late) { return }

  is_cell = @script.mentions.any(each => each.target == id and each.role == :assigned)
  is_let_fn = variable.ready_at is some(at) and @script.text[at..].starts_with("fn")
  edit events = @outcome.events
  if not is_late {
    events.add(
      if is_write {
        :early_write
      } else if is_cell {
        :early_read_of_cell
      } else {
        :early_read_of_copy
      }
    )
    if is_let_fn { events.add(:early_use_of_let_fn) }
  } else if not is_let_fn {  // Such a function could always use its own variable.
    events.add(
      if is_write { :late_write } else if is_cell { :late_read_of_cell } else { :late_read_of_copy }
    )
    if not is_write and @slots[slot] == Value.nil { events.add(:late_read_of_nil) }
    if origin.maker != variable.owner { events.add(:late_use_from_helper) }
  }
}

fn Walker.holds(edit self, guarded: Guarded, scope: Size) -> Bool {
  truth_of(@value(guarded.condition, scope), guarded.at)
}

fn Walker.value(edit self, term: Term, scope: Size) -> Value {
  match term {
    :nil => :nil
    :bool(truth) => :bool(truth)
    :int(number) => :int(number)
    :string(text) => :string(text)
    :name(id, at) if @script.entities[id].is_function => {
      :function(_, outer, _) = @current_value(id, scope, at) else panic("it's never reassigned")
      @new_function(id, outer)
    }
    :name(id, at) => {
      @note_use(id, scope, is_write: false)
      @current_value(id, scope, at)
    }
    :lambda(id) => @new_function(id, scope)
    :unary("!", operand, at) => :bool(not truth_of(@value(operand, scope), at))
    :unary(symbol, operand, at) => operate(symbol, :int(0), @value(operand, scope), at)
    :binary(symbol, left, right, at) if symbol is "&&" | "||" => {
      first = truth_of(@value(left, scope), at)
      if first == (symbol == "||") {
        @outcome.events.add(:short_circuit)
        return :bool(first)
      }

      :bool(truth_of(@value(right, scope), at))
    }
    :binary(symbol, left, right, at) => {
      first = @value(left, scope)
      second = @value(right, scope)
      if symbol == "+" and (first is :string(_) or second is :string(_)) {
        if first is :list(_) or second is :list(_) { @outcome.list_events.add(:joined_to_string) }
        return :string(@shown(first) + @shown(second))
      }

      if first is :list(_) and first == second { @outcome.list_events.add(:equal_to_itself) }
      operate(symbol, first, second, at)
    }
    :call(callee, arguments, at) => {
      function = @value(callee, scope)
      if callee is :item(_, _, _) { @outcome.list_events.add(:function_from_list_called) }
      @call(function, arguments.map(argument => @value(argument, scope)), at)
    }
    :list(terms) => {
      values = terms.map(each => @value(each, scope))
      @lists.push(Items { values, maker: @running.0 })
      :list(@lists.size - 1)
    }
    :item(list, index, at) => {
      operands = [list, index].map(each => @value(each, scope))
      (id, position) = @place(operands[0], operands[1], at)
      @lists[id].values[position]
    }
    :builtin(name, arguments, at) => @builtin(name, arguments.map(each => @value(each, scope)), at)
  }
}

fn wrong_type(symbol: Str, at: Size) -> Problem {
  Problem { message: "`{symbol}` was given the wrong type of value", at }
}

fn Walker.place(self, list: Value, index: Value, at: Size) -> (Size, Int) {
  (:list(id), :int(position)) = (list, index) else fail wrong_type("[]", at)
  length = @lists[id].values.size
  if position < 0 or position >= length {
    fail Problem { message: "index {position} is outside a list of length {length}", at }
  }

  (id, position)
}

fn Walker.builtin(edit self, name: Str, arguments: [Value], at: Size) -> Value {
  :list(id) = arguments[0] else fail wrong_type(name, at)
  if name == "len" { return :int(@lists[id].values.size) }

  @note_change(id)
  if name == "pop" {
    return @lists[id].values.pop()
      else fail Problem { message: "`pop` was given an empty list", at }
  }

  @lists[id].values.push(arguments[1])
  :nil
}

fn Walker.note_change(edit self, list: Size) {
  if @lists[list].maker != @running.0 { @outcome.list_events.add(:changed_by_another_function) }
}

fn Walker.call(edit self, callee: Value, arguments: [Value], at: Size) -> Value {
  :function(id, outer, origin) = callee
    else fail Problem { message: "a value that isn't a function was called", at }

  function = @script.entities[id]
  if arguments.size != function.parameters.size {
    message =
      "a function takes {function.parameters.size} arguments, but was given {arguments.size}"
    fail Problem { message, at }
  }

  if function.is_let { @outcome.events.add(:let_fn_called) }
  scope = @open(function.parameters, outer)
  for index, parameter in function.parameters {
    @slots[@scopes[scope][parameter]] = arguments[index]
  }

  @outcome.steps += 1
  @unfinished_calls += 1
  @outcome.depth = max(@outcome.depth, @unfinished_calls)
  caller = replace(edit @running, (id, origin))
  exit = @block(function.body, scope)
  @running = caller
  @unfinished_calls -= 1
  if exit is some(:returned(value)) { value } else { :nil }
}

fn truth_of(value: Value, at: Size) -> Bool {
  :bool(truth) = value else fail Problem { message: "a condition is neither true nor false", at }
  truth
}

fn operate(symbol: Str, left: Value, right: Value, at: Size) -> Value {
  are_functions = left is :function(_, _, _) and right is :function(_, _, _)
  if symbol is "==" | "!=" and not are_functions {
    return :bool((left == right) == (symbol == "=="))
  }

  (:int(a), :int(b)) = (left, right) else fail wrong_type(symbol, at)

  if symbol is "/" | "%" and b == 0 { fail Problem { message: "division by zero", at } }
  exact = match symbol {
    "<" => return :bool(a < b)
    "<=" => return :bool(a <= b)
    ">" => return :bool(a > b)
    ">=" => return :bool(a >= b)
    "+" => a.checked_add(b)
    "-" => a.checked_sub(b)
    "*" => a.checked_mul(b)
    "/" => a.checked_div(b)
    "%" => if b == -1 { 0 } else { a % b }
    else => panic("the generator writes no other operator")
  }

  :int(exact else fail Problem { message: "a number doesn't fit in 64 bits", at })
}

// `around` has the lists that the value is being shown inside.
fn Walker.shown(edit self, value: Value, around: [Size] = []) -> Text {
  match value {
    :nil => "nil"
    :bool(truth) => if truth { "true" } else { "false" }
    :int(number) => "{number}"
    :string(text) if around.is_empty() => text
    :string(text) => "\"{text.char_list().map(escaped).join("")}\""
    :list(id) if around.has(id) => {
      @outcome.list_events.add(:shown_inside_itself)
      "[...]"
    }
    :list(id) => {
      items = copy @lists[id].values
      "[{items.map(item => @shown(item, around + [id])).join(", ")}]"
    }
    :function(_, _, _) => "<function>"
  }
}

fn escaped(character: Char) -> Text {
  match character {
    '\n' => `\n`
    '\t' => `\t`
    '"' | '\\' => "\\{character}"
    else => "{character}"
  }
}
