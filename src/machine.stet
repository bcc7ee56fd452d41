// Runs a program. It looks names up as it goes, and uses nothing that the pass works out, so it can
// judge the pass. Its stacks are lists, so a program's recursion can't overflow the real one.
import ./display
import ./lists
import ./memory { Closure, Memory, Scope }
import ./operators
import ./syntax { Branch, Builtin, Expr, FlatExpr, Link, Name, Prefix, Statement, Walk }
import ./values { Address, Fault, Value }
import ./writes

// A runaway recursion stops here, and not when it has taken all of the memory.
pub const default_depth = 1_000_000

// A step is a call or a turn of a loop, and the depth is the number of unfinished calls.
pub data Budget { steps: Size? = none, depth: Size = default_depth }

pub type Ending = finished | faulted(Fault) | out_of_steps | out_of_stack

// `stopped_at` is the offset of the last operation that was tried.
pub data Run { output: Text, ending: Ending, stopped_at: Size = 0 }

// Work that's still to be done. A task takes its inputs from the top of the operand stack.
type Task =
  | run([Statement])
  | evaluate(read Expr)
  | apply_prefix(Prefix, at: Size)
  | continue_chain([Link])
  | apply(read Link)
  | call(argument_count: Size, at: Size)
  | new_list(size: Size)
  | get_item(at: Size)
  | set_item(at: Size)
  | initialize(Str)
  | assign(read Name)
  | store
  | apply_flat(read FlatExpr)
  | discard
  | print(count: Size)
  | choose(branches: [Branch], otherwise: [Statement])
  | repeat(read Branch)
  | begin_walk(read Walk)
  | continue_walk(read Walk)
  | leave_block
  | leave_function

// The sizes that three of the stacks go back to when a call returns.
type Frame { tasks: Size, scopes: Size, cursors: Size }

// Where an unfinished `for` has got to.
type Cursor { list: Address, next: Size = 0 }

type Machine {
  budget: Budget,
  reassigned: Set<Size> = Set(),  // The declarations that the script assigns to, by their offsets.
  memory: Memory = Memory(),
  tasks: List<Task> = [],
  operands: List<Value> = [],
  scopes: List<Address> = [],
  cursors: List<Cursor> = [],
  frames: List<Frame> = [],
  output: Text = "",
  steps: Int = 0,
  at: Size = 0,
}

pub fn run(script: [Statement], budget: Budget = Budget {}) -> Run {
  var machine = Machine { budget, reassigned: writes.find_reassigned(script) }
  machine.open_scope([], parent: none)  // The script's own names hide those in this outer scope.
  for builtin in Builtin.all { machine.declare(builtin.name, Value.builtin(builtin)) }
  machine.enter_function(script, machine.scope(), parameters: [])
  machine.finish()
}

// Runs a flat program's entry function. Entering it costs nothing, so that a program and its flat
// version use up a budget at the same point.
pub fn run_flat(program: [Statement], budget: Budget = Budget {}) -> Run {
  var machine = Machine { budget }
  machine.open_scope(program, parent: none)
  for statement in program {
    if statement is :define(name, entry) and name.text == syntax.entry_name {
      machine.enter_function(entry.body, machine.scope(), parameters: [])
      return machine.finish()
    }
  }

  Run { output: "", ending: :faulted(:malformed) }
}

fn Machine.finish(edit self) -> Run {
  ending = {
    while @tasks.pop() is some(task) {
      @perform(task)
      if @memory.wants_collection() { @collect() }
    }

    Ending.finished
  } catch e {
    match e {
      Fault(fault) => Ending.faulted(fault)
      Ending(early) => early
    }
  }

  Run { output: @output, ending, stopped_at: @at }
}

// This is only safe between tasks, when every value in use is on one of the stacks.
fn Machine.collect(edit self) {
  walked = @cursors.map(cursor => cursor.list)
  @memory.collect(@scopes + walked, held: @operands)
}

fn Machine.pop(edit self) -> Value { @operands.pop() else panic("an operand was evaluated") }

fn Machine.pop_many(edit self, count: Size) -> List<Value> {
  @operands.split_off(@operands.size - count)
}

fn Machine.scope(self) -> Address { @scopes[@scopes.size - 1] }

fn Machine.count_step(edit self) {
  if @budget.steps is some(limit) and @steps >= limit { fail Ending.out_of_steps }
  @steps += 1
}

// Evaluates an expression, and then does `next` with its value.
fn Machine.after(edit self, expr: read Expr, take next: Task) {
  from expr

  @tasks.push(next)
  @tasks.push(:evaluate(expr))
}

fn Machine.after_all(edit self, exprs: [Expr], take next: Task) {
  from exprs

  @tasks.push(next)
  for expr in reverse exprs { @tasks.push(:evaluate(expr)) }
}

// As a call, this would make a run up to 70% slower.
inline fn Machine.perform(edit self, take task: Task) {
  match task {
    :run(statements) => if not statements.is_empty() {
      @tasks.push(:run(statements[1..]))
      @start(statements[0])
    }
    :evaluate(expr) => @evaluate(expr)
    :apply_prefix(operator, at) => {
      @at = at
      @operands.push(operators.apply_prefix(operator, @pop()))
    }
    :continue_chain(links) => if not links.is_empty() {
      @at = links[0].at
      if operators.short_circuits(links[0].operator, @operands[@operands.size - 1]) { return }
      @tasks.push(:continue_chain(links[1..]))
      @after(links[0].operand, :apply(links[0]))
    }
    :apply(link) => {
      @at = link.at
      right = @pop()
      left = @pop()
      @operands.push(operators.apply(edit @memory, link.operator, left, right))
    }
    :call(argument_count, at) => {
      @at = at
      @call(argument_count)
    }
    :new_list(size) => @operands.push(:list(@memory.allocate(:list(@pop_many(size)))))
    :get_item(at) => {
      @at = at
      index = @pop()
      list = @pop()
      @operands.push(lists.item(@memory, list, index))
    }
    :set_item(at) => {
      @at = at
      value = @pop()
      index = @pop()
      list = @pop()
      lists.item(edit @memory, list, index) = value
    }
    :initialize(name) => @memory.initialize(@scope(), name, @pop())
    :assign(name) => {
      @at = name.at
      value = @pop()
      scope = @scope()
      @memory.variable(scope, name.text) = value
    }
    :store => {
      cell = @pop()
      @memory.store(cell, @pop())
    }
    :apply_flat(flat) => @operands.push(@apply_flat(flat))
    :discard => _ = @pop()
    :print(count) => {
      shown = @pop_many(count)
      @output.add(shown.map(value => display.text_of(@memory, value)).join(" ") + "\n")
    }
    :choose(branches, otherwise) => {
      @at = branches[0].at
      if @pop().is_true() {
        @enter_block(branches[0].body)
      } else {
        @choose(branches[1..], otherwise)
      }
    }
    :repeat(branch) => {
      @at = branch.at
      if not @pop().is_true() { return }
      @count_step()
      @after(branch.condition, :repeat(branch))
      @enter_block(branch.body)
    }
    :begin_walk(walk) => {
      @at = walk.at
      @cursors.push(Cursor { list: lists.address_of(@pop(), "for") })
      @continue_walk(walk)
    }
    :continue_walk(walk) => @continue_walk(walk)
    :leave_block => _ = @scopes.pop()
    :leave_function => {
      frame = @frames.pop() else panic("a function was entered")
      @tasks.truncate(frame.tasks)
      @scopes.truncate(frame.scopes)
      @cursors.truncate(frame.cursors)
    }
  }
}

fn Machine.start(edit self, statement: read Statement) {
  from statement

  match statement {
    :declare(name, value) => @after(value, :initialize(name.text))
    :assign(name, value) => @after(value, :assign(name))
    :define(_, _) => {}  // It was made when its block was entered.
    :set_item(item, value) => {
      @after(value, :set_item(item.at))
      @tasks.push(:evaluate(item.index))
      @tasks.push(:evaluate(item.list))
    }
    :store(cell, value) => {
      // The right side comes first, as in any assignment, since the left may fail a `@ready`.
      @after(cell, :store)
      @tasks.push(:evaluate(value))
    }
    :evaluate(value) => @after(value, :discard)
    :print(arguments) => @after_all(arguments, :print(arguments.size))
    :leave(value) => @after(value, :leave_function)
    :choose(branches, otherwise) => @choose(branches, otherwise)
    :repeat(branch) => @after(branch.condition, :repeat(branch))
    :walk(walk) => @after(walk.list, :begin_walk(walk))
    :jump(:next_turn) => @abandon_turn()
    :jump(:leave_loop) => {
      @abandon_turn()
      @abandon_loop()
    }
    :block(body) => @enter_block(body)
  }
}

// Leaves the blocks of the innermost loop's turn. Their tasks are all that's above the loop's own.
fn Machine.abandon_turn(edit self) {
  while @tasks.last() is some(:run(_) | :leave_block) {
    if @tasks.pop() is some(:leave_block) { _ = @scopes.pop() }
  }
}

// Between turns, a `for` has one task waiting. A `while` has two, as its condition comes first.
fn Machine.abandon_loop(edit self) {
  match @tasks[..] {
    [.., :continue_walk(_)] => {
      _ = @tasks.pop()
      _ = @cursors.pop()
    }
    [.., :repeat(_), :evaluate(_)] => @tasks.truncate(@tasks.size - 2)
    else => panic("a `break` is inside a loop")
  }
}

fn Machine.evaluate(edit self, expr: read Expr) {
  from expr

  match expr {
    :literal(literal) => @operands.push(Value.from_literal(literal))
    :name(name) => {
      @at = name.at
      @operands.push(@memory.variable(@scope(), name.text))
    }
    :prefix(operator, operand, at) => @after(operand, :apply_prefix(operator, at))
    :chain(first, links) => @after(first, :continue_chain(links))
    :call(callee, arguments, at) => {
      @after_all(arguments, :call(arguments.size, at))
      @tasks.push(:evaluate(callee))
    }
    :list(items) => @after_all(items, :new_list(items.size))
    :item(item) => {
      @after(item.index, :get_item(item.at))
      @tasks.push(:evaluate(item.list))
    }
    :function(code) => @operands.push(@new_function(Closure { code, scope: @scope() }))
    :flat(flat) => {
      @tasks.push(:apply_flat(flat))
      match flat {
        :builtin(_) | :empty_cell | :pending => {}
        :fill(placeholder, value) => {
          @tasks.push(:evaluate(value))
          @tasks.push(:evaluate(placeholder))
        }
        :new_cell(operand)
          | :load(operand)
          | :field(operand, _)
          | :closure(_, operand)
          | :ready(operand, _, _) => @tasks.push(:evaluate(operand))
        :record(fields) => for field in reverse fields { @tasks.push(:evaluate(field.value)) }
      }
    }
  }
}

fn Machine.apply_flat(edit self, flat: read FlatExpr) -> Value {
  from flat

  match flat {
    :builtin(builtin) => :builtin(builtin)
    :new_cell(_) => :cell(@memory.allocate(:cell(@pop())))
    :empty_cell => :cell(@memory.allocate(:cell(none)))
    :load(_) => @memory.load(@pop()) else fail Fault.malformed
    :record(fields) => {
      var record = Map<Str, Value>()
      for field in reverse fields { record[field.name] = @pop() }
      address = @memory.allocate(:record(record))
      for field in fields {
        if field.may_wait { @memory.note_gap(address, field.name) }
      }

      :record(address)
    }
    :field(_, name) => @memory.field(@pop(), name)
    :closure(name, _) => {
      record = @pop()
      :function(address) = @memory.variable(@scope(), name.text) else fail Fault.malformed
      @new_function(Closure { ..@memory.closure(address), record })
    }
    :pending => :placeholder(@memory.allocate(:placeholder([])))
    :fill(_, _) => {
      value = @pop()
      @memory.fill(@pop(), value)
      value
    }
    :ready(_, script_name, at) => {
      @at = at
      held = @pop()
      if not @memory.is_ready(held) { fail Fault.used_before_let(script_name) }
      held
    }
  }
}

fn Machine.new_function(edit self, take closure: Closure) -> Value {
  :function(@memory.allocate(:closure(closure)))
}

fn Machine.choose(edit self, branches: [Branch], otherwise: [Statement]) {
  from branches, otherwise

  if not branches.is_empty() {
    @after(branches[0].condition, :choose(branches, otherwise))
  } else if not otherwise.is_empty() {
    @enter_block(otherwise)
  }
}

// Begins the next turn of the innermost `for`, or ends the loop if its list has no more items.
fn Machine.continue_walk(edit self, walk: read Walk) {
  from walk

  @at = walk.at
  cursor = @cursors.pop() else panic("a `for` was begun")
  item: Value = @memory.items(cursor.list).get(cursor.next) else return
  @count_step()
  @cursors.push(Cursor { ..cursor, next: cursor.next + 1 })
  @tasks.push(:continue_walk(walk))
  @enter_block(walk.body)
  @declare(walk.variable.text, item)
}

fn Machine.call(edit self, given: Size) {
  callee = @operands.remove(@operands.size - given - 1)
  if callee is :builtin(builtin) {
    arguments = @pop_many(given)
    return @operands.push(lists.call(edit @memory, builtin, arguments))
  }

  :function(address) = callee else fail Fault.not_a_function
  closure = @memory.closure(address)
  wanted = closure.code.parameters.size - if closure.record is none { 0 } else { 1 }
  if wanted != given { fail Fault.wrong_argument_count(wanted, given) }
  if @frames.size > @budget.depth { fail Ending.out_of_stack }

  @count_step()
  if closure.record is some(record) { @operands.insert(@operands.size - given, record) }
  @enter_function(closure.code.body, closure.scope, closure.code.parameters)
}

const implicit_result = Expr.literal(:nil)

fn Machine.enter_function(edit self, body: [Statement], parent: Address?, parameters: [Name]) {
  from body, parameters

  @frames.push(Frame { tasks: @tasks.size, scopes: @scopes.size, cursors: @cursors.size })
  @after(implicit_result, :leave_function)
  @open_scope(body, parent)
  for name in reverse parameters { @declare(name.text, @pop()) }
}

fn Machine.enter_block(edit self, body: [Statement]) {
  from body

  @tasks.push(:leave_block)
  @open_scope(body, @scope())
}

// Declares all of a block's names, makes its functions, and schedules its statements.
fn Machine.open_scope(edit self, body: [Statement], parent: Address?) {
  from body

  scope = @memory.allocate(:scope(Scope { parent, variables: Map() }))
  @scopes.push(scope)
  @tasks.push(:run(body))
  for statement in body {
    match statement {
      :declare(name, :function(_)) if @reassigned.has(name.at) => @declare(name.text, none)
      :define(name, code) | :declare(name, :function(code)) =>
        @declare(name.text, @new_function(Closure { code, scope }))
      :declare(name, _) => @declare(name.text, none)
      else => {}
    }
  }
}

fn Machine.declare(edit self, name: Str, take value: Value?) {
  from name

  @memory.declare(@scope(), name, value)
}
