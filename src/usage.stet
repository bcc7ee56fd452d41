// Finds what each name means, and lists every use of each variable and function.
import ./syntax { Branch, Builtin, Expr, Function, Mistake, Name, Statement }

// Positions in a Usage's lists.
pub type FunctionId = Size
pub type VariableId = Size

// The script's own statements count as the first function.
pub const script_id: FunctionId = 0

pub type Access = call(argument_count: Size) | value | write

// `inside` is the innermost function that the use is written in.
pub data Use { access: Access, inside: FunctionId, at: Size }

// In its owner's code, a variable has a value for the uses from the offset `ready_at` on.
pub data Variable { name: Name, owner: FunctionId, ready_at: Size = 0, uses: List<Use> = [] }

// The function that each assignment to it is written in.
pub fn Variable.writers(self) -> List<FunctionId> {
  @uses.filter(use => use.access == :write).map(use => use.inside)
}

// A call in the code of the function `inside`. Its callee and arguments have the uses from `at` up
// to `cutoff`, which may be well before its `)`. The uses from `follows_at` on may run after it:
// those below it, or in a loop around it.
pub data Call { inside: FunctionId, at: Size, cutoff: Size, follows_at: Size }

// An anonymous function has one use, which is where it's written. `calls` are its direct calls.
pub data Routine {
  name: Name? = none,
  at: Size,
  parent: FunctionId,
  parameter_count: Size,
  uses: List<Use> = [],
  calls: List<Call> = [],
}

pub fn Routine.is_passed_around(self) -> Bool { @uses.any(use => use.access is not :call(_)) }

pub type Meaning = variable(VariableId) | function(FunctionId) | builtin(Builtin)

// The functions and the variables are in source order.
pub data Usage {
  functions: List<Routine>,
  variables: List<Variable>,
  meanings: Map<Size, Meaning>,  // For the offset of every name and every `fn`.
  indirect_calls: List<Call>,    // The calls through a value.
}

// A name whose block is still open. Whether `let f = fn…` is a variable or just a function's name
// isn't known until the block ends without having assigned to it.
type Binding {
  variable: Variable,
  depth: Int,
  function: FunctionId? = none,
  is_fixed: Bool = false,
}

type Resolver {
  functions: List<Routine>,
  variables: List<Variable> = [],
  bindings: Map<Text, List<Binding>> = Map(),  // The innermost is last.
  builtin_calls: Map<Size, Builtin> = Map(),  // By the offsets of their names.
  calls: List<(Size?, Call)> = [],  // Each with its callee's offset, if that's a name or a `fn`.
  current: FunctionId = script_id,
  loop_at: Size? = none,  // The cutoff where the current function's outermost loop begins.
  depth: Int = 0,
  latest_use_at: Size = 0,
}

pub fn resolve(script: [Statement]) -> Usage {
  var resolver = Resolver { functions: [Routine { at: 0, parent: script_id, parameter_count: 0 }] }
  resolver.block(script, parameters: [])

  var functions = take resolver.functions
  variables = resolver.variables.sorted_by(variable => variable.name.at)
  var meanings = index_meanings(functions, variables)
  for at, builtin in resolver.builtin_calls { meanings[at] = :builtin(builtin) }

  var indirect_calls = List<Call>()
  for (callee_at, call) in resolver.calls {
    match callee_at.map(at => meanings[at]) {
      some(:function(id)) => functions[id].calls.push(call)
      some(:variable(_)) | none => indirect_calls.push(call)
      some(:builtin(_)) => {}
    }
  }

  Usage { functions, variables, meanings, indirect_calls }
}

fn index_meanings(functions: [Routine], variables: [Variable]) -> Map<Size, Meaning> {
  var meanings = Map<Size, Meaning>()
  for id, function in functions {
    if id == script_id { continue }
    meanings[function.at] = :function(id)
    if function.name is some(name) { meanings[name.at] = :function(id) }
    for use in function.uses { meanings[use.at] = :function(id) }
  }

  for id, variable in variables {
    meanings[variable.name.at] = :variable(id)
    for use in variable.uses { meanings[use.at] = :variable(id) }
  }

  meanings
}

fn Resolver.block(edit self, body: [Statement], parameters: [Name] = []) {
  var names = copy parameters
  for statement in body {
    if statement is :declare(name, _) | :define(name, _) { names.push(name) }
  }

  @depth += 1
  for name in names { @open(name) }
  for statement in body { @statement(statement) }
  for name in names { @close(name) }
  @depth -= 1
}

fn Resolver.open(edit self, name: Name) {
  edit stack = @bindings.get_or_insert(name.text, [])
  if stack.last()?.depth == @depth {
    fail Mistake { message: "`{name.text}` is declared twice in this block", at: name.at }
  }

  stack.push(Binding { variable: Variable { name, owner: @current }, depth: @depth })
}

fn Resolver.close(edit self, name: Name) {
  binding = @bindings[name.text].pop() else panic("the name was opened")
  id = binding.function else return @variables.push(binding.variable)
  write = binding.variable.uses.first_where(use => use.access == :write) else {
    @functions[id].name = name
    for use in binding.variable.uses { @use_function(id, use) }
    return
  }

  if binding.is_fixed {
    fail Mistake {
      message: "`{name.text}` is a function, so it can't be assigned to",
      at: write.at,
    }
  }

  @use_function(id, Use { access: :value, inside: @current, at: @functions[id].at })
  @variables.push(binding.variable)
}

fn Resolver.binding(self, name: Name) -> edit Binding fails Mistake {
  if edit @bindings.get(name.text) is some(stack) and not stack.is_empty() {
    return stack[stack.size - 1]
  }

  fail Mistake { message: "`{name.text}` isn't declared", at: name.at }
}

fn Resolver.new_use(edit self, access: Access, at: Size) -> Use {
  @latest_use_at = at
  Use { access, inside: @current, at }
}

// The syntax tree doesn't say where anything ends, but only the order of the uses matters here.
// Uses are met in source order, so an offset just past the start of the latest one divides those so
// far from those to come. This returns that offset, or one just past `start` if that's further on.
fn Resolver.cutoff(self, start: Size = 0) -> Size { max(start, @latest_use_at) + 1 }

fn Resolver.use_name(edit self, name: Name, access: Access) {
  use = @new_use(access, name.at)
  is_declared = @bindings.get(name.text)?.last() is not none
  if not is_declared and Builtin.from_name(name.text) is some(builtin) {
    @use_builtin(builtin, use)
  } else {
    @binding(name).variable.uses.push(use)
  }
}

fn Resolver.use_builtin(edit self, builtin: Builtin, use: Use) {
  if use.access is not :call(_) {
    fail Mistake { message: "`{builtin.name}` is built in, so it can only be called", at: use.at }
  }

  check_argument_count(use, builtin.parameter_count)
  @builtin_calls[use.at] = builtin
}

fn Resolver.use_function(edit self, id: FunctionId, use: Use) {
  check_argument_count(use, @functions[id].parameter_count)
  @functions[id].uses.push(use)
}

fn check_argument_count(use: Use, wanted: Size) {
  if use.access is :call(given) and given != wanted {
    message =
      "this function takes {wanted.with_noun("argument", "arguments")}, but is given {given}"
    fail Mistake { message, at: use.at }
  }
}

fn Resolver.statement(edit self, statement: Statement) {
  match statement {
    :define(name, function) | :declare(name, :function(function)) => {
      id = @function(function)
      edit binding = @binding(name)
      binding.function = id
      binding.is_fixed = statement is :define(_, _)

      // Nothing runs between making the function and storing it, so it may use its own variable.
      binding.variable.ready_at = function.at
    }
    :declare(name, value) => {
      @expression(value)
      ready_at = @cutoff(name.at)
      @binding(name).variable.ready_at = ready_at
    }
    :assign(name, value) => {
      @use_name(name, :write)
      @expression(value)
    }
    // This only reads the variable that holds the list, so it's no reason for a cell.
    :set_item(item, value) => {
      @expression(item.list)
      @expression(item.index)
      @expression(value)
    }
    :store(_, _) => panic("a source program has no cells")
    :evaluate(value) | :leave(value) => @expression(value)
    :print(values) => for value in values { @expression(value) }
    :choose(branches, otherwise) => {
      for branch in branches { @branch(branch) }
      @block(otherwise)
    }
    :repeat(branch) => {
      outer = @begin_loop()
      @branch(branch)
      @loop_at = outer
    }
    :walk(walk) => {
      @expression(walk.list)
      outer = @begin_loop()
      @block(walk.body, [walk.variable])
      @loop_at = outer
    }
    :jump(_) => {}
    :block(body) => @block(body)
  }
}

// Returns what `loop_at` goes back to after the loop.
fn Resolver.begin_loop(edit self) -> Size? {
  outer = @loop_at
  if outer is none { @loop_at = @cutoff() }
  outer
}

fn Resolver.branch(edit self, branch: Branch) {
  @expression(branch.condition)
  @block(branch.body)
}

fn Resolver.function(edit self, function: Function) -> FunctionId {
  parent = @current
  id = @functions.size
  @functions.push(Routine { at: function.at, parent, parameter_count: function.parameters.size })

  @current = id
  outer_loop = @loop_at.take()
  @block(function.body, function.parameters)
  @loop_at = outer_loop
  @current = parent
  id
}

fn Resolver.expression(edit self, expr: Expr, access: Access = :value) {
  match expr {
    :literal(_) => {}
    :name(name) => @use_name(name, access)
    :prefix(_, operand, _) => @expression(operand)
    :chain(first, links) => {
      @expression(first)
      for link in links { @expression(link.operand) }
    }
    :call(callee, arguments, at) => {
      @expression(callee, :call(arguments.size))
      for argument in arguments { @expression(argument) }
      @end_call(callee, at)
    }
    :list(items) => for item in items { @expression(item) }
    :item(item) => {
      @expression(item.list)
      @expression(item.index)
    }
    :function(function) => {
      use = @new_use(access, function.at)
      @use_function(@function(function), use)
    }
    :flat(_) => panic("a source program has no cells or records")
  }
}

fn Resolver.end_call(edit self, callee: Expr, at: Size) {
  callee_at: Size? = match callee {
    :name(name) => name.at
    :function(function) => function.at
    else => none
  }

  cutoff = @cutoff(at)
  @calls.push((callee_at, Call { inside: @current, at, cutoff, follows_at: @loop_at else cutoff }))
}
