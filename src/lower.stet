// Rewrites a script as top-level functions, following a plan.
import ./names { FlatNames, record_name }
import ./plan { Plan }
import ./syntax { Branch, Expr, Field, Function, Item, Link, Name, Statement, Walk }
import ./usage { FunctionId, Usage, VariableId, script_id }

type Lowerer {
  found: read Usage,
  made: read Plan,
  names: read FlatNames,
  current: FunctionId = script_id,
  definitions: List<Statement?>,
}

// Returns a definition for each function in source order, and then one for the script itself.
pub fn lower(
  script: [Statement],
  found: Usage,
  made: Plan,
  flat_names: FlatNames,
) -> List<Statement> {
  definitions = List<Statement?>.filled(found.functions.size, none)
  var lowerer = Lowerer { found, made, names: flat_names, definitions }
  lowerer.define(script_id, parameters: [], body: script)

  var program = List<Statement>()
  for definition in take lowerer.definitions {
    program.push(definition else panic("every function is in the script"))
  }

  program.push(program.remove(script_id))
  program
}

// Offsets mean nothing in the output, which is only printed.
fn generated(text: Str) -> Name { Name { text, at: 0 } }

fn Lowerer.function_name(self, id: FunctionId) -> Name { generated(@names.functions[id]) }
fn Lowerer.variable_name(self, id: VariableId) -> Name { generated(@names.variables[id]) }
fn Lowerer.has_record(self, id: FunctionId) -> Bool { @made.functions[id].convention == :record }

fn Lowerer.captures(self, id: FunctionId) -> List<VariableId> {
  @made.functions[id].captures.keys()
}

fn Lowerer.is_cell(self, id: VariableId) -> Bool { @made.storage[id] == :cell }
fn Lowerer.is_needed_early(self, id: VariableId) -> Bool { @made.early_needs[id] is not none }

// Whether a function is handed the value of a variable that lives in a cell.
fn Lowerer.gets_value(self, function: FunctionId, id: VariableId) -> Bool {
  @made.functions[function].captures.get(id)?.form is some(:loaded)
}

fn Lowerer.holds_cell(self, id: VariableId) -> Bool {
  @is_cell(id) and not @gets_value(@current, id)
}

fn Lowerer.variable(self, name: Name) -> VariableId {
  :variable(id) = @found.meanings[name.at] else panic("this name was resolved to a variable")
  id
}

// Moves a function to the top level.
fn Lowerer.lift(edit self, function: Function) -> FunctionId {
  :function(id) = @found.meanings[function.at] else panic("a `fn` means its function")
  @define(id, function.parameters, function.body)
  id
}

fn Lowerer.define(edit self, id: FunctionId, parameters: [Name], body: [Statement]) {
  outer = replace(edit @current, id)
  var flat = Function { parameters: [], body: [], at: 0 }
  if @has_record(id) {
    flat.parameters.push(generated(record_name))
  } else {
    for variable in @captures(id) { flat.parameters.push(@variable_name(variable)) }
  }

  for parameter in parameters { flat.parameters.push(@variable_name(@variable(parameter))) }
  flat.body = @block(body, parameters)
  @definitions[id] = Statement.define(@function_name(id), flat)
  @current = outer
}

// A parameter arrives as a plain value, so each run of the block makes any cell for it anew.
fn Lowerer.block(edit self, body: [Statement], parameters: [Name] = []) -> List<Statement> {
  var flat = List<Statement>()
  for parameter in parameters {
    variable = @variable(parameter)
    name = @variable_name(variable)
    if @is_cell(variable) { flat.push(:assign(name, :flat(:new_cell(:name(name))))) }
  }

  // A variable that's needed before its `let` starts each run of its block without a value.
  for statement in body {
    :declare(name, _) = statement else continue
    if @found.meanings[name.at] is :variable(id) and @is_needed_early(id) {
      start: Expr = if @is_cell(id) { :flat(:empty_cell) } else { :flat(:pending) }
      flat.push(:declare(@variable_name(id), start))
    }
  }

  for statement in body { @statement(statement, edit flat) }
  flat
}

fn Lowerer.statement(edit self, statement: Statement, edit flat: List<Statement>) {
  match statement {
    :define(_, function) => _ = @lift(function)
    :declare(name, :function(function)) if @found.meanings[name.at] is :function(_) =>
      _ = @lift(function)
    :declare(name, value) => @declare(@variable(name), value, edit flat)
    :assign(name, value) => flat.push(@assign(@variable(name), value))
    :set_item(item, value) => flat.push(:set_item(@item(item), @expression(value)))
    :store(_, _) => panic("a source program has no cells")
    :evaluate(value) => flat.push(:evaluate(@expression(value)))
    :print(values) => flat.push(:print(@expressions(values)))
    :leave(value) => flat.push(:leave(@expression(value)))
    :choose(branches, otherwise) =>
      flat.push(:choose(branches.map(branch => @branch(branch)), @block(otherwise)))
    :repeat(branch) => flat.push(:repeat(@branch(branch)))
    :walk(walk) => flat.push(:walk(@walk(walk)))
    :jump(_) => flat.push(statement)
    :block(body) => flat.push(:block(@block(body)))
  }
}

fn Lowerer.branch(edit self, branch: Branch) -> Branch {
  Branch { condition: @expression(branch.condition), body: @block(branch.body), at: branch.at }
}

fn Lowerer.walk(edit self, walk: Walk) -> Walk {
  Walk {
    variable: @variable_name(@variable(walk.variable)),
    list: @expression(walk.list),
    body: @block(walk.body, [walk.variable]),
    at: walk.at,
  }
}

fn Lowerer.declare(edit self, id: VariableId, value: Expr, edit flat: List<Statement>) {
  name = @variable_name(id)
  if @is_needed_early(id) and @is_cell(id) {
    flat.push(@assign(id, value))
  } else if @is_needed_early(id) {
    flat.push(:assign(name, :flat(:fill(:name(name), @expression(value)))))
  } else if not @is_cell(id) {
    flat.push(:declare(name, @expression(value)))
  } else if value is :function(_) {
    // The function may capture this same cell, so the cell has to be made first.
    flat.push(:declare(name, :flat(:new_cell(:literal(:nil)))))
    flat.push(@assign(id, value))
  } else {
    flat.push(:declare(name, :flat(:new_cell(@expression(value)))))
  }
}

fn Lowerer.assign(edit self, id: VariableId, value: Expr) -> Statement {
  flat = @expression(value)
  if @is_cell(id) { :store(@ready_slot(id), flat) } else { :assign(@variable_name(id), flat) }
}

// What the current function holds for a variable: its cell or its value.
fn Lowerer.slot(self, id: VariableId) -> Expr {
  if @found.variables[id].owner != @current and @has_record(@current) {
    :flat(:field(:name(generated(record_name)), @names.variables[id]))
  } else {
    :name(@variable_name(id))
  }
}

// The slot, for a read or an assignment. An owner needs no check, as its early uses are refused.
// Nor does a function that gets the value, as it never runs before the `let`.
fn Lowerer.ready_slot(self, id: VariableId) -> Expr {
  variable = @found.variables[id]
  is_safe = variable.owner == @current or not @is_needed_early(id) or @gets_value(@current, id)
  if is_safe { return @slot(id) }
  :flat(:ready(@slot(id), variable.name.text, 0))
}

// Records are built where they're needed and hold only variables, so mutual recursion needs no
// cycle of records. Functions that capture the same variables pass one record along.
fn Lowerer.record_for(self, id: FunctionId) -> Expr {
  wanted = @captures(id)
  held = @made.functions[@current].captures
  if @has_record(@current) and held.size == wanted.size and wanted.all(each => held.has(each)) {
    return :name(generated(record_name))
  }

  :flat(:record(wanted.map(each => @field(each))))
}

fn Lowerer.field(self, id: VariableId) -> Field {
  may_wait = @is_needed_early(id) and not @is_cell(id)
  Field { name: @names.variables[id], value: @slot(id), may_wait }
}

fn Lowerer.closure(self, id: FunctionId) -> Expr {
  :flat(:closure(@function_name(id), @record_for(id)))
}

fn Lowerer.expressions(edit self, exprs: [Expr]) -> List<Expr> {
  exprs.map(expr => @expression(expr))
}

fn Lowerer.expression(edit self, expr: Expr) -> Expr {
  match expr {
    :literal(_) => expr
    :name(name) => match @found.meanings[name.at] {
      :variable(id) => if @holds_cell(id) { :flat(:load(@ready_slot(id))) } else { @ready_slot(id) }
      :function(id) => @closure(id)
      :builtin(builtin) => :flat(:builtin(builtin))
    }
    :prefix(operator, operand, at) => :prefix(operator, @expression(operand), at)
    :chain(first, links) => :chain(@expression(first), links.map(link => @link(link)))
    :call(callee, arguments, at) => @call(callee, arguments, at)
    :list(items) => :list(@expressions(items))
    :item(item) => :item(@item(item))
    :function(function) => @closure(@lift(function))
    :flat(_) => panic("a source program has no cells or records")
  }
}

fn Lowerer.item(edit self, item: Item) -> Box<Item> {
  Box.of(Item { list: @expression(item.list), index: @expression(item.index), at: item.at })
}

fn Lowerer.link(edit self, link: Link) -> Link {
  Link { operator: link.operator, operand: @expression(link.operand), at: link.at }
}

fn Lowerer.call(edit self, callee: Expr, arguments: [Expr], at: Size) -> Expr {
  id = match callee {
    :function(function) => @lift(function)
    :name(name) if @found.meanings[name.at] is :function(known) => known
    else => return :call(@expression(callee), @expressions(arguments), at)
  }

  extra: List<Expr> = if @has_record(id) {
    [@record_for(id)]
  } else {
    @captures(id).map(each => @extra_argument(id, each))
  }

  :call(:name(@function_name(id)), extra + @expressions(arguments), at)
}

fn Lowerer.extra_argument(self, callee: FunctionId, id: VariableId) -> Expr {
  if @holds_cell(id) and @gets_value(callee, id) { :flat(:load(@slot(id))) } else { @slot(id) }
}
