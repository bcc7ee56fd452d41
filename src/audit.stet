// Checks the pass's output from its syntax alone, with nothing that the pass worked out.
import ./syntax { Branch, Expr, Name, Statement, entry_name }

type Audit { functions: Set<Text> = Set(), locals: Set<Text> = Set() }

// Whether a program is only top-level functions, each of which uses only its own variables, after
// their declarations. No name may hide another, since that would make a reference ambiguous.
pub fn is_flat(program: [Statement]) -> Bool {
  var audit = Audit {}
  for statement in program {
    if statement is :define(name, _) { audit.functions.add(name.text) }
  }

  audit.functions.size == program.size
    and audit.functions.has(entry_name)
    and program.all(
      each => each is :define(_, function) and audit.block(function.body, function.parameters)
    )
}

fn Audit.block(edit self, body: [Statement], parameters: [Name] = []) -> Bool {
  passes = parameters.all(name => @declare(name)) and body.all(statement => @statement(statement))
  for name in parameters { _ = @locals.swap_remove(name.text) }
  for statement in body {
    if statement is :declare(name, _) { _ = @locals.swap_remove(name.text) }
  }

  passes
}

fn Audit.declare(edit self, name: Name) -> Bool {
  if @functions.has(name.text) or @locals.has(name.text) { return false }
  @locals.add(name.text)
  true
}

fn Audit.statement(edit self, statement: Statement) -> Bool {
  match statement {
    :declare(name, value) => @expression(value) and @declare(name)
    :define(_, _) => false
    :assign(name, value) => @locals.has(name.text) and @expression(value)
    :set_item(item, value) =>
      @expression(item.list) and @expression(item.index) and @expression(value)
    :store(cell, value) => @expression(cell) and @expression(value)
    :evaluate(value) | :leave(value) => @expression(value)
    :print(values) => values.all(value => @expression(value))
    :choose(branches, otherwise) => branches.all(branch => @branch(branch)) and @block(otherwise)
    :repeat(branch) => @branch(branch)
    :walk(walk) => @expression(walk.list) and @block(walk.body, [walk.variable])
    :jump(_) => true
    :block(body) => @block(body)
  }
}

fn Audit.branch(edit self, branch: Branch) -> Bool {
  @expression(branch.condition) and @block(branch.body)
}

fn Audit.expression(self, expr: Expr) -> Bool {
  match expr {
    :literal(_) | :flat(:builtin(_) | :empty_cell | :pending) => true
    :name(name) => @locals.has(name.text)
    :prefix(_, operand, _) | :flat(:new_cell(operand) | :load(operand) | :field(operand, _)) =>
      @expression(operand)
    :chain(first, links) => @expression(first) and links.all(link => @expression(link.operand))
    :call(callee, arguments, _) => {
      is_direct = callee is :name(name) and @functions.has(name.text)
      (is_direct or @expression(callee)) and arguments.all(argument => @expression(argument))
    }
    :list(items) => items.all(item => @expression(item))
    :item(item) => @expression(item.list) and @expression(item.index)
    :function(_) => false
    :flat(:fill(placeholder, value)) => @expression(placeholder) and @expression(value)
    :flat(:ready(operand, _, _)) => @expression(operand)
    :flat(:record(fields)) => fields.all(field => @expression(field.value))
    :flat(:closure(function, record)) => @functions.has(function.text) and @expression(record)
  }
}
