// Lists what each function of a flat program declares and hands over, from its syntax alone.
import ./syntax { Branch, Expr, Statement }

// A direct call with its arguments, or a closure with its record.
pub data Handover { callee: Text, passed: List<Passed> }

// A field's name ends in ? if it may be filled in later.
pub type Passed = variable(Text) | loaded(Text) | record(fields: List<Text>) | other

// What's only done for a variable that's needed before its `let`.
pub type Extra =
  | empty_cell(Text)
  | placeholder(Text)
  | fill(Text)
  | check(Passed, script_name: Text)

// `locals` leaves out the parameters, and `cells` has those of both that are put in a new cell.
pub data Outline {
  name: Text,
  parameters: List<Text>,
  locals: List<Text> = [],
  cells: Set<Text> = Set(),
  handovers: List<Handover> = [],
  extras: List<Extra> = [],
}

pub fn outlines(program: [Statement]) -> List<Outline> {
  program.map(statement => {
    :define(name, function) = statement else panic("a flat program has only definitions")
    var outline = Outline {
      name: name.text,
      parameters: function.parameters.map(each => each.text),
    }

    outline.block(function.body)
    outline
  })
}

fn Outline.block(edit self, body: [Statement]) {
  for statement in body {
    match statement {
      :declare(name, value) | :assign(name, value) => {
        if statement is :declare(_, _) { @locals.push(name.text) }
        if value is :flat(:new_cell(_) | :empty_cell) { @cells.add(name.text) }
        if value is :flat(:empty_cell) { @extras.push(:empty_cell(name.text)) }
        if value is :flat(:pending) { @extras.push(:placeholder(name.text)) }
        if value is :flat(:fill(_, _)) { @extras.push(:fill(name.text)) }
        @expression(value)
      }
      :define(_, _) => panic("a flat program has no nested functions")
      :set_item(item, value) => {
        @expression(item.list)
        @expression(item.index)
        @expression(value)
      }
      :store(cell, value) => {
        @expression(cell)
        @expression(value)
      }
      :evaluate(value) | :leave(value) => @expression(value)
      :print(values) => for value in values { @expression(value) }
      :choose(branches, otherwise) => {
        for branch in branches { @branch(branch) }
        @block(otherwise)
      }
      :repeat(branch) => @branch(branch)
      :walk(walk) => {
        @locals.push(walk.variable.text)
        @expression(walk.list)
        @block(walk.body)
      }
      :jump(_) => {}
      :block(inner) => @block(inner)
    }
  }
}

fn Outline.branch(edit self, branch: Branch) {
  @expression(branch.condition)
  @block(branch.body)
}

fn Outline.expression(edit self, expr: Expr) {
  match expr {
    :prefix(_, operand, _) | :flat(:new_cell(operand) | :load(operand) | :fill(_, operand)) =>
      @expression(operand)
    :chain(first, links) => {
      @expression(first)
      for link in links { @expression(link.operand) }
    }
    :call(callee, arguments, _) => {
      if callee is :name(name) and not (@parameters + @locals).has(name.text) {
        @handovers.push(Handover { callee: name.text, passed: arguments.map(passed) })
      }

      @expression(callee)
      for argument in arguments { @expression(argument) }
    }
    :list(items) => for item in items { @expression(item) }
    :item(item) => {
      @expression(item.list)
      @expression(item.index)
    }
    :flat(:closure(name, record)) =>
      @handovers.push(Handover { callee: name.text, passed: [passed(record)] })
    :flat(:ready(operand, script_name, _)) => @extras.push(:check(passed(operand), script_name))
    :literal(_) | :name(_) | :function(_) => {}
    :flat(:builtin(_) | :empty_cell | :pending | :field(_, _) | :record(_)) => {}
  }
}

fn passed(expr: Expr) -> Passed {
  match expr {
    :name(name) => :variable(name.text)
    :flat(:field(_, name)) => :variable(name)
    :flat(:load(cell)) if passed(cell) is :variable(name) => :loaded(name)
    :flat(:record(fields)) =>
      :record(fields.map(field => if field.may_wait { "{field.name}?" } else { field.name }))
    else => :other
  }
}
