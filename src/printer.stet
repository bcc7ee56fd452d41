// Writes a syntax tree as text that the parser reads back.
import ./syntax { Expr, FlatExpr, Function, Item, Literal, Statement }

// These continue the precedences of the operators.
const prefix_precedence = 7
const postfix_precedence = 8

type Printer { text: Text = "", depth: Size = 0 }

pub fn print(program: [Statement]) -> Text {
  var printer = Printer {}
  for index, statement in program {
    if index > 0 and statement is :define(_, _) { printer.text.add("\n") }
    printer.statement(statement)
  }

  printer.text
}

fn Printer.block(edit self, body: [Statement]) {
  @text.add("\{\n")
  @depth += 1
  for statement in body { @statement(statement) }
  @depth -= 1
  @text.add("  ".repeat(@depth) + "}")
}

fn Printer.statement(edit self, statement: Statement) {
  @text.add("  ".repeat(@depth))
  match statement {
    :declare(name, value) => @between("let {name.text} = ", value, ";")
    :define(name, function) => @function("fn {name.text}", function)
    :assign(name, value) => @between("{name.text} = ", value, ";")
    :set_item(item, value) => {
      @item(item)
      @between(" = ", value, ";")
    }
    :store(cell, value) => {
      @load(cell)
      @between(" = ", value, ";")
    }
    :evaluate(value) => @between("", value, ";")
    :print(values) => @all_between("print(", values, ");")
    :leave(:literal(:nil)) => @text.add("return;")
    :leave(value) => @between("return ", value, ";")
    :choose(branches, otherwise) => {
      for index, branch in branches {
        @between(if index == 0 { "if " } else { " else if " }, branch.condition, " ")
        @block(branch.body)
      }

      if not otherwise.is_empty() {
        @text.add(" else ")
        @block(otherwise)
      }
    }
    :repeat(branch) => {
      @between("while ", branch.condition, " ")
      @block(branch.body)
    }
    :walk(walk) => {
      @between("for {walk.variable.text} in ", walk.list, " ")
      @block(walk.body)
    }
    :jump(jump) => @text.add("{jump.keyword};")
    :block(body) => @block(body)
  }

  @text.add("\n")
}

fn Printer.function(edit self, head: Str, function: Function) {
  parameters = function.parameters.map(name => name.text).join(", ")
  @text.add("{head}({parameters}) ")
  @block(function.body)
}

fn Printer.all_between(edit self, before: Str, exprs: [Expr], after: Str) {
  @text.add(before)
  for index, expr in exprs {
    @between(if index == 0 { "" } else { ", " }, expr, "")
  }

  @text.add(after)
}

fn Printer.between(edit self, before: Str, expr: Expr, after: Str) {
  @text.add(before)
  @expression(expr)
  @text.add(after)
}

// Puts an expression in parentheses if its precedence is below `needed`.
fn Printer.operand(edit self, expr: Expr, needed: Int) {
  if precedence(expr) < needed { @between("(", expr, ")") } else { @expression(expr) }
}

fn precedence(expr: Expr) -> Int {
  match expr {
    :chain(_, links) => links[0].operator.precedence
    :prefix(_, _, _) | :flat(:load(_)) => prefix_precedence
    else => postfix_precedence
  }
}

fn Printer.expression(edit self, expr: Expr) {
  match expr {
    :literal(literal) => @text.add(literal_text(literal))
    :name(name) => @text.add(name.text)
    :prefix(operator, operand, _) => {
      @text.add(match operator {
        :negate => "-"
        :invert => "!"
      })

      @operand(operand, prefix_precedence)
    }
    :chain(first, links) => {
      @operand(first, precedence(expr) + 1)
      for link in links {
        @text.add(" {link.operator.symbol} ")
        @operand(link.operand, precedence(expr) + 1)
      }
    }
    :call(callee, arguments, _) => {
      @operand(callee, postfix_precedence)
      @all_between("(", arguments, ")")
    }
    :list(items) => @all_between("[", items, "]")
    :item(item) => @item(item)
    :function(function) => {
      @function("(fn", function)
      @text.add(")")
    }
    :flat(flat) => @flat_expression(flat)
  }
}

fn Printer.flat_expression(edit self, expr: FlatExpr) {
  match expr {
    :builtin(builtin) => @text.add("@{builtin.name}")
    :new_cell(value) => @between("@cell(", value, ")")
    :empty_cell => @text.add("@cell()")
    :load(cell) => @load(cell)
    :record(fields) => {
      @text.add("@record(")
      for index, field in fields {
        label = if field.may_wait { "{field.name}?: " } else { "{field.name}: " }
        @between(label, field.value, if index + 1 < fields.size { ", " } else { "" })
      }

      @text.add(")")
    }
    :field(record, name) => @between("", record, ".{name}")
    :closure(function, record) => @between("@closure({function.text}, ", record, ")")
    :pending => @text.add("@pending()")
    :fill(placeholder, value) => {
      @between("@fill(", placeholder, ", ")
      @between("", value, ")")
    }
    :ready(operand, script_name, _) => @between("@ready(", operand, ", \"{script_name}\")")
  }
}

fn Printer.item(edit self, item: Item) {
  @operand(item.list, postfix_precedence)
  @between("[", item.index, "]")
}

fn Printer.load(edit self, cell: Expr) {
  @text.add("*")
  @operand(cell, prefix_precedence)
}

fn literal_text(literal: Literal) -> Text {
  match literal {
    :nil => "nil"
    :bool(truth) => "{truth}"
    :int(number) => "{number}"
    :string(rope) => syntax.quoted(rope.text())
  }
}
