// Finds which declarations a script assigns to. The machine needs that, since `let f = fn…` is the
// same as `fn f…` only if nothing does. It doesn't ask the pass, which it has to be able to judge.
import ./syntax { Branch, Expr, Name, Statement }

type Finder {
  declarations: Map<Text, List<Size>> = Map(),  // The innermost is last.
  reassigned: Set<Size> = Set(),
}

// Returns the offsets of the names in those declarations.
pub fn find_reassigned(script: [Statement]) -> Set<Size> {
  var finder = Finder {}
  finder.block(script)
  finder.reassigned
}

fn Finder.block(edit self, body: [Statement], parameters: [Name] = []) {
  var names = copy parameters
  for statement in body {
    if statement is :declare(name, _) | :define(name, _) { names.push(name) }
  }

  for name in names { @declarations.get_or_insert(name.text, []).push(name.at) }
  for statement in body { @statement(statement) }
  for name in names { _ = @declarations[name.text].pop() }
}

fn Finder.statement(edit self, statement: Statement) {
  match statement {
    :declare(_, value) | :evaluate(value) | :leave(value) => @expression(value)
    :define(_, function) => @block(function.body, function.parameters)
    :assign(name, value) => {
      if @declarations.get(name.text)?.last() is some(at) { @reassigned.add(at) }
      @expression(value)
    }
    :set_item(item, value) => {
      @expression(item.list)
      @expression(item.index)
      @expression(value)
    }
    :store(_, _) => panic("a source program has no cells")
    :print(values) => for value in values { @expression(value) }
    :choose(branches, otherwise) => {
      for branch in branches { @branch(branch) }
      @block(otherwise)
    }
    :repeat(branch) => @branch(branch)
    :walk(walk) => {
      @expression(walk.list)
      @block(walk.body, [walk.variable])
    }
    :jump(_) => {}
    :block(body) => @block(body)
  }
}

fn Finder.branch(edit self, branch: Branch) {
  @expression(branch.condition)
  @block(branch.body)
}

fn Finder.expression(edit self, expr: Expr) {
  match expr {
    :literal(_) | :name(_) => {}
    :prefix(_, operand, _) => @expression(operand)
    :chain(first, links) => {
      @expression(first)
      for link in links { @expression(link.operand) }
    }
    :call(callee, arguments, _) => {
      @expression(callee)
      for argument in arguments { @expression(argument) }
    }
    :list(items) => for item in items { @expression(item) }
    :item(item) => {
      @expression(item.list)
      @expression(item.index)
    }
    :function(function) => @block(function.body, function.parameters)
    :flat(_) => panic("a source program has no cells or records")
  }
}
