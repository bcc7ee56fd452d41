// Writes a block of a generated script in phases, so that a generator can add its own in between.
import ./generator { BlockShape, Generator }
import ./sample { Block, Id, Sort, Step, Term }

// A `hook` is a variable that stores a function above the block's other `let`s.
pub data Draft { shape: BlockShape, block: Block, hook: Id? = none }

// Chooses the functions and variables that the block will declare.
pub fn Draft.new(edit writer: Generator, shape: BlockShape) -> Draft {
  var block = Block {}
  for name in writer.rng.sample(writer.names, 1 + writer.rng.below(max(shape.depth, 0) + 2)) {
    if name != shape.taken {
      block.declared.push(writer.function_or_variable(name, shape.depth))
    }
  }

  Draft { shape, block }
}

// Brings the block's names into scope. A function's body may begin by using an outer one too early.
pub fn Draft.open(edit self, edit writer: Generator) {
  if @shape.depth > 0 and writer.rng.chance(writer.hook_rate) {
    hook = writer.new_entity("hook", :action)
    @block.declared.insert(0, hook)
    @hook = hook
  }

  for id in @block.declared { writer.entities[id].block_at = writer.text.size }
  writer.visible.extend(@block.declared)
  if @shape.is_body and writer.rng.chance(writer.hook_rate) and writer.use_ahead() is some(step) {
    @add(step)
  }
}

pub fn Draft.add(edit self, take step: Step) { @block.steps.push(step) }

// Writes one of the block's declarations, and now and then a statement before or after it.
pub fn Draft.declare(edit self, edit writer: Generator, id: Id) {
  depth = @shape.depth
  if writer.rng.chance(0.03) { @add(writer.statement(depth - 1)) }
  if writer.entities[id].is_function {
    writer.definition(id, depth)
  } else if id == @hook {
    @add(writer.hook(id, depth))
  } else {
    @add(writer.variable(id, depth))
  }

  if @hook is some(hook) and writer.rng.chance(0.2) { @add(writer.call_hook(hook)) }
}

pub fn Draft.add_statements(edit self, edit writer: Generator) {
  if @hook is some(hook) { @add(writer.call_hook(hook)) }
  for _ in 0..=writer.rng.below(max(@shape.depth, 0) + 2) { @add(writer.statement(@shape.depth)) }
}

// Makes a mistake with a name, if the names in scope allow that.
pub fn Draft.misuse(self, edit writer: Generator, name: Str) {
  id = writer.in_scope().get(name) else return writer.plant("", name, ";", "isn't declared")
  if writer.entities[id].is_function and not writer.entities[id].is_let {
    writer.plant("", name, " = 0;", "is a function, so it can't be assigned to")
  } else if @block.declared.has(id) or name == @shape.taken {
    writer.plant("let ", name, " = 0;", "is declared twice in this block")
  }
}

pub fn Draft.close(edit self, edit writer: Generator) -> Block {
  for step in copy @block.steps {
    if step is :declare(id, :lambda(_)) and not writer.is_assigned(id) {
      // Otherwise this `let` would declare a function, and not a variable.
      at = writer.text.size
      _ = writer.name(id, :assigned)
      @add(:assign(id, writer.line(" = ", :action, @shape.depth - 1, ";"), at))
    }
  }

  if @shape.is_body and not writer.rng.chance(writer.slip_rate) { @add(writer.leave(@shape.depth)) }
  writer.visible.truncate(writer.visible.size - @block.declared.size)
  @block
}

fn Generator.function_or_variable(edit self, name: Str, depth: Int) -> Id {
  is_function = depth > 0 and @rng.chance(0.5)
  function_sort: Sort = if @rng.chance(0.4) { :action } else { :maker }
  sort = if is_function { function_sort } else { @value_sort() }
  id = @new_entity(name, sort, is_function)
  @entities[id].is_let = is_function and @rng.chance(0.3)
  id
}

// Stores a function that may need any variable of the block, and that a helper may have made.
fn Generator.hook(edit self, id: Id, depth: Int) -> Step {
  @introduce("let ", id, " = ")
  value = @through_helper(depth)
  @text.add(";\n")
  @entities[id].ready_at = @text.size
  :declare(id, value)
}

fn Generator.through_helper(edit self, depth: Int) -> Term {
  at = @text.size
  if @rng.chance(0.5) and @mention(:maker, :called) is some(maker) { return @call(maker, at, 0) }
  if @rng.chance(0.5) { return @made(maker => maker.lambda(:value, depth - 1)) }

  // This is `(fn(z) { return z; })(fn …)`, which has the shape of `memo(fn …)`.
  id = @anonymous(:maker, :called)
  outer = @begin_function(id)
  same = @name(@parameter("", "z", ") \{ return "), :value)
  @text.add("; ")
  @end_function(Block { steps: [:leave(same)] }, outer)
  @text.add("(")
  function = @lambda(:value, depth - 1)
  @text.add(")")
  :call(:lambda(id), [function], at)
}

// Reads or assigns an outer variable whose `let` is further down, if there is one.
fn Generator.use_ahead(edit self) -> Step? {
  ahead = @in_scope().values().filter(id => {
    entity = @entities[id]
    not entity.is_function and entity.ready_at is none and entity.owner != @current
  })

  id = try @rng.choice(ahead)
  if @rng.chance(0.4) {
    at = @text.size
    _ = @name(id, :assigned)

    // With no name in scope, the right side can't be the first to fail.
    visible = replace(edit @visible, [])
    value = @line(" = ", @entities[id].sort, 0, ";")
    @visible = visible
    return Step.assign(id, value, at)
  }

  @print_name(id)
}

fn Generator.is_assigned(self, id: Id) -> Bool {
  @mentions.any(mention => mention.target == id and mention.role == :assigned)
}
