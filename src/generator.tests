// Writes random scripts, and notes what each name was meant to be. It calls none of the pass's
// code.
import random

// An action takes a number and returns one, and a maker takes a number and returns an action.
pub type Sort = number | action | maker

// A position in a Script's entities.
pub type Id = Size

// The script's own statements count as the first function.
pub const script_id: Id = 0

// A variable or a function. `at` is the offset of a variable's name, or of a function's `fn`.
pub data Entity {
  name: Text,
  sort: Sort,
  owner: Id,
  is_function: Bool,
  at: Size = 0,
  ready_at: Size? = none,  // Where a variable's `let` ends.
}

pub type Role = called | value | assigned

pub data Mention { inside: Id, target: Id, role: Role, at: Size }
pub data Script { text: Text, entities: List<Entity>, mentions: List<Mention> }

// Few names, so that they often hide each other, and ones that the pass is likely to want.
const pool: List<Text> = ["a", "b", "c", "a_2", "a_b", "env", "main", "lambda"]

type Generator {
  rng: random.Rng,
  text: Text = "let fuel = 4;\n",
  entities: List<Entity> = [],
  visible: List<Id> = [],
  mentions: List<Mention> = [],
  current: Id = script_id,
}

pub fn generate(seed: Int) -> Script {
  var generator = Generator { rng: random.new(seed) }
  _ = generator.new_entity("main", :action, is_function: true)
  generator.block(3, has_parameter: false, returns: :number)
  Script { text: generator.text, entities: generator.entities, mentions: generator.mentions }
}

fn Generator.new_entity(edit self, name: Str, sort: Sort, is_function: Bool) -> Id {
  @entities.push(Entity { name, sort, owner: @current, is_function })
  @entities.size - 1
}

fn Generator.block(edit self, depth: Int, has_parameter: Bool, returns: Sort?) {
  outer_size = @visible.size
  var names = @rng.sample(pool, 1 + @rng.below(max(depth, 0) + 2))
  if has_parameter and names.pop() is some(name) { @parameters(name, returns) }

  first = @visible.size
  for name in names {
    is_function = depth > 0 and @rng.chance(0.5)
    sort: Sort = if @rng.chance(0.4) { :action } else if is_function { :maker } else { :number }
    @visible.push(@new_entity(name, sort, is_function))
  }

  for id in copy @visible[first..] { @declaration(id, depth) }
  for _ in 0..=@rng.below(max(depth, 0) + 2) { @statement(depth) }
  if returns is some(sort) { @line("return ", sort, depth, ";") }
  @visible.truncate(outer_size)
}

// Every call passes on less fuel than it got, so recursion ends.
fn Generator.parameters(edit self, name: Str, returns: Sort?) {
  id = @new_entity(name, :number, is_function: false)
  @visible.push(id)
  @text.add("(fuel, ")
  @entities[id].at = @text.size
  @entities[id].ready_at = @text.size
  fallback = if returns == :number { "1" } else { `fn(fuel, z) { return z; }` }
  @text.add("{name}) \{\nif fuel <= 0 \{ return {fallback}; }\n")
}

fn Generator.declaration(edit self, id: Id, depth: Int) {
  if @entities[id].is_function { return @function(id, depth) }
  @entities[id].at = @text.size + "let ".size

  // At depth 0 the value is never a `fn`, which would make this a function's name.
  @line("let {@entities[id].name} = ", @entities[id].sort, 0, ";")
  @entities[id].ready_at = @text.size
}

fn Generator.function(edit self, id: Id, depth: Int) {
  @entities[id].at = @text.size
  outer = replace(edit @current, id)
  @text.add("fn {@entities[id].name}")
  @block(depth - 1, true, if @entities[id].sort == :maker { Sort.action } else { Sort.number })
  @text.add("}")
  @current = outer
}

fn Generator.line(edit self, before: Str, sort: Sort, depth: Int, after: Str) {
  @text.add(before)
  if sort == :number { @number(depth) } else { @action(depth) }
  @text.add("{after}\n")
}

fn Generator.statement(edit self, depth: Int) {
  sort: Sort = if @rng.chance(0.7) { :number } else { :action }
  if @rng.chance(0.25) and @mention(sort, :assigned) is not none {
    @line(" = ", sort, depth, ";")
  } else if depth > 0 and @rng.chance(0.15) {
    @line("if ", :number, depth, " % 2 == 0 \{")
    @block(depth - 1, false, none)
    @text.add("} else \{\n")
    @block(depth - 1, false, none)
    @text.add("}\n")
  } else if depth > 0 and @rng.chance(0.15) {
    @text.add("\{ let turn = 0; while turn < 2 \{ turn = turn + 1;\n")
    @block(depth - 1, false, none)
    @text.add("} }\n")
  } else {
    @line("print(", :number, depth + 1, ");")
  }
}

// Writes the name of something of this sort that's in scope, if there is one.
fn Generator.mention(edit self, sort: Sort, role: Role) -> Id? {
  var innermost = Map<Text, Id>()
  for id in @visible { innermost[@entities[id].name] = id }
  may_be_early = @rng.chance(0.005)
  usable = innermost.values().filter(id => {
    entity = @entities[id]
    is_usable = if entity.is_function {
      role != :assigned
    } else {
      may_be_early or entity.ready_at is not none or entity.owner != @current
    }

    entity.sort == sort and is_usable
  })

  target = try @rng.choice(usable)
  @note(target, role)
  @text.add(@entities[target].name)
  target
}

fn Generator.note(edit self, target: Id, role: Role) {
  @mentions.push(Mention { inside: @current, target, role, at: @text.size })
}

fn Generator.number(edit self, depth: Int) {
  if depth > 0 and @rng.chance(0.5) {
    @action(depth - 1, :called)
    @line("(fuel - 1, ", :number, depth - 1, ")")
  } else if depth > 0 and @rng.chance(0.4) {
    @line("(", :number, depth - 1, " * 3 + ")
    @line("", :number, depth - 1, ") % 1009")
  } else if @mention(:number, :value) is none {
    @text.add("{@rng.below(100)}")
  }
}

fn Generator.action(edit self, depth: Int, role: Role = :value) {
  if depth > 0 and @rng.chance(0.25) {
    id = @new_entity("", :action, is_function: true)
    @note(id, role)
    @function(id, depth - 1)
  } else if depth > 0 and @rng.chance(0.5) and @mention(:maker, :called) is not none {
    @line("(fuel - 1, ", :number, depth - 1, ")")
  } else if @mention(:action, role) is none {
    @text.add(`(fn() { return fn(fuel, z) { return z + 1; }; })()`)
  }
}
