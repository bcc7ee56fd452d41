// Writes random scripts, and notes what each name was meant to be. It calls none of the pass's
// code.
import random

// An action takes a number and returns one, and a maker takes a number and returns an action.
type Sort = number | action | maker

// A variable or a function. Each is known by its offset, and the script's own code by -1.
pub data Declared {
  owner: Int,
  is_function: Bool,
  is_written: Bool = false,
  is_passed: Bool = false,
}

pub data Mention { inside: Int, target: Int }
pub data Script { text: Text, declared: Map<Int, Declared>, mentions: List<Mention> }

// Few names, so that they often hide each other, and ones that the pass is likely to want.
const pool: List<Text> = ["a", "b", "c", "a_2", "a_b", "env", "main", "lambda"]

type Entity { name: Text, sort: Sort, facts: Declared, at: Int = -1, is_ready: Bool = false }

type Generator {
  rng: random.Rng,
  text: Text = "let fuel = 4;\n",
  entities: List<Entity> = [],
  visible: List<Size> = [],
  mentions: List<(Int, Size)> = [],
  current: Int = -1,
}

pub fn generate(seed: Int) -> Script {
  var generator = Generator { rng: random.new(seed) }
  generator.block(3, has_parameter: false, returns: :number)
  Script {
    text: generator.text,
    declared: Map.of(generator.entities, entity => (entity.at, entity.facts)),
    mentions: generator.mentions.map(((inside, id)) => Mention {
      inside,
      target: generator.entities[id].at,
    }),
  }
}

fn Generator.new_entity(edit self, name: Str, sort: Sort, is_function: Bool) -> Size {
  @entities.push(Entity { name, sort, facts: Declared { owner: @current, is_function } })
  @entities.size - 1
}

fn Generator.block(edit self, depth: Int, has_parameter: Bool, returns: Sort?) {
  outer_size = @visible.size
  var names = @rng.sample(pool, 1 + @rng.below(max(depth, 0) + 2))
  if has_parameter and names.pop() is some(name) { @parameters(name, returns) }

  first = @visible.size
  for name in names {
    is_function = depth > 0 and @rng.chance(0.5)
    sort: Sort = if @rng.chance(0.4) { :action } else if is_function { :maker } else { :number }
    @visible.push(@new_entity(name, sort, is_function))
  }

  for id in copy @visible[first..] { @declaration(id, depth) }
  for _ in 0..=@rng.below(max(depth, 0) + 2) { @statement(depth) }
  if returns is some(sort) { @line("return ", sort, depth, ";") }
  @visible.truncate(outer_size)
}

// Every call passes on less fuel than it got, so recursion ends.
fn Generator.parameters(edit self, name: Str, returns: Sort?) {
  id = @new_entity(name, :number, is_function: false)
  @visible.push(id)
  @text.add("(fuel, ")
  @entities[id].at = @text.size
  @entities[id].is_ready = true
  fallback = if returns == :number { "1" } else { `fn(fuel, z) { return z; }` }
  @text.add("{name}) \{\nif fuel <= 0 \{ return {fallback}; }\n")
}

fn Generator.declaration(edit self, id: Size, depth: Int) {
  if @entities[id].facts.is_function { return @function(id, depth) }
  @entities[id].at = @text.size + "let ".size

  // At depth 0 the value is never a `fn`, which would make this a function's name.
  @line("let {@entities[id].name} = ", @entities[id].sort, 0, ";")
  @entities[id].is_ready = true
}

fn Generator.function(edit self, id: Size, depth: Int) {
  @entities[id].at = @text.size
  outer = replace(edit @current, @text.size)
  @text.add("fn {@entities[id].name}")
  @block(depth - 1, true, if @entities[id].sort == :maker { Sort.action } else { Sort.number })
  @text.add("}")
  @current = outer
}

fn Generator.line(edit self, before: Str, sort: Sort, depth: Int, after: Str) {
  @text.add(before)
  if sort == :number { @number(depth) } else { @action(depth) }
  @text.add("{after}\n")
}

fn Generator.statement(edit self, depth: Int) {
  sort: Sort = if @rng.chance(0.7) { :number } else { :action }
  if @rng.chance(0.25) and @mention(sort, for_write: true) is some(id) {
    @entities[id].facts.is_written = true
    @line(" = ", sort, depth, ";")
  } else if depth > 0 and @rng.chance(0.15) {
    @line("if ", :number, depth, " % 2 == 0 \{")
    @block(depth - 1, false, none)
    @text.add("} else \{\n")
    @block(depth - 1, false, none)
    @text.add("}\n")
  } else if depth > 0 and @rng.chance(0.15) {
    @text.add("\{ let turn = 0; while turn < 2 \{ turn = turn + 1;\n")
    @block(depth - 1, false, none)
    @text.add("} }\n")
  } else {
    @line("print(", :number, depth + 1, ");")
  }
}

// Writes the name of something of this sort that's in scope, if there is one.
fn Generator.mention(edit self, sort: Sort, for_write: Bool = false) -> Size? {
  var innermost = Map<Text, Size>()
  for id in @visible { innermost[@entities[id].name] = id }
  usable = innermost.values().filter(id => {
    entity = @entities[id]
    is_usable = if entity.facts.is_function {
      not for_write
    } else {
      entity.is_ready or entity.facts.owner != @current
    }

    entity.sort == sort and is_usable
  })

  chosen = try @rng.choice(usable)
  @text.add(@entities[chosen].name)
  @mentions.push((@current, chosen))
  chosen
}

fn Generator.number(edit self, depth: Int) {
  if depth > 0 and @rng.chance(0.5) {
    @action(depth - 1, is_callee: true)
    @line("(fuel - 1, ", :number, depth - 1, ")")
  } else if depth > 0 and @rng.chance(0.4) {
    @line("(", :number, depth - 1, " * 3 + ")
    @line("", :number, depth - 1, ") % 1009")
  } else if @mention(:number) is none {
    @text.add("{@rng.below(100)}")
  }
}

fn Generator.action(edit self, depth: Int, is_callee: Bool = false) {
  if depth > 0 and @rng.chance(0.25) {
    id = @new_entity("", :action, is_function: true)
    @entities[id].facts.is_passed = not is_callee
    @mentions.push((@current, id))
    @function(id, depth - 1)
  } else if depth > 0 and @rng.chance(0.5) and @mention(:maker) is not none {
    @line("(fuel - 1, ", :number, depth - 1, ")")
  } else if @mention(:action) is some(id) {
    if not is_callee { @entities[id].facts.is_passed = true }
  } else {
    @text.add(`(fn() { return fn(fuel, z) { return z + 1; }; })()`)
  }
}
