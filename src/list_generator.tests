// Generates scripts like the plain ones, with lists, `for`, `break` and `continue` too.
import random
import ./draft { Draft }
import ./generator { BlockShape, Dialect, Generator, level_of }
import ./sample { Block, Guarded, Id, Problem, Script, Sort, Step, Term }

const builtins: List<Text> = ["len", "push", "pop"]

const list_sorts: List<Sort> = [:numbers, :numbers, :actions, :actions, :rows, :mixed, :mixed]

table item_sort(list: Sort) -> Sort {
  :numbers => :number
  :actions => :action
  :rows    => :numbers
  else     => :anything
}

pub fn generate_with_lists(seed: Int) -> Script {
  dialect = Dialect { block, value_sort, statement, term, slip }
  var writer = Generator { rng: random.new(seed), dialect }
  if writer.rng.chance(0.4) { writer.names.push(writer.pick(builtins.join(" "))) }
  writer.nested_script()
}

fn block(edit writer: Generator, shape: BlockShape) -> Block { writer.list_block(shape, none) }

fn value_sort(edit writer: Generator) -> Sort? {
  if writer.rng.chance(0.4) { writer.list_sort() } else { none }
}

fn statement(edit writer: Generator, depth: Int) -> Step? {
  if writer.is_in_loop and writer.rng.chance(0.3) { return writer.jump(depth) }
  if depth > 0 and writer.rng.chance(0.1) { return writer.walk(depth) }
  if depth > 1 and writer.rng.chance(0.1) and writer.is_builtin("push") {
    return writer.callbacks(depth)
  }

  if writer.rng.chance(0.3) { writer.change(depth) } else { none }
}

// Writes any list, and now and then makes a term of another sort from one.
fn term(edit writer: Generator, sort: Sort, depth: Int, needed: Int) -> Term? {
  if list_term(edit writer, sort, depth, needed) is some(list) { return list }
  if depth <= 0 { return none }
  match sort {
    :number if writer.rng.chance(0.2) => writer.from_list(:numbers, depth - 1)
    :number if writer.rng.chance(0.1) and writer.is_builtin("len") =>
      writer.builtin("len", writer.list_sort(), depth - 1)
    :truth if writer.rng.chance(0.25) => writer.binary("== !=", writer.list_sort(), depth, needed)
    :action if writer.rng.chance(0.25) => writer.from_list(:actions, depth - 1)
    else => none
  }
}

fn slip(edit writer: Generator) -> Term? {
  if writer.rng.chance(0.2) { writer.new_list(:numbers, 0) } else { none }
}

// Writes a term if its sort is one that only lists need. The helpers' `for` loops use this too.
pub fn list_term(edit writer: Generator, sort: Sort, depth: Int, _needed: Int) -> Term? {
  match sort {
    :numbers | :actions | :rows | :mixed => writer.list(sort, depth)
    :anything => writer.anything(depth)
    :number | :truth | :nothing | :action | :maker => none
  }
}

pub fn for_loop(edit writer: Generator, depth: Int) -> Step { writer.walk(depth) }

// Given the list `kept`, the block begins by pushing functions to it.
fn Generator.list_block(edit self, shape: BlockShape, kept: Id?) -> Block {
  var draft = Draft(edit self, shape)
  @add_shared_lists(edit draft)
  draft.open(edit self)
  if kept is some(list) {
    for _ in 0..2 { draft.add(@keep(list, shape.depth)) }
  }

  // A kept function may find a `let` skipped.
  jump_rate = if kept is none { 0.15 } else { 0.5 }
  for id in copy draft.block.declared {
    if @is_in_loop and @rng.chance(jump_rate) { draft.add(@jump(shape.depth)) }
    draft.declare(edit self, id)
  }

  draft.add_statements(edit self)
  for id in copy draft.block.declared {
    if list_sorts.has(@entities[id].sort) { draft.add(@print_name(id)) }
  }

  if @rng.chance(@slip_rate) { @misuse(draft) }
  draft.close(edit self)
}

// Lists in the outer blocks give the functions inside them something to share.
fn Generator.add_shared_lists(edit self, edit draft: Draft) {
  depth = draft.shape.depth
  for sort in [Sort.numbers, :actions, :mixed] {
    if depth > 1 and @rng.chance(F64(depth) / 4.0) {
      draft.block.declared.insert(0, @new_entity(sort.name, sort))
    }
  }
}

// Misuses a jump, a built-in or any other name.
fn Generator.misuse(edit self, draft: Draft) {
  if not @is_in_loop and @rng.chance(0.2) {
    return @plant("", @pick("break continue"), ";", "has no loop around it in its own function")
  }

  name = if @rng.chance(0.4) { @pick(builtins.join(" ")) } else { @any_name() }
  if @is_builtin(name) { @misuse_builtin(name) } else { draft.misuse(edit self, name) }
}

fn Generator.misuse_builtin(edit self, name: Str) {
  if @rng.chance(0.7) {
    after = if @rng.chance(0.5) { ";" } else { " = 0;" }
    return @plant("", name, after, "is built in, so it can only be called")
  }

  wanted = if name == "push" { "2 arguments" } else { "1 argument" }
  @misuses.push(Problem { message: "this function takes {wanted}, but is given 0", at: @text.size })
  @text.add("{name}();\n")
}

fn Generator.list_sort(edit self) -> Sort { list_sorts[@rng.below(list_sorts.size)] }

fn Generator.is_builtin(self, name: Str) -> Bool {
  builtins.has(name) and not @in_scope().has(name)
}

fn Generator.list(edit self, sort: Sort, depth: Int) -> Term {
  if sort == :numbers and depth > 0 and @rng.chance(0.2) { return @from_list(:rows, depth - 1) }
  if @rng.chance(0.8) and @mention(sort, :value) is some(list) { return list }
  @new_list(sort, depth)
}

// Writes the list that an operation is given. A run often ends sooner, so these slip more often.
fn Generator.list_operand(edit self, sort: Sort, depth: Int) -> Term {
  if @rng.chance(@slip_rate * 3.0) { @int(1) } else { @list(sort, depth) }
}

fn Generator.new_list(edit self, sort: Sort, depth: Int) -> Term {
  size = if @rng.chance(if sort == :mixed { 0.1 } else { 0.01 }) { 0 } else { 2 + @rng.below(3) }
  var items = List<Term>()
  @text.add("[")
  for index in 0..size {
    if index > 0 { _ = @symbol(",") }
    items.push(
      if sort == :mixed { @loose_item(depth - 1) } else { @term(item_sort(sort), depth - 1) }
    )
  }

  @text.add("]")
  :list(items)
}

// Writes anything but an old mixed list. With `a = [a, a];` in a loop, its text would keep
// doubling.
fn Generator.loose_item(edit self, depth: Int) -> Term {
  if @rng.chance(0.3) {
    @text.add(`"é\t\"\\\n]"`)
    return :string("é\t\"\\\n]")
  }

  sort = @value_sort()
  if sort == :mixed { @new_list(sort, depth) } else { @term(sort, depth) }
}

fn Generator.anything(edit self, depth: Int) -> Term {
  if @rng.chance(0.6) and @mention(:mixed, :value) is some(list) { return list }
  @loose_item(depth)
}

// Most indexes are kept inside a new list.
fn Generator.index(edit self, depth: Int) -> Term {
  @text.add("[")
  index = if @rng.chance(@slip_rate) {
    @slip()
  } else if @rng.chance(0.01) {
    @unary("-", :number, depth)
  } else if @rng.chance(0.02) {
    @continued(@term(:number, depth, level_of("%")), "%", :number, 0)
  } else {
    @int(@rng.below(2))
  }

  @text.add("]")
  index
}

// Writes a term that gives an item of a list of this sort.
fn Generator.from_list(edit self, sort: Sort, depth: Int) -> Term {
  if @rng.chance(0.08) and @is_builtin("pop") { return @builtin("pop", sort, depth) }
  at = @text.size
  list = @list_operand(sort, depth)
  :item(list, @index(depth), at)
}

// Writes a call of `len` or `pop`.
fn Generator.builtin(edit self, name: Str, sort: Sort, depth: Int) -> Term {
  at = @text.size
  @text.add("{name}(")
  list = @list_operand(sort, depth)
  @text.add(")")
  :builtin(name, [list], at)
}

// Writes a statement that changes a list, if the names in scope allow that.
fn Generator.change(edit self, depth: Int) -> Step? {
  sort = @list_sort()
  if @rng.chance(0.5) { return @bounded_push(try @usable(sort, :value), depth) }
  if @rng.chance(0.1) and @is_builtin("pop") {
    popped = @builtin("pop", sort, depth)
    @text.add(";\n")
    return Step.evaluate(popped)
  }

  at = @text.size
  list = @list_operand(sort, depth)
  index = @index(depth)
  Step.set_item(list, index, @line(" = ", item_sort(sort), depth, ";"), at)
}

// Writes `if len(xs) < 5 { push(xs, …); }`, so that no list keeps growing.
fn Generator.bounded_push(edit self, id: Id, depth: Int) -> Step? {
  if not @is_builtin("len") or not @is_builtin("push") { return none }
  at = @text.size + "if ".size
  @text.add("if len(")
  length = Term.builtin("len", [@name(id, :value)], at)
  @text.add(")")
  less_at = @symbol("<")
  condition = Term.binary("<", length, @int(5), less_at)

  @text.add(" \{ ")
  push_at = @text.size
  @text.add("push(")
  list = if @rng.chance(@slip_rate * 10.0) { @slip() } else { @name(id, :value) }
  item = @line(", ", item_sort(@entities[id].sort), depth, "); }")
  push = Term.builtin("push", [list, item], push_at)
  Step.choose([Guarded { condition, body: Block { steps: [:evaluate(push)] }, at }], Block {})
}

// Writes an `if` that leaves a turn of a loop early.
fn Generator.jump(edit self, depth: Int) -> Step {
  @text.add("if ")
  at = @text.size
  condition = @line("", :truth, min(depth, 0) + 1, " \{")
  word = @pick("break break continue continue return")
  step = if word == "return" { @leave(0) } else { Step.jump(word) }
  @text.add(if word == "return" { "}\n" } else { "{word}; }\n" })
  :choose([Guarded { condition, body: Block { steps: [step] }, at }], Block {})
}

// Writes `for x in `, and returns the variable, which isn't visible yet.
fn Generator.begin_walk(edit self, name: Str, sort: Sort) -> Id {
  id = @new_entity(name, item_sort(sort))
  @introduce("for ", id, " in ")
  @entities[id].ready_at = @text.size
  id
}

fn Generator.walk(edit self, depth: Int, kept: Id? = none) -> Step {
  sort: Sort = if kept is none { @list_sort() } else { :numbers }
  name = @any_name()
  id = @begin_walk(name, sort)
  at = @text.size
  list = @list_operand(sort, depth - 1)
  @text.add(" \{\n")
  first = @print_name(id)

  @visible.push(id)
  shape = BlockShape { depth: depth - 1, taken: name }
  var body = @loop_body(inner => if kept is none {
    inner.block(shape)
  } else {
    inner.list_block(shape, kept)
  })

  body.steps.insert(0, first)
  @visible.extend(body.declared)
  if list is :name(walked, _) and @in_scope().values().has(walked) and @rng.chance(0.3) {
    if @bounded_push(walked, 0) is some(step) { body.steps.push(step) }
  }

  @visible.truncate(@visible.size - body.declared.size - 1)
  @text.add("}\n")
  :walk(id, list, body, at)
}

// Writes a loop whose turns put functions in a list, and then one that calls them all.
fn Generator.callbacks(edit self, depth: Int) -> Step {
  kept = @new_entity("kept", :actions)
  @introduce("\{ let ", kept, " = [];\n")
  @entities[kept].ready_at = @text.size
  making = if @rng.chance(0.8) {
    @walk(depth, kept)
  } else {
    @two_turns_of(depth, inner => inner.list_block(BlockShape { depth: depth - 1 }, kept))
  }

  callback = @begin_walk("callback", :actions)
  at = @text.size
  list = @name(kept, :value)
  @text.add(" \{ ")
  calling = Step.walk(callback, list, Block { steps: [@call_hook(callback)] }, at)
  @text.add("} }\n")
  :block(Block { declared: [kept], steps: [:declare(kept, :list([])), making, calling] })
}

// Pushes a function to a list that nothing else can see, unless `push` is hidden.
fn Generator.keep(edit self, kept: Id, depth: Int) -> Step {
  if not @is_builtin("push") { return @print(0) }
  at = @text.size
  @text.add("push(")
  list = @name(kept, :value)
  @text.add(", ")
  of_turn = @in_scope().values().filter(id => id > kept and @entities[id].sort == :number)
  function = if @rng.chance(0.6) and @rng.choice(of_turn) is some(variable) {
    @counter(variable)
  } else {
    @lambda(:value, depth - 1)
  }

  @text.add(");\n")
  :evaluate(:builtin("push", [list, function], at))
}

// Writes an action that returns a variable, and that may add to it first.
fn Generator.counter(edit self, variable: Id) -> Term {
  id = @anonymous(:action, :value)
  outer = @begin_function(id)
  _ = @parameter("", "fuel", ", ")
  _ = @parameter("", "z", ") \{ ")
  var body = Block {}
  if @rng.chance(0.5) { body.steps.push(@increase(variable)) }
  @text.add("return ")
  body.steps.push(:leave(@name(variable, :value)))
  @text.add("; ")
  @end_function(body, outer)
  :lambda(id)
}
