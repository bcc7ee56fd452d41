// Writes random scripts, and notes what each part was meant to be. It calls none of the pass's
// code.
import random
import ./draft { Draft }
import ./sample {
  Block, Entity, Guarded, Id, Mention, Problem, Role, Script, Sort, Step, Term, script_id,
}

// Few names, so that they often hide each other, and ones that the pass is likely to want.
const pool: List<Text> = ["a", "b", "c", "a_2", "a_b", "env", "main", "lambda"]

const builtins: List<Text> = ["len", "push", "pop"]

// The operators, loosest first, as README.md lists them. The prefixes come next.
const levels: List<Text> = ["||", "&&", "== !=", "< <= > >=", "+ -", "* / %"]
const prefix_level = 6

// What may come after an operator.
const gaps: List<Text> = [" ", " ", " ", "", "\t", "\n", "\r\n", " // a(\"; }\n"]

// A function's body ends with a `return`. It can't declare its parameter's name, `taken`, again,
// and nor can a `for`'s body. Given the list `kept`, a block begins by pushing functions to it.
pub data BlockShape { depth: Int, is_body: Bool = false, taken: Text = "", kept: Id? = none }

// What sets one generator's scripts apart.
pub data Dialect { block: fn(edit Generator, BlockShape) -> Block }

// Each function gets some `fuel`, and passes less on to those that it calls, so recursion ends.
pub data Generator {
  rng: random.Rng,
  has_lists: Bool,  // Only such a script has `for`, `break` and `continue` too.
  dialect: Dialect,
  names: List<Text> = pool,
  text: Text = "",
  entities: List<Entity> = [],
  visible: List<Id> = [],
  mentions: List<Mention> = [],
  misuses: List<Problem> = [],
  current: Id = script_id,
  fuel: Id = 0,
  returns: Sort = :number,  // What the current function returns.
  is_in_loop: Bool = false,
  slip_rate: F64 = 0.0,  // How often it makes a mistake on purpose.
  hook_rate: F64 = 0.0,  // How often a block begins by storing a function, above its other `let`s.
}

pub fn generate(seed: Int, has_lists: Bool = false) -> Script {
  dialect = if has_lists { Dialect { block: list_block } } else { Dialect { block } }
  var generator = Generator { rng: random.new(seed), has_lists, dialect }
  if generator.with_lists(0.4) { generator.names.push(generator.pick(builtins.join(" "))) }
  if generator.rng.chance(0.3) { generator.slip_rate = 0.02 }
  if generator.rng.chance(0.4) { generator.hook_rate = 0.7 }
  generator.script(inner => inner.block(BlockShape { depth: 3, is_body: true }))
}

fn block(edit writer: Generator, shape: BlockShape) -> Block {
  var draft = Draft(edit writer, shape)
  draft.open(edit writer)
  for id in copy draft.block.declared { draft.declare(edit writer, id) }
  draft.add_statements(edit writer)
  if writer.rng.chance(writer.slip_rate) {
    name = writer.any_name()
    draft.misuse(edit writer, name)
  }

  draft.close(edit writer)
}

fn list_block(edit writer: Generator, shape: BlockShape) -> Block {
  var draft = Draft(edit writer, shape)
  writer.add_shared_lists(edit draft)
  draft.open(edit writer)
  if shape.kept is some(list) {
    for _ in 0..2 { draft.add(writer.keep(list, shape.depth)) }
  }

  // A kept function may find a `let` skipped.
  jump_rate = if shape.kept is none { 0.15 } else { 0.5 }
  for id in copy draft.block.declared {
    if writer.is_in_loop and writer.rng.chance(jump_rate) { draft.add(writer.jump(shape.depth)) }
    draft.declare(edit writer, id)
  }

  draft.add_statements(edit writer)
  for id in copy draft.block.declared {
    if list_sorts.has(writer.entities[id].sort) { draft.add(writer.print_name(id)) }
  }

  if writer.rng.chance(writer.slip_rate) { writer.misuse(draft) }
  draft.close(edit writer)
}

// Lists in the outer blocks give the functions inside them something to share.
fn Generator.add_shared_lists(edit self, edit draft: Draft) {
  depth = draft.shape.depth
  for sort in [Sort.numbers, :actions, :mixed] {
    if depth > 1 and @rng.chance(F64(depth) / 4.0) {
      draft.block.declared.insert(0, @new_entity(sort.name, sort))
    }
  }
}

// Misuses a jump, a built-in or any other name.
fn Generator.misuse(edit self, draft: Draft) {
  if not @is_in_loop and @rng.chance(0.2) {
    return @plant("", @pick("break continue"), ";", "has no loop around it in its own function")
  }

  name = if @rng.chance(0.4) { @pick(builtins.join(" ")) } else { @any_name() }
  if @is_builtin(name) { @misuse_builtin(name) } else { draft.misuse(edit self, name) }
}

pub fn Generator.script(edit self, write_body: fn(edit Generator) -> Block) -> Script {
  _ = @new_entity("main", :action, is_function: true)
  @fuel = @new_entity("fuel", :number)
  start = @constant_declaration(@fuel, 4)
  body = write_body(edit self)
  for id in body.declared { @entities[id].block_at = 0 }  // In the text, `fuel` is in this block.
  @entities[script_id].body = Block { declared: [@fuel], steps: [start, :block(body)] }
  Script { text: @text, entities: @entities, mentions: @mentions, misuses: @misuses }
}

pub fn Generator.new_entity(edit self, name: Str, sort: Sort, is_function: Bool = false) -> Id {
  @entities.push(Entity { name, sort, owner: @current, is_function })
  @entities.size - 1
}

fn Generator.any_name(edit self) -> Text { @names[@rng.below(@names.size)] }

pub fn Generator.pick(edit self, words: Str) -> Text {
  choices = words.words().list()
  choices[@rng.below(choices.size)]
}

// A chance that only a script with lists has.
fn Generator.with_lists(edit self, rate: F64) -> Bool { @has_lists and @rng.chance(rate) }

pub fn Generator.value_sort(edit self) -> Sort {
  if @with_lists(0.4) { return @list_sort() }
  if @rng.chance(@hook_rate / 2.0) { return :nothing }
  if @rng.chance(0.55) { :number } else if @rng.chance(0.7) { :action } else { :truth }
}

fn Generator.block(edit self, shape: BlockShape) -> Block {
  write = @dialect.block
  write(edit self, shape)
}

pub fn Generator.plant(edit self, before: Str, name: Str, after: Str, complaint: Str) {
  @misuses.push(Problem { message: "`{name}` {complaint}", at: @text.size + before.size })
  @text.add("{before}{name}{after}\n")
}

pub fn Generator.introduce(edit self, before: Str, id: Id, after: Str) {
  @text.add(before)
  @entities[id].at = @text.size
  @text.add(@entities[id].name + after)
}

pub fn Generator.parameter(edit self, before: Str, name: Str, after: Str) -> Id {
  id = @new_entity(name, :number)
  @introduce(before, id, after)
  @entities[id].ready_at = @text.size
  @entities[@current].parameters.push(id)
  id
}

pub fn Generator.constant_declaration(edit self, id: Id, value: Int) -> Step {
  @introduce("let ", id, " = {value};\n")
  @entities[id].ready_at = @text.size
  :declare(id, :int(value))
}

pub fn Generator.variable(edit self, id: Id, depth: Int) -> Step {
  @introduce("let ", id, " = ")
  sort = @entities[id].sort
  if sort == :action and depth > 0 and @rng.chance(0.5) {
    // The function may use the variable that it's about to be stored in.
    @entities[id].ready_at = @text.size
    function = @lambda(:value, depth)
    @text.add(";\n")
    return :declare(id, function)
  }

  value = @line("", sort, if sort != :action and @rng.chance(0.1) { depth } else { 0 }, ";")
  @entities[id].ready_at = @text.size
  :declare(id, value)
}

pub fn Generator.print_name(edit self, id: Id) -> Step {
  @text.add("print(")
  value = @name(id, :value)
  @text.add(");\n")
  :print([value])
}

pub fn Generator.call_hook(edit self, id: Id) -> Step {
  @text.add("print(")
  at = @text.size
  call = @call(@name(id, :called), at, 0)
  @text.add(");\n")
  :print([call])
}

pub fn Generator.definition(edit self, id: Id, depth: Int) {
  is_let = @entities[id].is_let
  if is_let { @text.add("let {@entities[id].name} = ") }
  @function(id, depth)
  if is_let { @text.add(";\n") }
}

// Writes a function up to its parameters, and returns the function that it's in.
pub fn Generator.begin_function(edit self, id: Id) -> Id {
  @entities[id].at = @text.size
  @text.add(if @entities[id].is_let { "fn(" } else { "fn {@entities[id].name}(" })
  replace(edit @current, id)
}

pub fn Generator.end_function(edit self, take body: Block, outer: Id) {
  @text.add("}")
  @entities[@current].body = body
  @current = outer
}

fn Generator.function(edit self, id: Id, depth: Int) {
  outer = @begin_function(id)
  outer_fuel = @fuel
  @fuel = @parameter("", "fuel", ", ")
  name = @any_name()
  @visible.push(@parameter("", name, ") \{\n"))

  returns: Sort = if @entities[id].sort == :maker { :action } else { :number }
  outer_returns = replace(edit @returns, returns)
  was_in_loop = replace(edit @is_in_loop, false)
  guard = @out_of_fuel()
  var body = @block(BlockShape { depth: depth - 1, is_body: true, taken: name })
  body.steps.insert(0, guard)

  _ = @visible.pop()
  @fuel = outer_fuel
  @returns = outer_returns
  @is_in_loop = was_in_loop
  @end_function(body, outer)
}

fn Generator.out_of_fuel(edit self) -> Step {
  @text.add("if ")
  at = @text.size
  condition = @with_constant(@fuel, "<=", 0)
  @text.add(" \{ return ")
  value = if @returns == :number { @int(1) } else { @successor(:value) }
  @text.add("; }\n")
  :choose([Guarded { condition, body: Block { steps: [:leave(value)] }, at }], Block {})
}

// Writes an action that names nothing outside it.
fn Generator.successor(edit self, role: Role) -> Term {
  id = @anonymous(:action, role)
  outer = @begin_function(id)
  _ = @parameter("", "fuel", ", ")
  sum = @with_constant(@parameter("", "z", ") \{ return "), "+", 1)
  @text.add("; ")
  @end_function(Block { steps: [:leave(sum)] }, outer)
  :lambda(id)
}

pub fn Generator.anonymous(edit self, sort: Sort, role: Role) -> Id {
  id = @new_entity("", sort, is_function: true)
  @note(id, role)
  id
}

pub fn Generator.line(edit self, before: Str, sort: Sort, depth: Int, after: Str) -> Term {
  @text.add(before)
  term = @term(sort, depth)
  @text.add("{after}\n")
  term
}

pub fn Generator.statement(edit self, depth: Int) -> Step {
  if @is_in_loop and @with_lists(0.3) { return @jump(depth) }
  if depth > 0 and @with_lists(0.1) { return @walk(depth) }
  if depth > 1 and @with_lists(0.1) and @is_builtin("push") { return @callbacks(depth) }
  if @with_lists(0.3) and @change(depth) is some(step) { return step }
  sort = @value_sort()
  if @rng.chance(0.25) and @mention(sort, :assigned) is some(:name(id, at)) {
    return :assign(id, @line(" = ", sort, depth, ";"), at)
  }

  if depth > 0 {
    if @rng.chance(0.15) { return @choice(depth) }
    if @rng.chance(0.15) { return @two_turns(depth) }
    if @rng.chance(0.03) { return :block(@braces(depth - 1)) }
  }

  if @rng.chance(0.1) {
    // This draws no random number, so the parentheses change nothing else in the script.
    (before, after) = if @text.size % 4 == 0 { ("(", ");") } else { ("", ";") }
    return :evaluate(@line(before, :number, depth + 1, after))
  }

  @print(depth)
}

pub fn Generator.leave(edit self, depth: Int) -> Step {
  if not @rng.chance(@slip_rate) { return :leave(@line("return ", @returns, depth, ";")) }
  @text.add("return;\n")
  :leave(:nil)
}

fn Generator.print(edit self, depth: Int) -> Step {
  var terms: List<Term> = [@line("print(", :number, depth + 1, "")]
  if @rng.chance(0.3) { terms.push(@line(", ", @value_sort(), depth, "")) }
  if @rng.chance(0.1) {
    @text.add(`, " é\t\"// \\n\n" `)
    terms.push(@continued(:string(" é\t\"// \\n\n"), "+", @value_sort(), depth))
  }

  @text.add(");\n")
  :print(terms)
}

fn Generator.braces(edit self, depth: Int) -> Block {
  @text.add("\{\n")
  block = @block(BlockShape { depth })
  @text.add("} ")
  block
}

fn Generator.choice(edit self, depth: Int) -> Step {
  var branches = List<Guarded>()
  while branches.is_empty() or @rng.chance(0.4) {
    @text.add(if branches.is_empty() { "if " } else { "else if " })
    at = @text.size
    condition = @line("", :truth, depth + 1, "")
    branches.push(Guarded { condition, body: @braces(depth - 1), at })
  }

  if @rng.chance(0.3) { return :choose(branches, Block {}) }
  @text.add("else ")
  :choose(branches, @braces(depth - 1))
}

// Writes an `if` that returns from inside a loop.
fn Generator.early_return(edit self, turn: Id, depth: Int) -> Step {
  @text.add("if ")
  at = @text.size
  condition = @with_constant(turn, "==", 1 + @rng.below(3))
  @text.add(" \{ ")
  body = Block { steps: [@leave(depth)] }
  @text.add("}\n")
  :choose([Guarded { condition, body, at }], Block {})
}

pub fn Generator.two_turns(edit self, depth: Int, kept: Id? = none) -> Step {
  @text.add("\{ ")
  turn = @new_entity("turn", :number)
  start = @constant_declaration(turn, 0)
  @text.add("while ")
  at = @text.size
  condition = @with_constant(turn, "<", 2)

  @text.add(" \{ ")
  count_at = @text.size
  _ = @name(turn, :assigned)
  @text.add(" = ")
  count = Step.assign(turn, @with_constant(turn, "+", 1), count_at)
  @text.add(";\n")
  var body = @loop_body(depth - 1, taken: "", kept)
  body.steps.insert(0, count)
  @visible.extend(body.declared)
  if @rng.chance(0.4) { body.steps.push(@early_return(turn, depth - 1)) }
  @visible.truncate(@visible.size - body.declared.size)
  @text.add("} }\n")
  :block(Block { declared: [turn], steps: [start, :repeat(Guarded { condition, body, at })] })
}

pub fn Generator.in_scope(self) -> Map<Text, Id> {
  Map.of(@visible, id => (@entities[id].name, id))
}

// Writes the name of something of this sort that's in scope, if there is one.
pub fn Generator.mention(edit self, sort: Sort, role: Role) -> Term? {
  @name(try @usable(sort, role), role)
}

fn Generator.usable(edit self, sort: Sort, role: Role) -> Id? {
  if sort == :mixed and role == :assigned { return none }  // See `loose_item`.
  may_be_early = @rng.chance(0.005)
  choices = @in_scope().values().filter(id => {
    entity = @entities[id]
    is_usable = if entity.is_function {
      role != :assigned
    } else {
      may_be_early or entity.ready_at is not none or entity.owner != @current
    }

    entity.sort == sort and is_usable
  })

  @rng.choice(choices)
}

fn Generator.note(edit self, target: Id, role: Role) {
  @mentions.push(Mention { inside: @current, target, role, at: @text.size })
}

pub fn Generator.name(edit self, id: Id, role: Role) -> Term {
  at = @text.size
  @note(id, role)
  @text.add(@entities[id].name)
  :name(id, at)
}

fn Generator.int(edit self, value: Int) -> Term {
  @text.add("{value}")
  :int(value)
}

fn Generator.with_constant(edit self, id: Id, symbol: Str, right: Int) -> Term {
  left = @name(id, :value)
  at = @symbol(symbol)
  :binary(symbol, left, @int(right), at)
}

// Returns where the symbol was written.
fn Generator.symbol(edit self, symbol: Str) -> Size {
  @text.add(" ")
  at = @text.size
  @text.add(symbol + gaps[@rng.below(gaps.size)])
  at
}

fn level_of(symbol: Str) -> Int {
  levels.find_where(level => level.words().has(symbol)) else panic("every operator has a level")
}

// A term that binds more loosely than the level `needed` is put in parentheses.
fn Generator.term(edit self, sort: Sort, depth: Int, needed: Int = 0) -> Term {
  // Truths are rare, so they slip more often.
  if @rng.chance(if sort == :truth { @slip_rate * 3.0 } else { @slip_rate }) { return @slip() }
  match sort {
    :number => @number(depth, needed)
    :truth => @truth(depth, needed)
    :nothing => @mention(:nothing, :value) else @nil()
    :action | :maker => @action(depth, :value)
    :anything => @anything(depth)
    :numbers | :actions | :rows | :mixed => @list(sort, depth)
  }
}

// Writes a term without regard to the sort that's wanted.
fn Generator.slip(edit self) -> Term {
  if @with_lists(0.2) { return @new_list(:numbers, 0) }
  match @rng.below(5) {
    0 => @int(0)
    1 => @int(Int.max_value())
    2 => @bool(true)
    3 => @action(0, :value)
    else => @nil()
  }
}

fn Generator.nil(edit self) -> Term {
  @text.add("nil")
  :nil
}

fn Generator.unary(edit self, symbol: Str, sort: Sort, depth: Int) -> Term {
  at = @text.size
  @text.add(symbol)
  :unary(symbol, @term(sort, depth - 1, prefix_level), at)
}

fn Generator.binary(edit self, symbols: Str, operands: Sort, depth: Int, needed: Int) -> Term {
  symbol = @pick(symbols)
  has_parentheses = level_of(symbol) < needed or @rng.chance(0.05)
  if has_parentheses { @text.add("(") }
  term = @continued(@term(operands, depth - 1, level_of(symbol)), symbol, operands, depth - 1)
  if has_parentheses { @text.add(")") }
  term
}

// Continues a left operand that has just been written. Most divisors are kept from being zero.
fn Generator.continued(edit self, take left: Term, symbol: Str, sort: Sort, depth: Int) -> Term {
  at = @symbol(symbol)
  if symbol is "/" | "%" and @rng.chance(0.9) {
    return :binary(symbol, left, @int(2 + @rng.below(8)), at)
  }

  :binary(symbol, left, @term(sort, depth, level_of(symbol) + 1), at)
}

// Continues a callee that was written from `at` on.
pub fn Generator.call(edit self, take callee: Term, at: Size, depth: Int) -> Term {
  @text.add("(")
  fuel = @with_constant(@fuel, "-", 1)
  if not @rng.chance(@slip_rate) {
    return :call(callee, [fuel, @line(", ", :number, depth, ")")], at)
  }

  // With an argument missing, a direct call is refused, and any other fails as it runs.
  @text.add(")")
  if callee is :name(id, _) | :lambda(id) and @entities[id].is_function {
    @misuses.push(Problem { message: "this function takes 2 arguments, but is given 1", at })
  }

  :call(callee, [fuel], at)
}

fn Generator.number(edit self, depth: Int, needed: Int) -> Term {
  if depth > 0 and @with_lists(0.2) { return @from_list(:numbers, depth - 1) }
  if depth > 0 and @with_lists(0.1) and @is_builtin("len") {
    return @builtin("len", @list_sort(), depth - 1)
  }

  at = @text.size
  if depth > 0 and @rng.chance(0.45) {
    callee = if @rng.chance(@slip_rate) { @stray_callee() } else { @action(depth - 1, :called) }
    return @call(callee, at, depth - 1)
  }

  if depth > 0 and @rng.chance(0.5) { return @binary("+ + - - * / %", :number, depth, needed) }
  if depth > 0 and @rng.chance(0.2) { return @unary("-", :number, depth) }
  @mention(:number, :value) else @int(@rng.below(100))
}

fn Generator.stray_callee(edit self) -> Term { @mention(:number, :called) else @int(1) }

fn Generator.truth(edit self, depth: Int, needed: Int) -> Term {
  if depth > 0 {
    if @with_lists(0.25) { return @binary("== !=", @list_sort(), depth, needed) }
    if @rng.chance(0.4) { return @binary("|| && || && == !=", :truth, depth, needed) }
    if @rng.chance(0.7) { return @binary("< <= > >= == !=", :number, depth, needed) }
    if @rng.chance(@slip_rate * 10.0) { return @binary("== !=", :action, depth, needed) }
    if @rng.chance(0.5) { return @unary("!", :truth, depth) }
  }

  @mention(:truth, :value) else @bool(@rng.chance(0.5))
}

fn Generator.bool(edit self, value: Bool) -> Term {
  @text.add("{value}")
  :bool(value)
}

pub fn Generator.action(edit self, depth: Int, role: Role) -> Term {
  if depth > 0 and @with_lists(0.25) { return @from_list(:actions, depth - 1) }
  at = @text.size
  if depth > 0 and @rng.chance(0.25) { return @lambda(role, depth - 1) }
  if depth > 0 and @rng.chance(0.5) and @mention(:maker, :called) is some(maker) {
    return @call(maker, at, depth - 1)
  }

  @mention(:action, role) else @made(maker => maker.successor(:value))
}

pub fn Generator.lambda(edit self, role: Role, depth: Int) -> Term {
  id = @anonymous(:action, role)
  @function(id, depth)
  :lambda(id)
}

// Writes a direct call of a function that returns the action which `write` writes.
pub fn Generator.made(edit self, write: fn(edit Generator) -> Term) -> Term {
  at = @text.size
  id = @anonymous(:maker, :called)
  outer = @begin_function(id)
  @text.add(") \{ return ")
  made = write(edit self)
  @text.add("; ")
  @end_function(Block { steps: [:leave(made)] }, outer)
  @text.add("()")
  :call(:lambda(id), [], at)
}

const list_sorts: List<Sort> = [:numbers, :numbers, :actions, :actions, :rows, :mixed, :mixed]

fn Generator.list_sort(edit self) -> Sort { list_sorts[@rng.below(list_sorts.size)] }

table item_sort(list: Sort) -> Sort {
  :numbers => :number
  :actions => :action
  :rows    => :numbers
  else     => :anything
}

fn Generator.is_builtin(self, name: Str) -> Bool {
  builtins.has(name) and not @in_scope().has(name)
}

fn Generator.misuse_builtin(edit self, name: Str) {
  if @rng.chance(0.7) {
    after = if @rng.chance(0.5) { ";" } else { " = 0;" }
    return @plant("", name, after, "is built in, so it can only be called")
  }

  wanted = if name == "push" { "2 arguments" } else { "1 argument" }
  @misuses.push(Problem { message: "this function takes {wanted}, but is given 0", at: @text.size })
  @text.add("{name}();\n")
}

fn Generator.list(edit self, sort: Sort, depth: Int) -> Term {
  if sort == :numbers and depth > 0 and @rng.chance(0.2) { return @from_list(:rows, depth - 1) }
  if @rng.chance(0.8) and @mention(sort, :value) is some(list) { return list }
  @new_list(sort, depth)
}

// Writes the list that an operation is given. A run often ends sooner, so these slip more often.
fn Generator.list_operand(edit self, sort: Sort, depth: Int) -> Term {
  if @rng.chance(@slip_rate * 3.0) { @int(1) } else { @list(sort, depth) }
}

fn Generator.new_list(edit self, sort: Sort, depth: Int) -> Term {
  size = if @rng.chance(if sort == :mixed { 0.1 } else { 0.01 }) { 0 } else { 2 + @rng.below(3) }
  var items = List<Term>()
  @text.add("[")
  for index in 0..size {
    if index > 0 { _ = @symbol(",") }
    items.push(
      if sort == :mixed { @loose_item(depth - 1) } else { @term(item_sort(sort), depth - 1) }
    )
  }

  @text.add("]")
  :list(items)
}

// Writes anything but an old mixed list. With `a = [a, a];` in a loop, its text would keep
// doubling.
fn Generator.loose_item(edit self, depth: Int) -> Term {
  if @rng.chance(0.3) {
    @text.add(`"é\t\"\\\n]"`)
    return :string("é\t\"\\\n]")
  }

  sort = @value_sort()
  if sort == :mixed { @new_list(sort, depth) } else { @term(sort, depth) }
}

fn Generator.anything(edit self, depth: Int) -> Term {
  if @rng.chance(0.6) and @mention(:mixed, :value) is some(list) { return list }
  @loose_item(depth)
}

// Most indexes are kept inside a new list.
fn Generator.index(edit self, depth: Int) -> Term {
  @text.add("[")
  index = if @rng.chance(@slip_rate) {
    @slip()
  } else if @rng.chance(0.01) {
    @unary("-", :number, depth)
  } else if @rng.chance(0.02) {
    @continued(@term(:number, depth, level_of("%")), "%", :number, 0)
  } else {
    @int(@rng.below(2))
  }

  @text.add("]")
  index
}

// Writes a term that gives an item of a list of this sort.
fn Generator.from_list(edit self, sort: Sort, depth: Int) -> Term {
  if @rng.chance(0.08) and @is_builtin("pop") { return @builtin("pop", sort, depth) }
  at = @text.size
  list = @list_operand(sort, depth)
  :item(list, @index(depth), at)
}

// Writes a call of `len` or `pop`.
fn Generator.builtin(edit self, name: Str, sort: Sort, depth: Int) -> Term {
  at = @text.size
  @text.add("{name}(")
  list = @list_operand(sort, depth)
  @text.add(")")
  :builtin(name, [list], at)
}

// Writes a statement that changes a list, if the names in scope allow that.
fn Generator.change(edit self, depth: Int) -> Step? {
  sort = @list_sort()
  if @rng.chance(0.5) { return @bounded_push(try @usable(sort, :value), depth) }
  if @rng.chance(0.1) and @is_builtin("pop") {
    popped = @builtin("pop", sort, depth)
    @text.add(";\n")
    return Step.evaluate(popped)
  }

  at = @text.size
  list = @list_operand(sort, depth)
  index = @index(depth)
  Step.set_item(list, index, @line(" = ", item_sort(sort), depth, ";"), at)
}

// Writes `if len(xs) < 5 { push(xs, …); }`, so that no list keeps growing.
fn Generator.bounded_push(edit self, id: Id, depth: Int) -> Step? {
  if not @is_builtin("len") or not @is_builtin("push") { return none }
  at = @text.size + "if ".size
  @text.add("if len(")
  length = Term.builtin("len", [@name(id, :value)], at)
  @text.add(")")
  less_at = @symbol("<")
  condition = Term.binary("<", length, @int(5), less_at)

  @text.add(" \{ ")
  push_at = @text.size
  @text.add("push(")
  list = if @rng.chance(@slip_rate * 10.0) { @slip() } else { @name(id, :value) }
  item = @line(", ", item_sort(@entities[id].sort), depth, "); }")
  push = Term.builtin("push", [list, item], push_at)
  Step.choose([Guarded { condition, body: Block { steps: [:evaluate(push)] }, at }], Block {})
}

fn Generator.loop_body(edit self, depth: Int, taken: Str, kept: Id?) -> Block {
  was_in_loop = replace(edit @is_in_loop, true)
  body = @block(BlockShape { depth, taken, kept })
  @is_in_loop = was_in_loop
  body
}

// Writes an `if` that leaves a turn of a loop early.
fn Generator.jump(edit self, depth: Int) -> Step {
  @text.add("if ")
  at = @text.size
  condition = @line("", :truth, min(depth, 0) + 1, " \{")
  word = @pick("break break continue continue return")
  step = if word == "return" { @leave(0) } else { Step.jump(word) }
  @text.add(if word == "return" { "}\n" } else { "{word}; }\n" })
  :choose([Guarded { condition, body: Block { steps: [step] }, at }], Block {})
}

// Writes `for x in `, and returns the variable, which isn't visible yet.
fn Generator.begin_walk(edit self, name: Str, sort: Sort) -> Id {
  id = @new_entity(name, item_sort(sort))
  @introduce("for ", id, " in ")
  @entities[id].ready_at = @text.size
  id
}

pub fn Generator.walk(edit self, depth: Int, kept: Id? = none) -> Step {
  sort: Sort = if kept is none { @list_sort() } else { :numbers }
  name = @any_name()
  id = @begin_walk(name, sort)
  at = @text.size
  list = @list_operand(sort, depth - 1)
  @text.add(" \{\n")
  first = @print_name(id)

  @visible.push(id)
  var body = @loop_body(depth - 1, taken: name, kept)
  body.steps.insert(0, first)
  @visible.extend(body.declared)
  if list is :name(walked, _) and @in_scope().values().has(walked) and @rng.chance(0.3) {
    if @bounded_push(walked, 0) is some(step) { body.steps.push(step) }
  }

  @visible.truncate(@visible.size - body.declared.size - 1)
  @text.add("}\n")
  :walk(id, list, body, at)
}

// Writes a loop whose turns put functions in a list, and then one that calls them all.
fn Generator.callbacks(edit self, depth: Int) -> Step {
  kept = @new_entity("kept", :actions)
  @introduce("\{ let ", kept, " = [];\n")
  @entities[kept].ready_at = @text.size
  making = if @rng.chance(0.8) { @walk(depth, kept) } else { @two_turns(depth, kept) }

  callback = @begin_walk("callback", :actions)
  at = @text.size
  list = @name(kept, :value)
  @text.add(" \{ ")
  calling = Step.walk(callback, list, Block { steps: [@call_hook(callback)] }, at)
  @text.add("} }\n")
  :block(Block { declared: [kept], steps: [:declare(kept, :list([])), making, calling] })
}

// Pushes a function to a list that nothing else can see, unless `push` is hidden.
fn Generator.keep(edit self, kept: Id, depth: Int) -> Step {
  if not @is_builtin("push") { return @print(0) }
  at = @text.size
  @text.add("push(")
  list = @name(kept, :value)
  @text.add(", ")
  of_turn = @in_scope().values().filter(id => id > kept and @entities[id].sort == :number)
  function = if @rng.chance(0.6) and @rng.choice(of_turn) is some(variable) {
    @counter(variable)
  } else {
    @lambda(:value, depth - 1)
  }

  @text.add(");\n")
  :evaluate(:builtin("push", [list, function], at))
}

// Writes an action that returns a variable, and that may add to it first.
fn Generator.counter(edit self, variable: Id) -> Term {
  id = @anonymous(:action, :value)
  outer = @begin_function(id)
  _ = @parameter("", "fuel", ", ")
  _ = @parameter("", "z", ") \{ ")
  var body = Block {}
  if @rng.chance(0.5) { body.steps.push(@increase(variable)) }
  @text.add("return ")
  body.steps.push(:leave(@name(variable, :value)))
  @text.add("; ")
  @end_function(body, outer)
  :lambda(id)
}

pub fn Generator.increase(edit self, variable: Id) -> Step {
  at = @text.size
  _ = @name(variable, :assigned)
  @text.add(" = ")
  sum = @with_constant(variable, "+", 100)
  @text.add("; ")
  :assign(variable, sum, at)
}
