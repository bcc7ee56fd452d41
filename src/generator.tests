// Writes the parts of a random script, and notes what each was meant to be. It calls none of the
// pass's code. The plain, list and helper generators each use it with a Dialect of their own.
import random
import ./sample {
  Block, Entity, Guarded, Id, Mention, Problem, Role, Script, Sort, Step, Term, script_id,
}

// Few names, so that they often hide each other, and ones that the pass is likely to want.
const pool: List<Text> = ["a", "b", "c", "a_2", "a_b", "env", "main", "lambda"]

// The operators, loosest first, as README.md lists them. The prefixes come next.
const levels: List<Text> = ["||", "&&", "== !=", "< <= > >=", "+ -", "* / %"]
const prefix_level = 6

// What may come after an operator.
const gaps: List<Text> = [" ", " ", " ", "", "\t", "\n", "\r\n", " // a(\"; }\n"]

// A function's body ends with a `return`. It can't declare its parameter's name, `taken`, again,
// and nor can a `for`'s body.
pub data BlockShape { depth: Int, is_body: Bool = false, taken: Text = "" }

// What sets one generator's scripts apart. It writes every block, and has the first chance at each
// of the others, which it passes up by returning none.
pub data Dialect {
  block: fn(edit Generator, BlockShape) -> Block,
  value_sort: fn(edit Generator) -> Sort? = no_sort,
  statement: fn(edit Generator, Int) -> Step? = no_statement,
  term: fn(edit Generator, Sort, Int, Int) -> Term? = no_term,
  slip: fn(edit Generator) -> Term? = no_slip,
}

fn no_sort(edit _writer: Generator) -> Sort? { none }
fn no_statement(edit _writer: Generator, _depth: Int) -> Step? { none }
fn no_term(edit _writer: Generator, _sort: Sort, _depth: Int, _needed: Int) -> Term? { none }
fn no_slip(edit _writer: Generator) -> Term? { none }

// Each function gets some `fuel`, and passes less on to those that it calls, so recursion ends.
pub data Generator {
  rng: random.Rng,
  dialect: Dialect,
  names: List<Text> = pool,
  text: Text = "",
  entities: List<Entity> = [],
  visible: List<Id> = [],
  mentions: List<Mention> = [],
  misuses: List<Problem> = [],
  current: Id = script_id,
  fuel: Id = 0,
  returns: Sort = :number,  // What the current function returns.
  is_in_loop: Bool = false,
  slip_rate: F64 = 0.0,  // How often it makes a mistake on purpose.
  hook_rate: F64 = 0.0,  // How often a block begins by storing a function, above its other `let`s.
}

// Writes a script of nested blocks. Some have mistakes, and some store functions early.
pub fn Generator.nested_script(edit self) -> Script {
  if @rng.chance(0.3) { @slip_rate = 0.02 }
  if @rng.chance(0.4) { @hook_rate = 0.7 }
  @script(inner => inner.block(BlockShape { depth: 3, is_body: true }))
}

pub fn Generator.script(edit self, write_body: fn(edit Generator) -> Block) -> Script {
  _ = @new_entity("main", :action, is_function: true)
  @fuel = @new_entity("fuel", :number)
  start = @constant_declaration(@fuel, 4)
  body = write_body(edit self)
  for id in body.declared { @entities[id].block_at = 0 }  // In the text, `fuel` is in this block.
  @entities[script_id].body = Block { declared: [@fuel], steps: [start, :block(body)] }
  Script { text: @text, entities: @entities, mentions: @mentions, misuses: @misuses }
}

pub fn Generator.new_entity(edit self, name: Str, sort: Sort, is_function: Bool = false) -> Id {
  @entities.push(Entity { name, sort, owner: @current, is_function })
  @entities.size - 1
}

pub fn Generator.any_name(edit self) -> Text { @names[@rng.below(@names.size)] }

pub fn Generator.pick(edit self, words: Str) -> Text {
  choices = words.words().list()
  choices[@rng.below(choices.size)]
}

pub fn Generator.value_sort(edit self) -> Sort {
  choose = @dialect.value_sort
  if choose(edit self) is some(sort) { return sort }
  if @rng.chance(@hook_rate / 2.0) { return :nothing }
  if @rng.chance(0.55) { :number } else if @rng.chance(0.7) { :action } else { :truth }
}

pub fn Generator.block(edit self, shape: BlockShape) -> Block {
  write = @dialect.block
  write(edit self, shape)
}

pub fn Generator.plant(edit self, before: Str, name: Str, after: Str, complaint: Str) {
  @misuses.push(Problem { message: "`{name}` {complaint}", at: @text.size + before.size })
  @text.add("{before}{name}{after}\n")
}

pub fn Generator.introduce(edit self, before: Str, id: Id, after: Str) {
  @text.add(before)
  @entities[id].at = @text.size
  @text.add(@entities[id].name + after)
}

pub fn Generator.parameter(edit self, before: Str, name: Str, after: Str) -> Id {
  id = @new_entity(name, :number)
  @introduce(before, id, after)
  @entities[id].ready_at = @text.size
  @entities[@current].parameters.push(id)
  id
}

pub fn Generator.constant_declaration(edit self, id: Id, value: Int) -> Step {
  @introduce("let ", id, " = {value};\n")
  @entities[id].ready_at = @text.size
  :declare(id, :int(value))
}

pub fn Generator.variable(edit self, id: Id, depth: Int) -> Step {
  @introduce("let ", id, " = ")
  sort = @entities[id].sort
  if sort == :action and depth > 0 and @rng.chance(0.5) {
    // The function may use the variable that it's about to be stored in.
    @entities[id].ready_at = @text.size
    function = @lambda(:value, depth)
    @text.add(";\n")
    return :declare(id, function)
  }

  value = @line("", sort, if sort != :action and @rng.chance(0.1) { depth } else { 0 }, ";")
  @entities[id].ready_at = @text.size
  :declare(id, value)
}

pub fn Generator.print_name(edit self, id: Id) -> Step {
  @text.add("print(")
  value = @name(id, :value)
  @text.add(");\n")
  :print([value])
}

pub fn Generator.call_hook(edit self, id: Id) -> Step {
  @text.add("print(")
  at = @text.size
  call = @call(@name(id, :called), at, 0)
  @text.add(");\n")
  :print([call])
}

pub fn Generator.definition(edit self, id: Id, depth: Int) {
  is_let = @entities[id].is_let
  if is_let { @text.add("let {@entities[id].name} = ") }
  @function(id, depth)
  if is_let { @text.add(";\n") }
}

// Writes a function up to its parameters, and returns the function that it's in.
pub fn Generator.begin_function(edit self, id: Id) -> Id {
  @entities[id].at = @text.size
  @text.add(if @entities[id].is_let { "fn(" } else { "fn {@entities[id].name}(" })
  replace(edit @current, id)
}

pub fn Generator.end_function(edit self, take body: Block, outer: Id) {
  @text.add("}")
  @entities[@current].body = body
  @current = outer
}

fn Generator.function(edit self, id: Id, depth: Int) {
  outer = @begin_function(id)
  outer_fuel = @fuel
  @fuel = @parameter("", "fuel", ", ")
  name = @any_name()
  @visible.push(@parameter("", name, ") \{\n"))

  returns: Sort = if @entities[id].sort == :maker { :action } else { :number }
  outer_returns = replace(edit @returns, returns)
  was_in_loop = replace(edit @is_in_loop, false)
  guard = @out_of_fuel()
  var body = @block(BlockShape { depth: depth - 1, is_body: true, taken: name })
  body.steps.insert(0, guard)

  _ = @visible.pop()
  @fuel = outer_fuel
  @returns = outer_returns
  @is_in_loop = was_in_loop
  @end_function(body, outer)
}

fn Generator.out_of_fuel(edit self) -> Step {
  @text.add("if ")
  at = @text.size
  condition = @with_constant(@fuel, "<=", 0)
  @text.add(" \{ return ")
  value = if @returns == :number { @int(1) } else { @successor(:value) }
  @text.add("; }\n")
  :choose([Guarded { condition, body: Block { steps: [:leave(value)] }, at }], Block {})
}

// Writes an action that names nothing outside it.
fn Generator.successor(edit self, role: Role) -> Term {
  id = @anonymous(:action, role)
  outer = @begin_function(id)
  _ = @parameter("", "fuel", ", ")
  sum = @with_constant(@parameter("", "z", ") \{ return "), "+", 1)
  @text.add("; ")
  @end_function(Block { steps: [:leave(sum)] }, outer)
  :lambda(id)
}

pub fn Generator.anonymous(edit self, sort: Sort, role: Role) -> Id {
  id = @new_entity("", sort, is_function: true)
  @note(id, role)
  id
}

pub fn Generator.line(edit self, before: Str, sort: Sort, depth: Int, after: Str) -> Term {
  @text.add(before)
  term = @term(sort, depth)
  @text.add("{after}\n")
  term
}

pub fn Generator.statement(edit self, depth: Int) -> Step {
  write = @dialect.statement
  if write(edit self, depth) is some(step) { return step }
  sort = @value_sort()
  if @rng.chance(0.25) and @mention(sort, :assigned) is some(:name(id, at)) {
    return :assign(id, @line(" = ", sort, depth, ";"), at)
  }

  if depth > 0 {
    if @rng.chance(0.15) { return @choice(depth) }
    if @rng.chance(0.15) { return @two_turns(depth) }
    if @rng.chance(0.03) { return :block(@braces(depth - 1)) }
  }

  if @rng.chance(0.1) {
    // This draws no random number, so the parentheses change nothing else in the script.
    (before, after) = if @text.size % 4 == 0 { ("(", ");") } else { ("", ";") }
    return :evaluate(@line(before, :number, depth + 1, after))
  }

  @print(depth)
}

pub fn Generator.leave(edit self, depth: Int) -> Step {
  if not @rng.chance(@slip_rate) { return :leave(@line("return ", @returns, depth, ";")) }
  @text.add("return;\n")
  :leave(:nil)
}

pub fn Generator.print(edit self, depth: Int) -> Step {
  var terms: List<Term> = [@line("print(", :number, depth + 1, "")]
  if @rng.chance(0.3) { terms.push(@line(", ", @value_sort(), depth, "")) }
  if @rng.chance(0.1) {
    @text.add(`, " é\t\"// \\n\n" `)
    terms.push(@continued(:string(" é\t\"// \\n\n"), "+", @value_sort(), depth))
  }

  @text.add(");\n")
  :print(terms)
}

fn Generator.braces(edit self, depth: Int) -> Block {
  @text.add("\{\n")
  block = @block(BlockShape { depth })
  @text.add("} ")
  block
}

fn Generator.choice(edit self, depth: Int) -> Step {
  var branches = List<Guarded>()
  while branches.is_empty() or @rng.chance(0.4) {
    @text.add(if branches.is_empty() { "if " } else { "else if " })
    at = @text.size
    condition = @line("", :truth, depth + 1, "")
    branches.push(Guarded { condition, body: @braces(depth - 1), at })
  }

  if @rng.chance(0.3) { return :choose(branches, Block {}) }
  @text.add("else ")
  :choose(branches, @braces(depth - 1))
}

// Writes an `if` that returns from inside a loop.
fn Generator.early_return(edit self, turn: Id, depth: Int) -> Step {
  @text.add("if ")
  at = @text.size
  condition = @with_constant(turn, "==", 1 + @rng.below(3))
  @text.add(" \{ ")
  body = Block { steps: [@leave(depth)] }
  @text.add("}\n")
  :choose([Guarded { condition, body, at }], Block {})
}

pub fn Generator.two_turns(edit self, depth: Int) -> Step {
  @two_turns_of(depth, inner => inner.block(BlockShape { depth: depth - 1 }))
}

pub fn Generator.loop_body(edit self, write: fn(edit Generator) -> Block) -> Block {
  was_in_loop = replace(edit @is_in_loop, true)
  body = write(edit self)
  @is_in_loop = was_in_loop
  body
}

// Writes a `while` that counts two turns.
pub fn Generator.two_turns_of(
  edit self,
  depth: Int,
  write_body: fn(edit Generator) -> Block,
) -> Step {
  @text.add("\{ ")
  turn = @new_entity("turn", :number)
  start = @constant_declaration(turn, 0)
  @text.add("while ")
  at = @text.size
  condition = @with_constant(turn, "<", 2)

  @text.add(" \{ ")
  count_at = @text.size
  _ = @name(turn, :assigned)
  @text.add(" = ")
  count = Step.assign(turn, @with_constant(turn, "+", 1), count_at)
  @text.add(";\n")
  var body = @loop_body(write_body)
  body.steps.insert(0, count)
  @visible.extend(body.declared)
  if @rng.chance(0.4) { body.steps.push(@early_return(turn, depth - 1)) }
  @visible.truncate(@visible.size - body.declared.size)
  @text.add("} }\n")
  :block(Block { declared: [turn], steps: [start, :repeat(Guarded { condition, body, at })] })
}

pub fn Generator.in_scope(self) -> Map<Text, Id> {
  Map.of(@visible, id => (@entities[id].name, id))
}

// Writes the name of something of this sort that's in scope, if there is one.
pub fn Generator.mention(edit self, sort: Sort, role: Role) -> Term? {
  @name(try @usable(sort, role), role)
}

pub fn Generator.usable(edit self, sort: Sort, role: Role) -> Id? {
  if sort == :mixed and role == :assigned { return none }  // See `loose_item`.
  may_be_early = @rng.chance(0.005)
  choices = @in_scope().values().filter(id => {
    entity = @entities[id]
    is_usable = if entity.is_function {
      role != :assigned
    } else {
      may_be_early or entity.ready_at is not none or entity.owner != @current
    }

    entity.sort == sort and is_usable
  })

  @rng.choice(choices)
}

fn Generator.note(edit self, target: Id, role: Role) {
  @mentions.push(Mention { inside: @current, target, role, at: @text.size })
}

pub fn Generator.name(edit self, id: Id, role: Role) -> Term {
  at = @text.size
  @note(id, role)
  @text.add(@entities[id].name)
  :name(id, at)
}

pub fn Generator.int(edit self, value: Int) -> Term {
  @text.add("{value}")
  :int(value)
}

fn Generator.with_constant(edit self, id: Id, symbol: Str, right: Int) -> Term {
  left = @name(id, :value)
  at = @symbol(symbol)
  :binary(symbol, left, @int(right), at)
}

// Returns where the symbol was written.
pub fn Generator.symbol(edit self, symbol: Str) -> Size {
  @text.add(" ")
  at = @text.size
  @text.add(symbol + gaps[@rng.below(gaps.size)])
  at
}

pub fn level_of(symbol: Str) -> Int {
  levels.find_where(level => level.words().has(symbol)) else panic("every operator has a level")
}

// A term that binds more loosely than the level `needed` is put in parentheses.
pub fn Generator.term(edit self, sort: Sort, depth: Int, needed: Int = 0) -> Term {
  // Truths are rare, so they slip more often.
  if @rng.chance(if sort == :truth { @slip_rate * 3.0 } else { @slip_rate }) { return @slip() }
  match sort {
    :number => @number(depth, needed)
    :truth => @truth(depth, needed)
    :nothing => @mention(:nothing, :value) else @nil()
    :action | :maker => @action(depth, :value)
    :anything | :numbers | :actions | :rows | :mixed =>
      @dialect_term(sort, depth, needed) else panic("a dialect that asks for lists writes them")
  }
}

fn Generator.dialect_term(edit self, sort: Sort, depth: Int, needed: Int = 0) -> Term? {
  write = @dialect.term
  write(edit self, sort, depth, needed)
}

// Writes a term without regard to the sort that's wanted.
pub fn Generator.slip(edit self) -> Term {
  write = @dialect.slip
  if write(edit self) is some(term) { return term }
  match @rng.below(5) {
    0 => @int(0)
    1 => @int(Int.max_value())
    2 => @bool(true)
    3 => @action(0, :value)
    else => @nil()
  }
}

fn Generator.nil(edit self) -> Term {
  @text.add("nil")
  :nil
}

pub fn Generator.unary(edit self, symbol: Str, sort: Sort, depth: Int) -> Term {
  at = @text.size
  @text.add(symbol)
  :unary(symbol, @term(sort, depth - 1, prefix_level), at)
}

pub fn Generator.binary(edit self, symbols: Str, operands: Sort, depth: Int, needed: Int) -> Term {
  symbol = @pick(symbols)
  has_parentheses = level_of(symbol) < needed or @rng.chance(0.05)
  if has_parentheses { @text.add("(") }
  term = @continued(@term(operands, depth - 1, level_of(symbol)), symbol, operands, depth - 1)
  if has_parentheses { @text.add(")") }
  term
}

// Continues a left operand that has just been written. Most divisors are kept from being zero.
pub fn Generator.continued(
  edit self,
  take left: Term,
  symbol: Str,
  sort: Sort,
  depth: Int,
) -> Term {
  at = @symbol(symbol)
  if symbol is "/" | "%" and @rng.chance(0.9) {
    return :binary(symbol, left, @int(2 + @rng.below(8)), at)
  }

  :binary(symbol, left, @term(sort, depth, level_of(symbol) + 1), at)
}

// Continues a callee that was written from `at` on.
pub fn Generator.call(edit self, take callee: Term, at: Size, depth: Int) -> Term {
  @text.add("(")
  fuel = @with_constant(@fuel, "-", 1)
  if not @rng.chance(@slip_rate) {
    return :call(callee, [fuel, @line(", ", :number, depth, ")")], at)
  }

  // With an argument missing, a direct call is refused, and any other fails as it runs.
  @text.add(")")
  if callee is :name(id, _) | :lambda(id) and @entities[id].is_function {
    @misuses.push(Problem { message: "this function takes 2 arguments, but is given 1", at })
  }

  :call(callee, [fuel], at)
}

fn Generator.number(edit self, depth: Int, needed: Int) -> Term {
  if @dialect_term(:number, depth, needed) is some(term) { return term }
  at = @text.size
  if depth > 0 and @rng.chance(0.45) {
    callee = if @rng.chance(@slip_rate) { @stray_callee() } else { @action(depth - 1, :called) }
    return @call(callee, at, depth - 1)
  }

  if depth > 0 and @rng.chance(0.5) { return @binary("+ + - - * / %", :number, depth, needed) }
  if depth > 0 and @rng.chance(0.2) { return @unary("-", :number, depth) }
  @mention(:number, :value) else @int(@rng.below(100))
}

fn Generator.stray_callee(edit self) -> Term { @mention(:number, :called) else @int(1) }

fn Generator.truth(edit self, depth: Int, needed: Int) -> Term {
  if @dialect_term(:truth, depth, needed) is some(term) { return term }
  if depth > 0 {
    if @rng.chance(0.4) { return @binary("|| && || && == !=", :truth, depth, needed) }
    if @rng.chance(0.7) { return @binary("< <= > >= == !=", :number, depth, needed) }
    if @rng.chance(@slip_rate * 10.0) { return @binary("== !=", :action, depth, needed) }
    if @rng.chance(0.5) { return @unary("!", :truth, depth) }
  }

  @mention(:truth, :value) else @bool(@rng.chance(0.5))
}

fn Generator.bool(edit self, value: Bool) -> Term {
  @text.add("{value}")
  :bool(value)
}

pub fn Generator.action(edit self, depth: Int, role: Role) -> Term {
  if @dialect_term(:action, depth) is some(term) { return term }
  at = @text.size
  if depth > 0 and @rng.chance(0.25) { return @lambda(role, depth - 1) }
  if depth > 0 and @rng.chance(0.5) and @mention(:maker, :called) is some(maker) {
    return @call(maker, at, depth - 1)
  }

  @mention(:action, role) else @made(maker => maker.successor(:value))
}

pub fn Generator.lambda(edit self, role: Role, depth: Int) -> Term {
  id = @anonymous(:action, role)
  @function(id, depth)
  :lambda(id)
}

// Writes a direct call of a function that returns the action which `write` writes.
pub fn Generator.made(edit self, write: fn(edit Generator) -> Term) -> Term {
  at = @text.size
  id = @anonymous(:maker, :called)
  outer = @begin_function(id)
  @text.add(") \{ return ")
  made = write(edit self)
  @text.add("; ")
  @end_function(Block { steps: [:leave(made)] }, outer)
  @text.add("()")
  :call(:lambda(id), [], at)
}

pub fn Generator.increase(edit self, variable: Id) -> Step {
  at = @text.size
  _ = @name(variable, :assigned)
  @text.add(" = ")
  sum = @with_constant(variable, "+", 100)
  @text.add("; ")
  :assign(variable, sum, at)
}
