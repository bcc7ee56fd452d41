// Reads a program's text into a syntax tree, by recursive descent.
import scan
import ./rope { Rope }
import ./syntax {
  Branch, Builtin, Expr, Field, FlatExpr, Function, Item, Jump, Link, Mistake, Name, Operator,
  Statement, Walk,
}

// Every pass recurses over the tree, so a much deeper one would overflow the stack.
pub const max_nesting = 5000

const digits = ascii_set("0123456789")
const word_bytes = ascii_set_where(c => c is 'a'..='z' | 'A'..='Z' | '0'..='9' | '_')

// `deepest` is the deepest level in the operand that's being read.
type Parser { input: scan.Scanner, is_flat: Bool, depth: Int = 0, deepest: Int = 0 }

pub fn parse(text: Str) -> List<Statement> { parse_dialect(text, is_flat: false) }

// Reads the pass's own output, with its cells, records and closures.
pub fn parse_flat(text: Str) -> List<Statement> { parse_dialect(text, is_flat: true) }

fn parse_dialect(text: Str, is_flat: Bool) -> List<Statement> {
  var parser = Parser { input: scan.new(text, scan.Comments { line: "//" }), is_flat }
  var script = List<Statement>()
  while parser.input.skip_to_token() is not none {
    script.push(parser.statement(is_in_loop: false))
  }

  script
}

fn is_keyword(word: Str) -> Bool {
  word is "fn" | "let" | "if" | "else" | "while" | "return" | "print" | "true" | "false" | "nil"
    or word is "for" | "in" | "break" | "continue"
}

// Returns where the next token starts.
fn Parser.here(edit self) -> Size {
  _ = @input.skip_to_token()
  @input.offset()
}

fn Parser.mistake(edit self, message: Str) -> Mistake { Mistake { message, at: @here() } }
fn Parser.eat(edit self, symbol: Str) -> Bool { @input.eat_token(symbol) }
fn Parser.eat_keyword(edit self, word: Str) -> Bool { @input.eat_keyword(word, word_bytes) }

fn Parser.need(edit self, symbol: Str) {
  if not @eat(symbol) { fail @mistake("expected `{symbol}`") }
}

fn Parser.descend(edit self) {
  @depth += 1
  @reach(@depth)
}

fn Parser.reach(edit self, level: Int) {
  // A flat program may be deeper than its source, which has passed this test.
  if level > max_nesting and not @is_flat {
    fail @mistake("this is nested over {max_nesting} levels deep")
  }

  @deepest = max(@deepest, level)
}

fn Parser.name(edit self, expected: Str = "a name") -> Name {
  at = @here()
  word = @input.eat_word(word_bytes)
  if word.is_empty() or word[0].is_digit() or is_keyword(word) {
    fail Mistake { message: "expected {expected}", at }
  }

  Name { text: word, at }
}

// In a list that has `count` items so far, moves to the next or past the `closer`.
fn Parser.has_next_item(edit self, count: Size, closer: Str = ")") -> Bool {
  if @eat(closer) { return false }
  if count > 0 and not @eat(",") { fail @mistake("expected `,` or `{closer}`") }
  true
}

// `is_in_loop` says whether the innermost function has a loop around what's being read.
fn Parser.block(edit self, is_in_loop: Bool) -> List<Statement> {
  @descend()
  @need("\{")
  var body = List<Statement>()
  while not @eat("}") {
    if @input.is_at_end() { fail @mistake("expected `}`") }
    body.push(@statement(is_in_loop))
  }

  @depth -= 1
  body
}

fn Parser.statement(edit self, is_in_loop: Bool) -> Statement {
  at = @here()
  if @input.peek_byte() == '{' { return :block(@block(is_in_loop)) }
  if @eat_start_of_definition() { return :define(@name(), @function(at)) }
  if @eat_keyword("if") { return @choice(is_in_loop) }
  if @eat_keyword("while") { return :repeat(@branch(is_in_loop: true)) }
  if @eat_keyword("for") { return :walk(@walk()) }

  statement = @jump(is_in_loop) else @simple_statement()
  @need(";")
  statement
}

// Moves past a `fn`, unless it begins an anonymous function.
fn Parser.eat_start_of_definition(edit self) -> Bool {
  var ahead = @input
  if not ahead.eat_keyword("fn", word_bytes) or ahead.skip_to_token() == '(' { return false }
  @input = ahead
  true
}

fn Parser.jump(edit self, is_in_loop: Bool) -> Statement? {
  at = @here()
  for jump in Jump.all {
    if not @eat_keyword(jump.keyword) { continue }
    if is_in_loop { return Statement.jump(jump) }
    fail Mistake { message: "`{jump.keyword}` has no loop around it in its own function", at }
  }

  none
}

fn Parser.simple_statement(edit self) -> Statement {
  if @eat_keyword("let") {
    name = @name()
    @need("=")
    return :declare(name, @expression())
  }

  if @eat_keyword("print") {
    @need("(")
    return :print(@expressions(")"))
  }

  if @eat_keyword("return") {
    return :leave(if @input.skip_to_token() == ';' { :literal(:nil) } else { @expression() })
  }

  at = @here()
  target = @expression()
  if not @eat("=") { return :evaluate(target) }

  match target {
    :name(name) => :assign(name, @expression())
    :item(item) => :set_item(item, @expression())
    :flat(:load(cell)) => :store(cell, @expression())
    else => fail Mistake { message: "only a variable or a list's item can be assigned to", at }
  }
}

fn Parser.branch(edit self, is_in_loop: Bool) -> Branch {
  at = @here()
  Branch { condition: @expression(), body: @block(is_in_loop), at }
}

fn Parser.walk(edit self) -> Walk {
  variable = @name()
  if not @eat_keyword("in") { fail @mistake("expected `in`") }
  at = @here()
  Walk { variable, list: @expression(), body: @block(is_in_loop: true), at }
}

fn Parser.choice(edit self, is_in_loop: Bool) -> Statement {
  var branches: List<Branch> = [@branch(is_in_loop)]
  while @eat_keyword("else") {
    if not @eat_keyword("if") { return :choose(branches, @block(is_in_loop)) }
    branches.push(@branch(is_in_loop))
  }

  :choose(branches, [])
}

fn Parser.function(edit self, at: Size) -> Function {
  @need("(")
  var parameters = List<Name>()
  while @has_next_item(parameters.size) { parameters.push(@name()) }
  Function { parameters, body: @block(is_in_loop: false), at }
}

fn Parser.expressions(edit self, closer: Str) -> List<Expr> {
  var exprs = List<Expr>()
  while @has_next_item(exprs.size, closer) { exprs.push(@expression()) }
  exprs
}

fn Parser.next_operator(edit self) -> Operator? {
  _ = @here()
  for operator in Operator.all {
    if @input.rest.starts_with(operator.symbol) { return operator }
  }

  none
}

// Reads an expression whose operators all have a precedence over `above`.
fn Parser.expression(edit self, above: Int = 0) -> Expr {
  var left = @operand()
  while @next_operator() is some(first) and first.precedence > above {
    var links = List<Link>()
    while @next_operator() is some(operator) and operator.precedence == first.precedence {
      at = @here()
      @need(operator.symbol)
      links.push(Link { operator, operand: @expression(operator.precedence), at })
    }

    left = :chain(left, links)
  }

  left
}

fn Parser.operand(edit self) -> Expr {
  outer_depth = @depth
  @descend()
  at = @here()
  operand: Expr = if @eat("-") {
    :prefix(:negate, @operand(), at)
  } else if @eat("!") {
    :prefix(:invert, @operand(), at)
  } else if @is_flat and @eat("*") {
    :flat(:load(@operand()))
  } else {
    @postfixes(at)
  }

  @depth = outer_depth
  operand
}

// Reads an atom, and the calls and indexes that follow it.
fn Parser.postfixes(edit self, at: Size) -> Expr {
  deepest_before = replace(edit @deepest, @depth)
  var left = @atom()
  loop {
    is_call = @eat("(")
    if not is_call and not @eat("[") { break }
    @reach(@deepest + 1)  // Each moves all that came before it down a level in the tree.
    if is_call {
      left = :call(left, @expressions(")"), at)
    } else {
      left = :item(Box.of(Item { list: left, index: @expression(), at }))
      @need("]")
    }
  }

  @reach(deepest_before)
  left
}

fn Parser.atom(edit self) -> Expr {
  at = @here()
  if @eat_keyword("nil") { return :literal(:nil) }
  if @eat_keyword("true") { return :literal(:bool(true)) }
  if @eat_keyword("false") { return :literal(:bool(false)) }
  if @eat_keyword("fn") { return :function(@function(at)) }
  if @eat("\"") {
    return :literal(:string(Rope.literal(@rest_of_string(at), at)))
  }

  if @eat("[") { return :list(@expressions("]")) }
  if @is_flat and @eat("@") { return :flat(@operation()) }
  if @eat("(") {
    inner = @expression()
    @need(")")
    return inner
  }

  number = @input.eat_while(digits)
  if number.is_empty() { return @variable() }
  :literal(:int(number.to_int() else fail Mistake { message: "this number is too large", at }))
}

fn Parser.variable(edit self) -> Expr {
  name = Expr.name(@name("an expression"))
  if @is_flat and @eat(".") { :flat(:field(name, @name().text)) } else { name }
}

fn Parser.operation(edit self) -> FlatExpr {
  if @eat("record(") {
    var fields = List<Field>()
    while @has_next_item(fields.size) {
      name = @name().text
      may_wait = @eat("?")
      @need(":")
      fields.push(Field { name, value: @expression(), may_wait })
    }

    return :record(fields)
  }

  kind = @name()
  if Builtin.from_name(kind.text) is some(builtin) { return :builtin(builtin) }
  @need("(")
  arguments = @expressions(")")
  match (kind.text[..], arguments[..]) {
    ("cell", [value]) => :new_cell(value)
    ("cell", []) => :empty_cell
    ("closure", [:name(function), record]) => :closure(function, record)
    ("pending", []) => :pending
    ("fill", [placeholder, value]) => :fill(placeholder, value)
    ("ready", [operand, :literal(:string(name))]) => :ready(operand, name.text(), kind.at)
    else => fail Mistake { message: "expected one of the flat program's operations", at: kind.at }
  }
}

fn Parser.rest_of_string(edit self, start: Size) -> Text {
  var text = ""
  loop {
    at = @input.offset()
    match @input.next() {
      none | some('\n' | '\r') => fail Mistake { message: "this string isn't closed", at: start }
      some('"') => return text
      some('\\') => text.add(match @input.next() {
        some('n') => "\n"
        some('t') => "\t"
        some('"') => "\""
        some('\\') => "\\"
        else => fail Mistake { message: "expected n, t, \" or \\ after the backslash", at }
      })
      some(other) => text.push_char(other)
    }
  }
}
