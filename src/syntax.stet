// The syntax tree. Each `at` is a byte offset in the text that was parsed.
import ./rope { Rope }

// A flat program is a list of definitions, and it's run by calling this one.
pub const entry_name = "main"

pub data Name { text: Text, at: Size }

// A string is a Rope here too, so that a run doesn't copy it each time that it's evaluated.
pub type Literal = nil | bool(Bool) | int(Int) | string(Rope)

// Writes a string as a script would.
pub fn quoted(text: Str) -> Text {
  escaped = text.replace(`\`, `\\`).replace(`"`, `\"`).replace("\n", `\n`).replace("\t", `\t`)
  "\"{escaped}\""
}

pub type Prefix = negate | invert

// A higher precedence binds tighter. The parser tries the rows in order, so `<=` is before `<`.
pub table Operator | symbol: Str | precedence: Int {
  either           | "||"        | 1
  both             | "&&"        | 2
  equal            | "=="        | 3
  unequal          | "!="        | 3
  at_most          | "<="        | 4
  at_least         | ">="        | 4
  less             | "<"         | 4
  greater          | ">"         | 4
  add              | "+"         | 5
  subtract         | "-"         | 5
  multiply         | "*"         | 6
  divide           | "/"         | 6
  remainder        | "%"         | 6
}

// The functions that a script may call without declaring them.
pub table Builtin | parameter_count: Size {
  len             | 1
  push            | 2
  pop             | 1
}

pub type Expr =
  | literal(Literal)
  | name(Name)
  | prefix(operator: Prefix, operand: Expr, at: Size)
  // Operators of one precedence, from left to right. As a list, a long sum isn't a deep tree.
  | chain(first: Expr, links: List<Link>)
  | call(callee: Expr, arguments: List<Expr>, at: Size)
  | list(items: List<Expr>)
  | item(Box<Item>)
  | function(Function)
  | flat(FlatExpr)

// What only a flat program may contain.
pub type FlatExpr =
  // A built-in is written with `@`, so none of the script's names can hide it after being moved.
  | builtin(Builtin)
  | new_cell(Expr)
  | empty_cell
  | load(cell: Expr)
  | record(List<Field>)
  | field(record: Expr, name: Text)
  | closure(function: Name, record: Expr)
  // A placeholder, which stands for a variable without a cell until its `let` has run.
  | pending
  // Gives the value, and puts it in each record's field that was built from the placeholder.
  | fill(placeholder: Expr, value: Expr)
  // Gives its operand, unless that shows that the variable's `let` hasn't run.
  | ready(operand: Expr, script_name: Text, at: Size)

// Only a field that `may_wait` can be given a placeholder and filled in later.
pub data Field { name: Text, value: Expr, may_wait: Bool }

// `list[index]`. It's kept in a Box, so that it doesn't make every statement larger.
pub data Item { list: Expr, index: Expr, at: Size }

pub data Link { operator: Operator, operand: Expr, at: Size }

pub type Statement =
  | declare(Name, Expr)
  | define(Name, Function)
  | assign(Name, Expr)
  | set_item(Box<Item>, value: Expr)
  | store(cell: Expr, value: Expr)  // Only in a flat program.
  | evaluate(Expr)
  | print(List<Expr>)
  | leave(Expr)
  | choose(branches: List<Branch>, otherwise: List<Statement>)
  | repeat(Branch)
  | walk(Walk)
  | jump(Jump)
  | block(List<Statement>)

// The parser accepts these only inside a loop of their own function.
pub table Jump | keyword: Str {
  leave_loop   | "break"
  next_turn    | "continue"
}

// A condition and the block that it guards, in an `if` or a `while`.
pub data Branch { condition: Expr, body: List<Statement>, at: Size }

// A `for` loop. Its variable belongs to the body's block, as a function's parameter does.
pub data Walk { variable: Name, list: Expr, body: List<Statement>, at: Size }

pub data Function { parameters: List<Name>, body: List<Statement>, at: Size }

// The reason that a program is refused before it runs.
pub data Mistake { message: Text, at: Size }
