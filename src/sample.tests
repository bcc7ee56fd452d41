// A generated script: its text, and what the generator meant by it. Nothing here comes from the
// program's own parser, and each `at` is an offset in the text.

// A position in a Script's entities.
pub type Id = Size

// The script's own statements count as the first function.
pub const script_id: Id = 0

// An action takes a number and returns one, and a maker takes a number and returns an action.
// The only value of the sort `nothing` is `nil`.
// The last four are lists, and a `mixed` one holds `anything`.
pub type Sort =
  | number
  | truth
  | nothing
  | action
  | maker
  | anything
  | numbers
  | actions
  | rows
  | mixed

// A variable or a function. `at` is where a variable's name is, or a function's `fn`.
pub data Entity {
  name: Text,  // Empty for an anonymous function.
  sort: Sort,
  owner: Id,
  is_function: Bool,
  is_let: Bool = false,  // Whether a function is declared as `let f = fn…`.
  at: Size = 0,
  block_at: Size = 0,      // Where the statements of the block that declares it begin.
  ready_at: Size? = none,  // A variable's owner may use it from here on.
  parameters: List<Id> = [],
  body: Block = Block {},
}

pub fn Entity.name_or(self, anonymous: Str) -> Text {
  if @name.is_empty() { anonymous } else { @name }
}

pub data Block { declared: List<Id> = [], steps: List<Step> = [] }

pub type Step =
  | declare(Id, Term)
  | assign(Id, Term, at: Size)
  | set_item(list: Term, index: Term, value: Term, at: Size)
  | evaluate(Term)
  | print(List<Term>)
  | leave(Term)
  | choose(branches: List<Guarded>, otherwise: Block)
  | repeat(Guarded)
  | walk(variable: Id, list: Term, body: Block, at: Size)
  | jump(keyword: Text)
  | block(Block)

pub data Guarded { condition: Term, body: Block, at: Size }

pub type Term =
  | nil
  | bool(Bool)
  | int(Int)
  | string(Text)
  | name(Id, at: Size)
  | lambda(Id)
  | unary(symbol: Text, operand: Term, at: Size)
  | binary(symbol: Text, left: Term, right: Term, at: Size)
  | call(callee: Term, arguments: List<Term>, at: Size)
  | list(List<Term>)
  | item(list: Term, index: Term, at: Size)
  | builtin(name: Text, arguments: List<Term>, at: Size)

pub type Role = called | value | assigned

// A use of a name, or the place where an anonymous function is written.
pub data Mention { inside: Id, target: Id, role: Role, at: Size }

// A reason to refuse a script, or the error that ends its run.
pub data Problem { message: Text, at: Size }

// `misuses` were written on purpose. A script that has any is never run, so its tree lacks them.
pub data Script {
  text: Text,
  entities: List<Entity>,
  mentions: List<Mention>,
  misuses: List<Problem>,
}

pub fn Script.line_at(self, at: Size) -> Int { @text[..at].count("\n") + 1 }

// Both of these are in source order.
pub fn Script.functions(self) -> List<Id> { @ids_where(entity => entity.is_function) }
pub fn Script.variables(self) -> List<Id> { @ids_where(entity => not entity.is_function) }

fn Script.ids_where(self, is_wanted: fn(Entity) -> Bool) -> List<Id> {
  var ids = List<Id>()
  for id, entity in @entities {
    if is_wanted(entity) { ids.push(id) }
  }

  ids.sorted_by(id => @entities[id].at)
}
