// What a running program does with lists. A list's value is only its address, so whatever holds one
// sees every change to it.
import ./memory { Memory }
import ./syntax { Builtin, Operator }
import ./values { Address, Fault, Value }

// `symbol` names the operation that needs a list.
pub fn address_of(list: Value, symbol: Str) -> Address {
  :list(address) = list else fail Fault.wrong_operands(symbol)
  address
}

// The one way to read or replace an item.
pub fn item(memory: Memory, list: Value, index: Value) -> edit Value fails Fault {
  from memory

  edit items = memory.items(address_of(list, "[]"))
  :int(position) = index else fail Fault.wrong_operands("[]")
  if not (0 <= position < items.size) { fail Fault.outside_list(position, items.size) }
  items[position]
}

pub fn call(edit memory: Memory, builtin: Builtin, arguments: [Value]) -> Value {
  if arguments.size != builtin.parameter_count { fail Fault.malformed }
  list = address_of(arguments[0], builtin.name)
  match builtin {
    :len => :int(memory.items(list).size)
    :push => {
      memory.charge(1)
      memory.items(list).push(arguments[1])
      :nil
    }
    :pop => memory.items(list).pop() else fail Fault.nothing_to_pop
  }
}

// Applies an operator to any two values. Only `+` looks inside a list, to join it to a string.
pub fn apply(edit memory: Memory, operator: Operator, left: Value, right: Value) -> Value {
  if operator == :add and left is :list(_) and right is :string(_) {
    text = to_string(edit memory, left)
    values.apply(edit memory.ropes, :add, text, right)
  } else if operator == :add and left is :string(_) and right is :list(_) {
    text = to_string(edit memory, right)
    values.apply(edit memory.ropes, :add, left, text)
  } else {
    values.apply(edit memory.ropes, operator, left, right)
  }
}

fn to_string(edit memory: Memory, list: Value) -> Value {
  text = printed(memory, list)
  memory.charge(text.size)  // Unlike a join, this copies, so dead scopes could hold a lot of these.
  :string(memory.ropes.piece(text))
}

// A list that's being printed, and how many of its items have been.
type Unclosed { list: Address, done: Size = 0 }

// The text of any value. A list may be a million deep, so this doesn't recurse.
pub fn printed(memory: Memory, value: Value) -> Text {
  :list(outermost) = value else return value.printed()
  var text = "[", path: List<Unclosed> = [Unclosed { list: outermost }]
  var on_path = Set.of([outermost])
  while path.pop() is some(Unclosed { list, done }) {
    next = memory.items(list).get(done) else {
      text.add("]")
      _ = on_path.swap_remove(list)
      continue
    }

    path.push(Unclosed { list, done: done + 1 })
    if done > 0 { text.add(", ") }
    match next {
      :list(inner) if on_path.has(inner) => text.add("[...]")
      :list(inner) => {
        text.add("[")
        path.push(Unclosed { list: inner })
        on_path.add(inner)
      }
      :string(string) => text.add(syntax.quoted(string.text()))
      else => text.add(next.printed())
    }
  }

  text
}
