// What a running program does with lists. A list's value is only its address, so whatever holds one
// sees every change to it.
import ./memory { Memory }
import ./syntax { Builtin }
import ./values { Address, Fault, Value }

// `symbol` names the operation that needs a list.
pub fn address_of(list: Value, symbol: Str) -> Address {
  :list(address) = list else fail Fault.wrong_operands(symbol)
  address
}

// The one way to read or replace an item.
pub fn item(memory: Memory, list: Value, index: Value) -> edit Value fails Fault {
  from memory

  edit items = memory.items(address_of(list, "[]"))
  :int(position) = index else fail Fault.wrong_operands("[]")
  if not (0 <= position < items.size) { fail Fault.outside_list(position, items.size) }
  items[position]
}

pub fn call(edit memory: Memory, builtin: Builtin, arguments: [Value]) -> Value {
  if arguments.size != builtin.parameter_count { fail Fault.malformed }
  list = address_of(arguments[0], builtin.name)
  match builtin {
    :len => :int(memory.items(list).size)
    :push => {
      memory.charge(1)
      memory.items(list).push(arguments[1])
      :nil
    }
    :pop => memory.items(list).pop() else fail Fault.nothing_to_pop
  }
}
