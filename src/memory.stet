// The memory of a running program.
import ./syntax { Function }
import ./values { Address, Fault, Value }

// The names of one run of a block. A variable holds none until its `let` has run.
pub data Scope { parent: Address?, variables: Map<Str, Value?> }

pub data Closure { code: read Function, scope: Address }

pub type Object = scope(Scope) | closure(Closure)

pub type Memory { objects: List<Object> }

pub fn Memory.new() -> Memory { Memory { objects: [] } }

pub fn Memory.allocate(edit self, take object: Object) -> Address {
  @objects.push(object)
  @objects.size - 1
}

pub fn Memory.scope(self, address: Address) -> edit Scope {
  :scope(scope) = edit @objects[address] else panic("a scope's address holds a scope")
  scope
}

pub fn Memory.closure(self, address: Address) -> edit Closure {
  :closure(closure) = edit @objects[address] else panic("a function's address holds a closure")
  closure
}

// Returns the innermost scope that declares a name, from `start` outward.
fn Memory.declaring(self, start: Address, name: Str) -> Address {
  var address = start
  while not @scope(address).variables.has(name) {
    address = @scope(address).parent else fail Fault.malformed
  }

  address
}

pub fn Memory.variable(self, start: Address, name: Str) -> Value {
  @scope(@declaring(start, name)).variables[name] else fail Fault.malformed
}

pub fn Memory.set_variable(edit self, start: Address, name: Str, take value: Value) {
  from name

  address = @declaring(start, name)
  @scope(address).variables[name] = value
}
