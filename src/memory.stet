// The memory of a running program. Scopes and closures form cycles, so it has a collector.
import ./rope { Ropes }
import ./syntax { Function }
import ./values { Address, Fault, Value }

// The names of one run of a block. A variable holds none until its `let` has run.
pub data Scope { parent: Address?, variables: Map<Str, Value?> }

// A closure that a flat program builds has a record, which a call passes as the first argument.
pub data Closure { code: read Function, scope: Address, record: Value? = none }

// A record's field that holds a placeholder.
pub data Gap { record: Address, field: Str }

pub type Object =
  | scope(Scope)
  | closure(Closure)
  | list(List<Value>)
  | cell(Value?)
  | record(Map<Str, Value>)
  | placeholder(gaps: List<Gap>)
  | vacant

// Roughly what an object costs to keep, and to trace.
fn Object.weight(self) -> Int {
  match self {
    :scope(scope) => 1 + scope.variables.size
    :list(items) => 1 + items.size
    :record(fields) => 1 + fields.size
    :placeholder(_) => 1  // Each gap is counted as a field of its record.
    :closure(_) | :cell(_) | :vacant => 1
  }
}

// The least weight that's allocated between two collections.
const collection_interval = 64

pub type Memory {
  pub ropes: Ropes = Ropes(),
  objects: List<Object>,
  free: List<Address> = [],
  until_collection: Int = collection_interval,
}

pub fn Memory.new() -> Memory { Memory { objects: [] } }

pub fn Memory.allocate(edit self, take object: Object) -> Address {
  @until_collection -= object.weight()
  if @free.pop() is some(address) {
    @objects[address] = object
    return address
  }

  @objects.push(object)
  @objects.size - 1
}

// Counts memory that was taken without making an object, toward the next collection.
pub fn Memory.charge(edit self, weight: Size) { @until_collection -= weight }

pub fn Memory.capacity(self) -> Size { @objects.size }
pub fn Memory.wants_collection(self) -> Bool { @until_collection <= 0 }

// Frees every object that can't be reached from the roots or from the values that are `held`, and
// lets `allocate` reuse its address. Pass even the values that have no address, as looking through
// them is part of the work.
pub fn Memory.collect(edit self, roots: [Address], held: [Value]) {
  var is_live = List.filled(@objects.size, false)
  var pending = roots + held.filter_map(value => value.address())
  while pending.pop() is some(address) {
    if is_live[address] { continue }
    is_live[address] = true
    @objects[address].add_references(edit pending)
  }

  @free.clear()
  for address, live in is_live {
    if not live {
      @objects[address] = :vacant
      @free.push(address)
    } else if edit @objects[address] is :placeholder(gaps) {
      gaps.retain(gap => is_live[gap.record])
    }
  }

  // Waiting in proportion to the work just done keeps the total cost linear.
  work = @objects.sum(object => object.weight()) + roots.size + held.size
  @until_collection = max(collection_interval, work / 2)
}

fn Object.add_references(self, edit found: List<Address>) {
  match self {
    :scope(scope) => {
      add_address(edit found, scope.parent)
      for _, value in scope.variables { add_address(edit found, value?.address()) }
    }
    :closure(closure) => {
      found.push(closure.scope)
      add_address(edit found, closure.record?.address())
    }
    :list(items) => for item in items { add_address(edit found, item.address()) }
    :cell(value) => add_address(edit found, value?.address())
    :record(fields) => for _, value in fields { add_address(edit found, value.address()) }
    :placeholder(_) => {}  // A record isn't kept just to be filled in.
    :vacant => panic("nothing in use refers to a freed object")
  }
}

fn add_address(edit found: List<Address>, address: Address?) {
  if address is some(present) { found.push(present) }
}

fn Memory.scope(self, address: Address) -> edit Scope {
  :scope(scope) = edit @objects[address] else panic("a scope's address holds a scope")
  scope
}

pub fn Memory.closure(self, address: Address) -> edit Closure {
  :closure(closure) = edit @objects[address] else panic("a function's address holds a closure")
  closure
}

pub fn Memory.items(self, list: Address) -> edit List<Value> {
  :list(items) = edit @objects[list] else panic("a list's address holds a list")
  items
}

// Returns none if the cell is still empty.
pub fn Memory.load(self, cell: Value) -> Value? {
  :cell(address) = cell else fail Fault.malformed
  :cell(value) = @objects[address] else panic("a cell's address holds a cell")
  value
}

pub fn Memory.store(edit self, cell: Value, take value: Value) {
  :cell(address) = cell else fail Fault.malformed
  :cell(content) = edit @objects[address] else panic("a cell's address holds a cell")
  content = value
}

// Whether the `let` has run, given what a flat function holds for the variable.
pub fn Memory.is_ready(self, held: Value) -> Bool {
  if held is :cell(_) { @load(held) is not none } else { held is not :placeholder(_) }
}

fn Memory.gaps(self, placeholder: Value) -> edit List<Gap> fails Fault {
  :placeholder(address) = placeholder else fail Fault.malformed
  :placeholder(gaps) = edit @objects[address] else panic("a placeholder's address holds one")
  gaps
}

// If a new record's field was given a placeholder, notes it for `fill`.
pub fn Memory.note_gap(edit self, record: Address, field: Str) {
  from field

  held = @record(record)[field]
  if held is :placeholder(_) { @gaps(held).push(Gap { record, field }) }
}

pub fn Memory.fill(edit self, placeholder: Value, value: Value) {
  for gap in replace(edit @gaps(placeholder), []) { @record(gap.record)[gap.field] = value }
}

fn Memory.record(self, address: Address) -> edit Map<Str, Value> {
  :record(fields) = edit @objects[address] else panic("a record's address holds a record")
  fields
}

pub fn Memory.field(self, record: Value, name: Str) -> Value {
  :record(address) = record else fail Fault.malformed
  @record(address).get(name) else fail Fault.malformed
}

pub fn Memory.declare(edit self, scope: Address, name: Str, take value: Value?) {
  from name

  @until_collection -= 1
  @scope(scope).variables[name] = value
}

// Returns the innermost scope that declares a name, from `start` outward.
fn Memory.declaring(self, start: Address, name: Str) -> Address {
  var address = start
  while not @scope(address).variables.has(name) {
    address = @scope(address).parent else fail Fault.malformed
  }

  address
}

// The one way to read or assign a variable, so neither can happen before its `let` has run.
pub fn Memory.variable(self, start: Address, name: Str) -> edit Value fails Fault {
  address = @declaring(start, name)
  some(value) = edit @scope(address).variables[name] else fail Fault.used_before_let(name)
  value
}

// Runs the `let` of a variable that `scope` declares.
pub fn Memory.initialize(edit self, scope: Address, name: Str, take value: Value) {
  from name

  @scope(scope).variables[name] = value
}
