// Chooses the names in the flat program. Flattening brings names from different scopes together, so
// one that would clash gets a number.
import ./plan { Plan }
import ./syntax { entry_name }
import ./usage { FunctionId, Routine, Usage, VariableId, script_id }

// The parameter that holds a function's record.
pub const record_name = "env"

// The lists line up with the Usage's.
pub data FlatNames { functions: List<Text>, variables: List<Text> }

type Namer {
  global: Set<Text>,
  locals: List<Set<Text>>,  // For each function.
  last_number: Map<Text, Int> = Map(),
}

pub fn choose(found: Usage, made: Plan) -> FlatNames {
  claim result.functions.size == found.functions.size
  claim result.variables.size == found.variables.size
  claim are_distinct(result.functions) and not result.functions.has(record_name)
  claim every name in result.variables { name != record_name and not result.functions.has(name) }

  // Two variables that meet in a function, or in its record, can't be taken for each other.
  claim every function: FunctionId, a: VariableId, b: VariableId {
    if a != b and is_home(function, a, found, made) and is_home(function, b, found, made) {
      result.variables[a] != result.variables[b]
    }
  }

  var namer = Namer { global: Set(), locals: List.filled(found.functions.size, Set<Text>()) }
  namer.global.add(record_name)

  var functions = List<Text>()
  for id in 0..found.functions.size {
    name = namer.free_name(preferred_name(found.functions, id), homes: [])
    namer.global.add(name)
    functions.push(name)
  }

  // A variable has one name in all its homes: its owner, and every function that receives it.
  homes = find_homes(found, made)
  var variables = List<Text>()
  for id, variable in found.variables {
    invariant namer.global.has(record_name) and every name in functions { namer.global.has(name) }

    // Each name so far is taken in each of its variable's homes.
    invariant every function: FunctionId, a: VariableId {
      if a < id and is_home(function, a, found, made) {
        is_taken(namer.locals, function, variables[a])
      }
    }

    invariant every function: FunctionId, a: VariableId, b: VariableId {
      if a < b < id and is_home(function, a, found, made) and is_home(function, b, found, made) {
        variables[a] != variables[b]
      }
    }

    name = namer.free_name(variable.name.text, homes[id])
    reserve(edit namer.locals, name, homes[id])
    variables.push(name)
  }

  FlatNames { functions, variables }
}

spec fn are_distinct(names: [Text]) -> Bool {
  every later in 0..names.size {
    every earlier in 0..later { names[earlier] != names[later] }
  }
}

// Whether a function owns a variable or receives it.
spec fn is_home(function: FunctionId, id: VariableId, found: Usage, made: Plan) -> Bool {
  id < found.variables.size
    and (found.variables[id].owner == function
      or (function < made.functions.size and made.functions[function].captures.has(id)))
}

spec fn is_taken(locals: [Set<Text>], function: FunctionId, name: Text) -> Bool {
  function < locals.size and locals[function].has(name)
}

fn find_homes(found: Usage, made: Plan) -> List<List<FunctionId>> {
  claim result.size == found.variables.size
  claim every function: FunctionId, id: VariableId {
    if is_home(function, id, found, made) { result[id].has(function) }
  }

  var homes = found.variables.map(variable => List.filled(1, variable.owner))
  for id, function in made.functions {
    for variable, _ in function.captures {
      invariant every other: FunctionId, each: VariableId {
        is_done = other < id or (other == id and not _rest.has(each))
        if is_home(other, each, found, made) and (is_done or other == found.variables[each].owner) {
          homes[each].has(other)
        }
      }

      homes[variable].push(id)
    }
  }

  homes
}

fn reserve(edit locals: List<Set<Text>>, name: Text, homes: [FunctionId]) {
  claim every function: FunctionId, each: Text {
    is_taken(locals, function, each)
      == (is_taken(old locals, function, each) or (each == name and homes.has(function)))
  }

  for home in homes { locals[home].add(name) }
}

fn preferred_name(functions: [Routine], id: FunctionId) -> Text {
  if id == script_id { return entry_name }
  function = functions[id]
  if function.parent == script_id { return short_name(function) }
  "{short_name(functions[function.parent])}_{short_name(function)}"
}

fn short_name(function: Routine) -> Str { function.name?.text else "lambda" }

fn Namer.free_name(edit self, preferred: Str, homes: [FunctionId]) -> Text {
  claim identical(@global, old @global) and identical(@locals, old @locals)
  claim not @global.has(result) and every home in homes { not is_taken(@locals, home, result) }

  var name: Text = preferred
  while @global.has(name) or homes.any(home => @locals[home].has(name)) {
    edit number = @last_number.get_or_insert(preferred, 1)
    number += 1
    name = "{preferred}_{number}"
  }

  name
}
