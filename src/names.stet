// Chooses the names in the flat program. Flattening brings names from different scopes together, so
// one that would clash gets a number.
import ./plan { Plan }
import ./syntax { entry_name }
import ./usage { FunctionId, Routine, Usage, VariableId, script_id }

// The parameter that holds a function's record.
pub const record_name = "env"

// The lists line up with the Usage's.
pub data FlatNames { functions: List<Text>, variables: List<Text> }

type Namer {
  global: Set<Text>,
  locals: List<Set<Text>>,  // For each function.
  last_number: Map<Text, Int> = Map(),
}

pub fn choose(found: Usage, made: Plan) -> FlatNames {
  claim result.functions.size == found.functions.size
  claim result.variables.size == found.variables.size
  claim are_distinct(result.functions) and not result.functions.has(record_name)
  claim every name in result.variables { name != record_name and not result.functions.has(name) }

  // Two variables that meet in a function, or in its record, can't be taken for each other.
  claim every function: FunctionId, a: VariableId, b: VariableId {
    if a != b and holds(function, a, found, made) and holds(function, b, found, made) {
      result.variables[a] != result.variables[b]
    }
  }

  var namer = Namer { global: Set(), locals: List.filled(found.functions.size, Set<Text>()) }
  namer.global.add(record_name)

  var functions = List<Text>()
  for id in 0..found.functions.size {
    name = namer.free_name(preferred_name(found.functions, id), holders: [])
    namer.global.add(name)
    functions.push(name)
  }

  // A variable has one name, in its owner and in every function that receives it.
  holders = find_holders(found, made)
  var variables = List<Text>()
  for id, variable in found.variables {
    invariant namer.global.has(record_name) and every name in functions { namer.global.has(name) }

    // Each name so far is taken in every function that holds its variable.
    invariant every function: FunctionId, a: VariableId {
      if a < id and holds(function, a, found, made) {
        is_taken(namer.locals, function, variables[a])
      }
    }

    invariant every function: FunctionId, a: VariableId, b: VariableId {
      if a < b < id and holds(function, a, found, made) and holds(function, b, found, made) {
        variables[a] != variables[b]
      }
    }

    name = namer.free_name(variable.name.text, holders[id])
    reserve(edit namer.locals, name, holders[id])
    variables.push(name)
  }

  FlatNames { functions, variables }
}

spec fn are_distinct(names: [Text]) -> Bool {
  every later in 0..names.size {
    every earlier in 0..later { names[earlier] != names[later] }
  }
}

// Whether a function owns a variable or receives it.
spec fn holds(function: FunctionId, id: VariableId, found: Usage, made: Plan) -> Bool {
  id < found.variables.size
    and (found.variables[id].owner == function
      or (function < made.functions.size and made.functions[function].captures.has(id)))
}

spec fn is_taken(locals: [Set<Text>], function: FunctionId, name: Text) -> Bool {
  function < locals.size and locals[function].has(name)
}

fn find_holders(found: Usage, made: Plan) -> List<List<FunctionId>> {
  claim result.size == found.variables.size
  claim every function: FunctionId, id: VariableId {
    if holds(function, id, found, made) { result[id].has(function) }
  }

  var holders = found.variables.map(variable => List.filled(1, variable.owner))
  for id, function in made.functions {
    for variable, _ in function.captures {
      invariant every other: FunctionId, each: VariableId {
        is_done = other < id or (other == id and not _rest.has(each))
        if holds(other, each, found, made) and (is_done or other == found.variables[each].owner) {
          holders[each].has(other)
        }
      }

      holders[variable].push(id)
    }
  }

  holders
}

fn reserve(edit locals: List<Set<Text>>, name: Text, holders: [FunctionId]) {
  claim every function: FunctionId, each: Text {
    is_taken(locals, function, each)
      == (is_taken(old locals, function, each) or (each == name and holders.has(function)))
  }

  for holder in holders { locals[holder].add(name) }
}

fn preferred_name(functions: [Routine], id: FunctionId) -> Text {
  if id == script_id { return entry_name }
  function = functions[id]
  if function.parent == script_id { return short_name(function) }
  "{short_name(functions[function.parent])}_{short_name(function)}"
}

fn short_name(function: Routine) -> Str { function.name?.text else "lambda" }

fn Namer.free_name(edit self, preferred: Str, holders: [FunctionId]) -> Text {
  claim identical(@global, old @global) and identical(@locals, old @locals)
  claim not @global.has(result)
    and every holder in holders { not is_taken(@locals, holder, result) }

  var name: Text = preferred
  while @global.has(name) or holders.any(holder => @locals[holder].has(name)) {
    edit number = @last_number.get_or_insert(preferred, 1)
    number += 1
    name = "{preferred}_{number}"
  }

  name
}
