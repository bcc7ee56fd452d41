// Chooses the names in the flat program. Flattening brings names from different scopes together, so
// one that would clash gets a number.
import ./plan { Plan }
import ./syntax { entry_name }
import ./usage { FunctionId, Routine, Usage, script_id }

// The parameter that holds a function's record.
pub const record_name = "env"

// The lists line up with the Usage's.
pub data FlatNames { functions: List<Text>, variables: List<Text> }

type Namer {
  global: Set<Text>,
  locals: List<Set<Text>>,  // For each function.
  last_number: Map<Text, Int> = Map(),
}

pub fn choose(found: Usage, made: Plan) -> FlatNames {
  var namer = Namer { global: Set(), locals: List.filled(found.functions.size, Set<Text>()) }
  namer.global.add(record_name)

  var functions = List<Text>()
  for id in 0..found.functions.size {
    name = namer.free_name(preferred_name(found.functions, id), holders: [])
    namer.global.add(name)
    functions.push(name)
  }

  // A variable has one name, in its owner and in every function that receives it.
  var holders = found.variables.map(variable => List.filled(1, variable.owner))
  for id, function in made.functions {
    for variable, _ in function.captures { holders[variable].push(id) }
  }

  var variables = List<Text>()
  for id, variable in found.variables {
    name = namer.free_name(variable.name.text, holders[id])
    for holder in holders[id] { namer.locals[holder].add(name) }
    variables.push(name)
  }

  FlatNames { functions, variables }
}

fn preferred_name(functions: [Routine], id: FunctionId) -> Text {
  if id == script_id { return entry_name }
  function = functions[id]
  if function.parent == script_id { return short_name(function) }
  "{short_name(functions[function.parent])}_{short_name(function)}"
}

fn short_name(function: Routine) -> Str { function.name?.text else "lambda" }

fn Namer.free_name(edit self, preferred: Str, holders: [FunctionId]) -> Text {
  var name: Text = preferred
  while @global.has(name) or holders.any(holder => @locals[holder].has(name)) {
    edit number = @last_number.get_or_insert(preferred, 1)
    number += 1
    name = "{preferred}_{number}"
  }

  name
}
