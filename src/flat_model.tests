// Checks the flat program of a generated script against the model. It reads the program that the
// user is shown, and not the plan or the names that the pass chose.
import ./model { Model }
import ./outline { Extra, Outline, Passed, outlines }
import ./sample { Id, script_id }
import ./syntax { Statement }

// Returns the name that each of the script's entities has in the flat program.
pub fn expect_flat_program(model: Model, program: [Statement]) -> Map<Id, Text> {
  // The functions are in source order, except that the script's own code is last.
  functions = model.script.functions()[1..] + [script_id]
  flat = outlines(program)
  expect flat.size == functions.size

  var names = Map<Id, Text>()
  for index, id in functions {
    names[id] = flat[index].name
    expect_own_variables(model, id, flat[index], edit names)
  }

  for id, name in names { expect is_numbered(name, preferred_name(model, id)) }
  for index, id in functions {
    expect_captures(model, id, flat[index], names)
    expect_extras(model, id, flat[index], names)
  }

  names
}

fn expect_own_variables(model: Model, function: Id, flat: Outline, edit names: Map<Id, Text>) {
  extra_count = if model.has_record(function) { 1 } else { model.captures(function).size }
  expect flat.parameters.size == extra_count + model.script.entities[function].parameters.size

  declared = flat.parameters[extra_count..] + flat.locals
  owned = model.script.variables().filter(id => model.script.entities[id].owner == function)
  expect declared.size == owned.size
  for index, id in owned.sorted_by(id => declaration_order(model, id)) {
    names[id] = declared[index]
  }

  expect flat.cells == Set.of(owned.filter(id => model.is_cell(id)).map(id => names[id]))
}

// A variable that's needed early is declared at the start of its block.
fn declaration_order(model: Model, id: Id) -> (Size, Size) {
  variable = model.script.entities[id]
  (if model.is_needed_early(id) { variable.block_at } else { variable.at }, variable.at)
}

fn preferred_name(model: Model, id: Id) -> Text {
  entity = model.script.entities[id]
  if not entity.is_function or entity.owner == script_id { return entity.name_or("lambda") }
  "{model.script.entities[entity.owner].name_or("lambda")}_{entity.name_or("lambda")}"
}

fn is_numbered(name: Str, preferred: Str) -> Bool {
  name == preferred or name.strip_prefix("{preferred}_")?.to_int() is not none
}

// A function takes just what it needs, and gives just that to each function that it names.
fn expect_captures(model: Model, function: Id, flat: Outline, names: Map<Id, Text>) {
  held = model.captures(function).map(id => names[id])
  expect Set.of(held).size == held.size
  if model.has_record(function) {
    expect flat.parameters[0] == "env"
  } else {
    expect flat.parameters[..held.size] == held
  }

  callees = model.named_in(function).filter(id => model.script.entities[id].is_function)
  expect flat.handovers.map(each => each.callee).sorted() == callees.map(id => names[id]).sorted()

  for handover in flat.handovers {
    callee = callees.first_where(id => names[id] == handover.callee) else panic("it was just found")
    if not model.has_record(callee) {
      wanted = model.captures(callee).map(id => {
        must_load = model.gets_value(callee, id) and not model.gets_value(function, id)
        if must_load { Passed.loaded(names[id]) } else { Passed.variable(names[id]) }
      })

      expect handover.passed[..wanted.size] == wanted
    } else if model.has_record(function) and model.captures(callee) == model.captures(function) {
      expect handover.passed[0] == :variable("env")
    } else {
      expect handover.passed[0]
        == :record(model.captures(callee).map(id => field(model, id, names)))
    }
  }
}

fn field(model: Model, id: Id, names: Map<Id, Text>) -> Text {
  if model.is_needed_early(id) and not model.is_cell(id) { "{names[id]}?" } else { names[id] }
}

// Only a variable that's needed early starts without a value, and each use of one is checked,
// unless it's in the variable's owner or in a function that gets its value.
fn expect_extras(model: Model, function: Id, flat: Outline, names: Map<Id, Text>) {
  var wanted = List<Extra>()
  for id, variable in model.script.entities {
    if variable.is_function or variable.owner != function or not model.is_needed_early(id) {
      continue
    }

    if model.is_cell(id) {
      wanted.push(:empty_cell(names[id]))
    } else {
      wanted.push(:placeholder(names[id]))
      wanted.push(:fill(names[id]))
    }
  }

  for id in model.named_in(function) {
    if model.gets_value(function, id) { continue }
    if model.needs.has((function, id)) and model.is_needed_early(id) {
      wanted.push(:check(:variable(names[id]), model.script.entities[id].name))
    }
  }

  expect flat.extras.map(each => "{each}").sorted() == wanted.map(each => "{each}").sorted()
}
