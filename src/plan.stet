// Decides where each variable lives, which functions receive it, and how. The claims on `decide`
// are the rules that a plan is proved to keep, and plan_spec.stet defines their terms.
import ./captures { Capture }
import ./early { EarlyNeed, find_early_need, refuse_early_use }
import ./hazards { Hazards }
import ./plan_spec {
  all_users_have, form_for, has_early_use, has_true_reasons, is_handed_well, is_listed_well,
  is_stored_well, is_supplied, is_true, needs, reason_for, receives,
}
import ./receiving { Receiver, are_receivers, find_receivers, lists }
import ./usage { FunctionId, Routine, Usage, Variable, VariableId }

pub type Storage = local | copied | cell
pub type Convention = arguments | record

// `captures` is in the order of the variables' declarations.
pub data FunctionPlan { convention: Convention, captures: Map<VariableId, Capture> = Map() }

// The lists line up with the Usage's. `storage` and `early_needs` are for its variables.
pub data Plan {
  storage: List<Storage>,
  early_needs: List<EarlyNeed?>,
  functions: List<FunctionPlan>,
}

pub fn decide(found: Usage) -> Plan {
  // A script is refused exactly if a variable's own function uses it before it has a value.
  claim fails == any variable in found.variables { has_early_use(variable.uses, variable) }

  claim if succeeds { result.early_needs.size == found.variables.size }
  claim if succeeds {
    every id, variable in found.variables {
      is_listed_well(variable, result.early_needs[id], found.functions)
    }
  }

  // The harm: a function is handed a variable that has no value yet, and won't check it.
  claim if succeeds {
    every id, variable in found.variables {
      every function, routine in found.functions {
        if receives(result.functions, function, id) and result.early_needs[id] is none {
          every use in routine.uses { use.inside != variable.owner or use.at >= variable.ready_at }
        }
      }
    }
  }

  claim if succeeds {
    result.storage.size == found.variables.size and result.functions.size == found.functions.size
  }

  claim if succeeds {
    every id, variable in found.variables { is_stored_well(variable, result.storage[id]) }
  }

  // A function gets a record exactly if it has a use that isn't a direct call.
  claim if succeeds {
    every id, function in found.functions {
      (result.functions[id].convention == :record)
        == any use in function.uses { use.access is not :call(_) }
    }
  }

  // A function owns or receives every variable that it uses.
  claim if succeeds {
    every id, variable in found.variables {
      all_users_have(result.functions, variable.uses, id, variable.owner)
    }
  }

  // So does any function that calls or passes around one that receives the variable.
  claim if succeeds {
    every id, variable in found.variables {
      is_supplied(found, result.functions, id, variable.owner)
    }
  }

  // A function receives the variables that it needs, and no others.
  claim if succeeds {
    every function: Int, id: VariableId {
      receives(result.functions, function, id)
        == (id < found.variables.size and needs(function, found.variables[id], found.functions))
    }
  }

  claim if succeeds { has_true_reasons(found, result.functions) }
  claim if succeeds {
    every id, variable in found.variables {
      is_handed_well(result.functions, id, variable, result.storage[id], found.functions)
    }
  }

  hazards = Hazards(found)
  var functions = found.functions.map(function => FunctionPlan { convention: convention(function) })
  var early_needs = List<EarlyNeed?>()
  for id, variable in found.variables {
    invariant early_needs.size == id and every earlier in 0..id {
      is_listed_well(found.variables[earlier], early_needs[earlier], found.functions)
    }

    invariant every earlier in 0..id {
      is_supplied(found, functions, earlier, found.variables[earlier].owner)
    }

    invariant every function: Int, other: VariableId {
      receives(functions, function, other)
        == (other < id and needs(function, found.variables[other], found.functions))
    }

    invariant every earlier in 0..id {
      done = found.variables[earlier]
      is_handed_well(functions, earlier, done, storage(done), found.functions)
    }

    refuse_early_use(variable)
    receivers = find_receivers(variable, found.functions)
    early_needs.push(find_early_need(variable, receivers, found.functions))
    hand_over(edit functions, id, variable, receivers, found.functions, hazards)
  }

  Plan { storage: found.variables.map(storage), early_needs, functions }
}

// Adds a variable to its receivers' plans, in the form that each is to get.
fn hand_over(
  edit plans: List<FunctionPlan>,
  id: VariableId,
  variable: Variable,
  receivers: [Receiver],
  functions: [Routine],
  hazards: Hazards,
) {
  proved require every function: Int { not receives(plans, function, id) }
  proved require are_receivers(receivers, variable, functions)

  claim is_extended(old plans, plans, id, receivers)
  claim is_handed_well(plans, id, variable, storage(variable), functions)
  claim every function: Int, other: VariableId {
    if other != id {
      form_for(plans, function, other) == form_for(old plans, function, other)
        and reason_for(plans, function, other) == reason_for(old plans, function, other)
    }
  }

  claim every function: Int, other: VariableId {
    if reason_for(plans, function, other) is some(reason) {
      reason == reason_for(old plans, function, other)
        or (other == id and is_true(reason, function, variable, functions))
    }
  }

  handed = if storage(variable) == :cell {
    captures.of_cell(variable, receivers, functions, hazards)
  } else {
    captures.of_copy(receivers)
  }

  add_captures(edit plans, id, handed)
}

fn add_captures(edit plans: List<FunctionPlan>, id: VariableId, handed: Map<FunctionId, Capture>) {
  claim plans.size == old plans.size
  claim every at in 0..plans.size { plans[at].convention == (old plans)[at].convention }
  claim every function: FunctionId, variable: VariableId {
    if variable == id and handed.has(function) {
      capture_for(plans, function, variable) == handed.get(function)
    } else {
      capture_for(plans, function, variable) == capture_for(old plans, function, variable)
    }
  }

  for receiver, capture in handed {
    invariant every function: FunctionId, variable: VariableId {
      if variable == id and handed.has(function) and not _rest.has(function) {
        capture_for(plans, function, variable) == handed.get(function)
      } else {
        capture_for(plans, function, variable) == capture_for(old plans, function, variable)
      }
    }

    plans[receiver].captures[id] = capture
  }
}

spec fn capture_for(plans: [FunctionPlan], function: Int, id: VariableId) -> Capture? {
  if 0 <= function < plans.size { plans[function].captures.get(id) } else { none }
}

spec fn is_extended(
  before: [FunctionPlan],
  after: [FunctionPlan],
  id: VariableId,
  receivers: [Receiver],
) -> Bool {
  after.size == before.size
    and (every at in 0..before.size { after[at].convention == before[at].convention })
    and every function: Int, variable: VariableId {
      receives(after, function, variable)
        == (receives(before, function, variable) or (variable == id and lists(receivers, function)))
    }
}

fn storage(variable: Variable) -> Storage {
  if variable.uses.all(use => use.inside == variable.owner) { return :local }
  if variable.uses.any(use => use.access == :write) { :cell } else { :copied }
}

fn convention(function: Routine) -> Convention {
  if function.is_passed_around() { :record } else { :arguments }
}
