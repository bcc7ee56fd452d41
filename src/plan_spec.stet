// The terms in which the claims about a plan are stated. They say what's right, and call none of
// the code that they judge.
import ./captures { Form }
import ./early { EarlyNeed }
import ./plan { FunctionPlan, Storage }
import ./receiving { Reason }
import ./usage { FunctionId, Routine, Usage, Use, Variable, VariableId }

pub spec fn is_stored_well(variable: Variable, chosen: Storage) -> Bool {
  is_captured = any use in variable.uses { use.inside != variable.owner }
  is_reassigned = any use in variable.uses { use.access == :write }

  // The harm: one function writes to its own copy while another function uses a different one.
  hides_no_write = chosen == :cell or every write in variable.uses {
    every other in variable.uses {
      if write.access == :write { other.inside == write.inside }
    }
  }

  hides_no_write
    and (chosen == :cell) == (is_captured and is_reassigned)
    and (chosen == :local) == (not is_captured)
}

pub spec fn is_handed_well(
  plans: [FunctionPlan],
  id: VariableId,
  variable: Variable,
  stored: Storage,
  functions: [Routine],
) -> Bool {
  // The harm: a function assigns to a value of its own, and nobody else sees that.
  writers_get_cell = every use in variable.uses {
    if use.access == :write { has_cell(plans, use.inside, id, variable.owner) }
  }

  // The harm: a function has to pass on a cell, and has only the value.
  cells_are_at_hand = every function, routine in functions {
    if form_for(plans, function, id) is some(:cell) {
      every use in routine.uses { has_cell(plans, use.inside, id, variable.owner) }
    }
  }

  // The harm: a function that's kept for later holds on to an old value.
  no_value_is_kept = every function, routine in functions {
    if form_for(plans, function, id) is some(:loaded) { is_only_called(routine) }
  }

  copies_are_true = every function: FunctionId {
    if form_for(plans, function, id) is some(form) { (form == :copied) == (stored != :cell) }
  }

  // The harm: a function is said to pass the cell on to one that never gets it, or to load the
  // value for one that doesn't get that.
  reasons_fit_forms = every function: FunctionId {
    form = form_for(plans, function, id)
    match reason_for(plans, function, id) {
      some(:passes_to(other)) => form_for(plans, other, id) == form
      some(:loads_for(other)) => form is some(:cell) and form_for(plans, other, id) is some(:loaded)
      some(:uses_it) | none => true
    }
  }

  writers_get_cell
    and cells_are_at_hand
    and no_value_is_kept
    and copies_are_true
    and reasons_fit_forms
}

pub spec fn form_for(plans: [FunctionPlan], function: Int, id: VariableId) -> Form? {
  if 0 <= function < plans.size { plans[function].captures.get(id)?.form } else { none }
}

spec fn has_cell(plans: [FunctionPlan], function: Int, id: VariableId, owner: FunctionId) -> Bool {
  function == owner or form_for(plans, function, id) is some(:cell)
}

pub spec fn is_only_called(function: Routine) -> Bool {
  every use in function.uses { use.access is :call(_) }
}

pub spec data Hops { count: Int }

// A function needs another's variable if it uses it, or calls or passes around a function that
// needs it. That has to end at a real use, so a cycle of calls can't need anything by itself.
pub spec fn needs(function: Int, variable: Variable, functions: [Routine]) -> Bool {
  any hops: Hops { needs_within(hops.count, function, variable, functions) }
}

pub spec fn needs_within(
  hops: Int,
  function: Int,
  variable: Variable,
  functions: [Routine],
) -> Bool {
  decreases hops

  if function == variable.owner { return false }
  if is_user(function, variable.uses) { return true }
  hops > 0 and any other, routine in functions {
    is_user(function, routine.uses) and needs_within(hops - 1, other, variable, functions)
  }
}

pub spec fn is_user(function: Int, uses: [Use]) -> Bool {
  any use in uses { use.inside == function }
}

// Whether the owner's code uses a function that needs the variable before it has a value.
spec fn is_needed_early(variable: Variable, functions: [Routine]) -> Bool {
  any function, routine in functions {
    needs(function, variable, functions) and has_early_use(routine.uses, variable)
  }
}

// A variable is listed exactly if it's needed early, and with a use that really makes it so.
pub spec fn is_listed_well(variable: Variable, listed: EarlyNeed?, functions: [Routine]) -> Bool {
  need = listed else return not is_needed_early(variable, functions)
  need.function < functions.size
    and needs(need.function, variable, functions)
    and need.at < variable.ready_at
    and any use in functions[need.function].uses {
      use.inside == variable.owner and use.at == need.at
    }
}

pub spec fn has_early_use(uses: [Use], variable: Variable) -> Bool {
  any use in uses { use.inside == variable.owner and use.at < variable.ready_at }
}

pub spec fn receives(plans: [FunctionPlan], function: Int, id: VariableId) -> Bool {
  0 <= function < plans.size and plans[function].captures.has(id)
}

pub spec fn reason_for(plans: [FunctionPlan], function: Int, id: VariableId) -> Reason? {
  if 0 <= function < plans.size { plans[function].captures.get(id)?.reason } else { none }
}

pub spec fn has_true_reasons(found: Usage, plans: [FunctionPlan]) -> Bool {
  every function: Int, id: VariableId {
    if reason_for(plans, function, id) is some(reason) {
      id < found.variables.size and is_true(reason, function, found.variables[id], found.functions)
    }
  }
}

pub spec fn is_true(
  reason: Reason,
  function: Int,
  variable: Variable,
  functions: [Routine],
) -> Bool {
  match reason {
    :uses_it => is_user(function, variable.uses)
    :passes_to(other) | :loads_for(other) => other < functions.size
      and is_user(function, functions[other].uses)
      and needs(other, variable, functions)
  }
}

pub spec fn all_users_have(
  plans: [FunctionPlan],
  uses: [Use],
  id: VariableId,
  owner: FunctionId,
) -> Bool {
  every use in uses { use.inside == owner or receives(plans, use.inside, id) }
}

pub spec fn is_supplied(
  found: Usage,
  plans: [FunctionPlan],
  id: VariableId,
  owner: FunctionId,
) -> Bool {
  every callee, routine in found.functions {
    if receives(plans, callee, id) { all_users_have(plans, routine.uses, id, owner) }
  }
}
