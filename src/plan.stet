// Decides where each variable lives, which functions receive it, and how.
import ./early { EarlyNeed, find_early_need, refuse_early_use }
import ./hazards { Hazards, Risk }
import ./plan_spec {
  all_hold, form_for, has_early_use, has_true_reasons, is_handed_well, is_listed_well,
  is_only_called, is_stored_well, is_supplied, is_true, is_user, needs, reason_for, receives,
}
import ./reach { spread }
import ./reasons { Holder }
import ./receiving { Reason, Receiver, covers, find_receivers, lists }
import ./usage { FunctionId, Routine, Usage, Variable, VariableId }

pub type Storage = local | copied | cell
pub type Convention = arguments | record

// What a function receives: a copy of a variable that has no cell, the value that its caller loaded
// from the cell, or the cell itself.
pub type Form = copied | loaded | cell

// `risk` says why it isn't the value, unless the function would get the cell anyway.
pub data Capture { form: Form, reason: Reason, risk: Risk? }

// The functions that get a variable's cell, and the risks of those that wouldn't get it anyway.
data Holders { ids: Set<FunctionId> = Set(), risks: Map<FunctionId, Risk> = Map() }

// `captures` is in the order of the variables' declarations.
pub data FunctionPlan { convention: Convention, captures: Map<VariableId, Capture> = Map() }

// The lists line up with the Usage's. `storage` and `early_needs` are for its variables.
pub data Plan {
  storage: List<Storage>,
  early_needs: List<EarlyNeed?>,
  functions: List<FunctionPlan>,
}

pub fn decide(found: Usage) -> Plan {
  // A script is refused exactly if a variable's own function uses it before it has a value.
  claim fails == any variable in found.variables { has_early_use(variable.uses, variable) }

  claim if succeeds { result.early_needs.size == found.variables.size }
  claim if succeeds {
    every id, variable in found.variables {
      is_listed_well(variable, result.early_needs[id], found.functions)
    }
  }

  // The harm: a function is handed a variable that has no value yet, and won't check it.
  claim if succeeds {
    every id, variable in found.variables {
      every function, routine in found.functions {
        if receives(result.functions, function, id) and result.early_needs[id] is none {
          every use in routine.uses { use.inside != variable.owner or use.at >= variable.ready_at }
        }
      }
    }
  }

  claim if succeeds {
    result.storage.size == found.variables.size and result.functions.size == found.functions.size
  }

  claim if succeeds {
    every id, variable in found.variables { is_stored_well(variable, result.storage[id]) }
  }

  // A function gets a record exactly if it has a use that isn't a direct call.
  claim if succeeds {
    every id, function in found.functions {
      (result.functions[id].convention == :record)
        == any use in function.uses { use.access is not :call(_) }
    }
  }

  // A function owns or receives every variable that it uses.
  claim if succeeds {
    every id, variable in found.variables {
      all_hold(result.functions, variable.uses, id, variable.owner)
    }
  }

  // So does any function that calls or passes around one that receives the variable.
  claim if succeeds {
    every id, variable in found.variables {
      is_supplied(found, result.functions, id, variable.owner)
    }
  }

  // A function receives the variables that it needs, and no others.
  claim if succeeds {
    every function: Int, id: VariableId {
      receives(result.functions, function, id)
        == (id < found.variables.size and needs(function, found.variables[id], found.functions))
    }
  }

  claim if succeeds { has_true_reasons(found, result.functions) }
  claim if succeeds {
    every id, variable in found.variables {
      is_handed_well(result.functions, id, variable, result.storage[id], found.functions)
    }
  }

  hazards = Hazards(found)
  var functions = found.functions.map(function => FunctionPlan { convention: convention(function) })
  var early_needs = List<EarlyNeed?>()
  for id, variable in found.variables {
    invariant early_needs.size == id and every earlier in 0..id {
      is_listed_well(found.variables[earlier], early_needs[earlier], found.functions)
    }

    invariant every earlier in 0..id {
      is_supplied(found, functions, earlier, found.variables[earlier].owner)
    }

    invariant every function: Int, other: VariableId {
      receives(functions, function, other)
        == (other < id and needs(function, found.variables[other], found.functions))
    }

    invariant every earlier in 0..id {
      done = found.variables[earlier]
      is_handed_well(functions, earlier, done, storage(done), found.functions)
    }

    refuse_early_use(variable)
    receivers = find_receivers(variable, found.functions)
    early_needs.push(find_early_need(variable, receivers, found.functions))
    hand_over(edit functions, id, variable, receivers, found.functions, hazards)
  }

  Plan { storage: found.variables.map(storage), early_needs, functions }
}

// Adds a variable to its receivers' plans, in the form that each is to get.
fn hand_over(
  edit plans: List<FunctionPlan>,
  id: VariableId,
  variable: Variable,
  receivers: [Receiver],
  functions: [Routine],
  hazards: Hazards,
) {
  proved require every function: Int { not receives(plans, function, id) }
  proved require covers(receivers, variable.uses, variable.owner)
  proved require every receiver in receivers {
    receiver.function < functions.size
      and receiver.function != variable.owner
      and covers(receivers, functions[receiver.function].uses, variable.owner)
      and needs(receiver.function, variable, functions)
      and is_true(receiver.reason, receiver.function, variable, functions)
      and receiver.reason is not :loads_for(_)
      and (if receiver.reason is :passes_to(other) { lists(receivers, other) })
  }

  claim is_extended(old plans, plans, id, receivers)
  claim is_handed_well(plans, id, variable, storage(variable), functions)
  claim every function: Int, other: VariableId {
    if other != id {
      form_for(plans, function, other) == form_for(old plans, function, other)
        and reason_for(plans, function, other) == reason_for(old plans, function, other)
    }
  }

  claim every function: Int, other: VariableId {
    if reason_for(plans, function, other) is some(reason) {
      reason == reason_for(old plans, function, other)
        or (other == id and is_true(reason, function, variable, functions))
    }
  }

  if storage(variable) == :cell {
    holders = find_cell_holders(variable, receivers, functions, hazards)
    explained = explain_cells(receivers, holders, functions)
    add_captures(edit plans, id, explained, holders, otherwise: :loaded)
  } else {
    add_captures(edit plans, id, receivers, Holders {}, otherwise: :copied)
  }
}

fn add_captures(
  edit plans: List<FunctionPlan>,
  id: VariableId,
  receivers: [Receiver],
  holders: Holders,
  otherwise: Form,
) {
  claim is_extended(old plans, plans, id, receivers)
  claim takes_reasons(old plans, plans, id, receivers)
  claim takes_forms(old plans, plans, id, receivers, holders.ids, otherwise)

  for at, receiver in receivers {
    invariant is_extended(old plans, plans, id, receivers[..at])
    invariant takes_forms(old plans, plans, id, receivers[..at], holders.ids, otherwise)

    form: Form = if holders.ids.has(receiver.function) { :cell } else { otherwise }
    risk: Risk? = holders.risks.get(receiver.function)
    plans[receiver.function].captures[id] = Capture { form, reason: receiver.reason, risk }
  }
}

spec fn is_extended(
  before: [FunctionPlan],
  after: [FunctionPlan],
  id: VariableId,
  receivers: [Receiver],
) -> Bool {
  after.size == before.size
    and (every at in 0..before.size { after[at].convention == before[at].convention })
    and every function: Int, variable: VariableId {
      receives(after, function, variable)
        == (receives(before, function, variable) or (variable == id and lists(receivers, function)))
    }
}

// Each reason was there before, or came from one of the receivers.
spec fn takes_reasons(
  before: [FunctionPlan],
  after: [FunctionPlan],
  id: VariableId,
  receivers: [Receiver],
) -> Bool {
  every function: Int, variable: VariableId {
    reason = reason_for(after, function, variable)
    reason == reason_for(before, function, variable)
      or (variable == id
        and any each in receivers { each.function == function and reason == each.reason })
  }
}

spec fn takes_forms(
  before: [FunctionPlan],
  after: [FunctionPlan],
  id: VariableId,
  receivers: [Receiver],
  holders: Set<FunctionId>,
  otherwise: Form,
) -> Bool {
  every function: FunctionId, variable: VariableId {
    form = form_for(after, function, variable)
    if variable != id or not lists(receivers, function) {
      form == form_for(before, function, variable)
    } else if holders.has(function) {
      form is some(:cell)
    } else {
      form == otherwise
    }
  }
}

fn storage(variable: Variable) -> Storage {
  if variable.uses.all(use => use.inside == variable.owner) { return :local }
  if variable.uses.any(use => use.access == :write) { :cell } else { :copied }
}

fn convention(function: Routine) -> Convention {
  if function.uses.all(use => use.access is :call(_)) { :arguments } else { :record }
}

// The receivers that can't make do with the value: those that assign to the variable, have a record
// or are at risk, and whoever has to pass the cell on to one of them.
fn find_cell_holders(
  variable: Variable,
  receivers: [Receiver],
  functions: [Routine],
  hazards: Hazards,
) -> Holders {
  claim every use in variable.uses {
    if use.access == :write { use.inside == variable.owner or result.ids.has(use.inside) }
  }

  claim every receiver in receivers {
    receiver.function == variable.owner
      or result.ids.has(receiver.function)
      or is_only_called(functions[receiver.function])
  }

  claim has_all_users(result.ids, variable.owner, functions)

  ids = receivers.map(receiver => receiver.function)
  writers = variable.uses.filter(use => use.access == :write).map(use => use.inside)
  records = ids.filter(id => convention(functions[id]) == :record)
  anyway = with_users(writers + records, variable.owner, functions)
  if anyway.size == ids.size { return Holders { ids: anyway } }  // Nobody is left to be at risk.

  var risks = hazards.at_risk(variable, ids)
  risks.retain((id, _) => not anyway.has(id))
  Holders { ids: with_users(writers + records + risks.keys(), variable.owner, functions), risks }
}

fn with_users(first: [FunctionId], owner: FunctionId, functions: [Routine]) -> Set<FunctionId> {
  claim every id in first { id == owner or result.has(id) }
  claim has_all_users(result, owner, functions)

  spread(first, id => functions[id].uses.map(use => use.inside), except: owner)
}

spec fn has_all_users(ids: Set<FunctionId>, owner: FunctionId, functions: [Routine]) -> Bool {
  every id, routine in functions {
    if ids.has(id) {
      every use in routine.uses { use.inside == owner or ids.has(use.inside) }
    }
  }
}

// Returns the receivers, with reasons that say what each holder does with the cell.
fn explain_cells(receivers: [Receiver], holders: Holders, functions: [Routine]) -> List<Receiver> {
  claim result.size == receivers.size and every at, receiver in receivers {
    result[at].function == receiver.function
      and if holders.ids.has(receiver.function) and receiver.reason != :uses_it {
        names_callee(result[at].reason, receiver.function, receivers, holders.ids, functions)
      } else {
        result[at].reason == receiver.reason
      }
  }

  // Each reason is taken from a real use, so it's true whatever was chosen.
  named = reasons.choose(describe_holders(receivers, holders, functions), functions)
  var chosen = Map<FunctionId, Reason>()
  for receiver in receivers {
    invariant every id, reason in chosen {
      names_callee(reason, id, receivers, holders.ids, functions)
    }

    callee = receiver.function
    for use in functions[callee].uses {
      if named.get(use.inside) != callee { continue }
      chosen[use.inside] = if holders.ids.has(callee) {
        :passes_to(callee)
      } else {
        :loads_for(callee)
      }
    }
  }

  receivers.map(each => {
    is_chosen = holders.ids.has(each.function) and each.reason != :uses_it
    if is_chosen { Receiver { ..each, reason: chosen[each.function] } } else { each }
  })
}

fn describe_holders(
  receivers: [Receiver],
  holders: Holders,
  functions: [Routine],
) -> Map<FunctionId, Holder> {
  var described = Map<FunctionId, Holder>()
  for Receiver { function, reason } in receivers.filter(each => holders.ids.has(each.function)) {
    described[function] = Holder {
      is_goal: reason == :uses_it
        or convention(functions[function]) == :record
        or holders.risks.has(function),
      first_choice: if reason is :passes_to(other) { other } else { none },
    }
  }

  // Going backward leaves each holder with the first that it loads for.
  for receiver in reverse receivers {
    if holders.ids.has(receiver.function) { continue }
    for use in functions[receiver.function].uses {
      if edit described.get(use.inside) is some(holder) { holder.loads_for = receiver.function }
    }
  }

  described
}

spec fn names_callee(
  reason: Reason,
  function: FunctionId,
  receivers: [Receiver],
  holders: Set<FunctionId>,
  functions: [Routine],
) -> Bool {
  reason is :passes_to(other) | :loads_for(other)
    and (reason is :passes_to(_)) == holders.has(other)
    and other < functions.size
    and lists(receivers, other)
    and is_user(function, functions[other].uses)
}
