// Decides where each variable lives, which functions receive it, and how.
import ./syntax { Mistake }
import ./usage { FunctionId, Routine, Usage, Use, Variable, VariableId }

pub type Storage = local | copied | cell
pub type Convention = arguments | record

// Why a function receives a variable.
pub type Reason = uses_it | passes_to(FunctionId)

pub data Receiver { function: FunctionId, reason: Reason }

// `captures` is in the order of the variables' declarations.
pub data FunctionPlan { convention: Convention, captures: Map<VariableId, Reason> = Map() }

// The lists line up with the Usage's.
pub data Plan { storage: List<Storage>, functions: List<FunctionPlan> }

pub fn decide(found: Usage) -> Plan {
  claim if succeeds {
    result.storage.size == found.variables.size and result.functions.size == found.functions.size
  }

  claim if succeeds {
    every id, variable in found.variables { is_stored_well(variable, result.storage[id]) }
  }

  // A function gets a record exactly if it has a use that isn't a direct call.
  claim if succeeds {
    every id, function in found.functions {
      (result.functions[id].convention == :record)
        == any use in function.uses { use.access is not :call(_) }
    }
  }

  // A function owns or receives every variable that it uses.
  claim if succeeds {
    every id, variable in found.variables {
      all_hold(result.functions, variable.uses, id, variable.owner)
    }
  }

  // So does any function that calls or passes around one that receives the variable.
  claim if succeeds {
    every id, variable in found.variables {
      is_supplied(found, result.functions, id, variable.owner)
    }
  }

  var functions = found.functions.map(function => FunctionPlan { convention: convention(function) })
  for id, variable in found.variables {
    invariant every function: Int, later: VariableId {
      if later >= id { not receives(functions, function, later) }
    }

    invariant every earlier in 0..id {
      all_hold(functions, found.variables[earlier].uses, earlier, found.variables[earlier].owner)
    }

    invariant every earlier in 0..id {
      is_supplied(found, functions, earlier, found.variables[earlier].owner)
    }

    receivers = find_receivers(variable, found.functions)
    refuse_early_use(variable, receivers, found.functions)
    add_captures(edit functions, id, receivers)
  }

  Plan { storage: found.variables.map(storage), functions }
}

spec fn is_stored_well(variable: Variable, chosen: Storage) -> Bool {
  is_captured = any use in variable.uses { use.inside != variable.owner }
  is_reassigned = any use in variable.uses { use.access == :write }

  // The harm: one function writes to its own copy while another function uses a different one.
  hides_no_write = chosen == :cell or every write in variable.uses {
    every other in variable.uses {
      if write.access == :write { other.inside == write.inside }
    }
  }

  hides_no_write and (chosen == :cell) == (is_captured and is_reassigned)
}

spec fn receives(plans: [FunctionPlan], function: Int, id: VariableId) -> Bool {
  0 <= function < plans.size and plans[function].captures.has(id)
}

spec fn all_hold(plans: [FunctionPlan], uses: [Use], id: VariableId, owner: FunctionId) -> Bool {
  every use in uses { use.inside == owner or receives(plans, use.inside, id) }
}

spec fn is_supplied(
  found: Usage,
  plans: [FunctionPlan],
  id: VariableId,
  owner: FunctionId,
) -> Bool {
  every callee, routine in found.functions {
    if receives(plans, callee, id) { all_hold(plans, routine.uses, id, owner) }
  }
}

spec fn lists(receivers: [Receiver], function: Int) -> Bool {
  any receiver in receivers { receiver.function == function }
}

spec fn covers(receivers: [Receiver], uses: [Use], owner: FunctionId) -> Bool {
  every use in uses { use.inside == owner or lists(receivers, use.inside) }
}

// A reason may only point to an earlier receiver, so a cycle of calls can't justify itself.
spec fn is_justified(
  receivers: [Receiver],
  at: Int,
  variable: Variable,
  functions: [Routine],
) -> Bool {
  receiver = receivers.get(at) else return false
  receiver.function != variable.owner and match receiver.reason {
    :uses_it => is_user(receiver.function, variable.uses)
    :passes_to(other) => other < functions.size
      and is_user(receiver.function, functions[other].uses)
      and any earlier in 0..at { receivers[earlier].function == other }
  }
}

spec fn is_user(function: FunctionId, uses: [Use]) -> Bool {
  any use in uses { use.inside == function }
}

fn add_captures(edit plans: List<FunctionPlan>, id: VariableId, receivers: [Receiver]) {
  claim is_extended(old plans, plans, id, receivers)

  for at, receiver in receivers {
    invariant is_extended(old plans, plans, id, receivers[..at])

    plans[receiver.function].captures[id] = receiver.reason
  }
}

spec fn is_extended(
  before: [FunctionPlan],
  after: [FunctionPlan],
  id: VariableId,
  receivers: [Receiver],
) -> Bool {
  after.size == before.size
    and (every at in 0..before.size { after[at].convention == before[at].convention })
    and every function: Int, variable: VariableId {
      receives(after, function, variable)
        == (receives(before, function, variable) or (variable == id and lists(receivers, function)))
    }
}

fn storage(variable: Variable) -> Storage {
  if variable.uses.all(use => use.inside == variable.owner) { return :local }
  if variable.uses.any(use => use.access == :write) { :cell } else { :copied }
}

fn convention(function: Routine) -> Convention {
  if function.uses.all(use => use.access is :call(_)) { :arguments } else { :record }
}

// Whoever calls a function or builds its closure has to supply what it captures. So the need for a
// variable spreads outward from its users, breadth first, and stops at its owner.
fn find_receivers(variable: Variable, functions: [Routine]) -> List<Receiver> {
  claim covers(result, variable.uses, variable.owner)
  claim every receiver in result {
    receiver.function < functions.size
      and covers(result, functions[receiver.function].uses, variable.owner)
  }

  claim every at in 0..result.size { is_justified(result, at, variable, functions) }

  var search = Search { owner: variable.owner }
  search.add_users(variable.uses, :uses_it)

  var done = 0
  while done < search.found.size {
    // The users of the first `done` receivers have all been found.
    invariant every at in 0..done {
      search.found[at].function < functions.size
        and covers(search.found, functions[search.found[at].function].uses, variable.owner)
    }

    needy = search.found[done].function
    search.add_users(functions[needy].uses, :passes_to(needy))
    done += 1
  }

  search.found
}

type Search { owner: FunctionId, found: List<Receiver> = [], seen: Set<FunctionId> = Set() }
  claim every function in @seen { lists(@found, function) }

fn Search.add_users(edit self, uses: [Use], reason: Reason) {
  claim @owner == old @owner and covers(@found, uses, @owner)
  claim adds_only_users(old @found, @found, uses, reason, @owner)

  for use in uses {
    if use.inside != @owner and not @seen.has(use.inside) {
      @seen.add(use.inside)
      @found.push(Receiver { function: use.inside, reason })
    }
  }
}

spec fn adds_only_users(
  before: [Receiver],
  after: [Receiver],
  uses: [Use],
  reason: Reason,
  owner: FunctionId,
) -> Bool {
  before.size <= after.size
    and (every at in 0..before.size { after[at] == before[at] })
    and every at in before.size..after.size {
      after[at].reason == reason
        and after[at].function != owner
        and is_user(after[at].function, uses)
    }
}

// Every route to a variable begins in its owner, so only the owner's code can be too early.
fn refuse_early_use(variable: Variable, receivers: [Receiver], functions: [Routine]) {
  name = variable.name.text
  if variable.uses.first_where(use => is_early(use, variable)) is some(early) {
    fail Mistake { message: "`{name}` is used before its `let` has run", at: early.at }
  }

  for receiver in receivers {
    early =
      functions[receiver.function].uses.first_where(use => is_early(use, variable)) else continue
    fail Mistake {
      message: "this function needs `{name}`, whose `let` hasn't run yet",
      at: early.at,
    }
  }
}

fn is_early(use: Use, variable: Variable) -> Bool {
  use.inside == variable.owner and use.at < variable.ready_at
}
