// Decides where each variable lives, which functions receive it, and how.
import ./syntax { Mistake }
import ./usage { FunctionId, Routine, Usage, Use, Variable, VariableId }

pub type Storage = local | copied | cell
pub type Convention = arguments | record

// Why a function receives a variable.
pub type Reason = uses_it | passes_to(FunctionId)

pub data Receiver { function: FunctionId, reason: Reason }

// `captures` is in the order of the variables' declarations.
pub data FunctionPlan { convention: Convention, captures: Map<VariableId, Reason> = Map() }

// The lists line up with the Usage's.
pub data Plan { storage: List<Storage>, functions: List<FunctionPlan> }

pub fn decide(found: Usage) -> Plan {
  var functions = found.functions.map(function => FunctionPlan { convention: convention(function) })
  for id, variable in found.variables {
    receivers = find_receivers(variable, found.functions)
    refuse_early_use(variable, receivers, found.functions)
    for receiver in receivers { functions[receiver.function].captures[id] = receiver.reason }
  }

  Plan { storage: found.variables.map(storage), functions }
}

fn storage(variable: Variable) -> Storage {
  if variable.uses.all(use => use.inside == variable.owner) { return :local }
  if variable.uses.any(use => use.access == :write) { :cell } else { :copied }
}

fn convention(function: Routine) -> Convention {
  if function.uses.all(use => use.access is :call(_)) { :arguments } else { :record }
}

// Whoever calls a function or builds its closure has to supply what it captures. So the need for a
// variable spreads outward from its users, breadth first, and stops at its owner.
fn find_receivers(variable: Variable, functions: [Routine]) -> List<Receiver> {
  var search = Search { owner: variable.owner }
  search.add_users(variable.uses, :uses_it)

  var done = 0
  while done < search.found.size {
    needy = search.found[done].function
    search.add_users(functions[needy].uses, :passes_to(needy))
    done += 1
  }

  search.found
}

type Search { owner: FunctionId, found: List<Receiver> = [], seen: Set<FunctionId> = Set() }

fn Search.add_users(edit self, uses: [Use], reason: Reason) {
  for use in uses {
    if use.inside != @owner and not @seen.has(use.inside) {
      @seen.add(use.inside)
      @found.push(Receiver { function: use.inside, reason })
    }
  }
}

// Every route to a variable begins in its owner, so only the owner's code can be too early.
fn refuse_early_use(variable: Variable, receivers: [Receiver], functions: [Routine]) {
  name = variable.name.text
  if variable.uses.first_where(use => is_early(use, variable)) is some(early) {
    fail Mistake { message: "`{name}` is used before its `let` has run", at: early.at }
  }

  for receiver in receivers {
    early =
      functions[receiver.function].uses.first_where(use => is_early(use, variable)) else continue
    fail Mistake {
      message: "this function needs `{name}`, whose `let` hasn't run yet",
      at: early.at,
    }
  }
}

fn is_early(use: Use, variable: Variable) -> Bool {
  use.inside == variable.owner and use.at < variable.ready_at
}
