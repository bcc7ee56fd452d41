// Finds the functions that need a variable, and so have to receive it.
import ./plan_spec { Hops, is_true, is_user, needs, needs_within }
import ./usage { FunctionId, Routine, Use, Variable }

// Why a function receives a variable. With `loads_for`, it gets the cell and hands on the value.
pub type Reason = uses_it | passes_to(FunctionId) | loads_for(FunctionId)

pub data Receiver { function: FunctionId, reason: Reason }

// Whoever calls a function or builds its closure has to supply what it captures. So the need for a
// variable spreads outward from its users, breadth first, and stops at its owner.
pub fn find_receivers(variable: Variable, functions: [Routine]) -> List<Receiver> {
  claim every function: Int {
    lists(result, function) == needs(function, variable, functions)
  }

  claim covers(result, variable.uses, variable.owner)
  claim every receiver in result {
    receiver.function < functions.size
      and covers(result, functions[receiver.function].uses, variable.owner)
  }

  claim every at in 0..result.size { is_justified(result, at, variable, functions) }
  claim every receiver in result {
    is_true(receiver.reason, receiver.function, variable, functions)
  }

  var search = Search { owner: variable.owner }
  search.add_users(variable.uses, :uses_it)

  var done = 0
  while done < search.found.size {
    // The users of the first `done` receivers have all been found.
    invariant every at in 0..done {
      search.found[at].function < functions.size
        and covers(search.found, functions[search.found[at].function].uses, variable.owner)
    }

    needy = search.found[done].function
    search.add_users(functions[needy].uses, :passes_to(needy))
    done += 1
  }

  // Every function that was found needs the variable.
  prove every at in 0..search.found.size { is_justified(search.found, at, variable, functions) }
  prove every at in 0..search.found.size {
    needs(search.found[at].function, variable, functions)
  } by {
    justified_is_needed(search.found, at, at, variable, functions)
  }

  // Every function that needs it was found.
  prove every function: Int, hops: Hops {
    if needs_within(hops.count, function, variable, functions) { lists(search.found, function) }
  } by {
    needed_is_listed(search.found, hops.count, function, variable, functions)
  }

  search.found
}

type Search { owner: FunctionId, found: List<Receiver> = [], seen: Set<FunctionId> = Set() }
  claim every function in @seen { lists(@found, function) }

fn Search.add_users(edit self, uses: [Use], reason: Reason) {
  claim @owner == old @owner and covers(@found, uses, @owner)
  claim adds_only_users(old @found, @found, uses, reason, @owner)

  for use in uses {
    if use.inside != @owner and @seen.add(use.inside) {
      @found.push(Receiver { function: use.inside, reason })
    }
  }
}

// What the later steps rely on, of the list that `find_receivers` returns.
pub spec fn are_receivers(receivers: [Receiver], variable: Variable, functions: [Routine]) -> Bool {
  covers(receivers, variable.uses, variable.owner) and every receiver in receivers {
    receiver.function < functions.size
      and receiver.function != variable.owner
      and covers(receivers, functions[receiver.function].uses, variable.owner)
      and needs(receiver.function, variable, functions)
      and is_true(receiver.reason, receiver.function, variable, functions)
      and receiver.reason is not :loads_for(_)
      and (if receiver.reason is :passes_to(other) { lists(receivers, other) })
  }
}

pub spec fn lists(receivers: [Receiver], function: Int) -> Bool {
  any receiver in receivers { receiver.function == function }
}

spec fn covers(receivers: [Receiver], uses: [Use], owner: FunctionId) -> Bool {
  every use in uses { use.inside == owner or lists(receivers, use.inside) }
}

// A reason may only point to an earlier receiver, so a cycle of calls can't justify itself.
spec fn is_justified(
  receivers: [Receiver],
  at: Int,
  variable: Variable,
  functions: [Routine],
) -> Bool {
  receiver = receivers.get(at) else return false
  receiver.function != variable.owner and match receiver.reason {
    :uses_it => is_user(receiver.function, variable.uses)
    :loads_for(_) => false
    :passes_to(other) => other < functions.size
      and is_user(receiver.function, functions[other].uses)
      and any earlier in 0..at { receivers[earlier].function == other }
  }
}

spec fn adds_only_users(
  before: [Receiver],
  after: [Receiver],
  uses: [Use],
  reason: Reason,
  owner: FunctionId,
) -> Bool {
  before.size <= after.size
    and (every at in 0..before.size { after[at] == before[at] })
    and every at in before.size..after.size {
      after[at].reason == reason
        and after[at].function != owner
        and is_user(after[at].function, uses)
    }
}

// Each reason points to an earlier receiver, so the one at `at` is at most that far from a use.
proof fn justified_is_needed(
  receivers: [Receiver],
  at: Int,
  hops: Int,
  variable: Variable,
  functions: [Routine],
) {
  require 0 <= at < receivers.size, at <= hops
  require every each in 0..receivers.size { is_justified(receivers, each, variable, functions) }
  claim needs_within(hops, receivers[at].function, variable, functions)
  claim needs(receivers[at].function, variable, functions)
  decreases at

  prove every earlier in 0..at {
    needs_within(hops - 1, receivers[earlier].function, variable, functions)
  } by {
    justified_is_needed(receivers, earlier, hops - 1, variable, functions)
  }
}

// A list that has the variable's users, and the users of all that it lists, leaves nobody out.
proof fn needed_is_listed(
  receivers: [Receiver],
  hops: Int,
  function: Int,
  variable: Variable,
  functions: [Routine],
) {
  require covers(receivers, variable.uses, variable.owner)
  require every receiver in receivers {
    receiver.function < functions.size
      and covers(receivers, functions[receiver.function].uses, variable.owner)
  }

  claim if needs_within(hops, function, variable, functions) { lists(receivers, function) }
  decreases hops

  if hops > 0 {
    prove every other in 0..functions.size {
      if needs_within(hops - 1, other, variable, functions) { lists(receivers, other) }
    } by {
      needed_is_listed(receivers, hops - 1, other, variable, functions)
    }
  }
}
