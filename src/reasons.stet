// Gives each holder of a cell a reason that says what it does with the cell. This lists the reasons
// that are true, and chooser.stet picks among them.
import ./cells { Sharing }
import ./chooser
import ./plan_spec { is_user }
import ./receiving { Reason, Receiver, lists }
import ./usage { FunctionId, Routine }

// A function that gets the cell. A *goal* shows by itself why the cell is needed: it uses the
// variable, has a record or is at risk. `reasons` has one for each use that it makes of a receiver,
// in the receivers' order.
pub data Holder { uses_it: Bool, is_goal: Bool, reasons: List<Reason> = [] }

// Returns some of the holders that this one hands the cell to.
pub fn Holder.takers_where(self, is_wanted: fn(FunctionId) -> Bool) -> List<FunctionId> {
  @reasons.filter_map(reason => {
    if reason is :passes_to(taker) and is_wanted(taker) { taker } else { none }
  })
}

pub fn Holder.reason_to_load(self) -> Reason? {
  @reasons.first_where(reason => reason is :loads_for(_))
}

// Returns the receivers, with new reasons for the holders that don't use the variable.
pub fn for_cell(receivers: [Receiver], sharing: Sharing, functions: [Routine]) -> List<Receiver> {
  claim result.size == receivers.size and every at, receiver in receivers {
    result[at].function == receiver.function
      and if sharing.holders.has(receiver.function) and receiver.reason != :uses_it {
        names_callee(result[at].reason, receiver.function, receivers, sharing.holders, functions)
      } else {
        result[at].reason == receiver.reason
      }
  }

  holders = describe_holders(receivers, sharing, functions)
  chosen = chooser.choose(holders, functions)
  receivers.map(each => {
    if each.reason == :uses_it or not sharing.holders.has(each.function) { return each }
    reason = chosen[each.function]
    if not holders[each.function].reasons.has(reason) { panic("a reason is one of the true ones") }
    Receiver { ..each, reason }
  })
}

fn describe_holders(
  receivers: [Receiver],
  sharing: Sharing,
  functions: [Routine],
) -> Map<FunctionId, Holder> {
  claim are_true(result, receivers, sharing.holders, functions)

  var holders = Map<FunctionId, Holder>()
  for Receiver { function, reason } in receivers {
    if not sharing.holders.has(function) { continue }
    uses_it = reason == :uses_it
    is_goal = uses_it or functions[function].is_passed_around() or sharing.risks.has(function)
    holders[function] = Holder { uses_it, is_goal }
  }

  for receiver in receivers {
    invariant are_true(holders, receivers, sharing.holders, functions)

    callee = receiver.function
    reason: Reason = if sharing.holders.has(callee) {
      :passes_to(callee)
    } else {
      :loads_for(callee)
    }

    for use in functions[callee].uses {
      invariant are_true(holders, receivers, sharing.holders, functions)

      if edit holders.get(use.inside) is some(holder) { holder.reasons.push(reason) }
    }
  }

  holders
}

spec fn are_true(
  described: Map<FunctionId, Holder>,
  receivers: [Receiver],
  holders: Set<FunctionId>,
  functions: [Routine],
) -> Bool {
  every id, holder in described {
    every reason in holder.reasons { names_callee(reason, id, receivers, holders, functions) }
  }
}

spec fn names_callee(
  reason: Reason,
  function: FunctionId,
  receivers: [Receiver],
  holders: Set<FunctionId>,
  functions: [Routine],
) -> Bool {
  reason is :passes_to(other) | :loads_for(other)
    and (reason is :passes_to(_)) == holders.has(other)
    and other < functions.size
    and lists(receivers, other)
    and is_user(function, functions[other].uses)
}
