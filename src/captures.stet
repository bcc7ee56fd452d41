// Works out what each receiver of a variable gets, and why.
import ./cells { Sharing }
import ./hazards { Hazards, Risk }
import ./plan_spec { is_only_called, is_true, is_user }
import ./reasons { Holder }
import ./receiving { Reason, Receiver, are_receivers, lists }
import ./usage { FunctionId, Routine, Variable }

// What a function receives: a copy of a variable that has no cell, the value that its caller loaded
// from the cell, or the cell itself.
pub type Form = copied | loaded | cell

// `risk` says why it isn't the value, unless the function would get the cell anyway.
pub data Capture { form: Form, reason: Reason, risk: Risk? = none }

// For a variable that has no cell.
pub fn of_copy(receivers: [Receiver]) -> Map<FunctionId, Capture> {
  claim every function: FunctionId { result.has(function) == lists(receivers, function) }
  claim every function, capture in result {
    capture.form == :copied
      and any each in receivers { each.function == function and each.reason == capture.reason }
  }

  Map.of(receivers, each => (each.function, Capture { form: :copied, reason: each.reason }))
}

pub fn of_cell(
  variable: Variable,
  receivers: [Receiver],
  functions: [Routine],
  hazards: Hazards,
) -> Map<FunctionId, Capture> {
  proved require are_receivers(receivers, variable, functions)

  claim every function: FunctionId { result.has(function) == lists(receivers, function) }
  claim every use in variable.uses {
    if use.access == :write {
      use.inside == variable.owner or gets(result, use.inside, :cell)
    }
  }

  claim every function, capture in result {
    function < functions.size and match capture.form {
      :copied => false
      :loaded => is_only_called(functions[function])
      :cell => every use in functions[function].uses {
        use.inside == variable.owner or gets(result, use.inside, :cell)
      }
    }
  }

  claim every function, capture in result { is_true(capture.reason, function, variable, functions) }
  claim every _, capture in result {
    match capture.reason {
      :uses_it => true
      :passes_to(other) => gets(result, other, capture.form)
      :loads_for(other) => capture.form == :cell and gets(result, other, :loaded)
    }
  }

  sharing = cells.share(variable, receivers, functions, hazards)
  Map.of(explain_cells(receivers, sharing, functions), each => {
    form: Form = if sharing.holders.has(each.function) { :cell } else { :loaded }
    (each.function, Capture { form, reason: each.reason, risk: sharing.risks.get(each.function) })
  })
}

spec fn gets(handed: Map<FunctionId, Capture>, function: FunctionId, form: Form) -> Bool {
  handed.get(function)?.form == form
}

// Returns the receivers, with reasons that say what each holder does with the cell.
fn explain_cells(receivers: [Receiver], sharing: Sharing, functions: [Routine]) -> List<Receiver> {
  claim result.size == receivers.size and every at, receiver in receivers {
    result[at].function == receiver.function
      and if sharing.holders.has(receiver.function) and receiver.reason != :uses_it {
        names_callee(result[at].reason, receiver.function, receivers, sharing.holders, functions)
      } else {
        result[at].reason == receiver.reason
      }
  }

  // Each reason is taken from a real use, so it's true whatever was chosen.
  named = reasons.choose(describe_holders(receivers, sharing, functions), functions)
  var chosen = Map<FunctionId, Reason>()
  for receiver in receivers {
    invariant every id, reason in chosen {
      names_callee(reason, id, receivers, sharing.holders, functions)
    }

    callee = receiver.function
    for use in functions[callee].uses {
      if named.get(use.inside) != callee { continue }
      chosen[use.inside] = if sharing.holders.has(callee) {
        :passes_to(callee)
      } else {
        :loads_for(callee)
      }
    }
  }

  receivers.map(each => {
    is_chosen = sharing.holders.has(each.function) and each.reason != :uses_it
    if is_chosen { Receiver { ..each, reason: chosen[each.function] } } else { each }
  })
}

fn describe_holders(
  receivers: [Receiver],
  sharing: Sharing,
  functions: [Routine],
) -> Map<FunctionId, Holder> {
  var described = Map<FunctionId, Holder>()
  for Receiver { function, reason } in receivers.filter(
    each => sharing.holders.has(each.function)
  ) {
    described[function] = Holder {
      is_goal: reason == :uses_it
        or functions[function].is_passed_around()
        or sharing.risks.has(function),
      first_choice: if reason is :passes_to(other) { other } else { none },
    }
  }

  // Going backward leaves each holder with the first that it loads for.
  for receiver in reverse receivers {
    if sharing.holders.has(receiver.function) { continue }
    for use in functions[receiver.function].uses {
      if edit described.get(use.inside) is some(holder) { holder.loads_for = receiver.function }
    }
  }

  described
}

spec fn names_callee(
  reason: Reason,
  function: FunctionId,
  receivers: [Receiver],
  holders: Set<FunctionId>,
  functions: [Routine],
) -> Bool {
  reason is :passes_to(other) | :loads_for(other)
    and (reason is :passes_to(_)) == holders.has(other)
    and other < functions.size
    and lists(receivers, other)
    and is_user(function, functions[other].uses)
}
