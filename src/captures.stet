// Works out what each receiver of a variable gets, and why.
import ./cells
import ./hazards { Hazards, Risk }
import ./plan_spec { is_only_called, is_true }
import ./reasons
import ./receiving { Reason, Receiver, are_receivers, lists }
import ./usage { FunctionId, Routine, Variable }

// What a function receives: a copy of a variable that has no cell, the value that its caller loaded
// from the cell, or the cell itself.
pub type Form = copied | loaded | cell

// `risk` says why it isn't the value, unless the function would get the cell anyway.
pub data Capture { form: Form, reason: Reason, risk: Risk? = none }

// For a variable that has no cell.
pub fn of_copy(receivers: [Receiver]) -> Map<FunctionId, Capture> {
  claim every function: FunctionId { result.has(function) == lists(receivers, function) }
  claim every function, capture in result {
    capture.form == :copied
      and any each in receivers { each.function == function and each.reason == capture.reason }
  }

  Map.of(receivers, each => (each.function, Capture { form: :copied, reason: each.reason }))
}

// For a variable that lives in a cell.
pub fn of_cell(
  variable: Variable,
  receivers: [Receiver],
  functions: [Routine],
  hazards: Hazards,
) -> Map<FunctionId, Capture> {
  proved require are_receivers(receivers, variable, functions)

  claim every function: FunctionId { result.has(function) == lists(receivers, function) }

  // Whoever assigns to the variable has the cell.
  claim every use in variable.uses {
    if use.access == :write {
      use.inside == variable.owner or gets(result, use.inside, :cell)
    }
  }

  // No record keeps a value, and whoever has to hand over the cell has it.
  claim every function, capture in result {
    function < functions.size and match capture.form {
      :copied => false
      :loaded => is_only_called(functions[function])
      :cell => every use in functions[function].uses {
        use.inside == variable.owner or gets(result, use.inside, :cell)
      }
    }
  }

  // Each reason is true, and fits what the two functions get.
  claim every function, capture in result { is_true(capture.reason, function, variable, functions) }
  claim every _, capture in result {
    match capture.reason {
      :uses_it => true
      :passes_to(other) => gets(result, other, capture.form)
      :loads_for(other) => capture.form == :cell and gets(result, other, :loaded)
    }
  }

  sharing = cells.share(variable, receivers, functions, hazards)
  Map.of(reasons.for_cell(receivers, sharing, functions), each => {
    form: Form = if sharing.holders.has(each.function) { :cell } else { :loaded }
    (each.function, Capture { form, reason: each.reason, risk: sharing.risks.get(each.function) })
  })
}

spec fn gets(handed: Map<FunctionId, Capture>, function: FunctionId, form: Form) -> Bool {
  handed.get(function)?.form == form
}
