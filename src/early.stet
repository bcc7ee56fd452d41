// Finds where a variable is used or needed before its `let` has run.
import ./plan_spec { has_early_use, is_listed_well, needs }
import ./receiving { Receiver, lists }
import ./syntax { Mistake }
import ./usage { FunctionId, Routine, Use, Variable }

// Where a variable's owner calls or passes around a function that needs it, before it has a value.
pub data EarlyNeed { function: FunctionId, at: Size }

pub fn refuse_early_use(variable: Variable) {
  claim fails == has_early_use(variable.uses, variable)

  early = variable.uses.first_where(use => is_early(use, variable)) else return
  fail Mistake { message: "`{variable.name.text}` is used before its `let` has run", at: early.at }
}

// Every route to a variable begins in its owner, so only the owner's code can be too early.
pub fn find_early_need(
  variable: Variable,
  receivers: [Receiver],
  functions: [Routine],
) -> EarlyNeed? {
  proved require every function: Int {
    lists(receivers, function) == needs(function, variable, functions)
  }

  claim is_listed_well(variable, result, functions)

  for receiver in receivers {
    early =
      functions[receiver.function].uses.first_where(use => is_early(use, variable)) else continue
    return EarlyNeed { function: receiver.function, at: early.at }
  }

  none
}

fn is_early(use: Use, variable: Variable) -> Bool {
  use.inside == variable.owner and use.at < variable.ready_at
}
