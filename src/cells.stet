// Chooses which of a variable's receivers get its cell. Those are the cell's *holders*. The others
// get the value, which their callers load.
import ./hazards { Hazards, Risk }
import ./plan_spec { is_only_called }
import ./reach { spread }
import ./receiving { Receiver }
import ./usage { FunctionId, Routine, Variable }

// `risks` is for the holders that might otherwise have had the value.
pub data Sharing { holders: Set<FunctionId>, risks: Map<FunctionId, Risk> = Map() }

// A receiver can't make do with the value if it assigns to the variable, has a record or is at
// risk, or if it has to pass the cell on to one that can't.
pub fn share(
  variable: Variable,
  receivers: [Receiver],
  functions: [Routine],
  hazards: Hazards,
) -> Sharing {
  claim every use in variable.uses {
    if use.access == :write {
      use.inside == variable.owner or result.holders.has(use.inside)
    }
  }

  claim every receiver in receivers {
    receiver.function == variable.owner
      or result.holders.has(receiver.function)
      or is_only_called(functions[receiver.function])
  }

  claim has_all_users(result.holders, variable.owner, functions)

  ids = receivers.map(receiver => receiver.function)
  writers = variable.writers()
  records = ids.filter(id => functions[id].is_passed_around())
  anyway = with_users(writers + records, variable.owner, functions)

  // Nobody is left to be at risk.
  if anyway.size == ids.size { return Sharing { holders: anyway } }

  var risks = hazards.at_risk(variable, ids)
  risks.retain((id, _) => not anyway.has(id))
  holders = with_users(writers + records + risks.keys(), variable.owner, functions)
  Sharing { holders, risks }
}

fn with_users(first: [FunctionId], owner: FunctionId, functions: [Routine]) -> Set<FunctionId> {
  claim every id in first { id == owner or result.has(id) }
  claim has_all_users(result, owner, functions)

  spread(first, id => functions[id].uses.map(use => use.inside), except: owner)
}

spec fn has_all_users(ids: Set<FunctionId>, owner: FunctionId, functions: [Routine]) -> Bool {
  every id, routine in functions {
    if ids.has(id) {
      every use in routine.uses { use.inside == owner or ids.has(use.inside) }
    }
  }
}
