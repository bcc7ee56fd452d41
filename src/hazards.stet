// Finds the functions that would go wrong if their caller loaded a cell for them. That load comes
// before the call's own arguments, so the cell has to have a value by then, and has to keep it
// until the function's last use of it.
import ./reach { spread }
import ./usage { Call, FunctionId, Routine, Usage, Use, Variable }

// The places of some calls, kept so that each question about them is quick.
type CallSites {
  starts: List<(FunctionId, Size)>,   // Sorted.
  follows_at: Map<FunctionId, Size>,  // The least in each function.
}

fn CallSites.new(calls: [Call]) -> CallSites {
  var follows_at = Map<FunctionId, Size>()
  for call in calls {
    edit least = follows_at.get_or_insert(call.inside, call.follows_at)
    least = min(least, call.follows_at)
  }

  CallSites { starts: calls.map(call => (call.inside, call.at)).sorted(), follows_at }
}

fn CallSites.has_in_arguments(self, call: Call) -> Bool {
  next = @starts.partition_point(start => start <= (call.inside, call.at))
  @starts.get(next) is some(start) and start < (call.inside, call.end)
}

fn CallSites.may_precede(self, use: Use) -> Bool {
  @follows_at.get(use.inside) is some(at) and at <= use.at
}

// `indirect` has the calls through a value, and the direct calls that may lead to one.
pub type Hazards { functions: [Routine], indirect: CallSites }

pub fn Hazards.new(found: Usage) -> Hazards {
  functions = found.functions[..]
  leading = spread(callers(found.indirect_calls), id => callers(functions[id].calls)).keys()
  indirect = CallSites(found.indirect_calls + leading.flat_map(id => functions[id].calls))
  Hazards { functions, indirect }
}

// Returns those of a variable's receivers for which a loaded value may be stale or missing. Some
// may be listed twice.
pub fn Hazards.at_risk(self, variable: Variable, receivers: [FunctionId]) -> List<FunctionId> {
  @may_miss_write(variable, receivers) + @may_run_early(variable, receivers)
}

fn Hazards.may_miss_write(self, variable: Variable, receivers: [FunctionId]) -> List<FunctionId> {
  // A new call of the owner has a variable of its own, so the owner is no writer of this one.
  writers = spread(
    variable.uses.filter(use => use.access == :write).map(use => use.inside),
    id => callers(@functions[id].calls),
    except: variable.owner,
  ).keys()

  direct = CallSites(writers.flat_map(id => @functions[id].calls))
  var found = @overtaken_by(direct, variable, receivers)
  if writers.any(id => @functions[id].uses.any(use => use.access == :value)) {
    found += @overtaken_by(@indirect, variable, receivers)
  }

  found
}

// The receivers for which one of the calls may come between the load and a use.
fn Hazards.overtaken_by(
  self,
  sites: CallSites,
  variable: Variable,
  receivers: [FunctionId],
) -> List<FunctionId> {
  var found = receivers.filter(id => @functions[id].calls.any(call => sites.has_in_arguments(call)))
  for use in variable.uses + receivers.flat_map(id => @functions[id].uses) {
    if use.inside != variable.owner and sites.may_precede(use) { found.push(use.inside) }
  }

  found
}

// The receivers that the owner uses before the variable has a value, and those that they use.
fn Hazards.may_run_early(self, variable: Variable, receivers: [FunctionId]) -> List<FunctionId> {
  var used_by = Map<FunctionId, List<FunctionId>>(), early = List<FunctionId>()
  for id in receivers {
    for use in @functions[id].uses {
      if use.inside != variable.owner {
        used_by.get_or_insert(use.inside, []).push(id)
      } else if use.at < variable.ready_at {
        early.push(id)
      }
    }
  }

  spread(early, id => used_by.get(id) else []).keys()
}

fn callers(calls: [Call]) -> List<FunctionId> { calls.map(call => call.inside) }
