// Finds the functions that would go wrong if their caller loaded a cell for them. That load comes
// before the call's own arguments, so the cell has to have a value by then, and has to keep it
// until the function's last use of it.
import ./reach { spread }
import ./usage { Call, FunctionId, Routine, Usage, Use, Variable }

// Why a loaded value may be stale or missing. The first cites a call of the function, and the
// second a call inside it.
pub type Risk = write_in_arguments(call_at: Size) | write_before_use(call_at: Size) | runs_early

// The places of some calls, kept so that each question about them is quick.
type CallSites {
  starts: List<(FunctionId, Size)>,  // Sorted.
  earliest: Map<FunctionId, Call>,   // The one with the least `follows_at` in each function.
}

fn CallSites.new(calls: [Call]) -> CallSites {
  var earliest = Map<FunctionId, Call>()
  for call in calls {
    edit least = earliest.get_or_insert(call.inside, call)
    if call.follows_at < least.follows_at { least = call }
  }

  CallSites { starts: calls.map(call => (call.inside, call.at)).sorted(), earliest }
}

// A call in the arguments begins before the cutoff, unless no use comes in or after it there. Its
// callee then names no function, as in `f(1())`, so it can only fail.
fn CallSites.has_in_arguments(self, call: Call) -> Bool {
  next = @starts.partition_point(start => start <= (call.inside, call.at))
  @starts.get(next) is some(start) and start < (call.inside, call.cutoff)
}

// Returns where a call begins that may run before the use.
fn CallSites.before(self, use: Use) -> Size? {
  call = try @earliest.get(use.inside)
  if call.follows_at <= use.at { call.at } else { none }
}

// The calls that may assign to one variable. `indirect` is none unless a function that may assign
// to it is passed around.
type WritingCalls { direct: CallSites, indirect: read CallSites? }

fn WritingCalls.has_in_arguments(self, call: Call) -> Bool {
  @direct.has_in_arguments(call) or (@indirect?.has_in_arguments(call) else false)
}

fn WritingCalls.before(self, use: Use) -> Size? { @direct.before(use) else @indirect?.before(use) }

// `indirect` has the calls through a value, and the direct calls that may lead to one.
pub type Hazards { functions: [Routine], indirect: CallSites }

pub fn Hazards.new(found: Usage) -> Hazards {
  functions = found.functions[..]
  leading = spread(callers(found.indirect_calls), id => callers(functions[id].calls)).keys()
  indirect = CallSites(found.indirect_calls + leading.flat_map(id => functions[id].calls))
  Hazards { functions, indirect }
}

// Returns those of a variable's receivers that are at risk, each with the first Risk that holds.
pub fn Hazards.at_risk(self, variable: Variable, receivers: [FunctionId]) -> Map<FunctionId, Risk> {
  writing = @writing_calls(variable)
  var risks = Map<FunctionId, Risk>()
  for id in receivers {
    overtaken = @functions[id].calls.first_where(call => writing.has_in_arguments(call))
    if overtaken is some(call) { risks[id] = :write_in_arguments(call.at) }
  }

  for use in variable.uses + receivers.flat_map(id => @functions[id].uses) {
    if use.inside == variable.owner or risks.has(use.inside) { continue }
    if writing.before(use) is some(at) { risks[use.inside] = :write_before_use(at) }
  }

  for id in @may_run_early(variable, receivers) {
    if not risks.has(id) { risks[id] = :runs_early }
  }

  risks
}

fn Hazards.writing_calls(self, variable: Variable) -> WritingCalls {
  // A new call of the owner has a variable of its own, so the owner is no writer of this one.
  writers =
    spread(variable.writers(), id => callers(@functions[id].calls), except: variable.owner).keys()

  direct = CallSites(writers.flat_map(id => @functions[id].calls))
  is_writer_passed = writers.any(id => @functions[id].is_passed_around())
  WritingCalls { direct, indirect: if is_writer_passed { @indirect } else { none } }
}

// The receivers that the owner uses before the variable has a value, and those that they use.
fn Hazards.may_run_early(self, variable: Variable, receivers: [FunctionId]) -> List<FunctionId> {
  var used_by = Map<FunctionId, List<FunctionId>>(), early = List<FunctionId>()
  for id in receivers {
    for use in @functions[id].uses {
      if use.inside != variable.owner {
        used_by.get_or_insert(use.inside, []).push(id)
      } else if use.at < variable.ready_at {
        early.push(id)
      }
    }
  }

  spread(early, id => used_by.get(id) else []).keys()
}

fn callers(calls: [Call]) -> List<FunctionId> { calls.map(call => call.inside) }
