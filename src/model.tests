// A slow model of what the pass should make of a generated script. It reads only the generator's
// notes, and calls none of the pass's code.
import graph
import ./order { Callee, Order, order_of }
import ./sample { Id, Mention, Problem, Role, Script }

// Why a function has to get a variable's cell, and not its value.
pub type Keep =
  | assigns
  | has_record
  | passes_cell_on
  | write_in_arguments
  | write_before_use
  | runs_early

// `needs` holds pairs of a function and an outer variable. `early_needs` has the places where a
// function that needs a variable is named before the variable has a value.
pub data Model {
  script: read Script,
  needs: Set<(Id, Id)>,
  early_needs: Map<Id, List<Mention>>,
  keeps: Map<(Id, Id), Set<Keep>> = Map(),         // For those of `needs` that get the cell.
  blamed: Map<(Id, Id, Keep), Set<Size>> = Map(),  // Where the calls behind one of `keeps` begin.
}

// A function needs the outer variables that it names, and those that the functions which it names
// need.
pub fn Model.new(script: Script) -> Model {
  var model = Model { script, needs: Set(), early_needs: Map() }
  loop {
    known = model.needs.size
    for mention in script.mentions {
      for variable in model.wanted_by(mention) {
        if script.entities[variable].owner != mention.inside {
          model.needs.add((mention.inside, variable))
        }
      }
    }

    if model.needs.size == known { break }
  }

  for mention in script.mentions {
    for variable in model.captures(mention.target) {
      if model.is_before_let(mention, variable) {
        model.early_needs.get_or_insert(variable, []).push(mention)
      }
    }
  }

  order = order_of(script)
  for variable in script.variables() {
    if model.is_cell(variable) { model.find_keeps(variable, order) }
  }

  model
}

fn Model.find_keeps(edit self, variable: Id, order: Order) {
  for mention in @mentions(variable, :assigned) { @keep(mention.inside, variable, :assigns) }

  writing = @writing_calls(variable, order)
  for (outer, inner) in order.in_arguments {
    if outer.callee is :direct(function) and writing.has(inner) {
      @blame(function, variable, :write_in_arguments, outer.at)
    }
  }

  for (function, call, named) in order.later {
    if writing.has(call.callee) and (named == variable or @needs.has((named, variable))) {
      @blame(function, variable, :write_before_use, call.at)
    }
  }

  // A chain of functions can't have more links than this.
  links = @script.mentions.filter(mention => @needs.has((mention.target, variable)))
  for _ in links {
    for link in links {
      is_in_early = @keeps.get((link.inside, variable))?.has(:runs_early) else false
      if is_in_early or @is_before_let(link, variable) { @keep(link.target, variable, :runs_early) }
      if link.role == :value { @keep(link.target, variable, :has_record) }
      if @keeps.has((link.target, variable)) { @keep(link.inside, variable, :passes_cell_on) }
    }
  }
}

fn Model.keep(edit self, function: Id, variable: Id, why: Keep) {
  if @needs.has((function, variable)) { @keeps.get_or_insert((function, variable), Set()).add(why) }
}

fn Model.blame(edit self, function: Id, variable: Id, why: Keep, call_at: Size) {
  @keep(function, variable, why)
  @blamed.get_or_insert((function, variable, why), Set()).add(call_at)
}

// Whether a function assigns to a variable, has a record, or passes the cell on to such a function.
pub fn Model.gets_cell_anyway(self, function: Id, variable: Id) -> Bool {
  graph
    .reachable([function], id => @cell_takers(id, variable))
    .any(id => @keeps.get((id, variable))?.any(why => why is :assigns | :has_record) else false)
}

// The functions that this one hands a variable's cell to.
pub fn Model.cell_takers(self, function: Id, variable: Id) -> List<Id> {
  @named_in(function).filter(id => @keeps.has((id, variable)))
}

// The calls that may assign to a variable that's already there.
fn Model.writing_calls(self, variable: Id, order: Order) -> Set<Callee> {
  owner = @script.entities[variable].owner
  writes = @mentions(variable, :assigned).filter(mention => mention.inside != owner)
  direct = leading_to(
    writes.map(mention => Callee.direct(mention.inside)),
    order.calls.filter(call => call.0 != owner),
  )
  if not direct.any(callee => callee is :direct(id) and @has_record(id)) { return direct }
  direct.union(leading_to([:unknown], order.calls))
}

fn leading_to(ends: [Callee], calls: Set<(Id, Callee)>) -> Set<Callee> {
  var found = Set.of(ends)
  loop {
    known = found.size
    for (function, callee) in calls {
      if found.has(callee) { found.add(:direct(function)) }
    }

    if found.size == known { return found }
  }
}

pub fn Model.gets_value(self, function: Id, variable: Id) -> Bool {
  @needs.has((function, variable)) and not @keeps.has((function, variable)) and @is_cell(variable)
}

// The variables that have to be at hand where something is named.
fn Model.wanted_by(self, mention: Mention) -> List<Id> {
  if @script.entities[mention.target].is_function { return @captures(mention.target) }
  [mention.target]
}

// The variables that a function needs, in the order of their declarations.
pub fn Model.captures(self, function: Id) -> List<Id> {
  @needs
    .filter(pair => pair.0 == function)
    .map(pair => pair.1)
    .sorted_by(id => @script.entities[id].at)
}

pub fn Model.mentions(self, target: Id, role: Role) -> List<Mention> {
  @script.mentions.filter(mention => mention.target == target and mention.role == role)
}

// What a function's own code names, once for each mention.
pub fn Model.named_in(self, function: Id) -> List<Id> {
  @script.mentions.filter(mention => mention.inside == function).map(mention => mention.target)
}

pub fn Model.has_record(self, function: Id) -> Bool { not @mentions(function, :value).is_empty() }
pub fn Model.is_captured(self, variable: Id) -> Bool { @needs.any(pair => pair.1 == variable) }

pub fn Model.is_cell(self, variable: Id) -> Bool {
  @is_captured(variable) and not @mentions(variable, :assigned).is_empty()
}

// Whether a mention is in a variable's owner, where the variable has no value yet.
fn Model.is_before_let(self, mention: Mention, id: Id) -> Bool {
  variable = @script.entities[id]
  ready_at = variable.ready_at else panic("every variable was declared")
  mention.inside == variable.owner and mention.at < ready_at
}

pub fn Model.is_needed_early(self, variable: Id) -> Bool { @early_needs.has(variable) }

// Every reason to refuse the script.
pub fn Model.mistakes(self) -> List<Problem> {
  var mistakes = copy @script.misuses
  for mention in @script.mentions {
    target = @script.entities[mention.target]
    if not target.is_function and @is_before_let(mention, mention.target) {
      message = "`{target.name}` is used before its `let` has run"
      mistakes.push(Problem { message, at: mention.at })
    }
  }

  mistakes
}
