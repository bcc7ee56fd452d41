// Checks every line of a generated script's explanation against the model. Where several reasons
// are true, any one of them will do.
import ./model { Keep, Model }
import ./sample { Id, script_id }

// `names` are those in the flat program. `passes_to` has each function that was said to get a
// variable for another, and says which.
type Reader {
  model: read Model,
  names: read Map<Id, Text>,
  lines: List<Str>,
  done: Size = 0,
  passes_to: Map<(Id, Id), Id> = Map(),
}

pub fn expect_true_explanation(model: Model, names: Map<Id, Text>, explanation: Str) {
  var reader = Reader { model, names, lines: explanation.lines() }
  for function in model.script.functions() {
    _ = reader.expect_one_of(reader.function_lines(function))
    for variable in model.captures(function) { reader.expect_capture(function, variable) }
  }

  for variable in model.script.variables() {
    _ = reader.expect_one_of(reader.variable_lines(variable))
    if model.is_needed_early(variable) { _ = reader.expect_one_of(reader.early_lines(variable)) }
  }

  expect reader.done == reader.lines.size

  // Following the reasons has to end at a function that uses the variable, and not go in a circle.
  for (start, variable) in model.needs {
    var function = start
    for _ in 0..reader.passes_to.size {
      function = reader.passes_to.get((function, variable)) else break
    }

    expect not reader.passes_to.has((function, variable))
  }

  for (function, variable), cause in reader.passes_to {
    if model.keeps.has((function, variable)) and model.gets_value(cause, variable) {
      reader.expect_no_better_reason(function, variable)
    }
  }
}

// Any function that this one gives the cell to has reasons that lead back to it.
fn Reader.expect_no_better_reason(self, function: Id, variable: Id) {
  for taker in @model.cell_takers(function, variable) {
    var last = taker
    while last != function and @passes_to.get((last, variable)) is some(next) { last = next }
    expect last == function
  }
}

// Reads the next line, and returns which of the true ones it is.
fn Reader.expect_one_of(edit self, true_lines: [Text]) -> Size {
  expect @done < @lines.size
  line: Text = @lines[@done]
  @done += 1
  expect true_lines.has(line)
  true_lines.find(line) else panic("it was just found")
}

fn Reader.origin(self, id: Id) -> Text {
  entity = @model.script.entities[id]
  line = "line {@model.script.line_at(entity.at)}"
  if @names[id] == entity.name { line } else { "`{entity.name_or("fn")}` on {line}" }
}

fn Reader.function_lines(self, id: Id) -> List<Text> {
  if id == script_id {
    return ["function {@names[id]}: the script's own statements"]
  }

  start = "function {@names[id]} ({@origin(id)})"
  is_empty = @model.captures(id).is_empty()
  if @model.has_record(id) {
    record = if is_empty { "an empty record" } else { "a record" }
    lines = @model.mentions(id, :value).map(mention => @model.script.line_at(mention.at))
    return lines.map(line => "{start}: {record}, as it's used as a value on line {line}")
  }

  how = if @model.mentions(id, :called).is_empty() { "never used" } else { "only called directly" }
  if is_empty {
    return ["{start}: no extra arguments, as it's {how} and captures nothing"]
  }

  ["{start}: extra arguments, as it's {how}"]
}

fn Reader.expect_capture(edit self, function: Id, variable: Id) {
  var what = if @model.is_cell(variable) { "the cell" } else { "a copy" }
  if @model.gets_value(function, variable) { what = "the value" }
  start = "  gets {what} of {@names[@model.script.entities[variable].owner]}'s {@names[variable]}"
  causes =
    @model.named_in(function).filter(id => id == variable or @model.needs.has((id, variable)))
  true_lines = causes.map(id => {
    if id == variable {
      "{start}, which it uses"
    } else if @model.keeps.has((function, variable)) and @model.gets_value(id, variable) {
      "{start}, to load its value for {@names[id]}"
    } else {
      "{start}, to pass on to {@names[id]}"
    }
  })

  cause = causes[@expect_one_of(true_lines)]
  if cause != variable { @passes_to[(function, variable)] = cause }

  risks = @risk_lines(function, variable)
  if not risks.is_empty() { _ = @expect_one_of(risks) }
}

// The true ways to say why a function doesn't get the value. It's empty if nothing should be said.
fn Reader.risk_lines(self, function: Id, variable: Id) -> List<Text> {
  keeps = @model.keeps.get((function, variable)) else return []
  if @model.gets_cell_anyway(function, variable) { return [] }

  start = "    not the value, as"
  if keeps.has(:write_in_arguments) {
    @blamed_lines(function, variable, :write_in_arguments)
      .map(line => "{start} the arguments of a call on line {line} may assign to it")
  } else if keeps.has(:write_before_use) {
    @blamed_lines(function, variable, :write_before_use)
      .map(line => "{start} a call on line {line} may assign to it first")
  } else if keeps.has(:runs_early) {
    ["{start} it may run before the variable's `let`"]
  } else {
    []
  }
}

fn Reader.blamed_lines(self, function: Id, variable: Id, why: Keep) -> List<Int> {
  @model.blamed[(function, variable, why)].map(at => @model.script.line_at(at))
}

fn Reader.variable_lines(self, id: Id) -> List<Text> {
  script = @model.script
  owner = script.entities[id].owner
  start = "variable {@names[id]} in {@names[owner]} ({@origin(id)})"
  captors = script.mentions
    .filter(mention => mention.target == id and mention.inside != owner)
    .map(mention => "{@names[mention.inside]} captures it")
  if captors.is_empty() { return ["{start}: stays local, as nothing captures it"] }

  writes = @model.mentions(id, :assigned).map(mention => script.line_at(mention.at))
  if writes.is_empty() {
    return captors.map(captor => "{start}: copied, as {captor} but it's never reassigned")
  }

  captors.flat_map(captor => {
    writes.map(line => "{start}: a shared cell, as {captor} and line {line} reassigns it")
  })
}

fn Reader.early_lines(self, id: Id) -> List<Text> {
  how = if @model.is_cell(id) {
    "its cell starts empty, and the `let` fills it"
  } else {
    "it starts as a placeholder, and the `let` fills in any earlier records"
  }

  @model.early_needs[id].map(mention => {
    line = @model.script.line_at(mention.at)
    "  needed before its `let`, as line {line} uses {@names[mention.target]}, so {how}"
  })
}
