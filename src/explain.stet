// Puts a plan's choices, and the reasons for them, into words.
import scan
import ./captures { Capture }
import ./compiler { Compiled }
import ./early { EarlyNeed }
import ./hazards { Risk }
import ./usage { FunctionId, Use, VariableId, script_id }

type Explainer { compiled: read Compiled, lines: scan.LineIndex }

pub fn explain(source: Str, compiled: Compiled) -> Text {
  explainer = Explainer { compiled, lines: scan.LineIndex(source) }
  var text = ""
  for id, function in compiled.made.functions {
    text.add("function {explainer.function(id)}\n")
    for variable, capture in function.captures {
      text.add("  {explainer.capture(variable, capture)}\n")
      if capture.risk is some(risk) { text.add("    not the value, as {explainer.risk(risk)}\n") }
    }
  }

  for id in 0..compiled.found.variables.size {
    text.add("variable {explainer.variable(id)}\n")
    if compiled.made.early_needs[id] is some(need) {
      text.add("  {explainer.early_need(id, need)}\n")
    }
  }

  text
}

fn Explainer.function_name(self, id: FunctionId) -> Str { @compiled.flat_names.functions[id] }

// Says where something was declared, and under what name if that has changed.
fn Explainer.origin(self, flat_name: Str, source_name: Str, at: Size) -> Text {
  line = "line {@lines.line_at(at)}"
  if flat_name == source_name { line } else { "`{source_name}` on {line}" }
}

fn evidence(uses: [Use], is_wanted: fn(Use) -> Bool) -> Use {
  uses.first_where(is_wanted) else panic("a choice is made because of some use")
}

fn Explainer.function(self, id: FunctionId) -> Text {
  name = @function_name(id)
  if id == script_id { return "{name}: the script's own statements" }

  function = @compiled.found.functions[id]
  "{name} ({@origin(name, function.name?.text else "fn", function.at)}): {@convention(id)}"
}

fn Explainer.convention(self, id: FunctionId) -> Text {
  uses = @compiled.found.functions[id].uses
  chosen = @compiled.made.functions[id]
  match chosen.convention {
    :arguments => {
      how = if uses.is_empty() { "never used" } else { "only called directly" }
      if chosen.captures.is_empty() {
        "no extra arguments, as it's {how} and captures nothing"
      } else {
        "extra arguments, as it's {how}"
      }
    }
    :record => {
      record = if chosen.captures.is_empty() { "an empty record" } else { "a record" }
      passed = evidence(uses, use => use.access == :value)
      "{record}, as it's used as a value on line {@lines.line_at(passed.at)}"
    }
  }
}

fn Explainer.capture(self, id: VariableId, capture: Capture) -> Text {
  what = match capture.form {
    :copied => "a copy"
    :loaded => "the value"
    :cell => "the cell"
  }

  owner = @function_name(@compiled.found.variables[id].owner)
  why = match capture.reason {
    :uses_it => "which it uses"
    :passes_to(other) => "to pass on to {@function_name(other)}"
    :loads_for(other) => "to load its value for {@function_name(other)}"
  }

  "gets {what} of {owner}'s {@compiled.flat_names.variables[id]}, {why}"
}

fn Explainer.risk(self, risk: Risk) -> Text {
  match risk {
    :write_in_arguments(at) =>
      "the arguments of a call on line {@lines.line_at(at)} may assign to it"
    :write_before_use(at) => "a call on line {@lines.line_at(at)} may assign to it first"
    :runs_early => "it may run before the variable's `let`"
  }
}

fn Explainer.variable(self, id: VariableId) -> Text {
  name = @compiled.flat_names.variables[id]
  variable = @compiled.found.variables[id]
  origin = @origin(name, variable.name.text, variable.name.at)
  "{name} in {@function_name(variable.owner)} ({origin}): {@storage(id)}"
}

fn Explainer.storage(self, id: VariableId) -> Text {
  variable = @compiled.found.variables[id]
  match @compiled.made.storage[id] {
    :local => "stays local, as nothing captures it"
    :copied => "copied, as {@captor(id)} captures it but it's never reassigned"
    :cell => {
      line = @lines.line_at(evidence(variable.uses, use => use.access == :write).at)
      "a shared cell, as {@captor(id)} captures it and line {line} reassigns it"
    }
  }
}

fn Explainer.early_need(self, id: VariableId, need: EarlyNeed) -> Text {
  why = "line {@lines.line_at(need.at)} uses {@function_name(need.function)}"
  how = if @compiled.made.storage[id] == :cell {
    "its cell starts empty, and the `let` fills it"
  } else {
    "it starts as a placeholder, and the `let` fills in any earlier records"
  }

  "needed before its `let`, as {why}, so {how}"
}

fn Explainer.captor(self, id: VariableId) -> Str {
  variable = @compiled.found.variables[id]
  @function_name(evidence(variable.uses, use => use.inside != variable.owner).inside)
}
