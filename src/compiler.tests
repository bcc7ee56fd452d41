import ./compare
import ./explain { explain }
import ./explain_model { expect_true_explanation }
import ./flat_model { expect_flat_program }
import ./helper_generator { generate_helpers }
import ./list_generator { generate_with_lists }
import ./machine { Budget }
import ./model { Keep, Model }
import ./plain_generator { generate_plain }
import ./reference { Event, ListEvent, Outcome }
import ./sample { Problem, Script, script_id }
import ./scripts { outcome }

const counter: Str = embed "../examples/counter.nest"

test "an empty script prints nothing, and finishes" { expect outcome("") == "" }

test "a script with one damaged byte is refused, or flattened correctly" {
  replacements: List<Text> = [
    "",
    " ",
    "0",
    "a",
    "(",
    ")",
    "\{",
    "}",
    ";",
    "*",
    "@",
    "-",
    "=",
    "\"",
    "é",
  ]
  for at in 0..counter.size {
    for replacement in replacements {
      compiled = compile("{counter[..at]}{replacement}{counter[at + 1..]}") catch _ { continue }

      budget = Budget { steps: 100 }
      original = machine.run(compiled.script, budget)
      expect original.ending != :faulted(:malformed)
      expect compare.judge(original, machine.run_flat(compiled.flat, budget)) == :same
    }
  }
}

fn expect_model_choices(model: Model, compiled: Compiled) {
  entities = model.script.entities
  for id, entity in entities {
    if id == script_id { continue }
    match compiled.found.meanings[entity.at] {
      :variable(variable) => {
        expect not entity.is_function
        expect (compiled.made.storage[variable] == :cell) == model.is_cell(id)
        expect (compiled.made.early_needs[variable] is not none) == model.is_needed_early(id)
      }
      :function(function) => {
        chosen = compiled.made.functions[function]
        expect entity.is_function
        expect (chosen.convention == :record) == model.has_record(id)
        expect chosen.captures.keys().map(each => compiled.found.variables[each].name.at)
          == model.captures(id).map(each => entities[each].at)
      }
      :builtin(_) => panic("a declaration isn't a built-in")
    }
  }
}

fn expect_outcome(script: Script, compiled: Compiled, expected: Outcome) {
  ending = match expected.failure {
    none => "finished"
    some(failure) => "error on line {script.line_at(failure.at)}: {failure.message}"
  }

  original = machine.run(compiled.script)
  expect compare.describe(original, script.text) == "{expected.output}[{ending}]\n"

  flat = machine.run_flat(compiled.flat)
  expect flat.output == expected.output
  expect flat.ending == original.ending
}

// With just enough of a limit both versions run to their end, and with less, neither does.
fn expect_exact_limits(compiled: Compiled, expected: Outcome) {
  enough = Budget { steps: expected.steps, depth: expected.depth }
  expect verdict(compiled, enough) == :same
  if expected.steps > 0 {
    expect verdict(compiled, Budget { steps: expected.steps - 1 }) == :undecided
  }

  if expected.depth > 0 {
    expect verdict(compiled, Budget { depth: expected.depth - 1 }) == :undecided
  }
}

fn verdict(compiled: Compiled, budget: Budget) -> compare.Verdict {
  compare.judge(machine.run(compiled.script, budget), machine.run_flat(compiled.flat, budget))
}

// What became of a script, in the words that the user is given, and what its run did.
data Checked {
  ending: Text,
  is_refused: Bool = false,
  events: Set<Event> = Set(),
  list_events: Set<ListEvent> = Set(),
  hands_value: Bool = false,
  lone_keeps: List<Keep> = [],  // Each was some function's only reason to get a cell.
}

fn check_script(script: Script, seed: Int) -> Checked {
  model = Model(script)
  compiled = compile(script.text) catch e {
    expect model.mistakes().has(Problem { message: e.message, at: e.at })
    return Checked { ending: e.message, is_refused: true }
  }

  expect model.mistakes().is_empty()
  expect_model_choices(model, compiled)
  flat_names = expect_flat_program(model, compiled.flat)
  expect_true_explanation(model, flat_names, explain(script.text, compiled))

  expected = reference.run(script)
  expect_outcome(script, compiled, expected)
  if seed % 4 == 0 { expect_exact_limits(compiled, expected) }  // It takes six more runs.
  Checked {
    ending: expected.failure?.message else "finished",
    events: expected.events,
    list_events: expected.list_events,
    hands_value: model.needs.any(pair => model.gets_value(pair.0, pair.1)),
    lone_keeps: model.keeps.values().filter(each => each.size == 1).flat_map(each => each.keys()),
  }
}

// A part of each reason for a refusal, and of each error.
const bad_endings: List<Text> = [
  "is used before",
  "isn't declared",
  "declared twice",
  "can't be assigned to",
  "but is given",
  "wrong type",
  "neither true",
  "isn't a function",
  "but was given",
  "by zero",
  "64 bits",
]

const late_events: List<Event> = [
  :late_read_of_copy,
  :late_read_of_cell,
  :late_read_of_nil,
  :late_write,
  :late_use_from_helper,
]

test "generated scripts are refused, flattened, explained and run as the models say" {
  set_time_limit(120s)
  var checked = List<Checked>()
  for seed in 0..4000 { checked.push(check_script(generate_plain(seed), seed)) }

  // The generator has to go on reaching each feature, and each way that a script can end.
  expect checked.count(each => each.ending == "finished") >= 1200
  for event in Event.all { expect checked.count(each => each.events.has(event)) >= 100 }
  for event in late_events {
    expect checked.count(each => each.events.has(event) and each.ending == "finished") >= 50
  }

  // A refusal and an error have the same words here.
  expect checked.count(each => each.is_refused and each.ending.contains("is used before")) >= 10
  for part in bad_endings {
    expect checked.count(each => each.ending.contains(part)) >= 10
  }
}

// The refusals and errors that come with lists and loops.
const bad_list_endings: List<Text> = [
  "is built in",
  "but is given 0",
  "is outside a list",
  "index -",
  "an empty list",
  "`[]` was given the wrong",
  "`len` was given the wrong",
  "`push` was given the wrong",
  "`pop` was given the wrong",
  "`for` was given the wrong",
  "`break` has no loop",
  "`continue` has no loop",
]

test "generated scripts with lists and loops match the models" {
  set_time_limit(120s)
  checked = List.filled_by(3000, seed => check_script(generate_with_lists(seed), seed))
  expect checked.count(each => each.ending == "finished") >= 800
  for event in ListEvent.all {
    expect checked.count(each => each.list_events.has(event)) >= 50
  }

  for part in bad_list_endings {
    expect checked.count(each => each.ending.contains(part)) >= 3
  }
}

test "generated scripts of helpers that share variables match the models" {
  set_time_limit(120s)
  checked = List.filled_by(3000, seed => check_script(generate_helpers(seed), seed))
  finished = checked.filter(each => each.ending == "finished")
  expect finished.count(each => each.hands_value) >= 1000
  for why in Keep.all {
    expect finished.count(each => each.lone_keeps.has(why)) >= 50
  }
}

// These get new seeds from `stet test --for`.
test "any generated script matches the models" (seed: Int, has_lists: Bool) {
  script = if has_lists { generate_with_lists(seed) } else { generate_plain(seed) }
  _ = check_script(script, seed)
}

test "any generated script of helpers matches the models" (seed: Int) {
  _ = check_script(generate_helpers(seed), seed)
}
