// Follows the reasons for a cell through small scripts whose functions call each other at random.
// Where they should lead is found by trying every set of reasons that could have been given.
import random
import ./compiler
import ./explain { explain }

// A reason ends at the function that gives it, or names the helper that's passed the cell.
type Said = uses | loads_for(Text) | passes_to(Size)

// A goal uses the variable, has a record, or says why it doesn't get the value.
data Helper { calls: List<Size>, uses: Bool, shows: Bool, is_goal: Bool = false }

// The helpers that get the cell are in `said`, and those that get the value are in `loaded`.
data Sample { helpers: List<Helper> = [], said: Map<Size, Said> = Map(), loaded: Set<Size> = Set() }

fn sample(seed: Int, count: Size, goal_rate: F64 = 1.0) -> Sample {
  var rng = random.new(seed), made = Sample {}
  var source = `let n = 0; fn show() { print(n); } let bump = [fn() { n = n + 1; }];`
  for id in 0..count {
    calls = List.filled_by(count, other => Size(other)).filter(_ => rng.chance(1.6 / F64(count)))
    helper = Helper { calls, uses: rng.chance(0.08 * goal_rate), shows: rng.chance(0.5) }
    if rng.chance(0.2 * goal_rate) { source.add("print(f{id});") }
    source.add("fn f{id}() \{")
    if rng.chance(0.05 * goal_rate) { source.add("bump[0]();") }
    if helper.uses {
      source.add(if rng.chance(0.5) { "n;" } else { "n = 1;" })
    }

    if helper.shows { source.add("show();") }
    for other in calls { source.add("f{other}();") }
    source.add("}\n")
    made.helpers.push(helper)
  }

  for id, part in explain(source, compiler.compile(source)).split_text("function f").list()[1..] {
    made.helpers[id].is_goal =
      ["n, which it uses", "a record", "not the value"].any(w => part.contains(w))
    if part.contains("gets the value of main's n") { made.loaded.add(id) }
    (_, some(rest)) = part.cut_text("gets the cell of main's n, ") else continue
    made.said[id] = match rest.lines()[0] {
      "which it uses" => :uses
      why if why.strip_prefix("to load its value for ") is some(name) => :loads_for(name)
      why => :passes_to(why.strip_prefix("to pass on to f")?.to_int() else panic("a false reason"))
    }
  }

  made
}

fn Sample.true_reasons(self, id: Size) -> List<Said> {
  helper = @helpers[id]
  if helper.uses { return [:uses] }
  var reasons = helper.calls.filter(other => @said.has(other)).map(other => Said.passes_to(other))
  if helper.shows { reasons.push(:loads_for("show")) }
  for other in helper.calls {
    if @loaded.has(other) { reasons.push(:loads_for("f{other}")) }
  }

  reasons
}

// Counts the helpers whose reasons reach no goal. Returns none if any go in a circle.
fn Sample.dead_ends(self, said: Map<Size, Said>) -> Int? {
  var count = 0
  for start, _ in said {
    var chain: List<Size> = [start]
    while said[chain[chain.size - 1]] is :passes_to(next) {
      if chain.has(next) { return none }
      chain.push(next)
    }

    if not chain.any(id => @helpers[id].is_goal) { count += 1 }
  }

  count
}

fn Sample.alternatives(self) -> List<Map<Size, Said>> {
  var all: List<Map<Size, Said>> = [Map()]
  for id, _ in @said {
    all = all.flat_map(others => @true_reasons(id).map(reason => with_reason(others, id, reason)))
  }

  all
}

fn with_reason(take said: Map<Size, Said>, id: Size, reason: Said) -> Map<Size, Said> {
  said[id] = reason
  said
}

// Returns how many of the helpers' reasons reach no goal.
fn check(made: Sample) -> Int {
  dead_ends = made.dead_ends(made.said) else panic("the reasons go in a circle")
  for id, reason in made.said {
    expect made.true_reasons(id).has(reason)

    // A helper is only left to load the value if any other reason would go in a circle.
    for other in made.true_reasons(id) {
      if reason is :loads_for(_) and other is :passes_to(_) {
        expect made.dead_ends(with_reason(made.said, id, other)) is none
      }
    }
  }

  // More helpers than this have too many alternatives to try.
  if dead_ends > 0 and made.helpers.size <= 7 {
    fewest = made.alternatives().filter_map(said => made.dead_ends(said)).min()
    expect fewest != 0
    if made.helpers.size <= 5 { expect fewest == dead_ends }
  }

  dead_ends
}

test "a cell's reasons are true, never go in a circle, and reach a goal wherever they can" {
  set_time_limit(120s)
  samples = List.filled_by(6000, seed => sample(seed, count: 2 + seed % 6))
  expect samples.map(check).count(dead_ends => dead_ends > 0) >= 100
  expect samples.count(each => each.said.values().has(:loads_for("show"))) >= 1000
}

test "a cell's reasons are true, and reach a goal wherever they can, for any calls" (
  seed: Int,
  extra: u8,
) {
  _ = check(sample(seed, 2 + extra % 6))
}

test "a cell's reasons are true and free of circles in rings that are too large to search" {
  set_time_limit(120s)
  checked = List.filled_by(1000, seed => check(sample(seed, count: 30, goal_rate: 0.15)))
  expect checked.count(dead_ends => dead_ends > 0) >= 50
}
