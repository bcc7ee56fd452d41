// `for`, `while`, `break` and `continue`, and the variables of each turn.
import server/scenarios
import ./command { expect_choices, expect_finishes, expect_refused }
import ./scripts { outcome }

with scenarios

test "a `for` works out its list once, and sees it grow, shrink and change" {
  say = `fn say(x) { print(x); return x; }`
  expect outcome(say + `for x in say([1, 2]) { print(x); } for x in [] { print(x); }`)
    == "[1, 2]\n1\n2\n"
  expect outcome(`let xs = [1, 0]; for x in xs { print(x); xs[1] = 2; if x == 2 { push(xs, 3); } }`)
    == "1\n2\n3\n"
  expect outcome(`let xs = [1, 2, 3]; for x in xs { print(x); pop(xs); pop(xs); }`) == "1\n"
  expect outcome(`for x in "ab" {}`) == "`for` was given the wrong type of value"
}

test "a list that only a `for` holds isn't collected" {
  source = `for x in [[1], [2]] { let i = 0; while i < 500 { [i]; i = i + 1; } print(x); }`
  expect outcome(source) == "[1]\n[2]\n"
}

test "a loop may grow its list, skip turns and be left early" {
  script: List<Text> = [
    `let work = [1];`,
    `let fs = [];`,
    `for work in work {`,
    `  print(work);`,
    `}`,
    `for w in work {`,
    `  if w < 6 { push(work, w + 1); }`,
    `  if w == 2 { continue; }`,
    `  if w == 4 { break; }`,
    `  push(fs, fn() { return label; });`,
    `  let i = 0;`,
    `  while true { i = i + 1; if i < w { continue; } break; }`,
    `  let label = "turn " + i;`,
    `}`,
    `for f in fs { print(f()); }`,
    `print(work);`,
  ]
  expect_finishes(script, "1\nturn 1\nturn 3\n[1, 2, 3, 4, 5]\n")
}

test "`break` and `continue` act on the innermost loop, of either kind" {
  loops: List<Text> = [`for N in [1, 2, 3] {`, `let N = 0; while N < 3 { N = N + 1;`]
  source = `let x = "outer";`
    + each(loops).replace("N", "a")
    + each(loops).replace("N", "b")
    + `let x = b; if b == 1 { { continue; } } print(a, b); if a < 3 {} else { break; } }`
    + `if a == 1 { continue; } print(x); if a == 3 { let x = 0; break; } } print(x);`
  expect outcome(source) == "1 2\n1 3\n2 2\n2 3\nouter\n3 2\nouter\nouter\n"
}

test "a `return` ends the loops of its own function, and no others" {
  source = `fn first(xs) { for x in xs { for y in x { return y; } } }`
    + `for n in [1, 2] { print(n, first([[], [n * 10, 0], [0]])); } for n in [3] { return; } 1();`
  expect outcome(source) == "1 10\n2 20\n"
}

test "a `let` that's skipped hasn't run, even if another turn's has" {
  jump = each("break;", "continue;")
  ending = each("}", "y = y; }")  // With the assignment, `y` has a cell.
  source = `let fs = []; for x in [1, 2, 3] { push(fs, fn() { return y; }); if x == 2 { `
    + jump
    + `} let y = x; `
    + ending
    + `for f in fs { print(f()); }`
  expect outcome(source) == "1\n`y` is used before its `let` has run"
}

test "a function can't `break` out of the loop that it's written in" {
  script: List<Text> = [`for x in [1] {`, `  fn stop() { break; }`, `  stop();`, `}`]
  expect_refused(script, "line 2, column 15: `break` has no loop around it in its own function")
}

test "each turn of a loop has its own variables, and shares those outside it" {
  source = `let i = 0; let first = nil; while i < 3 { let own = i; i = i + 1;`
    + `if first == nil { first = fn() { own = own + 10; print(own, i); }; } } first(); first();`
  expect outcome(source) == "10 3\n20 3\n"
}

test "functions made in one turn of a `for` share its variable, and no other turn's" {
  script: List<Text> = [
    `let handlers = [];`,
    `for n in [1, 2, 3] {`,
    `  push(handlers, [fn() { n = n * 10; }, fn() { return n; }]);`,
    `}`,
    `handlers[1][0]();`,
    `handlers[1][0]();`,
    `handlers[2][0]();`,
    `for pair in handlers { print(pair[1]()); }`,
    `print(len(handlers), handlers[0]);`,
  ]
  expect_finishes(script, "1\n200\n30\n3 [<function>, <function>]\n")
}

test "the choices list a `for`'s variable, and give no cell for a list that changes" {
  script: List<Text> = [
    `let log = [0];`,
    `fn note(v) { push(log, v); log[0] = v; }`,
    `for n in [1, 2] { push(log, fn() { return n; }); }`,
    `for m in [3] { fn bump() { m = m + 1; } bump(); note(m); }`,
    `for k in log { print(k); }`,
  ]
  choices = """
    function main: the script's own statements
    function note (line 2): extra arguments, as it's only called directly
      gets a copy of main's log, which it uses
    function lambda (`fn` on line 3): a record, as it's used as a value on line 3
      gets a copy of main's n, which it uses
    function bump (line 4): extra arguments, as it's only called directly
      gets the cell of main's m, which it uses
    variable log in main (line 1): copied, as note captures it but it's never reassigned
    variable v in note (line 2): stays local, as nothing captures it
    variable n in main (line 3): copied, as lambda captures it but it's never reassigned
    variable m in main (line 4): a shared cell, as bump captures it and line 4 reassigns it
    variable k in main (line 5): stays local, as nothing captures it

    """
  expect_choices(script, choices)
}
