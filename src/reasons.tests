// The reasons that the choices give for a cell. chooser.tests tries them on random calls.
import server/scenarios
import ./command { expect_choices }
import ./compiler
import ./explain { explain }

with scenarios

// What the functions after `show` and `bump` are said to get.
fn said_to_get(rest: Str) -> List<Text> {
  source = `let n = 0; fn show() { print(n); } fn bump() { n = n + 1; }` + rest
  text = explain(source, compiler.compile(source))
  text.lines().filter_map(line => line.strip_prefix("  gets "))[2..].map(line => "{line}")
}

test "a cell is said to be passed on to a function that takes the cell" {
  expect said_to_get(`fn both() { show(); bump(); }`)
    == ["the cell of main's n, to pass on to bump"]
  expect said_to_get(`fn make() { show(); return fn() { show(); }; }`) == [
    "the cell of main's n, to pass on to make_lambda",
    "the cell of main's n, to load its value for show",
  ]
}

test "two functions that pass each other a cell aren't each other's reason" {
  expect said_to_get(`fn a() { show(); b(); } fn b() { show(); a(); } print(a);`)
    == ["the cell of main's n, to load its value for show", "the cell of main's n, to pass on to a"]
}

test "a function that gets the cell only to load it says so, and why" {
  script: List<Text> = [
    `let n = 0;`,
    `fn show() { print(n); }`,
    `fn add() { n = n + 1; }`,
    `fn run(f) { f(); show(); }`,
    `run(add);`,
  ]
  choices = """
    function main: the script's own statements
    function show (line 2): extra arguments, as it's only called directly
      gets the value of main's n, which it uses
    function add (line 3): a record, as it's used as a value on line 5
      gets the cell of main's n, which it uses
    function run (line 4): extra arguments, as it's only called directly
      gets the cell of main's n, to load its value for show
        not the value, as a call on line 4 may assign to it first
    variable n in main (line 1): a shared cell, as show captures it and line 3 reassigns it
    variable f in run (line 4): stays local, as nothing captures it

    """
  expect_choices(script, choices)
}

test "the reasons for a cell lead out of a ring, to the function that assigns" {
  script: List<Text> = [
    `let n = 0;`,
    `fn show() { print(n); }`,
    `fn add() { n = n + 1; }`,
    `fn step() { add(); }`,
    `fn a(k) { show(); if k > 0 { b(k); } }`,
    `fn b(k) { step(); a(k - 1); }`,
    `a(2);`,
  ]
  choices = """
    function main: the script's own statements
    function show (line 2): extra arguments, as it's only called directly
      gets the value of main's n, which it uses
    function add (line 3): extra arguments, as it's only called directly
      gets the cell of main's n, which it uses
    function step (line 4): extra arguments, as it's only called directly
      gets the cell of main's n, to pass on to add
    function a (line 5): extra arguments, as it's only called directly
      gets the cell of main's n, to pass on to b
    function b (line 6): extra arguments, as it's only called directly
      gets the cell of main's n, to pass on to step
    variable n in main (line 1): a shared cell, as show captures it and line 3 reassigns it
    variable k in a (line 5): stays local, as nothing captures it
    variable k in b (line 6): stays local, as nothing captures it

    """
  expect_choices(script, choices)
}

test "the reasons for a cell lead out of a ring, to a function with a record" {
  script: List<Text> = [
    `let n = 0;`,
    `fn show() { print(n); }`,
    `fn later() { show(); }`,
    `fn a(k) { show(); if k > 0 { b(k); } }`,
    `fn b(k) { a(k - 1); return later; }`,
    `n = 1;`,
    `a(1);`,
  ]
  choices = """
    function main: the script's own statements
    function show (line 2): extra arguments, as it's only called directly
      gets the value of main's n, which it uses
    function later (line 3): a record, as it's used as a value on line 5
      gets the cell of main's n, to load its value for show
    function a (line 4): extra arguments, as it's only called directly
      gets the cell of main's n, to pass on to b
    function b (line 5): extra arguments, as it's only called directly
      gets the cell of main's n, to pass on to later
    variable n in main (line 1): a shared cell, as show captures it and line 6 reassigns it
    variable k in a (line 4): stays local, as nothing captures it
    variable k in b (line 5): stays local, as nothing captures it

    """
  expect_choices(script, choices)
}

test "a ring's only way out may leave one reason that reaches no goal" {
  script: List<Text> = [
    `let n = 0;`,
    `fn show() { print(n); }`,
    `fn a() { b(); }`,
    `fn b() { show(); a(); }`,
    `n = 1;`,
    `print(a);`,
  ]
  choices = """
    function main: the script's own statements
    function show (line 2): extra arguments, as it's only called directly
      gets the value of main's n, which it uses
    function a (line 3): a record, as it's used as a value on line 6
      gets the cell of main's n, to pass on to b
    function b (line 4): extra arguments, as it's only called directly
      gets the cell of main's n, to load its value for show
    variable n in main (line 1): a shared cell, as show captures it and line 5 reassigns it

    """
  expect_choices(script, choices)
}
