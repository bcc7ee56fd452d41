test "each kind of choice is explained" {
  source = [
    `let total = 0;`,
    `let step = 2;`,
    `fn add() { total = total + step; }`,
    `fn twice(step) { add(); add(); }`,
    `fn unused() {}`,
    `print(twice, fn() {});`,
  ].join("\n")
  expect explain(source, compiler.compile(source)) == """
    function main: the script's own statements
    function add (line 3): extra arguments, as it's only called directly
      gets the cell of main's total, which it uses
      gets a copy of main's step, which it uses
    function twice (line 4): a record, as it's used as a value on line 6
      gets the cell of main's total, to pass on to add
      gets a copy of main's step, to pass on to add
    function unused (line 5): no extra arguments, as it's never used and captures nothing
    function lambda (`fn` on line 6): an empty record, as it's used as a value on line 6
    variable total in main (line 1): a shared cell, as add captures it and line 3 reassigns it
    variable step in main (line 2): copied, as add captures it but it's never reassigned
    variable step_2 in twice (`step` on line 4): stays local, as nothing captures it

    """
}

test "a variable that's needed before its `let` says where, and how its value arrives" {
  source = [
    `fn add() { total = total + step; }`,
    `let later = add;`,
    `let total = 0;`,
    `let step = 2;`,
  ].join("\n")
  expect explain(source, compiler.compile(source)) == """
    function main: the script's own statements
    function add (line 1): a record, as it's used as a value on line 2
      gets the cell of main's total, which it uses
      gets a copy of main's step, which it uses
    variable later in main (line 2): stays local, as nothing captures it
    variable total in main (line 3): a shared cell, as add captures it and line 1 reassigns it
      needed before its `let`, as line 2 uses add, so its cell starts empty, and the `let` fills it
    variable step in main (line 4): copied, as add captures it but it's never reassigned
      needed before its `let`, as line 2 uses add, so it starts as a placeholder, and the `let` fills in any earlier records

    """
}

// What the functions after `show` and `bump` are said to get.
fn said_to_get(rest: Str) -> List<Text> {
  source = `let n = 0; fn show() { print(n); } fn bump() { n = n + 1; }` + rest
  text = explain(source, compiler.compile(source))
  text.lines().filter_map(line => line.strip_prefix("  gets "))[2..].map(line => "{line}")
}

test "a cell is said to be passed on to a function that takes the cell" {
  expect said_to_get(`fn both() { show(); bump(); }`)
    == ["the cell of main's n, to pass on to bump"]
  expect said_to_get(`fn make() { show(); return fn() { show(); }; }`) == [
    "the cell of main's n, to pass on to make_lambda",
    "the cell of main's n, to load its value for show",
  ]
}

test "two functions that pass each other a cell aren't each other's reason" {
  expect said_to_get(`fn a() { show(); b(); } fn b() { show(); a(); } print(a);`)
    == ["the cell of main's n, to load its value for show", "the cell of main's n, to pass on to a"]
}
