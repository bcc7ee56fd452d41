test "each kind of choice is explained" {
  source = [
    `let total = 0;`,
    `let step = 2;`,
    `fn add() { total = total + step; }`,
    `fn twice(step) { add(); add(); }`,
    `fn unused() {}`,
    `print(twice, fn() {});`,
  ].join("\n")
  expect explain(source, compiler.compile(source)) == """
    function main: the script's own statements
    function add (line 3): extra arguments, as it's only called directly
      gets the cell of main's total, which it uses
      gets a copy of main's step, which it uses
    function twice (line 4): a record, as it's used as a value on line 6
      gets the cell of main's total, to pass on to add
      gets a copy of main's step, to pass on to add
    function unused (line 5): no extra arguments, as it's never used and captures nothing
    function lambda (`fn` on line 6): an empty record, as it's used as a value on line 6
    variable total in main (line 1): a shared cell, as add captures it and line 3 reassigns it
    variable step in main (line 2): copied, as add captures it but it's never reassigned
    variable step_2 in twice (`step` on line 4): stays local, as nothing captures it

    """
}

test "a variable that's needed before its `let` says where, and how its value arrives" {
  source = [
    `fn add() { total = total + step; }`,
    `let later = add;`,
    `let total = 0;`,
    `let step = 2;`,
  ].join("\n")
  expect explain(source, compiler.compile(source)) == """
    function main: the script's own statements
    function add (line 1): a record, as it's used as a value on line 2
      gets the cell of main's total, which it uses
      gets a copy of main's step, which it uses
    variable later in main (line 2): stays local, as nothing captures it
    variable total in main (line 3): a shared cell, as add captures it and line 1 reassigns it
      needed before its `let`, as line 2 uses add, so its cell starts empty, and the `let` fills it
    variable step in main (line 4): copied, as add captures it but it's never reassigned
      needed before its `let`, as line 2 uses add, so it starts as a placeholder, and the `let` fills in any earlier records

    """
}
