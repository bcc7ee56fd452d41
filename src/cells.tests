// Which functions get a variable's cell, and which get its value.
import server/scenarios
import ./command { expect_choices }

with scenarios

test "a read above a callback gets the value, unless they're in one loop" {
  script: List<Text> = [
    `let n = 0;`,
    `fn add() { n = n + 1; }`,
    `fn once(f) { print(n); f(); }`,
    `fn until(f) {`,
    `  while n < 3 {`,
    `    f();`,
    `  }`,
    `}`,
    `once(add);`,
    `until(add);`,
  ]
  choices = """
    function main: the script's own statements
    function add (line 2): a record, as it's used as a value on line 9
      gets the cell of main's n, which it uses
    function once (line 3): extra arguments, as it's only called directly
      gets the value of main's n, which it uses
    function until (line 4): extra arguments, as it's only called directly
      gets the cell of main's n, which it uses
        not the value, as a call on line 6 may assign to it first
    variable n in main (line 1): a shared cell, as add captures it and line 2 reassigns it
    variable f in once (line 3): stays local, as nothing captures it
    variable f in until (line 4): stays local, as nothing captures it

    """
  expect_choices(script, choices)
}
