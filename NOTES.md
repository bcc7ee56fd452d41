# Notes

## Rules that must always hold
1. The flat program prints what my program prints, and ends the same way.
2. No output function refers to another function's local variable, and none is nested.
3. Two functions that share a changing variable always see each other's writes, so a function that
   assigns to another's variable receives its cell.
4. A variable is moved into a shared cell only if it's both captured and reassigned. Changing the
   list that it holds isn't reassigning it.
5. A function that's only called directly gets extra arguments. One that's passed around gets a
   record.
6. A function receives every outer variable that it needs, and no others. All that the choices say
   of this is true: whether it gets a copy, the value or the cell, the reason, any cause for keeping
   the cell, and that a cell which is passed on really goes to the function named.
7. I'm never told that the two versions agree unless both ran to their end and did the same.
8. My script is refused only for a mistake that it really has.
9. Neither version ever reads or assigns a variable before its `let` has run: both stop there with
   the same error. After it has run, every function sees the value, wherever its record was built.
10. In both versions, everything that holds a list sees every change to it.
11. Functions made in one turn of a `for` share that turn's variable, and never another turn's.

## Other rules

### Reading a script
- A line ends at LF, CR LF or a lone CR.
- `for`, `in`, `break` and `continue` are reserved words.
- `-9223372036854775808` isn't a literal, as `-` is an operator. `-9223372036854775807 - 1` works.
- A statement that begins with `fn(` is an expression, so it needs its `;`.
- These are refused before anything runs: an undeclared name, a name declared twice in a block,
  assigning to a `fn`'s name, a direct call with the wrong number of arguments, a built-in that isn't
  called directly, and `break` or `continue` with no loop around it in its own function. Only one
  mistake is reported.

### Names and variables
- A function's parameters and a `for`'s variable belong to the body's block.
- A script's own `len`, `push` or `pop` hides the built-in in its whole block, and only there.
- `let f = fn…` is the same as `fn f…` if `f` is never assigned to. Storing a function in any other
  way, even by `let g = f;` or in a list, counts as passing it around.
- Each run of a block, such as a turn of a loop, has new variables. One has no value until its whole
  `let` has run, so none if `break` or `continue` skips that, except that the function in
  `let f = fn…` may use `f`. `nil` is a value like any other.
- Using a variable before then stops the run with "`x` is used before its `let` has run", under the
  script's name for it. An assignment works out its right side first. Only handing the variable on
  is no error.

### The flat program
- A script's top-level variables are locals of `main`, and are captured like any others.
- Captures, assignments and uses above a `let` count wherever they're written, even in code that
  never runs.
- A function that's passed around takes a record even if it's empty, and even in its direct calls.
  The record is built at each use, unless the user's own record has the same fields.
- A function with extra arguments gets the value of a variable that lives in a cell, unless it
  assigns to the variable, has to pass the cell on (as it does to any record), or one of these holds:
  - The arguments of some call of it make a call that may assign to the variable.
  - It reads the variable, or hands it on, after a call that may assign to it. That means further
    down in its text than the call's `)`, or anywhere in a loop around the call.
  - It may run before the variable's `let`: the variable's own function calls it or passes it around
    above that `let` or inside it, or a function for which this holds does so anywhere.
- A direct call may assign to a variable if the function called does, or makes a call that may. A
  call through a value may if any function that's passed around may. A new call of the variable's
  own function has a new variable, so only the calls through a value that it leads to count.
- A nested function's flat name begins with the name that its parent has in the script, and an
  anonymous one is called `lambda`. A name that would clash gets a number. A script's own `len`,
  `push` or `pop` keeps its name.

### The choices
- A "not the value" line gives the first of those three causes that holds. The first cites a call of
  the function, and the second a call inside it, by the line where the callee begins. There's no such
  line if the function gets the cell anyway: it assigns to the variable, has a record, or passes the
  cell on, directly or through others, to one that does.
- Following the reasons for a cell never goes in a circle. Wherever it can, it reaches a function
  that uses the variable, has a record or says why it doesn't get the value. A function that's left
  to name one that gets the value says "to load its value for f".
- In some rings of calls, not every function's reason can lead there. In
  `fn a() { b(); } fn b() { show(); a(); } print(a);`, `a` has to name `b`, so `b` can't name `a`,
  which has the record. The choices leave the fewest such functions in a ring of up to five, and in a
  larger one with few calls. In other rings they use the shortest ways out, which may leave more.

### Running
- Division rounds toward zero. A function that doesn't return a value gives `nil`, and a `return` at
  the top level ends the script.
- A list's items are worked out from left to right. `xs[i] = e;` works out the list, the index and
  `e`, in that order, and only then checks them.
- `print` works out all its arguments before showing any. `+` joins a string to a list's text as it
  is once both operands have been worked out.
- A list equals only itself. `!`, `&&` and `||` fail on one with the error for a condition, and other
  operators say that it's the wrong type.
- `for x in e` works out `e` once, where this `x` isn't visible. It takes items by rising index
  until that reaches the list's current length. Moving on doesn't reassign `x`, and assigning to `x`
  leaves the list alone.
- These are errors as a script runs: overflow, division by zero, an operand of the wrong type, a
  condition that isn't `true` or `false`, a bad call through a value, comparing two functions, a
  string of over 2^56 bytes, an index outside its list, even a negative one, and `pop` of an empty
  list. `[]`, `len`, `push`, `pop` and `for` take only lists, so a string is the wrong type.
- An error in `xs[i]` is on the line where `xs` begins, as a call's is where its callee begins. Line
  numbers in the flat run are the flat program's.
- A built-in is neither a step for `--max-steps` nor an unfinished call for `--max-depth`.

### Time and memory
- A list that a run builds may have a million items, or be nested a million deep, and is still
  built, printed and compared in seconds. Lists that nothing can reach are freed.
- A call takes about as long wherever it stands in a list, or among another call's arguments.
- Comparing strings is exact, and stops at the first difference. It skips the parts that they share
  and those that were compared lately, so asking again about a long or growing string is quick. Equal
  strings that share nothing may be read in full the first time, which `--max-steps` doesn't limit.
  A loop that keeps two or more pairs equal, each growing at opposite ends, may read them every turn.
