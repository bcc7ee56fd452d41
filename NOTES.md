# Notes

## Open questions
- **Which scripting language?** SPEC.md gives no syntax, so the command reads a small language of
  its own, with JavaScript's block scopes.
- **May a function be passed around before a variable that it uses has a value?** There's no value
  to copy yet, and a variable that's never reassigned may not go into a cell. So such a program is
  refused, even if the function is only called later, as in `let fib = memo(fn(n) { … fib … });`.
  It's refused too where the variable is reassigned, and so has a cell, as when two `let` functions
  call each other and both are wrapped later. To accept these, the flat program would need cells
  that start empty and are checked when read, and the first would need an exception to rule 4.
- **Should a run's output be shown as it's printed?** It's kept until the run ends, so an endless
  loop that prints shows nothing and fills memory, unless `--max-steps` is given. There's no default
  for that, since any would stop some honest script.
- **Should `-9223372036854775808` be a literal?** It's refused as too large, since `-` is an
  operator. `-9223372036854775807 - 1` works.

## Rules that must always hold
1. The flat program prints what my program prints, and ends the same way.
2. No output function refers to another function's local variable, and none is nested.
3. Two functions that share a changing variable always see each other's writes.
4. A variable is moved into a shared cell only if it's both captured and reassigned.
5. A function that's only called directly gets extra arguments. One that's passed around gets a
   record.
6. A function receives every outer variable that it needs and no others, and the reason given for
   each is true.
7. I'm never told that the two versions agree unless both ran to their end and did the same.
8. My script is refused only for a mistake that it really has.

## Other rules
- A script's top-level variables are locals of `main`, and are captured like any others.
- `let f = fn…` is the same as `fn f…` if `f` is never assigned to. Storing a function in any other
  way, even by `let g = f;`, counts as passing it around.
- A variable has no value until its whole `let` has run, except that the function in
  `let f = fn…` may use `f`.
- Captures and assignments count wherever they're written, even in code that never runs.
- A function that's passed around takes a record even if it's empty, and even in its direct calls.
  The record is built at each use, unless the user's own record has the same fields.
- Each run of a block, such as a turn of a loop, has new variables.
- A nested function's flat name begins with the name that its parent has in the script, and an
  anonymous one is called `lambda`. A name that would clash gets a number.
- These are refused before anything runs: an undeclared name, a name declared twice in a block
  (parameters are in the body's block), assigning to a `fn`'s name, and a direct call with the wrong
  number of arguments. Only one mistake is reported.
- A line ends at LF, CR LF or a lone CR.
- Nesting over 5,000 levels deep is refused, so that the pass can't overflow its stack.
- These are errors as a script runs: overflow, division by zero, an operand of the wrong type, a
  condition that isn't `true` or `false`, a bad call through a value, comparing two functions, and
  a string of over 2^56 bytes.
- Division rounds toward zero. A function that doesn't return a value gives `nil`, and a `return` at
  the top level ends the script.
- A run's output is shown when it ends. Line numbers in the flat run are the flat program's.
