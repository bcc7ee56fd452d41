# Notes

## Open questions
- **Which scripting language?** SPEC.md gives no syntax, so the command reads a small language of
  its own, with JavaScript's block scopes.
- **May a function be passed around before a variable that it uses has a value?** There's no value
  to copy yet, and a variable that's never reassigned may not go into a cell. So such a program is
  refused, even if the function is only called later.

## Rules that must always hold
1. The flat program prints what my program prints, and ends the same way.
2. No output function refers to another function's local variable, and none is nested.
3. Two functions that share a changing variable always see each other's writes.
4. A variable is moved into a shared cell only if it's both captured and reassigned.
5. A function that's only called directly gets extra arguments. One that's passed around gets a
   record.
6. A function receives every outer variable that it needs and no others, and the reason given for
   each is true.
7. I'm never told that the two versions agree unless both ran to their end and did the same.
