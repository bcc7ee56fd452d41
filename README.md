# flatten

A compiler pass that turns a script's nested functions into top-level ones. It prints the flat
program, explains each choice, and runs both versions to compare them.

    stet build -o tmp/flatten
    tmp/flatten examples/counter.nest
    tmp/flatten examples/counter.nest --only flat
    echo 'while true { print(1); }' | tmp/flatten --only runs --max-steps 3

`--only` takes `flat`, `choices` or `runs`. `--max-steps` stops a script that may never end, and
`--max-depth` sets how many calls may be unfinished at once (a million by default).

| Exit code | Meaning |
|-|-|
| 0 | The script was flattened. If it was run, both versions did the same, even if that was to fail |
| 1 | The script has a mistake |
| 2, 3 | A wrong option or unreadable input; lost output |
| 4 | The two versions differ, which would be a bug in the pass |
| 5 | The runs matched until a limit stopped them |

## What it does
This script

    fn counter(step) {
      let count = 0;
      fn bump() { count = count + step; }
      fn next() { bump(); return count; }
      return next;
    }

    let tick = counter(5);
    print(tick(), tick());

becomes the program below, which starts at `main`. [examples/counter.out](examples/counter.out) is
the whole report.

    fn counter(step) {
      let count = @cell(0);
      return @closure(counter_next, @record(step: step, count: count));
    }

    fn counter_bump(step, count) {
      *count = *count + step;
    }

    fn counter_next(env) {
      counter_bump(env.step, env.count);
      return *env.count;
    }

    fn main() {
      let tick = counter(5);
      print(tick(), tick());
    }

- `bump` is only called directly, so it gets **extra arguments**.
- `next` is passed around, so it gets a **record**. Calling `@closure(f, record)` calls `f` with the
  record as its first argument. `step` is in it because `next` has to pass that on to `bump`.
- `count` is both captured and reassigned, so it lives in a **cell**, which `*` reads and writes.
  `step` is just copied.

## The language
- Statements: `let x = e;`, `x = e;`, `fn f(a, b) { … }`, `return e;`, `return;`, `print(a, b);`,
  `if e { … } else if e { … } else { … }`, `while e { … }`, `{ … }` and `e;`. `//` starts a comment.
- Values: 64-bit integers, `"strings"` (with `\n \t \" \\`), `true`, `false`, `nil` and functions,
  which may be anonymous: `fn(a) { … }`.
- Operators, loosest first: `||`, `&&`, `== !=`, `< <= > >=`, `+ -`, `* / %`, prefix `- !`, calls.
  `+` also joins a string to any value.
- A name covers its whole block, so functions can call each other in any order. A function can't be
  called or passed around above the `let` of a variable that it needs.

## What's proved, checked and tested
**Proved** of the choices for an accepted script, given the list of each name's uses:
- A variable gets a cell exactly when it's both captured and reassigned. One that a function writes
  and another uses always gets a cell.
- A function gets a record exactly when it has a use that isn't a direct call.
- A function owns or receives every variable that it uses, and every one that's received by a
  function which it calls directly or passes around.
- The search for a variable's receivers finds only functions that use it, or that lead to one which
  does.

It's also proved that two runs are judged the same exactly when both ran to their end, with the same
output and the same error, if any.

**Checked on every run,** before anything is printed: the flat text is parsed again, and has to hold
only top-level functions that use only their own variables. That's the version which is run.

**Only tested:** parsing, finding the uses, which scripts are refused, naming, rewriting the script
to follow the choices, the explanations and the interpreter. So it's tested, and not proved, that the
flat program behaves like the original and that its functions see each other's writes. The tests
generate 2,000 scripts, and for each that's accepted, compare the two runs and check the choices
against a slow model.
