# flatten

flatten is a compiler pass for a small scripting language. It turns a script's nested functions into
top-level ones, so that the script can run on a machine that has only top-level functions. It prints
the flat program, explains each choice that it made, and runs both versions to compare them.

## Running it
This script is in [examples/counter.nest](examples/counter.nest):

    fn counter(step) {
      let count = 0;
      fn bump() { count = count + step; }
      fn next() { bump(); return count; }
      return next;
    }

    let tick = counter(5);
    print(tick(), tick());

Build the command, and ask it for the flat program:

    stet build -o tmp/flatten
    tmp/flatten examples/counter.nest --only flat

It prints this program, which starts at `main`:

    fn counter(step) {
      let count = @cell(0);
      return @closure(counter_next, @record(step: step, count: count));
    }

    fn counter_bump(step, count) {
      *count = *count + step;
    }

    fn counter_next(env) {
      counter_bump(env.step, env.count);
      return *env.count;
    }

    fn main() {
      let tick = counter(5);
      print(tick(), tick());
    }

Without `--only`, it goes on to explain its choices and to run both versions, which print `5 10`.
[examples/counter.out](examples/counter.out) is that whole report. With no file, it reads the script
from standard input.

- `--only` takes `flat`, `choices` or `runs`, and prints just that part of the report.
- `--max-steps N` stops each run after N calls and turns of loops. It has no default, so give it for
  a script that may never end.
- `--max-depth N` lets N calls be unfinished at once. The default is a million.

| Exit code | Meaning |
|-|-|
| 0 | The script was flattened. If it was run, both versions did the same, even if that was to fail. |
| 1 | The script has a mistake. |
| 2 | An option is wrong, or the input can't be read. |
| 3 | Some of the output was lost. |
| 4 | The two versions differ, which would be a bug in the pass. |
| 5 | The runs matched until a limit stopped them. |
| 102 | Memory ran out. |

## The language
The language is this project's own, and has block scopes like JavaScript's.
- The statements are `let x = e;`, `x = e;`, `xs[i] = e;`, `fn f(a, b) { … }`, `return e;`,
  `return;`, `print(a, b);`, `if e { … } else if e { … } else { … }`, `while e { … }`,
  `for x in e { … }`, `break;`, `continue;`, `{ … }` and `e;`, even as `fn() { … }();`. A comment
  starts with `//`.
- The values are 64-bit integers, `"strings"` (with `\n \t \" \\`), `true`, `false`, `nil`, lists such
  as `[a, b]`, and functions, which may be anonymous, as in `fn(a) { … }`.
- The operators, loosest first, are `||`, `&&`, `== !=`, `< <= > >=`, `+ -`, `* / %`, prefix `- !`,
  and then calls and `xs[i]`, which counts from 0. `+` also joins a string to any value.
- `[a, b]` makes a new list each time it runs, and nothing copies one. `len(xs)` gives its length,
  `push(xs, e)` adds an item at the end and gives `nil`, and `pop(xs)` removes and gives the last.
- A list prints as `[1, "a", nil, <function>, [2]]`, and as `[...]` where it's met inside itself.
- Each turn of a `for` has a new variable, and the loop sees changes made to its list on the way.
  `break` leaves the innermost `for` or `while`, and `continue` goes on to its next turn.
- A name covers its whole block, so functions can call each other in any order. A function may be
  called or passed around above the `let` of a variable that it needs, or inside that `let`. If it
  really reads or assigns the variable before the `let` has run, the run stops with an error. A
  script is refused if the variable's own function does so above the `let` or inside it.

## How a script is flattened
The counter above shows the three main choices.
- `bump` is only called directly, so it gets **extra arguments**.
- `next` is passed around, so it gets a **record**. Calling `@closure(f, record)` calls `f` with the
  record as its first argument. `step` is in it because `next` has to pass that on to `bump`.
- `count` is both captured and reassigned, so it lives in a **cell**, which `*` reads and writes.
  `step` is just copied.

### A helper that only reads a variable
This script

    let total = 0;
    fn add(n) { total = total + n; }
    fn show() { print(total); }
    add(2);
    show();

becomes

    fn add(total, n) {
      *total = *total + n;
    }

    fn show(total) {
      print(total);
    }

    fn main() {
      let total = @cell(0);
      add(total, 2);
      show(*total);
    }

`show` neither assigns to `total` nor has to pass its cell on, so it gets the **value**, which its
caller loads. The choices say that `show` "gets the value of main's total, which it uses", and that
`add` gets "the cell". "A copy" is for a variable that's never reassigned. Records hold the cell.

A helper that only reads still gets the cell where the value could be out of date or missing:
- The arguments of a call of it may assign to the variable, as in `report(add(1))`.
- It uses the variable after a callback that may assign to it, as `fn run(f) { f(1); print(total); }`
  does once `add` is passed around. Any call through a value counts as a call of every function
  that's passed around.
- It may be called before the variable's `let` has run.

That goes by the text, even if it never happens in a run. The choices give the first cause that
holds, unless the function gets the cell anyway. With `fn run(f) { f(1); show(); }` as line 4 of the
script above, and `run(add);` after it, they say

    function run (line 4): extra arguments, as it's only called directly
      gets the cell of main's total, to load its value for show
        not the value, as a call on line 4 may assign to it first

A function that's said to get the cell "to pass on to f" hands `f` the cell itself, so you can follow
those reasons toward the function that needs it. NOTES.md has the exact rules.

### A variable that's needed before its `let`
In [examples/fib.nest](examples/fib.nest), a function is passed on while `fib` has no value yet:

    let fib = memo(fn(n) { if n < 2 { return n; } return fib(n - 1) + fib(n - 2); });
    print(fib(10), fib(80));

`fib` is never reassigned, so it gets no cell. Its `let` fills in the record instead.
[examples/fib.out](examples/fib.out) is the whole report.

    fn lambda(env, n) {
      if n < 2 {
        return n;
      }
      return @ready(env.fib, "fib")(n - 1) + @ready(env.fib, "fib")(n - 2);
    }

    fn main() {
      let fib = @pending();
      fib = @fill(fib, memo(@closure(lambda, @record(fib?: fib))));
      print(fib(10), fib(80));
    }

- `@pending()` makes a **placeholder** at the start of the variable's block. It's handed on just as
  the value would be, and it never holds the value.
- If a field marked `?` is given a placeholder, the placeholder notes that field, wherever the
  record is built. `@fill` writes the value into each noted field, once, and gives the value.
  Records that are built after that copy it as usual. An extra argument needs no filling in, since
  its call returns before the `let` can finish.
- A variable that's also reassigned starts as an **empty cell**, `let n = @cell();`, and its `let`
  becomes `*n = …;`.
- `@ready(x, "name")` gives `x`, but stops the run if that's a placeholder or an empty cell. Other
  functions read such a cell as `*@ready(env.n, "n")`. In `*@ready(env.n, "n") = …;`, the right side
  is worked out first. A helper that gets the value only runs after the `let`, so neither it nor
  its caller's load has a check.

The choices list each such variable, with the line of a use that makes it so and how its value
arrives. No other variable gets any of this.

### Lists and loops
The flat program keeps lists, `for`, `break` and `continue`. This script

    let handlers = [];
    fn on(f) { push(handlers, f); }
    for n in [1, 2] { on(fn() { n = n * 10; return n; }); }
    print(handlers[0](), handlers[1]());

becomes

    fn on(handlers, f) {
      @push(handlers, f);
    }

    fn lambda(env) {
      *env.n = *env.n * 10;
      return *env.n;
    }

    fn main() {
      let handlers = [];
      for n in [1, 2] {
        n = @cell(n);
        on(handlers, @closure(lambda, @record(n: n)));
      }
      print(handlers[0](), handlers[1]());
    }

- `handlers` changes but is never reassigned, so it gets no cell. A copy of the variable is the same
  list.
- `n` is captured and reassigned, so each turn begins by putting its own `n` in a new cell.
- The built-ins are written `@len`, `@push` and `@pop`, so they can't clash with the script's names.

## Limits
- A runaway recursion can take gigabytes before the default `--max-depth` stops it: about 4 GB with
  60 extra arguments.
- A list's text is written out in full, and `--max-steps` doesn't bound that. Printing a list with a
  huge text can fill the memory, which ends the command with 102.
- A run's output is shown when it ends. So a run that never ends, or runs out of memory, loses what
  it printed, and an endless loop that prints fills the memory.
- A call pays for all of its block's statements, even those after a `return`, and a flat call pays
  for every extra argument.
- In the original run, a closure keeps every variable of the blocks around it, so it keeps lists that
  it doesn't use.
- A script that's nested over 5,000 levels deep is refused, so that the pass can't overflow its
  stack. That includes `[[…]]` and `xs[0][0]…`, and each `fn() { return …; }` counts as two levels.

## What's proved, and what's only tested
In short, the main rules of the choices and of the flat names are proved. That the flat program then
behaves like the script is only tested.

A function *needs* another's variable if it uses it, or if it calls directly or passes around a
function that needs it.

### Proved
These rules of the choices are proved. The proofs start from a list of each name's uses and of where
each variable gets its value. They stop once the choices are made. Making that list, following the
choices and putting them into words are only tested.
- A variable gets a cell exactly when it's both captured and reassigned. One that a function writes
  and another uses always gets a cell. It stays local exactly when nothing captures it.
- A function gets a record exactly when it has a use that isn't a direct call.
- A function receives every variable that it needs, and no others.
- A variable without a cell is received as a copy. One with a cell is received as the cell or as its
  value.
- Of those two, a function gets the cell if it assigns to the variable, has a record, or calls or
  passes around a function that gets the cell. It's only tested which of the other functions get the
  value, and that the value is never out of date or missing.
- The reason for receiving a variable is true: the function uses it, or calls or passes around the
  function named, which needs it. For a cell, this rests on a check, which is described below.
- With "to pass on to f", `f` gets the same as the function does: the cell, the value or a copy. With
  "to load its value for f", the function gets the cell and `f` gets the value. It's only tested that
  these reasons never go in a circle, where they lead, and that each "not the value" line is there
  and true.
- A script is refused for using a variable too early exactly when the variable's own function reads
  or assigns it above its `let` or inside it.
- A variable is listed as needed before its `let` exactly when, above that `let` or inside it, its
  own function calls or passes around a function that needs it. The use that's cited is one of
  those. So no other variable is handed over before its `let`. The function in `let f = fn…` may use
  `f` without making it listed.

It's proved of the flat names, as they're chosen, that no two functions share one, that no variable
has a function's, and that none is `env`. Two variables that one function owns or receives never
share one.

It's proved that two runs are judged the same exactly when both ran to their end, with the same
output and the same error, if any. The code that runs both versions returns exit code 0 only if
that's so of the script and its flat program.

### Checked on every run
Before anything is printed, the flat text is parsed again. It has to hold only top-level functions
that use only their own variables, and it's that version which is run.

The search that picks among a cell's reasons isn't proved. Its pick is checked against a list of
reasons that are proved true, and the command panics if it isn't one of them.

### Only tested
Parsing, finding the uses, the other reasons to refuse a script, and the place and words of a
refusal are only tested. So are rewriting the script to follow the choices, the printed explanations
and the interpreter. That makes these rules tested, and not proved:
- The flat program behaves like the original, and its functions see each other's writes.
- Records are filled in, and both versions stop exactly when a variable is used before its `let` has
  run.
- Whatever holds a list sees its changes. Changing a list, or moving on to the next turn, doesn't
  count as reassigning a variable.
- The functions made in a turn of a loop share just that turn's variables.

Most of this is tested on thousands of generated scripts. Some are plain nested functions, some also
have lists and loops, and some are short helpers that share variables and call each other back. They
have every kind of statement and operator, and some have mistakes on purpose. The tests fail if a
feature, or a way for a script to end, stops coming up often.

What each script should do is worked out with none of the command's code. A slow model says whether
it's refused, what its flat program holds and which explanations are true. A second interpreter says
what both runs print, how they end and when a limit stops them. In small scripts, the reasons for a
cell are compared with every set of reasons that could have been given.

Syntax errors, very large scripts, a run's time and memory, and the flat run's line numbers are only
tried on fixed examples. Joining and comparing long strings, and the collector's costs, also have
random tests of their own.

## Working on it
These commands prove the claims, run every test, and try new generated scripts for five minutes:

    stet prove
    stet test --scripts
    stet test src/compiler.tests --only "any generated" --for 5m

[NOTES.md](NOTES.md) has the rules that a change has to keep. Start reading at src/compiler.stet,
which calls each step of the pass in turn.

| Job | Where it is in src/ |
|-|-|
| Reading a script, and finding each name's uses | parser, syntax, usage |
| Making the choices | plan, which uses receiving, early and captures |
| Choosing who gets a cell, and the reasons | cells, hazards, reasons, chooser |
| Writing the flat program and the explanation | names, lower, printer, explain |
| Running and comparing both versions | machine, operators, lists, display, memory, rope, compare |
| Generating scripts | plain_generator, list_generator and helper_generator, on top of generator |
| Saying what a generated script should do | model, flat_model, explain_model, reference |

Some code judges other code, and has to stay apart from it even where the two look alike. That goes
for plan_spec.stet, which has the terms of the claims, for audit.stet and writes.stet, and for the
models.
