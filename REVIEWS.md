# Reviews

## 2027-01-06, at 0be62d1
Two bugs. Neither makes a flat program wrong, and no script's two versions differed.

### Bug 1: the choices give a false reason for a cell, though there's a true one

    let n = 0;
    fn show() { print(n); }
    fn add() { n = n + 1; }
    fn step() { add(); }
    fn a(k) { show(); if k > 0 { b(k); } }
    fn b(k) { step(); a(k - 1); }
    a(2);

**Right:** `a` gets the cell "to pass on to b", and `b` gets it "to pass on to step". NOTES.md says
that each reason is true (rule 6), and that it names a function that gets the cell too, unless
there's none or the reasons would go in a circle. These don't: they lead from `a` through `b` and
`step` to `add`. The program prints just these if lines 2 and 3 are swapped.

**Seen,** with `--only choices`: `a` "gets the cell of main's n, to pass on to show", and `b` gets it
"to pass on to a". But `a` calls `show(*n)`, and never passes it the cell. Neither reason leads to
`add`, so a reader would conclude that both functions could have had the value. NOTES.md's exception
for a circle would fit only if `b` had to name `a`, and it doesn't.

### Bug 2: comparing long strings in a loop takes minutes

    let log = ""; let i = 0;
    while i < 300000 { log = log + i + ","; i = i + 1; }
    let saved = log; let turn = 0;
    while turn < 100000 { if log != saved { print("changed"); } turn = turn + 1; }

**Right:** seconds, since the script only asks whether a 2 MB string is still the one that it saved.
With `log == ""` as the condition, it takes 0.3 s.

**Seen:** the right answer, after 127 s. This one took 252 s, though its strings always differ in
their first byte:

    let a = ""; let b = ""; let i = 0;
    while i < 300000 {
      a = a + "a" + i + ","; b = b + "b" + i + ",";
      if a == b { print(i); }
      i = i + 1;
    }

### For the owner to decide
- **A cell that's kept to avoid an old value gets a misleading reason.** Take lines 1 to 3 of bug 1's
  script, and add `fn run(f) { f(); show(); } run(add);`. `run` "gets the cell of main's n, to pass
  on to show", but calls `show(*n)`. NOTES.md allows this, though rule 6 wants true reasons. It goes
  with the open question there: none of the three causes for keeping a cell is given as the reason.
- **A runaway recursion can take gigabytes before the default `--max-depth` stops it.** A function
  that calls itself without end peaked at 0.3 GB with no extra arguments, 2.1 GB with 20 and 3.9 GB
  with 60. A small machine could run out of memory first. Should the default be lower?
- **`--max-steps` doesn't bound printing a list.** After 40 turns of `xs = [xs, xs];`, `print(xs);`
  was still running at 8 s and 0.5 GB under `--max-steps 100`, when I stopped it. NOTES.md says that
  such a text ends the command with 102, but it has to fill the memory first.

### What was tried
- 40,000 scripts from a new generator, against a new interpreter, neither of which is committed.
  They mix helpers, callbacks, writes in arguments, loops, `break`, `continue`, late `let`s, extra
  parentheses and names such as `env`, `main` and `a_2`. About 28,000 hand over a value. About
  13,000 finish, and the rest stop at a use before its `let`. Both runs were right every time, and
  "a copy", "the value" and "the cell" matched each flat function's loads and stores.
- About 30 large scripts: the deepest calls, lists, lambdas and blocks, 100,000 loaded arguments,
  300,000 calls, 50,000 functions with the same local names, and a list that grows to a million
  items as it's walked. Only comparing strings took minutes.
- Odd text: Unicode and control characters, strings that look like the report or the flat language,
  a BOM, mixed line ends, and scripts that are empty, cut short or given twice.
- The command: limits of 0 and 1, bad options, a link, a folder, a full disk, and its own output
  piped back in.

### What README.md calls proved
Each sentence was read against its claims. The rule on refusals had lost its first words, which are
back. A reason is proved to name a function that needs the variable, and not one that takes the
cell (bug 1), so README.md now says that.

## 2027-01-06, second review, at b6fb57a
One new bug, of speed. No flat program was wrong. The code hasn't changed since the review above, so
its two bugs are still open.

### Bug 3: a long list whose items are calls takes minutes to build

    {
      echo 'fn digits(n) { let k = 1; while n > 9 { n = n / 10; k = k + 1; } return k; }'
      echo "let xs = [$(seq -s, -f 'digits(%.0f)' 1000000)]; print(len(xs));"
    } | tmp/main --only runs

**Right:** seconds. NOTES.md says that a list "may have a million items … and is still built, printed
and compared in seconds". The same calls, as a million lines of `push(xs, digits(…));`, take 12 s.

**Seen:** the right answer, after 179 s, about half of it in each run. Twice the items take nearly
four times as long: 250,000 took 14 s, and 500,000 took 51 s.

One call is enough to show it. Take a list of 999,999 numbers and a call of a function that counts
to a million. It took 1 s with the call as the first item, and 43 s with it as the last.

### For the owner to decide
- **A run that doesn't end, or runs out of memory, loses all that it printed.** NOTES.md warns of the
  first. `while true { print("still waiting for the next job to arrive"); }` took 1.5 GB in 5 s, and
  had shown nothing when I stopped it. After 40 turns of `s = s + s;`,
  `print("before"); print(s == s);` ends with 102 and never shows "before".
- **The original run keeps lists that the script can't use again,** as NOTES.md says. A function
  that fills a local list of 10,000 items and returns `fn() { return k; }` took 837 MB when 2,000 of
  its results were kept. With `xs = nil;` before the `return`, it took 13 MB.
- **Code that never runs can make calls slow.** If `fib` has `if n < 0 { report(); }`, and `report`
  prints 500 outer variables, `fib(30)` takes 2 s in the original run and over a minute in the flat
  one. Rules 5 and 6 do ask for those 500 extra arguments. Also, a million calls of a function that
  returns above 10,000 other statements took 41 s, against 1 s with those statements in an `else`.
- **`fn() { print(1); }();` is refused,** with "expected a name", though README.md allows `e;` and
  anonymous functions. It works with parentheses around the function. JavaScript has the same rule,
  but neither README.md nor NOTES.md gives it.
- **2,500 nested `fn() { return …; }` are refused as "nested over 5000 levels deep".** 2,499 are
  accepted. NOTES.md doesn't say that each counts as two levels.

### What was tried
- 15,000 scripts from a new generator, which isn't committed. Nested functions may call the ones
  around them, and closures escape through a shared list, to be called from other calls and turns.
  All finished, and the two versions agreed. About 10,000 hand over a value. This relied on the
  command's own comparison, with no second interpreter.
- Each of those with no spare spaces, and again with a comment and a line end after every token. The
  two reports differed only in line numbers.
- 60,000 damaged copies, with names swapped, tokens changed or statements repeated elsewhere. About
  23,000 were accepted. None panicked, and no two versions differed.
- About 30 more large scripts: 100,000 parameters that need cells, 100,000 `else if`s, 100,000
  functions on one line, a wide record that's passed along, a 30 MB literal, a string joined five
  million times, dead cycles of lists and closures, and the deepest calls, lists and indexes with
  every precedence at each level.
- By hand: clashes with generated names, functions as operands, error lines in split expressions,
  file names that begin with `-` or aren't UTF-8, a slow pipe, closed input and output, and a small
  stack.

This review's issue left out the check of what README.md calls proved.
