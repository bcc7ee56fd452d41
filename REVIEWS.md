# Reviews

## 2027-01-06, at 0be62d1
Two bugs. Neither makes a flat program wrong, and no script's two versions differed.

### Bug 1: the choices give a false reason for a cell, though there's a true one

    let n = 0;
    fn show() { print(n); }
    fn add() { n = n + 1; }
    fn step() { add(); }
    fn a(k) { show(); if k > 0 { b(k); } }
    fn b(k) { step(); a(k - 1); }
    a(2);

**Right:** `a` gets the cell "to pass on to b", and `b` gets it "to pass on to step". NOTES.md says
that each reason is true (rule 6), and that it names a function that gets the cell too, unless
there's none or the reasons would go in a circle. These don't: they lead from `a` through `b` and
`step` to `add`. The program prints just these if lines 2 and 3 are swapped.

**Seen,** with `--only choices`: `a` "gets the cell of main's n, to pass on to show", and `b` gets it
"to pass on to a". But `a` calls `show(*n)`, and never passes it the cell. Neither reason leads to
`add`, so a reader would conclude that both functions could have had the value. NOTES.md's exception
for a circle would fit only if `b` had to name `a`, and it doesn't.

### Bug 2: comparing long strings in a loop takes minutes

    let log = ""; let i = 0;
    while i < 300000 { log = log + i + ","; i = i + 1; }
    let saved = log; let turn = 0;
    while turn < 100000 { if log != saved { print("changed"); } turn = turn + 1; }

**Right:** seconds, since the script only asks whether a 2 MB string is still the one that it saved.
With `log == ""` as the condition, it takes 0.3 s.

**Seen:** the right answer, after 127 s. This one took 252 s, though its strings always differ in
their first byte:

    let a = ""; let b = ""; let i = 0;
    while i < 300000 {
      a = a + "a" + i + ","; b = b + "b" + i + ",";
      if a == b { print(i); }
      i = i + 1;
    }

### For the owner to decide
- **A cell that's kept to avoid an old value gets a misleading reason.** Take lines 1 to 3 of bug 1's
  script, and add `fn run(f) { f(); show(); } run(add);`. `run` "gets the cell of main's n, to pass
  on to show", but calls `show(*n)`. NOTES.md allows this, though rule 6 wants true reasons. It goes
  with the open question there: none of the three causes for keeping a cell is given as the reason.
- **A runaway recursion can take gigabytes before the default `--max-depth` stops it.** A function
  that calls itself without end peaked at 0.3 GB with no extra arguments, 2.1 GB with 20 and 3.9 GB
  with 60. A small machine could run out of memory first. Should the default be lower?
- **`--max-steps` doesn't bound printing a list.** After 40 turns of `xs = [xs, xs];`, `print(xs);`
  was still running at 8 s and 0.5 GB under `--max-steps 100`, when I stopped it. NOTES.md says that
  such a text ends the command with 102, but it has to fill the memory first.

### What was tried
- 40,000 scripts from a new generator, against a new interpreter, neither of which is committed.
  They mix helpers, callbacks, writes in arguments, loops, `break`, `continue`, late `let`s, extra
  parentheses and names such as `env`, `main` and `a_2`. About 28,000 hand over a value. About
  13,000 finish, and the rest stop at a use before its `let`. Both runs were right every time, and
  "a copy", "the value" and "the cell" matched each flat function's loads and stores.
- About 30 large scripts: the deepest calls, lists, lambdas and blocks, 100,000 loaded arguments,
  300,000 calls, 50,000 functions with the same local names, and a list that grows to a million
  items as it's walked. Only comparing strings took minutes.
- Odd text: Unicode and control characters, strings that look like the report or the flat language,
  a BOM, mixed line ends, and scripts that are empty, cut short or given twice.
- The command: limits of 0 and 1, bad options, a link, a folder, a full disk, and its own output
  piped back in.

### What README.md calls proved
Each sentence was read against its claims. The rule on refusals had lost its first words, which are
back. A reason is proved to name a function that needs the variable, and not one that takes the
cell (bug 1), so README.md now says that.
