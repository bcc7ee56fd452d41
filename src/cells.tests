// Which functions get a variable's cell, and which get its value.
import server/scenarios
import ./command { expect_choices, expect_flat, expect_report }

with scenarios

test "a helper that only reads a variable gets its value" {
  script: List<Text> = [
    `let total = 0;`,
    `fn add(n) { total = total + n; }`,
    `fn show() { print(total); }`,
    `add(2);`,
    `show();`,
    `add(3);`,
    `show();`,
  ]
  report = """
    == Flat program ==
    fn add(total, n) \{
      *total = *total + n;
    }

    fn show(total) \{
      print(total);
    }

    fn main() \{
      let total = @cell(0);
      add(total, 2);
      show(*total);
      add(total, 3);
      show(*total);
    }

    == Choices ==
    function main: the script's own statements
    function add (line 2): extra arguments, as it's only called directly
      gets the cell of main's total, which it uses
    function show (line 3): extra arguments, as it's only called directly
      gets the value of main's total, which it uses
    variable total in main (line 1): a shared cell, as add captures it and line 2 reassigns it
    variable n in add (line 2): stays local, as nothing captures it

    == Original run ==
    2
    5
    [finished]

    == Flat run ==
    2
    5
    [finished]

    The two versions behave the same.

    """
  expect_report(script, report)
}

test "a caller hands on the value that it has, or loads it from its cell" {
  script: List<Text> = [
    `let unit = "cm";`,
    `let size = 1;`,
    `fn show() { print(size, unit); }`,
    `fn twice() { show(); show(); }`,
    `fn grow() { size = size * 2; show(); }`,
    `fn again() { grow(); }`,
    `twice();`,
    `again();`,
  ]
  report = """
    == Flat program ==
    fn show(unit, size) \{
      print(size, unit);
    }

    fn twice(unit, size) \{
      show(unit, size);
      show(unit, size);
    }

    fn grow(unit, size) \{
      *size = *size * 2;
      show(unit, *size);
    }

    fn again(unit, size) \{
      grow(unit, size);
    }

    fn main() \{
      let unit = "cm";
      let size = @cell(1);
      twice(unit, *size);
      again(unit, size);
    }

    == Choices ==
    function main: the script's own statements
    function show (line 3): extra arguments, as it's only called directly
      gets a copy of main's unit, which it uses
      gets the value of main's size, which it uses
    function twice (line 4): extra arguments, as it's only called directly
      gets a copy of main's unit, to pass on to show
      gets the value of main's size, to pass on to show
    function grow (line 5): extra arguments, as it's only called directly
      gets a copy of main's unit, to pass on to show
      gets the cell of main's size, which it uses
    function again (line 6): extra arguments, as it's only called directly
      gets a copy of main's unit, to pass on to grow
      gets the cell of main's size, to pass on to grow
    variable unit in main (line 1): copied, as show captures it but it's never reassigned
    variable size in main (line 2): a shared cell, as show captures it and line 5 reassigns it

    == Original run ==
    1 cm
    1 cm
    2 cm
    [finished]

    == Flat run ==
    1 cm
    1 cm
    2 cm
    [finished]

    The two versions behave the same.

    """
  expect_report(script, report)
}

test "helpers that call each other both get the value" {
  script: List<Text> = [
    `let stop = 0;`,
    `fn even(n) { if n == stop { return true; } return odd(n - 1); }`,
    `fn odd(n) { if n == stop { return false; } return even(n - 1); }`,
    `print(even(4));`,
    `stop = 1;`,
    `print(even(4));`,
  ]
  flat = """
    fn even(stop, n) \{
      if n == stop \{
        return true;
      }
      return odd(stop, n - 1);
    }

    fn odd(stop, n) \{
      if n == stop \{
        return false;
      }
      return even(stop, n - 1);
    }

    fn main() \{
      let stop = @cell(0);
      print(even(*stop, 4));
      *stop = 1;
      print(even(*stop, 4));
    }

    """
  expect_flat(script, flat)
}

test "a function with a record loads the value for its helper" {
  script: List<Text> = [
    `fn counter() {`,
    `  let count = 0;`,
    `  fn label() { return "n=" + count; }`,
    `  fn next() { count = count + 1; return label(); }`,
    `  return next;`,
    `}`,
    `let tick = counter();`,
    `print(tick(), tick());`,
  ]
  report = """
    == Flat program ==
    fn counter() \{
      let count = @cell(0);
      return @closure(counter_next, @record(count: count));
    }

    fn counter_label(count) \{
      return "n=" + count;
    }

    fn counter_next(env) \{
      *env.count = *env.count + 1;
      return counter_label(*env.count);
    }

    fn main() \{
      let tick = counter();
      print(tick(), tick());
    }

    == Choices ==
    function main: the script's own statements
    function counter (line 1): no extra arguments, as it's only called directly and captures nothing
    function counter_label (`label` on line 3): extra arguments, as it's only called directly
      gets the value of counter's count, which it uses
    function counter_next (`next` on line 4): a record, as it's used as a value on line 5
      gets the cell of counter's count, which it uses
    variable count in counter (line 2): a shared cell, as counter_label captures it and line 4 reassigns it
    variable tick in main (line 7): stays local, as nothing captures it

    == Original run ==
    n=1 n=2
    [finished]

    == Flat run ==
    n=1 n=2
    [finished]

    The two versions behave the same.

    """
  expect_report(script, report)
}

test "the value or the cell is chosen for each variable separately" {
  script: List<Text> = [
    `let sum = 0;`,
    `for n in [1, 2] {`,
    `  fn add() { sum = sum + n; }`,
    `  n = n * 10;`,
    `  add();`,
    `}`,
    `print(sum);`,
  ]
  flat = """
    fn add(sum, n) \{
      *sum = *sum + n;
    }

    fn main() \{
      let sum = @cell(0);
      for n in [1, 2] \{
        n = @cell(n);
        *n = *n * 10;
        add(sum, *n);
      }
      print(*sum);
    }

    """
  expect_flat(script, flat)
}

test "a helper that changes a list only reads the variable that holds it" {
  script: List<Text> = [
    `let log = [];`,
    `fn note(v) { push(log, v); log[0] = v; }`,
    `note(1);`,
    `let old = log;`,
    `log = [0];`,
    `note(2);`,
    `print(old, log);`,
  ]
  report = """
    == Flat program ==
    fn note(log, v) \{
      @push(log, v);
      log[0] = v;
    }

    fn main() \{
      let log = @cell([]);
      note(*log, 1);
      let old = *log;
      *log = [0];
      note(*log, 2);
      print(old, *log);
    }

    == Choices ==
    function main: the script's own statements
    function note (line 2): extra arguments, as it's only called directly
      gets the value of main's log, which it uses
    variable log in main (line 1): a shared cell, as note captures it and line 5 reassigns it
    variable v in note (line 2): stays local, as nothing captures it
    variable old in main (line 4): stays local, as nothing captures it

    == Original run ==
    [1] [2, 2]
    [finished]

    == Flat run ==
    [1] [2, 2]
    [finished]

    The two versions behave the same.

    """
  expect_report(script, report)
}

test "a read above a callback gets the value, unless they're in one loop" {
  script: List<Text> = [
    `let n = 0;`,
    `fn add() { n = n + 1; }`,
    `fn once(f) { print(n); f(); }`,
    `fn until(f) {`,
    `  while n < 3 {`,
    `    f();`,
    `  }`,
    `}`,
    `once(add);`,
    `until(add);`,
  ]
  choices = """
    function main: the script's own statements
    function add (line 2): a record, as it's used as a value on line 9
      gets the cell of main's n, which it uses
    function once (line 3): extra arguments, as it's only called directly
      gets the value of main's n, which it uses
    function until (line 4): extra arguments, as it's only called directly
      gets the cell of main's n, which it uses
        not the value, as a call on line 6 may assign to it first
    variable n in main (line 1): a shared cell, as add captures it and line 2 reassigns it
    variable f in once (line 3): stays local, as nothing captures it
    variable f in until (line 4): stays local, as nothing captures it

    """
  expect_choices(script, choices)
}

test "a cell that's kept for a write in the arguments says so" {
  script: List<Text> = [
    `let n = 0;`,
    `fn add() { n = n + 1; return n; }`,
    `fn show(k) { print(n, k); }`,
    `fn outer() { show(1); }`,
    `show(add());`,
    `fn both() { add(); print(n); }`,
    `outer();`,
    `both();`,
  ]
  choices = """
    function main: the script's own statements
    function add (line 2): extra arguments, as it's only called directly
      gets the cell of main's n, which it uses
    function show (line 3): extra arguments, as it's only called directly
      gets the cell of main's n, which it uses
        not the value, as the arguments of a call on line 5 may assign to it
    function outer (line 4): extra arguments, as it's only called directly
      gets the cell of main's n, to pass on to show
    function both (line 6): extra arguments, as it's only called directly
      gets the cell of main's n, which it uses
    variable n in main (line 1): a shared cell, as add captures it and line 2 reassigns it
    variable k in show (line 3): stays local, as nothing captures it

    """
  expect_choices(script, choices)
}

test "a cell that's kept for a call above the `let` says so" {
  script: List<Text> = [
    `fn show() { print(n); }`,
    `fn go() { show(); }`,
    `if false { go(); }`,
    `let n = 0;`,
    `n = 1;`,
    `go();`,
  ]
  choices = """
    function main: the script's own statements
    function show (line 1): extra arguments, as it's only called directly
      gets the cell of main's n, which it uses
        not the value, as it may run before the variable's `let`
    function go (line 2): extra arguments, as it's only called directly
      gets the cell of main's n, to pass on to show
        not the value, as it may run before the variable's `let`
    variable n in main (line 4): a shared cell, as show captures it and line 5 reassigns it
      needed before its `let`, as line 3 uses go, so its cell starts empty, and the `let` fills it

    """
  expect_choices(script, choices)
}
