// Variables that a function needs before their `let` has run.
import server/scenarios
import ./command { expect_error, expect_finishes, expect_flat, expect_refused, expect_report }
import ./scripts { outcome }

with scenarios

const fib: Str = embed "../examples/fib.nest"
const fib_report: Str = embed "../examples/fib.out"

fn expect_too_early(script: [Text], output: Str, name: Str, line: Int, flat_line: Int) {
  expect_error(script, output, "`{name}` is used before its `let` has run", line, flat_line)
}

test "a function that's wrapped inside its own `let` calls its wrapper" {
  expect_finishes([fib], "55 23416728348467685\n")
  expect_report([fib], fib_report)
}

test "a record that's built above two `let`s gets an empty cell and a placeholder" {
  script: List<Text> = [
    `fn add() { total = total + step; }`,
    `let later = add;`,
    `let total = 0;`,
    `let step = 2;`,
    `later();`,
    `print(total);`,
  ]
  flat = """
    fn add(env) \{
      *@ready(env.total, "total") = *@ready(env.total, "total") + @ready(env.step, "step");
    }

    fn main() \{
      let total = @cell();
      let step = @pending();
      let later = @closure(add, @record(total: total, step?: step));
      *total = 0;
      step = @fill(step, 2);
      later();
      print(*total);
    }

    """
  expect_flat(script, flat)
}

test "two `let` functions that call each other can both be wrapped later" {
  script: List<Text> = [
    `let calls = 0;`,
    `fn counted(f) { return fn(n) { calls = calls + 1; return f(n); }; }`,
    `let even = fn(n) { if n == 0 { return true; } return odd(n - 1); };`,
    `let odd = fn(n) { if n == 0 { return false; } return even(n - 1); };`,
    `print(even(4), calls);`,
    `even = counted(even);`,
    `odd = counted(odd);`,
    `print(even(5), calls);`,
  ]
  expect_finishes(script, "true 0\nfalse 6\n")
}

test "callbacks that a helper registers in a loop see the `let`s below" {
  script: List<Text> = [
    `let fire = fn() {};`,
    `fn on(handler) { let rest = fire; fire = fn() { rest(); handler(); }; }`,
    `fn setup(id) { on(fn() { total = total + id; print(label, id, total, extra); }); }`,
    `let i = 1;`,
    `while i <= 3 { setup(i); i = i + 1; }`,
    `let label = "event";`,
    `let total = 100;`,
    `let extra = nil;`,
    `fire();`,
    `print(total);`,
  ]
  expect_finishes(script, "event 1 101 nil\nevent 2 103 nil\nevent 3 106 nil\n106\n")
}

test "a record that's built by another closure is filled in by its own call's `let`" {
  script: List<Text> = [
    `fn now(f) { return f(); }`,
    `fn make(n) {`,
    `  let get = now(fn() { return fn() { return size; }; });`,
    `  let size = n * 2;`,
    `  return get;`,
    `}`,
    `let a = make(1);`,
    `let b = make(20);`,
    `print(a(), b(), a());`,
  ]
  expect_finishes(script, "2 40 2\n")
}

test "a record that's built after the `let`, from one that was built before it, has the value" {
  source = `fn outer() { return fn(k) { return fn() { return x + k; }; }; } let make = outer();`
    + `let before = make(1); let x = 10; let after = make(2); print(before(), after());`
  expect outcome(source) == "11 12\n"
}

test "each unfinished call fills in only its own records" {
  source =
    `fn f(n) { let get = id(fn() { return x; }); if n > 0 { f(n - 1); } let x = n; print(get()); }`
      + `fn id(g) { return g; } f(2);`
  expect outcome(source) == "0\n1\n2\n"
}

test "a function that's called above a `let` may hand the variable on without using it" {
  source = `fn show(go) { if go { print(x, y); y = 3; } } fn pass(go) { show(go); }`
    + `pass(false); let x = 1; let y = 2; pass(true); print(y);`
  expect outcome(source) == "1 2\n3\n"
}

test "variables that aren't needed early have no checks and no empty cells" {
  script: List<Text> = [
    `let step = 2;`,
    `let down = fn(n) { if n <= 0 { return n; } return down(n - step); };`,
    `let first = down;`,
    `down = fn(n) { return first(n); };`,
    `print(down(5));`,
  ]
  flat = """
    fn lambda(env, n) \{
      if n <= 0 \{
        return n;
      }
      return (*env.down)(n - env.step);
    }

    fn lambda_2(env, n) \{
      return env.first(n);
    }

    fn main() \{
      let step = 2;
      let down = @cell(nil);
      *down = @closure(lambda, @record(step: step, down: down));
      let first = *down;
      *down = @closure(lambda_2, @record(first: first));
      print((*down)(5));
    }

    """
  expect_flat(script, flat)
}

test "a turn of a loop doesn't see the last turn's value" {
  script: List<Text> = [
    `let turn = 0;`,
    `while turn < 2 {`,
    `  fn peek() { return env; }`,
    `  if turn == 1 { print(peek()); }`,
    `  let env = 10 + turn;`,
    `  print(peek());`,
    `  turn = turn + 1;`,
    `}`,
  ]
  expect_too_early(script, "10\n", "env", line: 3, flat_line: 2)
}

test "an assignment that's too early works out its right side first" {
  script: List<Text> = [
    `fn set() { n = say(); }`,
    `fn say() { print("right side"); return 5; }`,
    `let later = set;`,
    `later();`,
    `let n = 1;`,
    `print(n);`,
  ]
  expect_too_early(script, "right side\n", "n", line: 1, flat_line: 2)
}

test "a helper that's called above a `let` only stops the run when it reads the variable" {
  source =
    `fn show(go) { print(go); if go { print(n); } } show(false); show(true); let n = 1; n = 2;`
  expect outcome(source) == "false\ntrue\n`n` is used before its `let` has run"
}

test "a variable never gets a value if its function returns above its `let`" {
  source = each(
    `fn f() { return fn() { x; }; let x = 1; } f()();`,
    `fn f() { return fn() { x = 2; }; let x = 1; } f()();`,
    `fn f() { return fn() { x(); }; let x = fn() {}; x = nil; } f()();`,
  )
  expect outcome(source) == "`x` is used before its `let` has run"
}

test "a variable's own function is refused if it uses the variable above its `let`" {
  script: List<Text> = [`fn get() { return x; }`, `let g = get;`, `print(x);`, `let x = 1;`]
  expect_refused(script, "line 3, column 7: `x` is used before its `let` has run")
}
