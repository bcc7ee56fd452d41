import ./parser { parse, parse_flat }

fn output_of(text: Str) -> Text {
  done = run(parse(text))
  if done.ending == :finished { done.output } else { "{done.output}{done.ending}" }
}

expect output_of(`print(1 + 2 * 3, 10 - 3 - 2, -4, !true, "a" + nil);`) == "7 5 -4 false anil\n"

expect output_of(`print(true || 1 / 0, false && 1 / 0, false || false || true);`)
  == "true false true\n"

expect output_of(`fn f() {} print(f(), f); return; print(1);`) == "nil <function>\n"
expect output_of(`let x = 1; { let x = 2; x = 3; print(x); } print(x);`) == "3\n1\n"

test "a `return` leaves the loop and the `if` that it's in" {
  text = `fn f(n) { while true { if n == 0 { return 9; } else if n == 2 { print("two"); }`
    + ` else { print(n); } n = n - 1; } } print(1 + f(3));`
  expect output_of(text) == "3\ntwo\n1\n10\n"
}

test "a function sees the scope that it was written in, and each call has its own" {
  expect output_of(`fn g(x) { return f(); } let x = 1; print(g(2)); fn f() { return x; }`) == "1\n"
  counters = `fn new(n) { return fn() { n = n + 1; return n; }; } let a = new(0); let b = new(10);`
  expect output_of(counters + "print(a(), b(), a());") == "1 11 2\n"
}

test "a fault keeps the output so far, and says where it was" {
  expect run(parse("print(1); 2 / 0;"))
    == Run { output: "1\n", ending: :faulted(:division_by_zero), stopped_at: 12 }
  expect run(parse("1();")).ending == :faulted(:not_a_function)
  expect run(parse(`if 1 {}`)).ending == :faulted(:not_a_condition)
  expect run(parse(`(fn(a) {})();`)).ending == :faulted(:wrong_argument_count(1, 0))
  expect run(parse("x;")).ending == :faulted(:malformed)
}

test "a variable can't be read or assigned before its `let` has run" {
  early = Ending.faulted(:used_before_let("x"))
  expect run(parse("x; let x = 1;")).ending == early
  expect run(parse(`fn f() { 1 + x; } let x = f();`))
    == Run { output: "", ending: early, stopped_at: 13 }
  expect run(parse(`fn f() { x = g(); } fn g() { print(1); } f(); let x = 1;`))
    == Run { output: "1\n", ending: early, stopped_at: 9 }
  expect output_of(`fn f() { print(x); x = 1; } let x = nil; f(); print(x);`) == "nil\n1\n"
}

test "`let f = fn…` is there from the start of its block only if nothing assigns to it" {
  early = Ending.faulted(:used_before_let("f"))
  start = `fn g() { f(); } g(); let f = fn() { print(1); };`
  expect output_of(start) == "1\n"
  expect output_of(start + `fn h(f) { f = nil; }`) == "1\n"
  expect run(parse(start + `if false { f = nil; }`)).ending == early
  expect run(parse(`fn g() { f = nil; } g(); let f = fn() {};`)).ending == early
}

test "long strings are equal if their texts are, however they were joined" {
  text =
    `let a = ""; let b = ""; let i = 0; while i < 300 { a = a + "xy"; b = "yx" + b; i = i + 1; }`
      + `print(a + "x" == "x" + b, a == b, a != b, a + "x" != "x" + b);`
  expect output_of(text) == "true false true false\n"
}

test "a string that keeps doubling is an error" {
  expect run(parse(`let s = "x"; while true { s = s + s; }`)).ending == :faulted(:string_too_long)
}

test "a budget stops a loop and a recursion" {
  looped = run(parse(`while true { print(1); }`), Budget { steps: 2 })
  expect looped.ending == :out_of_steps and looped.output == "1\n1\n"
  recursed = run(parse(`fn f() { print(1); f(); } f();`), Budget { depth: 2 })
  expect recursed.ending == :out_of_stack and recursed.output == "1\n1\n"
}

test "a loop that fails or is stopped says where its condition is" {
  text = `let go = true; while go { go = 1 + 1; }`
  expect run(parse(text)) == Run { output: "", ending: :faulted(:not_a_condition), stopped_at: 21 }
  expect run(parse(text), Budget { steps: 0 }).stopped_at == 21
}

test "dead closures are collected, while those in variables and half-done calls survive" {
  script = parse(
    `fn box(n) { return fn() { return n; }; } let kept = box(7); fn first(a, b) { return a; }`
      + `fn churn() { let i = 0; while i < 5000 { box(i); i = i + 1; } }`
      + `print(first(box(8), churn())(), kept());`
  )
  var machine = Machine { budget: Budget {} }
  machine.enter_function(script, parent: none, parameters: [])
  expect machine.finish().output == "8 7\n"
  expect machine.memory.capacity() < 200
}

test "a closure shares a cell through its record, which isn't counted as an argument" {
  done = run_flat(
    parse_flat(
      `fn add(env, k) { *env.n = *env.n + k; }`
        + `fn main() { let n = @cell(1); let f = @closure(add, @record(n: n));`
        + `f(2); print(*n); f(); }`
    )
  )
  expect done.output == "3\n" and done.ending == :faulted(:wrong_argument_count(1, 0))
}

test "what's only reached through a record and a cell isn't collected" {
  done = run_flat(
    parse_flat(
      `fn get(env) { return **env.c; }`
        + `fn main() { let f = @closure(get, @record(c: @cell(@cell(7))));`
        + `let i = 0; while i < 500 { @cell(i); i = i + 1; } print(f()); }`
    )
  )
  expect done.output == "7\n"
}

test "a flat function can't see its caller's variables" {
  done = run_flat(parse_flat(`fn f() { x; } fn main() { let x = 1; f(); }`))
  expect done.ending == :faulted(:malformed)
}

test "an empty cell fails a check, after the right side has run, until something is stored in it" {
  functions = `fn set(c) { *@ready(c, "n") = say(); } fn say() { print(1); }`
  early = run_flat(parse_flat(functions + `fn main() { set(@cell()); }`))
  expect early == Run { output: "1\n", ending: :faulted(:used_before_let("n")), stopped_at: 14 }

  main = `fn main() { let c = @cell(); *c = nil; set(c); print(*@ready(c, "n")); }`
  late = run_flat(parse_flat(functions + main))
  expect late.output == "1\nnil\n" and late.ending == :finished
  expect run_flat(parse_flat(`fn main() { *@cell(); }`)).ending == :faulted(:malformed)
}

fn flat_output_of(main: Str) -> Text {
  done = run_flat(parse_flat("fn main() \{ {main} }"))
  if done.ending is :faulted(fault) { "{done.output}{fault.message()}" } else { done.output }
}

test "a placeholder fails a check, until it's replaced in every record that waits for it" {
  start = `let x = @pending(); let y = @pending(); let a = @record(x?: x, y?: y);`
    + `let b = @record(x?: a.x); let c = @record(x: x);`
  expect flat_output_of(start + each(`@ready(x, "x");`, `@ready(b.x, "x");`))
    == "`x` is used before its `let` has run"
  expect flat_output_of(start + `x = @fill(x, nil); print(x, @ready(a.x, "x"), b.x, a.y, c.x);`)
    == "nil nil nil <pending> <pending>\n"
  expect flat_output_of(start + `x = @fill(x, 1); x = @fill(x, 2);`) == Fault.malformed.message()
}

test "a waiting record is collected like any other, and what takes its address isn't filled in" {
  program = parse_flat(
    `let x = @pending(); let kept = @record(x?: x); let i = 0;`
      + `while i < 5000 { @record(x?: x); i = i + 1; }`
      + `let list = nil; while i < 5100 { list = @record(x: 1, rest: list); i = i + 1; }`
      + `x = @fill(x, 7); let sum = 0; while list != nil { sum = sum + list.x; list = list.rest; }`
      + `print(kept.x, sum);`
  )
  var machine = Machine { budget: Budget {} }
  machine.enter_function(program, parent: none, parameters: [])
  expect machine.finish().output == "7 100\n"
  expect machine.memory.capacity() < 500
}

test "a built-in is neither a step nor an unfinished call" {
  done =
    run(parse(`let xs = []; push(xs, 7); print(len(xs), pop(xs));`), Budget { steps: 0, depth: 0 })
  expect done.output == "1 7\n" and done.ending == :finished
}

test "each turn of a `for` is a step, and one that fails or is stopped says where its list is" {
  script = parse(`for x in [1, 2] { print(x); }`)
  expect run(script, Budget { steps: 2 }).ending == :finished
  expect run(script, Budget { steps: 1 })
    == Run { output: "1\n", ending: :out_of_steps, stopped_at: 9 }
  expect run(parse(`for x in 1 + 1 {}`)).stopped_at == 9
}
