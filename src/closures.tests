// What functions see of the variables that they capture, in both versions of a script.
import ./scripts { outcome }

test "an owner, a directly called function and a closure see each other's writes" {
  source = `let n = 1; fn double() { n = n * 2; } fn id(f) { return f; }`
    + `let next = id(fn() { n = n + 1; return n; });`
    + `n = 5; double(); print(next()); double(); print(n);`
  expect outcome(source) == "11\n22\n"
}

test "a write while the arguments are evaluated is seen by the callee" {
  source = `let n = 1; fn bump() { n = n + 1; return 0; } fn get(a) { return n; }`
    + `print(n, get(bump()), n);`
  expect outcome(source) == "1 2 2\n"
}

test "a helper sees a write by a callback, even one that another function runs for it" {
  body = each(
    `f(); print(n);`,
    `run(f); show();`,
    `for i in [1, 2] { if i == 2 { print(n); } f(); }`,
    `(fn(a) { show(); })(f());`,
  )
  source = `let n = 1; fn bump() { n = n + 1; } fn run(g) { g(); } fn show() { print(n); }`
    + "fn helper(f) \{ {body} } helper({each("bump", `fn() { bump(); }`)});"
  expect outcome(source) == "2\n"
}

test "a closure that a helper makes sees later writes, though neither assigns" {
  source =
    `let n = 1; fn make() { return fn() { return n; }; } let get = make(); n = 2; print(get());`
  expect outcome(source) == "2\n"
}

test "a caller's variable doesn't hide one that it passes on" {
  expect outcome(`let x = 1; fn f() { return x; } fn g(x) { print(x, f()); } g(2);`) == "2 1\n"
}

test "mutually recursive functions outlive the call that made them" {
  source =
    `fn make(yes, no) { return even; fn even(n) { if n == 0 { return yes; } return odd(n - 1); }`
      + `fn odd(n) { if n == 0 { return no; } return even(n - 1); } }`
      + `print(make("y", "n")(7), make(1, 0)(4));`
  expect outcome(source) == "n 1\n"
}

test "a recursive function that's wrapped calls its wrapper" {
  source = `let f = fn(n) { if n > 0 { f(n - 1); } }; let plain = f;`
    + `f = fn(n) { print(n); plain(n); }; f(2);`
  expect outcome(source) == "2\n1\n0\n"
}
