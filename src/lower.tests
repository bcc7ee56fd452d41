import ./parser { parse }
import ./printer

// Returns each flat function on one line.
fn flat(text: Str) -> List<Text> {
  script = parse(text)
  found = usage.resolve(script)
  made = plan.decide(found)
  lower(script, found, made, names.choose(found, made))
    .map(definition => printer.print([definition]).words().list().join(" "))
}

test "a function that's only called gets extra arguments" {
  expect flat(`fn f(a, b) { fn g(c) { return a + c; } b = g(b); }`)
    == [`fn f(a, b) { b = f_g(a, b); }`, `fn f_g(a, c) { return a + c; }`, `fn main() { }`]
}

test "a function that's passed around gets a record, and a shared parameter gets a cell" {
  expect flat(`fn f(n, step) { return fn() { n = n + step; }; }`) == [
    `fn f(n, step) { n = @cell(n); return @closure(f_lambda, @record(n: n, step: step)); }`,
    `fn f_lambda(env) { *env.n = *env.n + env.step; }`,
    `fn main() { }`,
  ]
}

test "a direct call of a function with a record builds one, or passes its own along" {
  expect flat(`let k = 1; fn f() { k; g(); } fn g() { return f; } g(); print(g);`) == [
    `fn f(env) { env.k; g(env); }`,
    `fn g(env) { return @closure(f, env); }`,
    `fn main() { let k = 1; g(@record(k: k)); print(@closure(g, @record(k: k))); }`,
  ]
}

test "a function can capture the cell that it's stored in" {
  expect flat(`let f = fn() { f(); }; f = nil;`) == [
    `fn lambda(env) { (*env.f)(); }`,
    `fn main() { let f = @cell(nil); *f = @closure(lambda, @record(f: f)); *f = nil; }`,
  ]
}

test "a variable that's needed early and never reassigned is filled in, and has no cell" {
  expect flat(`let k = 1; fn f() { k; x; } fn g() { return f; } let h = g(); let x = 2; x;`) == [
    `fn f(env) { env.k; @ready(env.x, "x"); }`,
    `fn g(k, x) { return @closure(f, @record(k: k, x?: x)); }`,
    `fn main() { let x = @pending(); let k = 1; let h = g(k, x); x = @fill(x, 2); x; }`,
  ]
}

test "a variable that's needed early and reassigned has a cell that starts empty" {
  expect flat(`{ print(fn() { env = env + 1; }); let env = 1; env = env; }`) == [
    `fn lambda(env) { *@ready(env.env_2, "env") = *@ready(env.env_2, "env") + 1; }`,
    `fn main() { { let env_2 = @cell(); print(@closure(lambda, @record(env_2: env_2)));`
      + ` *env_2 = 1; *env_2 = *env_2; } }`,
  ]
}

test "changing a list gives its variable no cell, and a function in a list gets a record" {
  expect flat(`let xs = [f]; fn f() { xs[0] = 1; }`) == [
    `fn f(env) { @ready(env.xs, "xs")[0] = 1; }`,
    `fn main() { let xs = @pending(); xs = @fill(xs, [@closure(f, @record(xs?: xs))]); }`,
  ]
}

test "a script's own `len` keeps its name, beside the built-in" {
  expect flat(`{ fn len() {} len(); } let xs = []; fn f() { push(xs, len(xs)); }`) == [
    `fn len() { }`,
    `fn f(xs) { @push(xs, @len(xs)); }`,
    `fn main() { { len(); } let xs = []; }`,
  ]
}

test "a `for`'s variable gets a new cell in each turn, and only if the script assigns to it" {
  expect flat(`for a in [] { for b in a { print(fn() { b = a; }); } }`) == [
    `fn lambda(env) { *env.b = env.a; }`,
    `fn main() { for a in [] { for b in a { b = @cell(b);`
      + ` print(@closure(lambda, @record(a: a, b: b))); } } }`,
  ]
}

test "a helper gets the value of a variable that it only reads, and the cell of one that it assigns" {
  expect flat(`fn f(a, b) { fn g() { a = b; h(); } fn h() { a + b; } b = 1; g(); }`) == [
    `fn f(a, b) { a = @cell(a); b = @cell(b); *b = 1; f_g(a, *b); }`,
    `fn f_g(a, b) { *a = b; f_h(*a, b); }`,
    `fn f_h(a, b) { a + b; }`,
    `fn main() { }`,
  ]
}

test "of a variable that's needed early, only the helpers that run after its `let` get the value" {
  expect flat(`fn early() { n; } fn late() { n; } early(); let n = 1; n = 2; late();`) == [
    `fn early(n) { *@ready(n, "n"); }`,
    `fn late(n) { n; }`,
    `fn main() { let n = @cell(); early(n); *n = 1; *n = 2; late(*n); }`,
  ]
}
