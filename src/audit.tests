import ./parser { parse_flat }

test "another function's variable is found wherever it's used" {
  use = each(
    `x = 1;`,
    `*x = 1;`,
    `*y = x;`,
    `y = x;`,
    `let z = x;`,
    `return -x;`,
    `print(1, x);`,
    `x + 1;`,
    `1 + x;`,
    `x();`,
    `f(x);`,
    `[1, x];`,
    `@len(x);`,
    `x[0];`,
    `y[x];`,
    `x[0] = 1;`,
    `y[x] = 1;`,
    `y[0] = x;`,
    `*x;`,
    `x.a;`,
    `@cell(x);`,
    `@ready(x, "y");`,
    `@fill(x, y);`,
    `@fill(y, x);`,
    `@record(a?: x);`,
    `@record(a: x);`,
    `@closure(f, x);`,
    `if x {}`,
    `if y { x; }`,
    `if y {} else { x; }`,
    `while x {}`,
    `while y { x; }`,
    `for z in x {}`,
    `for z in y { x; }`,
    `{ x; }`,
  )
  expect is_flat(parse_flat("fn main() \{ let x = 1; } fn f(x, y) \{ {use} }"))
  expect not is_flat(parse_flat("fn main() \{ let x = 1; } fn f(y) \{ {use} }"))
}

test "nesting, hiding and uses outside a variable's life are rejected" {
  text = each(
    `fn main() { fn f() {} }`,
    `fn main() { return fn() {}; }`,
    `let x = 1; fn main() {}`,
    `fn f() {}`,
    `fn main() {} fn main() {}`,
    `fn f(x) {} fn main() { x; }`,
    `fn main() { let x = x; }`,
    `fn main() { { let x = 1; } x; }`,
    `fn main() { let x = 1; { let x = 2; } }`,
    `fn main() { for x in x {} }`,
    `fn main() { for x in [] {} x; }`,
    `fn main() { let x = []; for x in x {} }`,
    `fn main() { let main = 1; }`,
    `fn main() { print(main); }`,
    `fn main() { let x = 1; @closure(x, x); }`,
  )
  expect not is_flat(parse_flat(text))
}
