import ./parser { parse }

test "an assignment is found wherever it's written, even if it never runs" {
  place = each(
    `f = 1;`,
    `{ f = 1; }`,
    `if false { f = 1; }`,
    `if true {} else { f = 1; }`,
    `while false { f = 1; }`,
    `while fn() { f = 1; } {}`,
    `for x in [] { f = 1; }`,
    `for f in fn() { f = 1; } {}`,
    `fn g() { f = 1; }`,
    `let g = fn() { f = 1; };`,
    `f = fn() {};`,
    `return -fn() { f = 1; };`,
    `print(1 + fn() { f = 1; });`,
    `(fn() { f = 1; })() + 1;`,
    `f(fn() { f = 1; });`,
    `[fn() { f = 1; }][0];`,
    `f[fn() { f = 1; }];`,
    `(fn() { f = 1; })[0] = 0;`,
    `f[fn() { f = 1; }] = 0;`,
    `f[0] = fn() { f = 1; };`,
  )
  expect find_reassigned(parse("let f = fn() \{}; {place}")) == Set.of([Size(4)])
}

test "an assignment belongs to the innermost declaration of its name" {
  expect find_reassigned(parse(`let f = 1; { f = 2; let f = 3; }`)) == Set.of([Size(24)])
  expect find_reassigned(parse(`let f = 1; fn g(f) { f = 2; }`)) == Set.of([Size(16)])
  expect find_reassigned(parse(`let f = 1; for f in [] { f = 2; }`)) == Set.of([Size(15)])
  expect find_reassigned(parse(`let f = 1; { let f = 3; } f = 2;`)) == Set.of([Size(4)])
}
