import ./parser { parse }

const helpers = `fn bump() { n = n + 1; } fn same(v) { return v; } fn run(g) { g(); }`

// Whether the function `read` is at risk, in a script where it receives the variable `n`.
fn is_at_risk(script: Str) -> Bool {
  found = usage.resolve(parse(script))
  variable = found.variables.first_where(each => each.name.text == "n") else panic("it has an n")
  var receivers = List<FunctionId>()
  for id, function in found.functions {
    if function.name?.text is some("read" | "pass") { receivers.push(id) }
  }

  Hazards(found)
    .at_risk(variable, receivers)
    .keys()
    .any(id => found.functions[id].name?.text == "read")
}

fn is_at_risk_in(body: Str, rest: Str) -> Bool {
  is_at_risk("let n = 0; {helpers} fn read(f) \{ {body} } {rest}")
}

test "a call in the arguments is a risk if it may assign to the variable" {
  rest = each(
    `read(bump());`,
    `read(1); read([same(1 + bump())]);`,
    `fn twice() { bump(); } read(twice());`,
    `read((fn() { n = 1; })());`,
    `let b = bump; read(b());`,
    `read(run(bump));`,
  )
  expect is_at_risk_in(`n;`, rest)
}

test "a call is no risk if it's only near the arguments, or can't assign to the variable" {
  rest = each(
    `read(same(n));`,
    `read(bump);`,
    `read(fn() { bump(); });`,
    `bump()+read(1)+bump();`,
    `read(1)(bump);`,
    `read(1)(bump());`,
    `read(run(fn() { n; }));`,
    `read(len([bump]));`,
  )
  expect not is_at_risk_in(`n;`, rest)
}

test "a call of a number in the arguments is a risk only if a use comes in or after it" {
  expect not is_at_risk_in(`n;`, `run(bump); read(1());`)
  expect is_at_risk_in(`n;`, each(`run(bump); read(1(n));`, `run(bump); read([1(), n]);`))
}

test "a read after a call through a value is a risk just if a writer is passed around" {
  body = each(`f(); n;`, `run(f) + n;`, `[f][0](); n;`, `while n { f(); }`, `f()(n);`)
  expect is_at_risk_in(body, each(`read(bump);`, `read(fn() { bump(); });`))
  expect not is_at_risk_in(body, `bump(); read(fn() { n; });`)
}

test "a read is no risk if it can't follow a call that may assign" {
  body = each(`n; f();`, `f(n);`, `same(f); n;`, `for x in n { f(x); }`, `same(fn() { f(); }); n;`)
  expect not is_at_risk_in(body, `read(bump);`)
}

test "handing the variable on is a risk after a call that may assign" {
  expect is_at_risk_in(`f(); pass();`, `fn pass() { n; } read(bump);`)
  expect not is_at_risk_in(`n;`, `fn pass(f) { f(); read(1); } pass(bump);`)
}

test "a new call of the owner can only reach the old variable through a value" {
  expect not is_at_risk(`fn own(n) { fn set() { n = 1; } fn read() { own(1); n; } n = 2; set(); }`)
  expect is_at_risk(`fn own(n, f) { f(); fn read(g) { own(1, g); n; } read(fn() { n = 1; }); }`)
}

test "a function is at risk if it may run before the `let`" {
  functions = `fn read() { n; } fn pass() { read(); } fn set() { n = 1; }`
  expect is_at_risk("{functions} {each("read();", "pass();", "pass;")} let n = 0;")
  expect is_at_risk("{functions} let n = read();")
  expect not is_at_risk("{functions} set; let n = 0;read(); pass;")
}
