import ./parser { parse }
import ./scripts { mistake_in }

fn summary(uses: [Use]) -> List<(Access, FunctionId)> { uses.map(use => (use.access, use.inside)) }

test "a use belongs to the innermost block that declares its name, even further down" {
  found = resolve(parse(`let x = 1; { fn f() { x = 3; } let x = 2; } print(x);`))
  expect summary(found.variables[0].uses) == [(:value, 0)]
  expect summary(found.variables[1].uses) == [(:write, 1)]
  expect found.meanings[22] == :variable(1)
}

test "a call is told apart from a use as a value" {
  found = resolve(parse(`fn f(a) { g(); } fn g() { f(f); } (fn() {})();`))
  expect summary(found.functions[1].uses) == [(:call(1), 2), (:value, 2)]
  expect summary(found.functions[2].uses) == [(:call(0), 1)]
  expect summary(found.functions[3].uses) == [(:call(0), 0)]
}

test "a `let` names a function unless it's reassigned" {
  named = resolve(parse(`let f = fn() {}; f();`))
  expect named.variables.is_empty() and summary(named.functions[1].uses) == [(:call(0), 0)]
  stored = resolve(parse(`let f = fn() {}; f(); f = nil;`))
  expect stored.variables.size == 1 and summary(stored.functions[1].uses) == [(:value, 0)]
}

test "a misused name is refused" {
  expect mistake_in(`{ let x = 1; } x;`) == "15: `x` isn't declared"
  expect mistake_in(`fn f(a) { let a = 1; }`) == "14: `a` is declared twice in this block"
  expect mistake_in(`f = 1; fn f() {}`) == "0: `f` is a function, so it can't be assigned to"
  expect mistake_in(`fn f(a) {} f();`) == "11: this function takes 1 argument, but is given 0"
}

test "a built-in has to be called directly, with the right number of arguments" {
  expect mistake_in(each(`let f = len;`, `let f = len[0];`, `        len = 1;`))
    == "8: `len` is built in, so it can only be called"
  expect mistake_in(`{ let pop = 1; } pop;`) == "17: `pop` is built in, so it can only be called"
  expect mistake_in(`push([]);`) == "0: this function takes 2 arguments, but is given 1"
  expect mistake_in(`pop([], 1);`) == "0: this function takes 1 argument, but is given 2"
  expect mistake_in(`let f = len; fn len() {}`) == "accepted"
}

test "a `for`'s variable is in the body's block, and nowhere else" {
  expect mistake_in(`for x in x {}`) == "9: `x` isn't declared"
  expect mistake_in(`for x in [] {} x;`) == "15: `x` isn't declared"
  expect mistake_in(`for x in [] { let x = 1; }`) == "18: `x` is declared twice in this block"
}

test "a call is listed with its function or as indirect, unless it's of a built-in" {
  found = resolve(parse(`fn f(g) { g(); } f(1)(); (fn() {})(); len([]); [f][0](1);`))
  expect found.functions.map(function => function.calls.map(call => call.at)) == [[], [17], [25]]
  expect found.indirect_calls.map(call => (call.inside, call.at)) == [(1, 10), (0, 17), (0, 47)]
}

// Returns those of a, b and c that have a use which `is_wanted`, given the one call of f.
fn names_near_call(body: Str, is_wanted: fn(Call, Size) -> Bool) -> Text {
  found = resolve(parse("fn f(x) \{} let a = 1; let b = 2; let c = 3; {body}"))
  call = found.functions[1].calls[0]
  found.variables
    .filter(each => each.uses.any(use => use.inside == call.inside and is_wanted(call, use.at)))
    .map(each => each.name.text)
    .join("")
}

test "a call covers the uses in its arguments" {
  expect names_near_call(`a+f(1+b)+c;`, (call, at) => call.at <= at < call.cutoff) == "b"
}

test "a use may follow a call if it's below the call, or in a loop around it" {
  body = each(
    `f(a) + b + c;`,
    `a; while b { c; f(1); }`,
    `for x in a { b; for y in c { f(1); } }`,
    `while b { while c {} f(1); }`,
    `while a {} for x in [] { a; } f(a); b; c;`,
    `while a { print(fn() { a; f(1); b; c; }); }`,
    `while b { print(c, fn() {}); f(1); }`,
  )
  expect names_near_call(body, (call, at) => at >= call.follows_at) == "bc"
}
