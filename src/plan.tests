import ./parser { parse }
import ./syntax { Mistake }

fn plan_of(text: Str) -> Plan { decide(usage.resolve(parse(text))) }

test "only a variable that's both captured and reassigned gets a cell" {
  made = plan_of(`fn f(a, b, c, d) { fn g() { return c + d; } b = 1; d = 1; }`)
  expect made.storage == [:local, :local, :copied, :cell]
}

test "one use as a value is enough for a record" {
  made = plan_of(`fn f() {} fn g() {} f(); g(); print(g);`)
  expect made.functions[1].convention == :arguments and made.functions[2].convention == :record
}

test "mutually recursive functions receive each other's variables" {
  made = plan_of(`let a = 1; let b = 2; fn f() { a; g(); } fn g() { b; f(); } fn h() {}`)
  expect made.functions[1].captures.values().map(each => each.reason) == [:uses_it, :passes_to(2)]
  expect made.functions[2].captures.values().map(each => each.reason) == [:passes_to(1), :uses_it]
  expect made.functions[0].captures.is_empty() and made.functions[3].captures.is_empty()
}

test "a function doesn't receive its own variable when its helper calls it back" {
  made = plan_of(`fn outer(n) { fn inner() { outer(n); } inner(); }`)
  expect made.functions[1].captures.is_empty() and made.functions[2].captures.keys() == [0]
}

test "a variable's own function can't use it before it has a value" {
  expect plan_of(`let x = x + 1;`) fails Mistake { at: 8, .. }
  expect plan_of(`x = 2; let x = 1;`) fails Mistake { at: 0, .. }
  expect plan_of(`fn f() { x; } f(); x; let x = 1;`) fails Mistake { at: 19, .. }
  expect plan_of(`fn f() { x; } let x = 1;f();`).storage == [:copied]
  expect plan_of(`let f = fn() { f(); }; f = nil;`).storage == [:cell]
}

test "a variable is listed if a function that needs it is used before it has a value" {
  above = plan_of(`f(); let x = 1; fn f() { g(); } fn g() { x; }`)
  expect above.early_needs[0] == EarlyNeed { function: 1, at: 0 } and above.storage == [:copied]
  inside = plan_of(`let x = (fn() { x = 1; })();`)
  expect inside.early_needs[0] == EarlyNeed { function: 1, at: 9 } and inside.storage == [:cell]
  in_time = each(`fn f() { x; } let x = 1;f();`, `let f = fn() { f(); }; f = nil;`)
  expect plan_of(in_time).early_needs[0] is none
}
