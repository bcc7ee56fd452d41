import ./scripts { outcome }

const say = `fn say(x) { print(x); return x; }`

test "a list is new each time, and is never copied after that" {
  source = `fn new() { return [0]; } let a = new(); let b = new(); let holder = [a];`
    + `fn same(xs) { return xs; } let get = same(fn() { return a; }); same(a)[0] = 1;`
    + `print(a, b, holder, get(), get() == a, a == b, a != b, a == get, a == "[1]");`
  expect outcome(source) == "[1] [0] [[1]] [1] true false true false false\n"
}

test "the parts of a list or of an assignment run from left to right, before any check" {
  expect outcome(say + `[say(1), say(2)][say(0)];`) == "1\n2\n0\n"
  expect outcome(say + `say([])[say(0)] = say(2);`)
    == "[]\n0\n2\nindex 0 is outside a list of length 0"
  expect outcome(say + `say(1)[say(nil)] = say(2);`)
    == "1\nnil\n2\n`[]` was given the wrong type of value"
}

test "a list that's needed before its `let` fails before the index and the right side run" {
  expect outcome(say + `fn f() { xs[say(0)] = say(1); } f(); let xs = [0];`)
    == "`xs` is used before its `let` has run"
}

test "an index has to be a number inside the list" {
  ending = each(";", " = 0;")
  index = each("-1", "2", "9223372036854775807")
  expect outcome("[1, 2][{index}]{ending}") == "index {index} is outside a list of length 2"
  wrong = each(`"ab"[0]`, `[1]["0"]`, `[1][[0]]`, `nil[-1]`)
  expect outcome(wrong + ending) == "`[]` was given the wrong type of value"
}

test "a list prints its strings quoted, and is cut short only inside itself" {
  expect outcome(`print([1, "é\t\"\\\n", nil, fn() {}, [true], []], "\"");`)
    == `[1, "é\t\"\\\n", nil, <function>, [true], []] "` + "\n"
  expect outcome(`let a = [0]; let b = [a, a]; a[0] = b; print(a, b, [b, b]);`)
    == "[[[...], [...]]] [[[...]], [[...]]] [[[[...]], [[...]]], [[[...]], [[...]]]]\n"
}

test "`print` shows a list as it is at the end, and `+` as it is when it's joined" {
  source = `let xs = [0]; fn bump() { xs[0] = xs[0] + 1; return ";"; }`
    + `print(xs, "" + xs + bump(), xs + bump());`
  expect outcome(source) == "[2] [0]; [2];\n"
}

test "to any other operator, a list is the wrong type" {
  symbol = each("+", "-", "*", "/", "%", "<", "<=", ">", ">=")
  expect outcome(each("[] {symbol} [];", "[] {symbol} 1;", "1 {symbol} [];"))
    == "`{symbol}` was given the wrong type of value"
}

test "a list is neither a condition nor a function" {
  expect outcome(each(`![];`, `[] || true;`, `true && [];`, `if [] {}`))
    == "a condition is neither true nor false"
  expect outcome(`[]();`) == "a value that isn't a function was called"
}

test "what only a list holds isn't collected, even while the list is being built" {
  source = `fn box(n) { return fn() { return n; }; }`
    + `fn churn() { let i = 0; while i < 500 { [box(i)]; i = i + 1; } return 0; }`
    + `let xs = [[box(1)], churn()]; xs[churn() + 1] = [box(2), churn()];`
    + `print(xs[churn()][0](), xs[1][churn()]());`
  expect outcome(source) == "1 2\n"
}

test "pushing brings the next collection nearer, though it makes no object" {
  var memory = Memory()
  list = Value.list(memory.allocate(:list([])))
  for _ in 0..1000 { _ = call(edit memory, :push, [list, Value.nil]) }
  expect memory.wants_collection()
}

test "`push` and `pop` work at the end of a list, and `pop` needs an item" {
  expect outcome(`let xs = [1]; print(push(xs, 2), len(xs), pop(xs), pop(xs), len(xs)); pop(xs);`)
    == "nil 2 2 1 0\n`pop` was given an empty list"
}

test "a built-in takes only a list, and checks that after its arguments have run" {
  expect outcome(`len("abc");`) == "`len` was given the wrong type of value"
  expect outcome(`pop(nil);`) == "`pop` was given the wrong type of value"
  expect outcome(say + `push(1, say([]));`) == "[]\n`push` was given the wrong type of value"
}

test "a script's own name hides a built-in from the start of its block" {
  expect outcome(`fn f() { return len([]); } f(); let len = 1;`)
    == "`len` is used before its `let` has run"
}

test "a `for` works out its list once, and sees it grow, shrink and change" {
  expect outcome(say + `for x in say([1, 2]) { print(x); } for x in [] { print(x); }`)
    == "[1, 2]\n1\n2\n"
  expect outcome(`let xs = [1, 0]; for x in xs { print(x); xs[1] = 2; if x == 2 { push(xs, 3); } }`)
    == "1\n2\n3\n"
  expect outcome(`let xs = [1, 2, 3]; for x in xs { print(x); pop(xs); pop(xs); }`) == "1\n"
  expect outcome(`for x in "ab" {}`) == "`for` was given the wrong type of value"
}

test "a `return` ends the loops of its own function, and no others" {
  source = `fn first(xs) { for x in xs { for y in x { return y; } } }`
    + `for n in [1, 2] { print(n, first([[], [n * 10, 0], [0]])); } for n in [3] { return; } 1();`
  expect outcome(source) == "1 10\n2 20\n"
}

test "a list that only a `for` holds isn't collected" {
  source = `for x in [[1], [2]] { let i = 0; while i < 500 { [i]; i = i + 1; } print(x); }`
  expect outcome(source) == "[1]\n[2]\n"
}

test "`break` and `continue` act on the innermost loop, of either kind" {
  loops: List<Text> = [`for N in [1, 2, 3] {`, `let N = 0; while N < 3 { N = N + 1;`]
  source = `let x = "outer";`
    + each(loops).replace("N", "a")
    + each(loops).replace("N", "b")
    + `let x = b; if b == 1 { { continue; } } print(a, b); if a < 3 {} else { break; } }`
    + `if a == 1 { continue; } print(x); if a == 3 { let x = 0; break; } } print(x);`
  expect outcome(source) == "1 2\n1 3\n2 2\n2 3\nouter\n3 2\nouter\nouter\n"
}

test "a `let` that's skipped hasn't run, even if another turn's has" {
  jump = each("break;", "continue;")
  ending = each("}", "y = y; }")  // With the assignment, `y` has a cell.
  source = `let fs = []; for x in [1, 2, 3] { push(fs, fn() { return y; }); if x == 2 { `
    + jump
    + `} let y = x; `
    + ending
    + `for f in fs { print(f()); }`
  expect outcome(source) == "1\n`y` is used before its `let` has run"
}
