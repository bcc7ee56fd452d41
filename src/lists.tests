import server/scenarios
import ./command { expect_error, expect_finishes }
import ./scripts { outcome }

const say = `fn say(x) { print(x); return x; }`

test "a list is new each time, and is never copied after that" {
  source = `fn new() { return [0]; } let a = new(); let b = new(); let holder = [a];`
    + `fn same(xs) { return xs; } let get = same(fn() { return a; }); same(a)[0] = 1;`
    + `print(a, b, holder, get(), get() == a, a == b, a != b, a == get, a == "[1]");`
  expect outcome(source) == "[1] [0] [[1]] [1] true false true false false\n"
}

test "the parts of a list or of an assignment run from left to right, before any check" {
  expect outcome(say + `[say(1), say(2)][say(0)];`) == "1\n2\n0\n"
  expect outcome(say + `say([])[say(0)] = say(2);`)
    == "[]\n0\n2\nindex 0 is outside a list of length 0"
  expect outcome(say + `say(1)[say(nil)] = say(2);`)
    == "1\nnil\n2\n`[]` was given the wrong type of value"
}

test "a list that's needed before its `let` fails before the index and the right side run" {
  expect outcome(say + `fn f() { xs[say(0)] = say(1); } f(); let xs = [0];`)
    == "`xs` is used before its `let` has run"
}

test "an index has to be a number inside the list" {
  ending = each(";", " = 0;")
  index = each("-1", "2", "9223372036854775807")
  expect outcome("[1, 2][{index}]{ending}") == "index {index} is outside a list of length 2"
  wrong = each(`"ab"[0]`, `[1]["0"]`, `[1][[0]]`, `nil[-1]`)
  expect outcome(wrong + ending) == "`[]` was given the wrong type of value"
}

test "what only a list holds isn't collected, even while the list is being built" {
  source = `fn box(n) { return fn() { return n; }; }`
    + `fn churn() { let i = 0; while i < 500 { [box(i)]; i = i + 1; } return 0; }`
    + `let xs = [[box(1)], churn()]; xs[churn() + 1] = [box(2), churn()];`
    + `print(xs[churn()][0](), xs[1][churn()]());`
  expect outcome(source) == "1 2\n"
}

test "pushing brings the next collection nearer, though it makes no object" {
  var memory = Memory()
  list = Value.list(memory.allocate(:list([])))
  for _ in 0..1000 { _ = call(edit memory, :push, [list, Value.nil]) }
  expect memory.wants_collection()
}

test "`push` and `pop` work at the end of a list, and `pop` needs an item" {
  expect outcome(`let xs = [1]; print(push(xs, 2), len(xs), pop(xs), pop(xs), len(xs)); pop(xs);`)
    == "nil 2 2 1 0\n`pop` was given an empty list"
}

test "a built-in takes only a list, and checks that after its arguments have run" {
  expect outcome(`len("abc");`) == "`len` was given the wrong type of value"
  expect outcome(`pop(nil);`) == "`pop` was given the wrong type of value"
  expect outcome(say + `push(1, say([]));`) == "[]\n`push` was given the wrong type of value"
}

test "a script's own name hides a built-in from the start of its block" {
  expect outcome(`fn f() { return len([]); } f(); let len = 1;`)
    == "`len` is used before its `let` has run"
}

test "a script's own `len` or `pop` hides the built-in in that block alone" with scenarios {
  script: List<Text> = [
    `{`,
    `  fn len(x) { return "mine"; }`,
    `  print(len([1]));`,
    `}`,
    `fn drop(xs) { return pop(xs); }`,
    `fn outer(pop) { let xs = [1, 2, 3]; return drop(xs) + pop + len(xs); }`,
    `print(len([1, 2]), outer(10));`,
  ]
  expect_finishes(script, "mine\n2 15\n")
}

test "an index is checked after the right side has shortened the list" with scenarios {
  script: List<Text> = [
    `let xs = [4, 5, 6];`,
    `print(xs[2]);`,
    `xs[2] = pop(xs);`,
    `print("not reached");`,
  ]
  error = "index 2 is outside a list of length 2"
  expect_error(script, "6\n", error, line: 3, flat_line: 4)
}

test "a list is held on to while its variable is given another" with scenarios {
  script: List<Text> = [
    `let xs = [1, 2];`,
    `let old = xs;`,
    `fn swap() { xs = [7, 8]; return 0; }`,
    `fn grow() { push(xs, 9); return 5; }`,
    `xs[swap()] = grow();`,
    `print(old, xs, old == xs, old == old, [] == [], xs != 1);`,
    `xs[3] = grow();`,
    `let text = "was " + xs;`,
    `print(xs, pop(xs), push(old, nil), text, old);`,
    `for x in xs { xs = []; x = x + 1; print(x); }`,
  ]
  expect_finishes(
    script,
    "[5, 2] [7, 8, 9] false true false true\n[7, 8, 9] 5 nil was [7, 8, 9, 5] [5, 2, nil]\n8\n9\n10\n",
  )
}
