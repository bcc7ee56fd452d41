// What a run may cost: time in proportion to what the script does, and memory in proportion to what
// it can still reach.
import tasks
import ./compiler
import ./machine

// Each script here needs a small part of these, so they only stop a cost that grows too fast.
const limits = tasks.Limits { cpu: :total(5s), memory: 64 << 20 }

fn expect_cheap(source: Str, output: Str) {
  compiled = compiler.compile(source)
  original = tasks.isolated(limits, f: () => machine.run(compiled.script))
  flat = tasks.isolated(limits, f: () => machine.run_flat(compiled.flat))
  for run in [original, flat] {
    expect run.ending == :finished
    expect run.output == output
  }
}

test "a recursion that builds a string doesn't keep a copy for each call" {
  expect_cheap(
    `fn stars(n) { if n == 0 { return ""; } let rest = stars(n - 1); return rest + "*"; }`
      + `print(stars(30000));`,
    "*".repeat(30_000) + "\n",
  )
}

// What one step adds to each end of the string `s`.
table Growth | expression: Str  | before: Str | after: Str {
  append     | `s + "ab"`       | ""          | "ab"
  prepend    | `"ab" + s`       | "ab"        | ""
  wrap       | `"(" + s + ")"`  | "("         | ")"
  values     | `nil + (s + 12)` | "nil"       | "12"
  nothing    | `"" + s + ""`    | ""          | ""
}

// Each of these applies `step` to `start`, `count` times, and leaves the old strings somewhere
// else.
const string_builders: List<Text> = [
  `let s = start; while count > 0 { s = step(s); count = count - 1; } print(s);`,
  `fn up(n) { if n == 0 { return start; } let s = up(n - 1); return step(s); } print(up(count));`,
  `fn down(n, s) { if n == 0 { return s; } return down(n - 1, step(s)); }`
    + `print(down(count, start));`,
  `let get = fn() { return start; }; while count > 0 { count = count - 1;`
    + `let earlier = get; let s = step(get()); get = fn() { earlier; return s; }; } print(get());`,
]

test "a join costs no more for a long string, however it's built and wherever it's kept" {
  growth = each(Growth.all)
  source = `let start = "x"; let count = 0; while count < 22 { start = start + start;`
    + `count = count + 1; } count = 10000; fn step(s) { return `
    + growth.expression
    + `; }`
    + each(string_builders)
  expect_cheap(
    source,
    "{growth.before.repeat(10_000)}{"x".repeat(1 << 22)}{growth.after.repeat(10_000)}\n",
  )
}

// Each call of `long` builds 4 MB that share no joins with any other call's.
const long_string =
  `fn long() { let s = "ab"; let n = 0; while n < 21 { s = s + s; n = n + 1; }` + `return s; }`

test "comparing costs no more for long strings, whatever they share and wherever they differ" {
  growth = each(Growth.all)
  (other, is_equal) = each(
    (`a`, true),
    (`"<" + long() + "|" + long() + ">"`, true),
    (`"<" + (long() + ("|" + (long() + ">")))`, true),
    (`"?" + long() + "|" + long() + ">"`, false),
    (`"<" + long() + "?" + long() + ">"`, false),
    (`"<" + long() + "|" + long() + "?"`, false),
  )
  expect_cheap(
    "{long_string} fn step(s) \{ return {growth.expression}; }"
      + `let a = "<" + long() + "|" + long() + ">"; let b = `
      + other
      + `; let same = 0; let i = 0;`
      + `while i < 3000 { a = step(a); b = step(b); if a == b { same = same + 1; } i = i + 1; }`
      + `print(same);`,
    if is_equal { "3000\n" } else { "0\n" },
  )
}

test "comparing is cheap if equal strings grow at opposite ends, or one is written out" {
  literal = "ab".repeat(1 << 21)
  turn = each(
    `a = a + "ab"; b = "ab" + b;`,
    "b = \"{literal}\";",
    "a = \"{literal}\"; b = \"{literal}\";",
  )
  expect_cheap(
    "{long_string} let a = long(); let b = long(); let i = 0;"
      + "while i < 20000 && a == b \{ {turn} i = i + 1; } print(i);",
    "20000\n",
  )
}

// None of their pieces line up.
test "comparing is cheap if equal strings have always grown at opposite ends" {
  unit = "x".repeat(each(99, 301)) + "y"
  condition = each("a == b", "b == a")
  expect_cheap(
    "let unit = \"{unit}\"; let a = \"\"; let b = \"\"; let i = 0;"
      + "while i < 10000 && {condition} \{ a = a + unit; b = unit + b; i = i + 1; } print(i);",
    "10000\n",
  )
}

test "a long literal costs no more for being in many calls at once" {
  literal = "x".repeat(50_000)
  expect_cheap(
    "fn f(n) \{ let s = \"{literal}\"; if n > 0 \{ f(n - 1); } return s; } print(f(10000));",
    "{literal}\n",
  )
}

// Writes a text `count` times, with each # replaced by the count so far.
fn numbered(text: Str, count: Size) -> Text {
  List.filled_by(count, number => text.replace("#", "{number}")).join("")
}

// This makes 10,000 closures that are all still in use, so collections are far apart.
const long_list = `fn cons(rest) { return fn() { return rest; }; } let list = nil;`
  + `let size = 0; while size < 10000 { list = cons(list); size = size + 1; }`

test "calls that have returned don't pile up beside a long list" {
  expect_cheap(
    "{long_list} fn work() \{ {numbered("let v# = 1;", 500)} }"
      + `let i = 0; while i < 3000 { work(); i = i + 1; } print(i);`,
    "3000\n",
  )
}

test "dead records don't pile up while they wait for a `let`" {
  expect_cheap(
    "fn get() \{ {numbered("v#;", 200)} return v0; } let f = nil; let i = 0;"
      + "while i < 10000 \{ f = get; i = i + 1; } {numbered("let v# = 1;", 200)} print(f());",
    "1\n",
  )
}

test "dead lists don't pile up, even if they hold themselves or a loop over them was left" {
  use = each(`push(xs, xs);`, `for x in xs { break; }`, `for x in xs { return; }`)
  work = "let xs = [{"0, ".repeat(1500)}0]; {use}"
  expect_cheap(
    "{long_list} fn work() \{ {work} } let i = 0; while i < 3000 \{ work(); i = i + 1; } print(i);",
    "3000\n",
  )
}

test "dead copies of a list's text don't pile up" {
  expect_cheap(
    "{long_list} let xs = [\"{"x".repeat(50_000)}\"];"
      + `let i = 0; while i < 3000 { let text = "" + xs; i = i + 1; } print(i);`,
    "3000\n",
  )
}

const counting = `fn count(n) { let i = 0; while i < n { i = i + 1; } return i; }`

test "a call costs no more at the end of a long list" {
  expect_cheap("{counting} print(len([{"0,".repeat(100_000)} count(1000000)]));", "100001\n")
}

test "work costs no more for what's waiting on it, whatever that is and wherever it waits" {
  waiting = "{each("0", `"s"`, "count")},"
  many = waiting.repeat(100_000)
  work = "count(300000)"
  statement = each(
    "[{many} {work}];",
    "[{work}, {many} 0];",
    "{"[{waiting.repeat(1000)}".repeat(100)} {work} {"]".repeat(100)};",
    "fn f({numbered("p#,", 100_000)} last) \{} f({many} {work});",
    "fn f(n) \{ if n == 0 \{ return {work}; } for x in [0] \{ [{waiting.repeat(1000)} f(n - 1)]; } } f(100);",
  )
  expect_cheap("{counting} {statement}", "")
}
