#!/bin/sh
# Runs long, wide and deep scripts through the built program, $PROGRAM.
set -eu

# Prints a text N times, with each # replaced by the count so far, and each ^ by the next.
repeat() {
  awk -v n="$1" -v text="$2" 'BEGIN {
    gsub(/[#^]/, "~&~", text)
    count = split(text, parts, "~")
    for (i = 0; i < n; i++) {
      for (p = 1; p <= count; p++) printf "%s", parts[p] == "#" ? i : parts[p] == "^" ? i + 1 : parts[p]
      print ""
    }
  }'
}

# Checks that both versions of the script on standard input print this line, within a minute.
expect_both_print() {
  timeout 60 "$PROGRAM" > out || { echo "$1: exit code $?"; exit 1; }
  [ "$(grep -cx -- "$2" out)" = 2 ] || { echo "$1: expected $2, but got: $(tail out)"; exit 1; }
}

# Checks that both runs of the last script finished after their first line.
expect_nothing_else_printed() {
  count=$(grep -A2 '^== .* run ==$' out | grep -cxF '[finished]') || true
  [ "$count" = 2 ] || { echo "expected one line from each run, but got: $(tail out)"; exit 1; }
}

# Checks how many times the last script's choices hand a function a variable's value.
expect_values() {
  count=$(grep -c '^  gets the value' out) || true
  [ "$count" = "$1" ] || { echo "expected $1 values to be handed over, but got $count"; exit 1; }
}

{
  echo 'let n = 0;'
  repeat 100000 'fn f#() { return f^(); }'
  echo 'fn f100000() { n = n + 1; if n < 3 { return f0(); } return n; } print(f0());'
} | expect_both_print 'a ring of functions' 3

{
  repeat 100000 'let v# = 1;'
  echo 'fn sum() { return'
  repeat 100000 'v# +'
  echo '0; } let passed = sum; print(passed());'
} | expect_both_print 'a wide record' 100000

{
  echo 'let n = 0;'
  repeat 50000 '{ let x = 1; fn f() { n = n + x; } f(); }'
  echo 'print(n);'
} | expect_both_print 'names that all clash' 50000

{
  echo 'let n = 1;'
  repeat 4999 'fn f() {'
  echo 'n = n + 1;'
  repeat 4999 '} f();'
  echo 'print(n);'
} | expect_both_print 'the deepest functions' 2

{
  echo 'print('
  repeat 4999 'true || true && 1 == 1 < 1 + 1 * ('
  echo 1
  repeat 4999 ')'
  echo ');'
} | expect_both_print 'the deepest expression' true

expect_both_print 'the deepest recursion, through a chain of closures' 999999 <<'SCRIPT'
let chain = fn() { return 0; };
let i = 0;
while i < 999999 {
  let rest = chain;
  chain = fn() { return rest() + 1; };
  i = i + 1;
}
print(chain());
SCRIPT

expect_both_print 'a string of 300,000 numbers' false <<'SCRIPT'
let list = "";
let i = 0;
while i < 300000 {
  list = list + i + ",";
  i = i + 1;
}
print(list == "");
SCRIPT

expect_both_print 'a long string that is still the one that was saved' 'true false false' <<'SCRIPT'
let log = ""; let i = 0;
while i < 300000 { log = log + i + ","; i = i + 1; }
let saved = log; let turn = 0;
while turn < 100000 { if log != saved { print("changed"); } turn = turn + 1; }
print(log + "a" == saved + "a", log + "a" == saved + "b", "," + log == saved + ",");
SCRIPT
expect_nothing_else_printed

expect_both_print 'two growing strings that differ in their first byte' 'true false' <<'SCRIPT'
let a = ""; let b = ""; let i = 0;
while i < 300000 {
  a = a + "a" + i + ","; b = b + "b" + i + ",";
  if a == b { print(i); }
  i = i + 1;
}
print(a + b == a + b, a + b == b + a);
SCRIPT
expect_nothing_else_printed

expect_both_print 'two equal strings that grow at opposite ends' 300000 <<'SCRIPT'
let a = ""; let b = ""; let i = 0;
while i < 300000 && a == b { a = a + "abcdefg"; b = "abcdefg" + b; i = i + 1; }
print(i);
SCRIPT

{
  echo 'fn sum() { return'
  repeat 100000 'v# +'
  echo '0; } let passed = sum;'
  repeat 100000 'let v# = 1;'
  echo 'print(passed());'
} | expect_both_print 'a wide record that is filled in a field at a time' 100000

{
  echo 'fn id(f) { return f; }'
  repeat 1666 'let v# = id(fn() { v#;'
  echo 'return 7;'
  repeat 1665 '}); return 7;'
  echo '}); print(v0());'
} | expect_both_print 'the deepest functions that are inside their own lets' 7

expect_both_print 'a million records that wait for one let' 1999998 <<'SCRIPT'
let chain = fn() { return 0; };
let i = 0;
while i < 999999 {
  let rest = chain;
  chain = fn() { return rest() + step; };
  i = i + 1;
}
let step = 2;
print(chain());
SCRIPT

expect_both_print 'a million items, and a closure for each' '500000500000 true true' <<'SCRIPT'
let xs = [];
while len(xs) < 1000000 { push(xs, len(xs)); }
let text = "[0";
let bumps = [];
for x in xs {
  if x > 0 { text = text + ", " + x; }
  push(bumps, fn() { x = x + 1; return x; });
}
let sum = 0;
while len(bumps) > 0 { sum = sum + pop(bumps)(); }
print(sum, xs == xs, "" + xs == text + "]");
SCRIPT

{
  echo 'let xs = ['
  repeat 999999 '#,'
  echo '999999]; print(len(xs), xs[999999]);'
} | expect_both_print 'a million items that are written out' '1000000 999999'

{
  echo 'fn digits(n) { let k = 1; while n > 9 { n = n / 10; k = k + 1; } return k; } let xs = ['
  repeat 999999 'digits(^),'
  echo 'digits(1000000)]; print(len(xs), xs[999999]);'
} | expect_both_print 'a million items that are calls' '1000000 7'

expect_both_print 'a ring of lists that is a million deep' 'false true' <<'SCRIPT'
let innermost = [];
let xs = innermost;
let text = "[[...]]";
let i = 1;
while i < 1000000 {
  xs = [xs];
  text = "[" + text + "]";
  i = i + 1;
}
push(innermost, xs);
print(xs);
print(xs == xs[0], "" + xs == text);
SCRIPT

{
  echo 'let xs ='
  repeat 4999 '['
  echo 7
  repeat 4999 ']'
  echo '; print(xs'
  repeat 4999 '[0]'
  echo ');'
} | expect_both_print 'the deepest list and the most indexes that can be written' 7

{
  echo 'let xs = [0]; print('
  repeat 4998 'xs['
  echo 0
  repeat 4998 ']'
  echo ');'
} | expect_both_print 'the deepest indexes' 0

{
  echo 'let xs = [7, 8];'
  repeat 4999 'for x in xs {'
  echo 'print(x);'
  repeat 4999 'break; }'
} | expect_both_print 'the deepest loops' 7

{
  echo 'let n = 0;'
  repeat 100000 'fn f#(k) { return f^(k); }'
  echo 'fn f100000(k) { if k > 0 { return f0(k - 1); } return n; } n = 7; print(f0(2));'
} | expect_both_print 'a ring of helpers that only read' 7
expect_values 100001

{
  echo 'fn run0(f) { f(); }'
  repeat 30000 'fn run^(f) { run#(f); } let v# = 0; let set# = [fn() { v# = 7; }];'
  repeat 30000 'fn before#(f) { let seen = v#; run#(f); return seen; }'
  repeat 30000 'fn after#(f) { run#(f); return v#; }'
  echo 'print(before29998(set29998[0]), after29999(set29999[0]));'
} | expect_both_print 'many variables, and a long way to the callback that writes one' '0 7'
expect_values 30000

{
  echo 'let n = 0; fn get() { return n; }'
  repeat 50000 'fn f#() { get(); return f^(); }'
  echo 'fn f50000() { n = 7; return get(); } print(f0());'
} | expect_both_print 'many helpers that both load a cell and pass it on' 7
expect_values 1

{
  echo 'let n = 0; fn bump() { n = n + 1; return 0; }'
  repeat 4998 'fn f#(sum) { return sum + n; }'
  echo 'print('
  repeat 4998 'f#('
  echo 'bump()'
  repeat 4998 ')'
  echo ');'
} | expect_both_print 'a write in the deepest arguments' 4998
expect_values 0

{
  echo 'let n = 0; fn get() { return n; } fn start() { return f0(); }'
  repeat 50000 'fn f#() { start; return f^(); }'
  echo 'fn f50000() { start; return get(); } n = 7; print(start());'
} | expect_both_print 'a ring that has the cell only for a record, far from its one load' 7
expect_values 1
