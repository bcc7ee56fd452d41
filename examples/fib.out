== Flat program ==
fn memo(f) {
  let lookup = @cell(nil);
  *lookup = @closure(memo_lambda, @record());
  return @closure(memo_lambda_2, @record(f: f, lookup: lookup));
}

fn memo_lambda(env, n) {
  return;
}

fn memo_lambda_2(env, n) {
  let known = (*env.lookup)(n);
  if known != nil {
    return known;
  }
  let value = env.f(n);
  let older = *env.lookup;
  *env.lookup = @closure(lambda_lambda, @record(n: n, value: value, older: older));
  return value;
}

fn lambda_lambda(env, m) {
  if m == env.n {
    return env.value;
  }
  return env.older(m);
}

fn lambda(env, n) {
  if n < 2 {
    return n;
  }
  return @ready(env.fib, "fib")(n - 1) + @ready(env.fib, "fib")(n - 2);
}

fn main() {
  let fib = @pending();
  fib = @fill(fib, memo(@closure(lambda, @record(fib?: fib))));
  print(fib(10), fib(80));
}

== Choices ==
function main: the script's own statements
function memo (line 1): no extra arguments, as it's only called directly and captures nothing
function memo_lambda (`fn` on line 2): an empty record, as it's used as a value on line 2
function memo_lambda_2 (`fn` on line 3): a record, as it's used as a value on line 3
  gets a copy of memo's f, which it uses
  gets the cell of memo's lookup, which it uses
function lambda_lambda (`fn` on line 8): a record, as it's used as a value on line 8
  gets a copy of memo_lambda_2's n, which it uses
  gets a copy of memo_lambda_2's value, which it uses
  gets a copy of memo_lambda_2's older, which it uses
function lambda (`fn` on line 12): a record, as it's used as a value on line 12
  gets a copy of main's fib, which it uses
variable f in memo (line 1): copied, as memo_lambda_2 captures it but it's never reassigned
variable lookup in memo (line 2): a shared cell, as memo_lambda_2 captures it and line 8 reassigns it
variable n in memo_lambda (line 2): stays local, as nothing captures it
variable n in memo_lambda_2 (line 3): copied, as lambda_lambda captures it but it's never reassigned
variable known in memo_lambda_2 (line 4): stays local, as nothing captures it
variable value in memo_lambda_2 (line 6): copied, as lambda_lambda captures it but it's never reassigned
variable older in memo_lambda_2 (line 7): copied, as lambda_lambda captures it but it's never reassigned
variable m in lambda_lambda (line 8): stays local, as nothing captures it
variable fib in main (line 12): copied, as lambda captures it but it's never reassigned
  needed before its `let`, as line 12 uses lambda, so it starts as a placeholder, and the `let` fills in any earlier records
variable n in lambda (line 12): stays local, as nothing captures it

== Original run ==
55 23416728348467685
[finished]

== Flat run ==
55 23416728348467685
[finished]

The two versions behave the same.
