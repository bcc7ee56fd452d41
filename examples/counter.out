== Flat program ==
fn counter(step) {
  let count = @cell(0);
  return @closure(counter_next, @record(step: step, count: count));
}

fn counter_bump(step, count) {
  *count = *count + step;
}

fn counter_next(env) {
  counter_bump(env.step, env.count);
  return *env.count;
}

fn main() {
  let tick = counter(5);
  print(tick(), tick());
}

== Choices ==
function main: the script's own statements
function counter (line 1): no extra arguments, as it's only called directly and captures nothing
function counter_bump (`bump` on line 3): extra arguments, as it's only called directly
  gets a copy of counter's step, which it uses
  gets the cell of counter's count, which it uses
function counter_next (`next` on line 4): a record, as it's used as a value on line 5
  gets a copy of counter's step, to pass on to counter_bump
  gets the cell of counter's count, which it uses
variable step in counter (line 1): copied, as counter_bump captures it but it's never reassigned
variable count in counter (line 2): a shared cell, as counter_bump captures it and line 3 reassigns it
variable tick in main (line 8): stays local, as nothing captures it

== Original run ==
5 10
[finished]

== Flat run ==
5 10
[finished]

The two versions behave the same.
