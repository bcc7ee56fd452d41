fn counter(step) {
  let count = 0;
  fn bump() { count = count + step; }
  fn next() { bump(); return count; }
  return next;
}

let tick = counter(5);
print(tick(), tick());
