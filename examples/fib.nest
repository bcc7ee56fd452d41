fn memo(f) {
  let lookup = fn(n) { return nil; };
  return fn(n) {
    let known = lookup(n);
    if known != nil { return known; }
    let value = f(n);
    let older = lookup;
    lookup = fn(m) { if m == n { return value; } return older(m); };
    return value;
  };
}
let fib = memo(fn(n) { if n < 2 { return n; } return fib(n - 1) + fib(n - 2); });
print(fib(10), fib(80));
