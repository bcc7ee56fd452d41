// What a run may cost: time in proportion to what the script does, and memory in proportion to what
// it can still reach.
import tasks
import ./compiler
import ./machine

// Each script here needs a small part of these, so they only stop a cost that grows too fast.
const limits = tasks.Limits { cpu: :total(5s), memory: 64 << 20 }

fn expect_cheap(source: Str, output: Str) {
  compiled = compiler.compile(source)
  original = tasks.isolated(limits, f: () => machine.run(compiled.script))
  flat = tasks.isolated(limits, f: () => machine.run_flat(compiled.flat))
  for run in [original, flat] {
    expect run.ending == :finished
    expect run.output == output
  }
}

test "a recursion that builds a string doesn't keep a copy for each call" {
  expect_cheap(
    `fn stars(n) { if n == 0 { return ""; } let rest = stars(n - 1); return rest + "*"; }`
      + `print(stars(30000));`,
    "*".repeat(30_000) + "\n",
  )
}
