// Helpers for the tests that put a script through the whole pass.
import ./compiler
import ./machine

// Runs both versions, which have to agree. Returns what they print, and then their error, if any.
pub fn outcome(source: Str) -> Text {
  compiled = compiler.compile(source)
  original = machine.run(compiled.script)
  flat = machine.run_flat(compiled.flat)
  expect flat.output == original.output and flat.ending == original.ending
  if flat.ending is :faulted(fault) { return flat.output + fault.message() }
  expect flat.ending == :finished
  flat.output
}

// Returns the offset and the words of a script's refusal, or "accepted".
pub fn mistake_in(source: Str) -> Text {
  _ = compiler.compile(source) catch e { return "{e.at}: {e.message}" }
  "accepted"
}
