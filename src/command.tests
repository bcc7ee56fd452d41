// Runs the real command on a simulated machine, and compares all that it prints. A script is given
// as its lines. A test that uses these needs `with scenarios`.
import server/scenarios { CommandResult, run_command }
import ./main

pub fn run_script(arguments: Str, script: [Text]) -> CommandResult {
  var done = CommandResult {}
  scenarios.run(main.main, autostart: false, () => {
    done = run_command(arguments, input: script.join("\n"))
  })

  done
}

pub fn expect_report(script: [Text], stdout: Str) {
  expect run_script("", script) == CommandResult { stdout }
}

pub fn expect_flat(script: [Text], stdout: Str) {
  expect run_script("--only flat", script) == CommandResult { stdout }
}

pub fn expect_choices(script: [Text], stdout: Str) {
  expect run_script("--only choices", script) == CommandResult { stdout }
}

pub fn expect_refused(script: [Text], message: Str) {
  expect run_script("", script) == CommandResult { exit_code: 1, stderr: "flatten: {message}\n" }
}

pub fn expect_finishes(script: [Text], output: Str) {
  stdout = same_runs(output, "finished", "finished")
  expect run_script("--only runs", script) == CommandResult { stdout }
}

// Both versions print `output` and stop with `error`, each on a line of its own text.
pub fn expect_error(script: [Text], output: Str, error: Str, line: Int, flat_line: Int) {
  stdout = same_runs(output, "error on line {line}: {error}", "error on line {flat_line}: {error}")
  expect run_script("--only runs", script) == CommandResult { stdout }
}

fn same_runs(output: Str, original_ending: Str, flat_ending: Str) -> Text {
  "== Original run ==\n{output}[{original_ending}]\n\n"
    + "== Flat run ==\n{output}[{flat_ending}]\n\nThe two versions behave the same.\n"
}
