// The command's input, options and exit codes. These run the real main on a simulated machine.
import server/scenarios { CommandResult, run_command, start_command }
import ./command { expect_error, expect_flat, run_script }
import ./plain_generator { generate_plain }

with scenarios

const counter: Str = embed "../examples/counter.nest"
const counter_report: Str = embed "../examples/counter.out"

fn with_tool(scene: fn()) {
  scenarios.run(main, autostart: false, files: [("counter", counter)], scene)
}

test "the whole report is its three parts" {
  with_tool(() => {
    expect run_command("counter") == CommandResult { stdout: counter_report }
    expect run_command("", input: "\u{feff}{counter}") == CommandResult { stdout: counter_report }

    flat = run_command("counter --only flat").stdout
    choices = run_command("counter --only choices").stdout
    runs = run_command("- --only runs", input: counter).stdout
    expect counter_report == "== Flat program ==\n{flat}\n== Choices ==\n{choices}\n{runs}"
  })
}

test "a comment ends at a lone CR" {
  expect_flat(["// a comment\rprint(1);\r"], "fn main() \{\n  print(1);\n}\n")
}

test "a report or a refusal is the same however the script's lines end" {
  with_tool(() => {
    for seed in 0..30 {
      lines = generate_plain(seed).text.lines()
      expected = run_command("", input: lines.join("\n"))
      for line_end in ["\r\n", "\r"] {
        expect run_command("", input: lines.join(line_end)) == expected
      }
    }
  })
}

test "two versions that fail in the same way behave the same" {
  expect_error(["print(1); 1 / 0;"], "1\n", "division by zero", line: 1, flat_line: 3)
}

test "a script that's stopped is undecided" {
  with_tool(() => {
    for option in ["--max-steps", "--max-depth"] {
      done = run_command("{option} 2", input: `fn f(n) { print(n); f(n + 1); } f(1);`)
      expect done.exit_code == 5
      expect done.stdout.contains("==\n1\n2\n[stopped on line 3 by {option}]\n\nUndecided")
    }
  })
}

test "--max-steps counts the turns of every loop, and each run says where it was stopped" {
  script: List<Text> = [`for x in [1, 2] { print(x); }`, `while true { print("again"); }`]
  stdout = """
    == Original run ==
    1
    2
    again
    [stopped on line 2 by --max-steps]

    == Flat run ==
    1
    2
    again
    [stopped on line 5 by --max-steps]

    Undecided: the two versions matched until they were stopped.

    """
  expect run_script("--only runs --max-steps 3", script) == CommandResult { exit_code: 5, stdout }
}

test "--max-depth counts unfinished calls, and each run says where it was stopped" {
  script: List<Text> = [`fn down(n) { print(n); down(n + 1); }`, `down(1);`]
  stdout = """
    == Original run ==
    1
    2
    [stopped on line 1 by --max-depth]

    == Flat run ==
    1
    2
    [stopped on line 3 by --max-depth]

    Undecided: the two versions matched until they were stopped.

    """
  expect run_script("--only runs --max-depth 2", script) == CommandResult { exit_code: 5, stdout }
}

// No script is known to be flattened wrongly, so this puts another's flat program in its place.
test "a flat program that does something else is reported" {
  source = "print(1);"
  other =
    each("print(2);", "", "print(1); print(1);", "print(1); 1 / 0;", "print(1); while true \{}")
  broken = Compiled { ..compiler.compile(source), flat: compiler.compile(other).flat }
  scenarios.run(() => report_runs(source, broken, Budget { steps: 10 }), autostart: false, () => {
    done = run_command("")
    expect done.exit_code == 4
    expect done.stdout.ends_with("]\n\nThe two versions DIFFER, which is a bug in this compiler.\n")
  })
}

test "bad input and lost output each have an exit code" {
  with_tool(() => {
    expect run_command("", input: "\nprint(x);")
      == CommandResult { exit_code: 1, stderr: "flatten: line 2, column 7: `x` isn't declared\n" }
    scenarios.write_file("binary", [u8(255)])
    expect run_command("binary")
      == CommandResult { exit_code: 1, stderr: "flatten: the script isn't UTF-8\n" }
    expect run_command("x")
      == CommandResult { exit_code: 2, stderr: "flatten: \"x\": no such file or folder\n" }
    stderr = "flatten: \"missing.nest\": no such file or folder\n"
    expect run_command("missing.nest") == CommandResult { exit_code: 2, stderr }
    expect run_command("counter --max-steps -1").exit_code == 2

    process = start_command("counter")
    process.close_output()
    expect process.wait_for_exit(1m) == 3
  })
}
