// These tests run the real main on a simulated machine.
import server/scenarios { CommandResult, run_command, start_command }
import ./command { run_script }
import ./generator { generate }

const counter: Str = embed "../examples/counter.nest"
const counter_report: Str = embed "../examples/counter.out"

fn with_tool(scene: fn()) {
  scenarios.run(main, autostart: false, files: [("counter", counter)], scene)
}

test "the whole report is its three parts" with scenarios {
  with_tool(() => {
    expect run_command("counter") == CommandResult { stdout: counter_report }
    expect run_command("", input: "\u{feff}{counter}") == CommandResult { stdout: counter_report }

    flat = run_command("counter --only flat").stdout
    choices = run_command("counter --only choices").stdout
    runs = run_command("- --only runs", input: counter).stdout
    expect counter_report == "== Flat program ==\n{flat}\n== Choices ==\n{choices}\n{runs}"
  })
}

test "a comment ends at a lone CR" with scenarios {
  with_tool(() => {
    expect run_command("--only flat", input: "// a comment\rprint(1);\r")
      == CommandResult { stdout: "fn main() \{\n  print(1);\n}\n" }
  })
}

test "a report or a refusal is the same however the script's lines end" with scenarios {
  with_tool(() => {
    for seed in 0..30 {
      lines = generate(seed).text.lines()
      expected = run_command("", input: lines.join("\n"))
      for line_end in ["\r\n", "\r"] {
        expect run_command("", input: lines.join(line_end)) == expected
      }
    }
  })
}

test "a script that fails the same way in both versions is the same" with scenarios {
  with_tool(() => {
    stdout = "== Original run ==\n1\n[error on line 1: division by zero]\n\n"
      + "== Flat run ==\n1\n[error on line 3: division by zero]\n\n"
      + "The two versions behave the same.\n"
    expect run_command("--only runs", input: "print(1); 1 / 0;") == CommandResult { stdout }
  })
}

test "a script that's stopped is undecided" with scenarios {
  with_tool(() => {
    for option in ["--max-steps", "--max-depth"] {
      done = run_command("{option} 2", input: `fn f(n) { print(n); f(n + 1); } f(1);`)
      expect done.exit_code == 5
      expect done.stdout.contains("==\n1\n2\n[stopped on line 3 by {option}]\n\nUndecided")
    }
  })
}

test "--max-steps counts the turns of every loop, and each run says where it was stopped"
    with scenarios {
  script: List<Text> = [`for x in [1, 2] { print(x); }`, `while true { print("again"); }`]
  stdout = """
    == Original run ==
    1
    2
    again
    [stopped on line 2 by --max-steps]

    == Flat run ==
    1
    2
    again
    [stopped on line 5 by --max-steps]

    Undecided: the two versions matched until they were stopped.

    """
  expect run_script("--only runs --max-steps 3", script) == CommandResult { exit_code: 5, stdout }
}

test "--max-depth counts unfinished calls, and each run says where it was stopped" with scenarios {
  script: List<Text> = [`fn down(n) { print(n); down(n + 1); }`, `down(1);`]
  stdout = """
    == Original run ==
    1
    2
    [stopped on line 1 by --max-depth]

    == Flat run ==
    1
    2
    [stopped on line 3 by --max-depth]

    Undecided: the two versions matched until they were stopped.

    """
  expect run_script("--only runs --max-depth 2", script) == CommandResult { exit_code: 5, stdout }
}

// No script is known to be flattened wrongly, so this puts another's flat program in its place.
test "a flat program that does something else is reported" with scenarios {
  source = "print(1);"
  other =
    each("print(2);", "", "print(1); print(1);", "print(1); 1 / 0;", "print(1); while true \{}")
  broken = Compiled { ..compiler.compile(source), flat: compiler.compile(other).flat }
  scenarios.run(() => report_runs(source, broken, Budget { steps: 10 }), autostart: false, () => {
    done = run_command("")
    expect done.exit_code == 4
    expect done.stdout.ends_with("]\n\nThe two versions DIFFER, which is a bug in this compiler.\n")
  })
}

test "bad input and lost output each have an exit code" with scenarios {
  with_tool(() => {
    expect run_command("", input: "\nprint(x);")
      == CommandResult { exit_code: 1, stderr: "flatten: line 2, column 7: `x` isn't declared\n" }
    scenarios.write_file("binary", [u8(255)])
    expect run_command("binary")
      == CommandResult { exit_code: 1, stderr: "flatten: the script isn't UTF-8\n" }
    expect run_command("x")
      == CommandResult { exit_code: 2, stderr: "flatten: \"x\": no such file or folder\n" }
    stderr = "flatten: \"missing.nest\": no such file or folder\n"
    expect run_command("missing.nest") == CommandResult { exit_code: 2, stderr }
    expect run_command("counter --max-steps -1").exit_code == 2

    process = start_command("counter")
    process.close_output()
    expect process.wait_for_exit(1m) == 3
  })
}

test "a script with one damaged byte is refused, or flattened correctly" {
  for at in 0..counter.size {
    for replacement in [
      "",
      " ",
      "0",
      "a",
      "(",
      ")",
      "\{",
      "}",
      ";",
      "*",
      "@",
      "-",
      "=",
      "\"",
      "é",
    ] {
      compiled = compiler.compile("{counter[..at]}{replacement}{counter[at + 1..]}") catch _ {
        continue
      }

      budget = Budget { steps: 100 }
      original = machine.run(compiled.script, budget)
      expect original.ending != :faulted(:malformed)
      expect compare.judge(original, machine.run_flat(compiled.flat, budget)) == :same
    }
  }
}

test "the reasons for a cell lead out of a ring, to the function that assigns" with scenarios {
  with_tool(() => {
    script: List<Text> = [
      `let n = 0;`,
      `fn show() { print(n); }`,
      `fn add() { n = n + 1; }`,
      `fn step() { add(); }`,
      `fn a(k) { show(); if k > 0 { b(k); } }`,
      `fn b(k) { step(); a(k - 1); }`,
      `a(2);`,
    ]
    stdout = """
      function main: the script's own statements
      function show (line 2): extra arguments, as it's only called directly
        gets the value of main's n, which it uses
      function add (line 3): extra arguments, as it's only called directly
        gets the cell of main's n, which it uses
      function step (line 4): extra arguments, as it's only called directly
        gets the cell of main's n, to pass on to add
      function a (line 5): extra arguments, as it's only called directly
        gets the cell of main's n, to pass on to b
      function b (line 6): extra arguments, as it's only called directly
        gets the cell of main's n, to pass on to step
      variable n in main (line 1): a shared cell, as show captures it and line 3 reassigns it
      variable k in a (line 5): stays local, as nothing captures it
      variable k in b (line 6): stays local, as nothing captures it

      """
    expect run_command("--only choices", input: script.join("\n")) == CommandResult { stdout }
  })
}

test "a function that gets the cell only to load it says so, and why" with scenarios {
  with_tool(() => {
    script: List<Text> = [
      `let n = 0;`,
      `fn show() { print(n); }`,
      `fn add() { n = n + 1; }`,
      `fn run(f) { f(); show(); }`,
      `run(add);`,
    ]
    stdout = """
      function main: the script's own statements
      function show (line 2): extra arguments, as it's only called directly
        gets the value of main's n, which it uses
      function add (line 3): a record, as it's used as a value on line 5
        gets the cell of main's n, which it uses
      function run (line 4): extra arguments, as it's only called directly
        gets the cell of main's n, to load its value for show
          not the value, as a call on line 4 may assign to it first
      variable n in main (line 1): a shared cell, as show captures it and line 3 reassigns it
      variable f in run (line 4): stays local, as nothing captures it

      """
    expect run_command("--only choices", input: script.join("\n")) == CommandResult { stdout }
  })
}

test "the reasons for a cell lead out of a ring, to a function with a record" with scenarios {
  with_tool(() => {
    script: List<Text> = [
      `let n = 0;`,
      `fn show() { print(n); }`,
      `fn later() { show(); }`,
      `fn a(k) { show(); if k > 0 { b(k); } }`,
      `fn b(k) { a(k - 1); return later; }`,
      `n = 1;`,
      `a(1);`,
    ]
    stdout = """
      function main: the script's own statements
      function show (line 2): extra arguments, as it's only called directly
        gets the value of main's n, which it uses
      function later (line 3): a record, as it's used as a value on line 5
        gets the cell of main's n, to load its value for show
      function a (line 4): extra arguments, as it's only called directly
        gets the cell of main's n, to pass on to b
      function b (line 5): extra arguments, as it's only called directly
        gets the cell of main's n, to pass on to later
      variable n in main (line 1): a shared cell, as show captures it and line 6 reassigns it
      variable k in a (line 4): stays local, as nothing captures it
      variable k in b (line 5): stays local, as nothing captures it

      """
    expect run_command("--only choices", input: script.join("\n")) == CommandResult { stdout }
  })
}

test "a statement may begin with an anonymous function" with scenarios {
  with_tool(() => {
    script: List<Text> = [`let n = 1;`, `fn(k) { print(n + k); }(2);`]
    stdout = """
      == Flat program ==
      fn lambda(n, k) \{
        print(n + k);
      }

      fn main() \{
        let n = 1;
        lambda(n, 2);
      }

      == Choices ==
      function main: the script's own statements
      function lambda (`fn` on line 2): extra arguments, as it's only called directly
        gets a copy of main's n, which it uses
      variable n in main (line 1): copied, as lambda captures it but it's never reassigned
      variable k in lambda (line 2): stays local, as nothing captures it

      == Original run ==
      3
      [finished]

      == Flat run ==
      3
      [finished]

      The two versions behave the same.

      """
    expect run_command("", input: script.join("\n")) == CommandResult { stdout }
  })
}
