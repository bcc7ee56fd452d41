import server/scenarios
import ./command { expect_error }

test "`+` joins any value to a string, but not a list to a number" with scenarios {
  script: List<Text> = [
    `let xs = [1, "a"];`,
    `print(xs + "!", "!" + xs, nil + "", "" + fn() {}, xs == "" + xs);`,
    `print(-7 / 2, -7 % 2);`,
    `print(xs + 1);`,
  ]
  output = `[1, "a"]! ![1, "a"] nil <function> false` + "\n-3 -1\n"
  expect_error(script, output, "`+` was given the wrong type of value", line: 4, flat_line: 8)
}
