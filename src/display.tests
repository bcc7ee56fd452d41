import server/scenarios
import ./command { expect_finishes }
import ./scripts { outcome }

test "a list prints its strings quoted, and is cut short only inside itself" {
  expect outcome(`print([1, "é\t\"\\\n", nil, fn() {}, [true], []], "\"");`)
    == `[1, "é\t\"\\\n", nil, <function>, [true], []] "` + "\n"
  expect outcome(`let a = [0]; let b = [a, a]; a[0] = b; print(a, b, [b, b]);`)
    == "[[[...], [...]]] [[[...]], [[...]]] [[[[...]], [[...]]], [[[...]], [[...]]]]\n"
}

test "a list may hold another twice, and itself" with scenarios {
  script: List<Text> = [
    `let one = [1];`,
    `let all = [one, one, "a\"b\n", true, []];`,
    `push(all, all);`,
    `print(all);`,
    `print(all[2] == "a\"b\n", -all[0][0], all[5][5] == all);`,
  ]
  expect_finishes(script, "[[1], [1], \"a\\\"b\\n\", true, [], [...]]\ntrue -1 true\n")
}

test "`print` shows a list as it is at the end, and `+` as it is when it's joined" {
  source = `let xs = [0]; fn bump() { xs[0] = xs[0] + 1; return ";"; }`
    + `print(xs, "" + xs + bump(), xs + bump());`
  expect outcome(source) == "[2] [0]; [2];\n"
}
