// Variables that a function needs before their `let` has run.
import server/scenarios
import ./command { expect_flat }

with scenarios

test "a record that's built above two `let`s gets an empty cell and a placeholder" {
  script: List<Text> = [
    `fn add() { total = total + step; }`,
    `let later = add;`,
    `let total = 0;`,
    `let step = 2;`,
    `later();`,
    `print(total);`,
  ]
  flat = """
    fn add(env) \{
      *@ready(env.total, "total") = *@ready(env.total, "total") + @ready(env.step, "step");
    }

    fn main() \{
      let total = @cell();
      let step = @pending();
      let later = @closure(add, @record(total: total, step?: step));
      *total = 0;
      step = @fill(step, 2);
      later();
      print(*total);
    }

    """
  expect_flat(script, flat)
}
