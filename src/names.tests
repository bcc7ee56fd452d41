import server/scenarios
import ./command { expect_flat }
import ./parser { parse }

fn names_in(text: Str) -> FlatNames {
  found = usage.resolve(parse(text))
  choose(found, plan.decide(found))
}

test "every function has a name of its own" {
  expect names_in(`fn main() {} fn f() { fn g() {} return fn() {}; } fn f_g() {}`).functions
    == ["main", "main_2", "f", "f_g", "f_lambda", "f_g_2"]
}

test "a variable is renamed only if it would meet another name" {
  expect names_in(`let x = 1; fn f(x) {} fn g(x) {}`).variables == ["x", "x", "x"]
  expect names_in(`let x = 1; fn f() { x; } fn g(x_2, x) { f(); }`).variables == ["x", "x_2", "x_3"]
  expect names_in(`fn f(env, f_g) { fn g() {} }`).variables == ["env_2", "f_g_2"]
}

test "a script's own `main`, `env` and clashing parameter get numbers" with scenarios {
  script: List<Text> = [
    `let x = 1;`,
    `fn main() { return x; }`,
    `fn g(x, env) { return main() + x + env; }`,
    `print(g(2, 3));`,
  ]
  flat = """
    fn main_2(x) \{
      return x;
    }

    fn g(x, x_2, env_2) \{
      return main_2(x) + x_2 + env_2;
    }

    fn main() \{
      let x = 1;
      print(g(x, 2, 3));
    }

    """
  expect_flat(script, flat)
}
