import ./parser { parse, parse_flat }

test "the parentheses and escapes that matter are kept" {
  line = each(
    "a - (b - c) * -(d + 1);",
    "!(a || b) && c <= d == true;",
    "(a || b)(1, nil)(2);",
    "(a + b)[0](1)[-c[2]] = [[], (-d)[3]];",
    `print("a\n\t\"é\\n");`,
  )
  expect print(parse(line)) == "{line}\n"
}

expect print(parse("((a)) + (b * c);")) == "a + b * c;\n"

test "every kind of statement is printed as it was read" {
  text = """
    let x = 1;

    fn f(a, b) \{
      if a \{
        return;
      } else if b \{
        for y in [a, b] \{
          x = 2;
          continue;
        }
      } else \{
        while x \{
          \{
            (fn(c) \{
              return c;
            })(3);
            break;
          }
        }
      }
    }

    """
  expect print(parse(text)) == text
}

test "cells, records and closures are read back, but only in a flat program" {
  line = each(
    "*env.n = *a * *b;",
    "(*f)(*g());",
    "@push(xs, @pop(xs)[@len(xs)]);",
    "(*env.xs)[*i] = env.ys[0];",
    "@closure(f, @record(a: @cell(1), b: @record()));",
    `*@ready(env.n_2, "n") = @cell();`,
    "x = @fill(x, @record(a?: @pending(), b: 1));",
  )
  expect print(parse_flat(line)) == "{line}\n"
  expect parse(line) fails syntax.Mistake { .. }
}
