import server/scenarios
import ./command { expect_report }
import ./printer
import ./scripts { mistake_in }

test "a product binds tighter than a sum" {
  expect parse("1 - 2 * 3 + 4; // comment") is [
    :evaluate(:chain(:literal(:int(1)), [
      Link { operator: :subtract, operand: :chain(_, [Link { operator: :multiply, .. }]), .. },
      Link { operator: :add, .. },
    ])),
  ]
}

test "a name may begin with a keyword" {
  expect parse("letter = nile;") is [:assign(Name { text: "letter", at: 0 }, :name(_))]
}

test "a mistake says what's wrong and where" {
  expect mistake_in("let x = 1") == "9: expected `;`"
  expect mistake_in("let if = 1;") == "4: expected a name"
  expect mistake_in("let {each("for", "in", "break", "continue")} = 1;") == "4: expected a name"
  expect mistake_in("fn {each("", "1", "if() \{}", "\{}")}") == "3: expected a name"
  expect mistake_in("for x inxs \{}") == "6: expected `in`"
  expect mistake_in("print(1 2);") == "8: expected `,` or `)`"
  expect mistake_in("f(1,);") == "4: expected an expression"
  expect mistake_in("[1 2];") == "3: expected `,` or `]`"
  expect mistake_in("xs[1, 2];") == "4: expected `]`"
  expect mistake_in("xs[];") == "3: expected an expression"
  expect mistake_in("fn f() \{ ") == "9: expected `}`"
  expect mistake_in("f() = 1;") == "0: only a variable or a list's item can be assigned to"
  expect mistake_in("9223372036854775808;") == "0: this number is too large"
  expect mistake_in("f(\"a\n\");") == "2: this string isn't closed"
  expect mistake_in(`"\q";`) == `1: expected n, t, " or \ after the backslash`
}

test "endless nesting is refused" {
  opening = each("(", "\{", "-", "f(", "fn f() \{", "(1)", "for x in x \{", "[", "x[", "[0]")
  expect mistake_in(opening.repeat(20_000)).ends_with("this is nested over 5000 levels deep")
}

test "5,000 levels of nesting are accepted, and one more isn't" {
  expect mistake_in("\{".repeat(5000) + "}".repeat(5000)) == "accepted"
  expect mistake_in("\{".repeat(5001) + "}".repeat(5001))
    == "5000: this is nested over 5000 levels deep"

  // The operand is a level too.
  expect mistake_in("-".repeat(4999) + "1;") == "accepted"
  expect mistake_in("-".repeat(5000) + "1;") == "5000: this is nested over 5000 levels deep"
}

test "the calls inside and outside parentheses add up to one depth" {
  text = "(".repeat(100) + "f" + ("()".repeat(100) + ")").repeat(100) + ";"
  expect mistake_in(text).ends_with("this is nested over 5000 levels deep")
}

test "`break` and `continue` need a loop around them in their own function" {
  word = each("break", "continue")
  (before, after) = each(
    ("", ""),
    (`if true { `, `}`),
    (`while true {} `, ""),
    (`while true { fn f() { `, `} }`),
    (`for x in fn() { `, `} {}`),
    (`for x in [] { while fn() { `, `} {} }`),
  )
  expect mistake_in("{before}{word};{after}")
    == "{before.size}: `{word}` has no loop around it in its own function"
  expect mistake_in("while true \{ fn f() \{} if true \{} else \{ \{ {word}; } } }") == "accepted"
}

test "any expression may be a statement, wherever one may stand, and it needs its `;`" {
  start = each(
    "nil",
    "true",
    "false",
    "1",
    `"s"`,
    "x",
    "[x]",
    "(x)",
    "-x",
    "!x",
    `fn() {}`,
    "fn // why\n (a) \{ a; }",
  )
  expression = "{start}{each("", "(1)", "()()", "[0]", " - 1", " == x")}"
  (before, after) = each(("", ""), (`fn f() {} `, ""), (`if x {} `, ""), (`fn f() { `, `}`))
  expect printer.print(parse("{before}{expression};{after}"))
    == printer.print(parse("{before}({expression});{after}"))
  expect mistake_in("{before}{expression}{after}")
    == "{before.size + expression.size}: expected `;`"
}

test "a statement may begin with an anonymous function" with scenarios {
  script: List<Text> = [`let n = 1;`, `fn(k) { print(n + k); }(2);`]
  report = """
    == Flat program ==
    fn lambda(n, k) \{
      print(n + k);
    }

    fn main() \{
      let n = 1;
      lambda(n, 2);
    }

    == Choices ==
    function main: the script's own statements
    function lambda (`fn` on line 2): extra arguments, as it's only called directly
      gets a copy of main's n, which it uses
    variable n in main (line 1): copied, as lambda captures it but it's never reassigned
    variable k in lambda (line 2): stays local, as nothing captures it

    == Original run ==
    3
    [finished]

    == Flat run ==
    3
    [finished]

    The two versions behave the same.

    """
  expect_report(script, report)
}
