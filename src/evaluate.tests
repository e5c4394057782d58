import ./direct
import ./parser

fn Evaluator.show(self, shown: Value) -> Text {
  match shown {
    :number(number) => "{number}"
    :condition(holds) => "{holds}"
    :list(items) => "[{items.map(item => @show(item)).join(", ")}]"
    :matrix(formula) => "matrix({direct.multiply_out(formula, [], @constants)})"
  }
}

fn result(text: Str) -> Text {
  var evaluator = Evaluator()
  found = evaluator.evaluate(parser.parse_formula("f", text), []) catch mistake {
    return "{mistake}"
  }

  evaluator.show(found)
}

expect result("0.1 + 0.2 == 0.3") == "true"
expect result("[1 < 1, 1 <= 1, 2 > 1, 1 >= 2, 1 != 2]") == "[false, true, true, false, true]"
expect result("[-7 % 4, 2 ^ -3, 3 ^ 100 % 101, 1 - 1 / 3]") == "[1, 1/8, 1, 2/3]"
expect result("[1..3, 1..0]") == "[[1, 2, 3], []]"
expect result("[b for a in 1..3 for b in a..3 if a != b let b = 10 * a + b]") == "[12, 13, 23]"

expect result("1 / (2 - 2)") == "f:1:3: division by zero"
expect result("0 ^ -1") == "f:1:3: division by zero"
expect result("1 % 0") == "f:1:3: division by zero"
expect result("0..1/2") == "f:1:2: expected a whole number, but got 1/2"
expect result("[j for j in 3]") == "f:1:13: expected a list, but got 3"
expect result("[j for j in 1..3 if j]") == "f:1:21: expected a condition, but got 1"
expect result("[[j for j in 1..3], j]") == "f:1:21: j isn't defined"
expect result("2 * [1]") == "f:1:3: expected a number or a matrix, but got a list"
