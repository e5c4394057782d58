// Writes an expression with every group in parentheses.
fn grouped(expression: Expression) -> Text {
  match expression.kind {
    :number(value) => "{value}"
    :name(name) => name
    :call(name, arguments) => "{name}({arguments.map(item => grouped(item)).join(", ")})"
    :negation(inner) => "(-{grouped(inner.value)})"
    :binary(operator, left, right) =>
      "({grouped(left.value)}{operator.symbol}{grouped(right.value)})"
    :list(items) => "[{items.map(item => grouped(item)).join(", ")}]"
    :comprehension(item, clauses) => "[{grouped(item.value)} with {clauses.size} clauses]"
  }
}

fn reading(text: Str) -> Text {
  grouped(parse_formula("f", text)) catch mistake { "{mistake}" }
}

expect reading("a - b - c * d % e") == "((a-b)-((c*d)%e))"
expect reading("-a ^ b ^ -c * d") == "((-(a^(b^(-c))))*d)"
expect reading("0..n - 1") == "(0..(n-1))"
expect reading("(a + 0.250) * 2 <= b # why") == "(((a+1/4)*2)<=b)"
expect reading("f([], [1], [1, 2,],)") == "f([], [1], [1, 2])"
expect reading("[format for j in js let k = j if k > 1]") == "[format with 3 clauses]"

expect reading("[1.5e-3, 2E+2, 0.25e1]") == "[3/2000, 200, 5/2]"
expect reading("1e") == "f:1:3: expected an exponent"
expect reading("1e9999999999") == "f:1:13: expected a smaller exponent"

expect reading("F(8") == "f:1:4: expected ')'"
expect reading("F(8) *\n  ") == "f:2:3: expected a number, a name or a list"
expect reading("F(8) F(8)") == "f:1:6: expected an operator or the end of the formula"
expect reading("(".repeat(5000)) == "f:1:1001: this is nested too deeply"

test "a file has transforms and rules, which may span lines" {
  text = "transform A = I(2)\ntransform B(n, k) =\n  I(n)\nrule b: B(n, 2) if n == 2 => A"
  declarations = parse_declarations("f", text)
  expect declarations.definitions.map(definition => definition.parameters.size) == [0, 2]
  expect declarations.rules is [rule] and rule.at.line == 4 and grouped(rule.body) == "A"
}

expect parse_declarations("f", "rule b: F(2) = I(2)") fails Mistake { message: "expected '=>'", .. }

expect parse_declarations("f", "transform A(n, n) = I(n)") fails Mistake {
  message: "A has two parameters named n",
  ..,
}
