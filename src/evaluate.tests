import random
import ./parser

fn Evaluator.show(self, shown: Value) -> Text {
  match shown {
    :number(number) => "{number}"
    :condition(holds) => "{holds}"
    :list(items) => "[{items.map(item => @show(item)).join(", ")}]"
    :matrix(formula) => "matrix({direct.multiply_out(formula, @transforms, @constants)})"
  }
}

pub fn evaluator_with(rules: Str) -> Evaluator {
  var library = Library()
  library.add("r", rules)
  Evaluator(library)
}

pub fn result(text: Str, rules: Str = "") -> Text {
  var evaluator = evaluator_with(rules)
  expression = parser.parse_formula("f", text)
  found = evaluator.evaluate(expression, []) catch mistake { return "{mistake}" }
  evaluator.show(found)
}

expect result("0.1 + 0.2 == 0.3") == "true"
expect result("[1 < 1, 1 <= 1, 2 > 1, 1 >= 2, 1 != 2]") == "[false, true, true, false, true]"
expect result("[-7 % 4, 2 ^ -3, 3 ^ 100 % 101, 1 - 1 / 3]") == "[1, 1/8, 1, 2/3]"
expect result("[1..3, 1..0]") == "[[1, 2, 3], []]"
expect result("[b for a in 1..3 for b in a..3 if a != b let b = 10 * a + b]") == "[12, 13, 23]"

expect result("1 / (2 - 2)") == "f:1:3: division by zero"
expect result("0 ^ -1") == "f:1:3: division by zero"
expect result("1 % 0") == "f:1:3: division by zero"
expect result("0..1/2") == "f:1:2: expected a whole number, but got 1/2"
expect result("[j for j in 3]") == "f:1:13: expected a list, but got 3"
expect result("[j for j in 1..3 if j]") == "f:1:21: expected a condition, but got 1"
expect result("[[j for j in 1..3], j]") == "f:1:21: j isn't defined"
expect result("2 * [1]") == "f:1:3: expected a number or a matrix, but got a list"

expect result("[w(4, 1) == -i, re(w(8, 1)) == 1 / sqrt(2), w(5, 10 ^ 30) == 1]")
  == "[true, true, true]"

expect result("[im(w(12, 1)), sum(1, [w(3, 1), w(3, 2)]), gcd(-12, 18)]") == "[-1/2, 0, 6]"
expect result("[sqrt(2 ^ 30), sqrt(2 ^ 29) / sqrt(2)]") == "[32768, 16384]"
expect result("[primitive_root(n) for n in 1..9 if is_prime(n)]") == "[1, 2, 2, 3]"
expect result("-matrix([[2, 4]]) / 2 * 3") == "matrix([[-3, -6]])"

expect result("diag(2, matrix([[3, 4]]), [5])")
  == "matrix([[2, 0, 0, 0], [0, 3, 4, 0], [0, 0, 0, 5]])"

expect result("blocks([[I(1), O(1, 2)], [matrix([[2, 3]]), -I(1)]])")
  == "matrix([[1, 0, 0], [2, 3, -1]])"

expect result("perm(1..2, 0) * matrix([[7], [8], [9]])") == "matrix([[8], [9], [7]])"
expect result("kron(matrix([[1, 2]]), I(1), matrix([[1, 10]]))") == "matrix([[1, 10, 2, 20]])"

expect result("I(2) * I(3)") == "f:1:6: can't multiply a matrix of 2x2 by one of 3x3"
expect result("I(0)") == "f:1:1: expected a number from 1 to 2147483647, but got 0"
expect result("w(8)") == "f:1:1: w takes 2 arguments, not 1"
expect result("perm(0, 0)") == "f:1:1: 0 is in the permutation twice"
expect result("perm(1, 2)") == "f:1:1: expected a number from 0 to 1, but got 2"
expect result("diag([])") == "f:1:1: a matrix can't be empty"
expect result("matrix([[1], [1, 2]])") == "f:1:1: the rows have different widths"
expect result("blocks([[I(1)], [I(2)]])") == "f:1:1: the rows have different widths"
expect result("blocks([[I(1), I(2)]])") == "f:1:1: the blocks in a row have different heights"
expect result("kron(O(2^16, 1), O(2^16, 1))") == "f:1:1: a size can't be above 2147483647"
expect result("primitive_root(8)") == "f:1:1: expected a prime, but got 8"

expect result("w(2^30, 1) + w(3, 1)")
  == "f:1:12: a constant needs a root of unity of an order above 2147483647"

test "a transform that's itself beyond the limit on orders is refused, with the calls that led there" {
  rules = """
    transform Inner(k) = diag(w(2^30, 1) * w(k, 1))
    transform Outer = 2 * Inner(3)
    transform Stages = diag(w(2^30, 1)) * diag(w(3, 1))
    rule plain: Stages => I(1)
    """
  reason = "a constant needs a root of unity of an order above 2147483647"
  expect result("I(1) * Outer", rules) == "f:1:8: in Outer: r:2:23: in Inner(3): r:1:38: {reason}"
  expect result("Stages", rules) == "f:1:1: in Stages: r:4:6: {reason}"
}

expect result("F(2)") == "matrix([[1, 1], [1, -1]])"
expect result("F(4) * matrix([[0], [1], [0], [0]])") == result("matrix([[1], [-i], [-1], [i]])")
expect result("L(6, 2)") == result("perm(0, 2, 4, 1, 3, 5)")
expect result("T(4, 2)") == result("diag(1, 1, 1, -i)")
expect result("A * A", "transform A = diag(3)") == "matrix([[9]])"
expect result("A(0)", "transform A(n) = diag(1 / n)") == "f:1:1: in A(0): r:1:25: division by zero"

pub fn breakdowns(text: Str, rules: Str) -> List<Text> {
  var evaluator = evaluator_with(rules)
  _ = evaluator.formula(parser.parse_formula("f", text))
  evaluator.transforms.map(transform => {
    "{transform.label}: {transform.breakdowns.map(breakdown => breakdown.label).join("; ")}"
  })
}

test "a rule gives a breakdown for each way to satisfy its clauses" {
  rules = """
    transform A(n) = I(n)
    rule split: A(n) for k in 2..n - 1 if n % k == 0 => kron(A(k), A(n / k))
    rule three: A(3) => diag(1, A(2))
    """
  expect breakdowns("A(6)", rules) == [
    "A(2): its definition",
    "A(3): three; its definition",
    "A(6): split, k = 2; split, k = 3; its definition",
  ]
}

test "a name that's repeated in the patterns has to match twice" {
  rules = "rule whole: L(n, n) => I(n)"
  expect breakdowns("L(4, 4) * L(4, 2)", rules)
    == ["L(4, 4): whole; its definition", "L(4, 2): its definition"]
}

test "a rule applies just where its patterns say, whatever the parameters are named" {
  names = each(["x", "y"], ["i", "y"], ["x", "i"])
  spellings = [("i", "i"), ("w(4, 3)", "i"), ("w(4, 1)", "-i"), ("2", "2")]
  (first, second) = (each(0..spellings.size), each(0..spellings.size))
  patterns = [spellings[first], spellings[second]]
  rules = """
    transform A({names[0]}, {names[1]}) = I(1)
    rule r: A({patterns[0].0}, {patterns[1].0}) => I(1)
    """
  for x in ["i", "-i", "2"] {
    for y in ["i", "-i", "2"] {
      applies = [0, 1].all(at => {
        (spelling, meaning) = patterns[at]
        spelling == names[at] or meaning == [x, y][at]
      })

      expect breakdowns("A({x}, {y})", rules)[0].contains(": r;") == applies
    }
  }
}

test "rules that go in circles or grow still end" {
  rules = """
    transform A(n) = I(n)
    rule same: A(n) => A(n)
    rule grow: A(n) => blocks([[I(n), O(n, n)]]) * A(2 * n) * blocks([[I(n)], [O(n, n)]])
    """
  expect breakdowns("A(2)", rules) == ["A(2): same; grow; its definition"]
}

expect result("F(2)", "rule lazy: F(n) => I(n)")
  == "f:1:1: in F(2): r:1:6: rule lazy is wrong: row 0, column 1 is 0 and not 1"

expect result("F(2)", "rule big: F(n) => I(3)")
  == "f:1:1: in F(2): r:1:6: rule big is wrong: its matrix is 3x3 and not 2x2"

test "a rule that's slightly wrong in any one entry is refused" {
  (row, column) = (each(0..2), each(0..3))
  rules = """
    transform A = O(2, 3)
    rule exact: A => O(2, 3)
    rule close: A => matrix([[0 ^ ((j - {row}) ^ 2 + (k - {column}) ^ 2) / 1e30 for k in 0..2] for j in 0..1])
    """
  expect result("A", rules).contains("rule close is wrong: row {row}, column {column} is")
}

// A made-up library of rows of zeros, so that any transform can stand for any other.
data Mention { name: Text, width: Int }
data Tangle { definitions: Map<Text, Mention>, rules: List<(Mention, Mention)> }

const tangled_names: List<Text> = ["A", "B", "C"]

fn any_mention(names: [Text], edit rng: random.Rng) -> Mention {
  Mention { name: names[rng.below(names.size)], width: 1 + rng.below(2) }
}

fn any_tangle(edit rng: random.Rng) -> Tangle {
  var definitions = Map<Text, Mention>()
  for at, name in tangled_names {
    if at > 0 and rng.below(2) == 0 {
      definitions[name] = any_mention(tangled_names[..at], edit rng)
    }
  }

  rules = List.filled_by(
    rng.below(8),
    _ => (any_mention(tangled_names, edit rng), any_mention(tangled_names, edit rng)),
  )
  Tangle { definitions, rules }
}

fn Mention.call(self) -> Text { "{@name}({@width})" }

fn Mention.resized(self, width: Str) -> Text { "{@call()} * O({@width}, {width})" }

fn Tangle.source(self) -> Text {
  var text = ""
  for name in tangled_names {
    body = @definitions.get(name).map(inner => inner.resized("n")) else "O(1, n)"
    text += "transform {name}(n) = {body}\n"
  }

  for (target, body) in @rules {
    text += "rule r: {target.call()} => {body.resized("{target.width}")}\n"
  }

  text
}

// The model: the tree of breakdowns that NOTES.md allows here, worked out afresh for every use.
fn Tangle.allowed(self, used: Mention, enclosing: List<Mention>) -> Text {
  defined = @definitions.get(used.name).map(inner => @allowed(inner, enclosing)) else "zeros"
  if enclosing.any(outer => outer.name == used.name and outer.width <= used.width) {
    return defined
  }

  by_rules = @rules.filter(rule => rule.0 == used).map(rule => @allowed(rule.1, enclosing + [used]))
  "{used.call()}[{(by_rules + [defined]).join(" ")}]"
}

fn Evaluator.offered(self, formula: Matrix) -> Text {
  match formula.form {
    :product(left, _) => @offered(left.value)
    :transform(id) => @offered_for(@transforms[id])
    else => "zeros"
  }
}

fn Evaluator.offered_for(self, transform: Transform) -> Text {
  trees = transform.breakdowns.map(breakdown => @offered(breakdown.matrix))
  "{transform.label}[{trees.join(" ")}]"
}

test "each use of a transform is offered just the breakdowns that are allowed there" (seed: u32) {
  var rng = random.new(seed)
  tangle = any_tangle(edit rng)
  var evaluator = evaluator_with(tangle.source())
  for _ in 0..4 {
    used = any_mention(tangled_names, edit rng)
    formula = evaluator.formula(parser.parse_formula("f", used.call()))
    expect evaluator.offered(formula) == tangle.allowed(used, [])
  }

  // Uses that are offered the same breakdowns are one transform to the search.
  trees = evaluator.transforms.map(transform => evaluator.offered_for(transform))
  expect Set.of(trees).size == trees.size
}
