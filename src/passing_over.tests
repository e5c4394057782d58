// These tests cover passing over wherever it happens: as the rules are applied, in the search and
// in the check.
import random
import server/scenarios { CommandResult }
import ./check { Mismatch }
import ./evaluate
import ./generate { source_for }
import ./main { run_tool }
import ./matrix { Breakdown }
import ./parser

// The limit on orders.

test "a breakdown that's beyond the limit on orders is passed over, and the others go on" {
  rules = """
    transform A = diag(w(2^30, 1))
    transform Turned(k) = diag(w(2^30, 1)) * diag(w(k, 1))
    rule same: Turned(k) => diag(w(2^30, 1)) * diag(w(k, 1))
    rule turn: A for k in [3, 4] => diag(w(k, -1)) * Turned(k)
    """
  var evaluator = evaluate.evaluator_with(rules)
  _ = evaluator.formula(parser.parse_formula("f", "A"))
  expect evaluator.transforms.last()?.passed_over == ["turn, k = 3"]
  expect evaluate.breakdowns("A", rules)
    == ["Turned(4): same; its definition", "A: turn, k = 4; its definition"]
  expect evaluate.result("A", "{rules}\nrule lazy: A => I(1)").contains("rule lazy is wrong")
}

test "one of a rule's breakdowns can be passed over, and another used" with scenarios {
  rules = """
    transform A = diag(1, w(2^30, 1))
    rule turn: A for k in [3, 4] => diag(1, w(2^30, 1) * w(k, 1) * w(k, -1))
    """
  expected = """
    // A: 2 real samples to 2 channels
    // Cost: 2 operations (0 additions, 2 multiplications, 0 negations)
    // Search: the cheapest of 2 breakdowns, with some passed over
    //   A by turn, k = 4
    //   passed over for A: rule turn, k = 3
    // Check: equals the direct matrix on 2 unit inputs, in exact arithmetic
    //   largest error on those in doubles: 0.0e+00
    void transform(const double *restrict x_re,
                   double *restrict y_re, double *restrict y_im)
    \{
      const double t0 = 1.0 * x_re[1];
      const double t1 = -5.8516723170686385e-9 * x_re[1];
      y_re[0] = x_re[0]; y_im[0] = 0.0;  // channel 0
      y_re[1] = t0; y_im[1] = t1;  // channel 1
    }

    """
  expect run_tool("A -r a.rules --real", [("a.rules", rules)]) == CommandResult { stdout: expected }
}

test "a breakdown is passed over for a factor beside it, even with one try" with scenarios {
  rules = """
    transform A = I(2)
    rule thirds: A => diag(1, w(3, 1)) * diag(1, w(3, -1))
    """
  expected = """
    // A * diag(1, w(2^30, 1)): 2 real samples to 2 channels
    // Cost: 2 operations (0 additions, 2 multiplications, 0 negations)
    // Search: the cheapest of 1 breakdown, with some passed over
    //   A by its definition
    //   passed over for A: rule thirds
    // Check: equals the direct matrix on 2 unit inputs, in exact arithmetic
    //   largest error on those in doubles: 0.0e+00
    void transform(const double *restrict x_re,
                   double *restrict y_re, double *restrict y_im)
    \{
      const double t0 = 1.0 * x_re[1];
      const double t1 = -5.8516723170686385e-9 * x_re[1];
      y_re[0] = x_re[0]; y_im[0] = 0.0;  // channel 0
      y_re[1] = t0; y_im[1] = t1;  // channel 1
    }

    """
  expect run_tool("'A * diag(1, w(2^30, 1))' -r a.rules --real --tries 1", [("a.rules", rules)])
    == CommandResult { stdout: expected }
}

// Right rules for A(c, z), which is diag(c, 1, z, 1). All but the first bring a cube root to z.
table Route | rule: Str {
  plain     | "=> diag(c, 1, z, 1)"
  stages    | "=> diag(c, perm(0, 2, 1) * F(3) / 3 * (F(3) * diag(1, z, 1)))"
  factors   | "=> diag(c, 1, diag(w(3, -1), 1) * F(2) * F(2) / 2 * diag(w(3, 1), 1) * diag(z, 1))"
  constant  | "=> diag(c, 1, z * w(3, 1) * w(3, -1), 1)"
  clause    | "let turned = z * w(3, 1) => diag(c, 1, turned * w(3, -1), 1)"
  nested    | "=> diag(c, 1, Turned(z) * w(3, -1), 1)"
}

fn rules_for(routes: [Route]) -> Text {
  "transform A(c, z) = diag(c, 1, z, 1)\ntransform Turned(z) = diag(z * w(3, 1))\n"
    + routes.map(route => "rule {route.name}: A(c, z) {route.rule}\n").join("")
}

test "no right rule gets a formula refused, and any that's passed over is named" (
  routes: [Route; 2],
  has_cube_root: Bool,
  has_one_try: Bool,
) {
  (phase, is_near_limit) = each(("w(8, 1)", false), ("w(2^30, 1)", true))
  c = if has_cube_root { "w(3, 1)" } else { "1" }
  formula = each(
    "A({c}, {phase})",
    "A({c}, 1) * diag(1, 1, {phase}, 1)",
    "diag(1, 1, {phase}, 1) * A({c}, 1)",
  )
  source = source_for(formula, rules: rules_for(routes), max_tries: if has_one_try { 1 } else { 9 })
  expect source.contains("equals the direct matrix on 8 unit inputs")

  passed_over = source.lines().filter(line => line.contains("passed over for"))
  expect is_near_limit or passed_over.is_empty()
  expect passed_over.is_empty() or not source.contains("none left to try")
  for line in passed_over {
    expect line.contains("for A(")
    expect routes.any(route => route != :plain and line.ends_with("rule {route.name}"))
  }

  // With the phase as its argument, A can't take any of those routes. But factors only merge as a
  // routine is built, so that route isn't found out if the search stops before it.
  if is_near_limit and not formula.contains("diag") {
    is_unreached = has_one_try and routes[0] == :plain and routes[1] == :factors
    expect passed_over.size == if is_unreached { 0 } else { routes.count(route => route != :plain) }
    for route in routes {
      expect route == :plain or is_unreached or source.contains("): rule {route.name}\n")
    }
  }
}

fn mixer(size: Int, bits: Int) -> Text {
  "F({size}) * diag([w(2^{bits}, 12347 * j) for j in 0..{size - 1}])"
}

test "a mixer within the limit on orders gets a routine, without Rader's rule" with scenarios {
  set_time_limit(120s)
  expect run_tool("'{mixer(19, 24)}'").stdout.lines().first_items(6) == [
    "// {mixer(19, 24)}: 19 complex samples to 19 channels",
    "// Cost: 828 operations (432 additions, 396 multiplications, 0 negations)",
    "// Search: the cheapest of 2 breakdowns, with some passed over",
    "//   F(19) by symmetry",
    "//   passed over for F(19): rule rader",
    "// Check: equals the direct matrix on 38 unit inputs, in exact arithmetic",
  ]
}

test "a mixer that's itself beyond the limit on orders is refused" with scenarios {
  set_time_limit(120s)
  expect run_tool("'{mixer(19, 30)}'") == CommandResult {
    exit_code: 1,
    stderr: "fftgen: a constant needs a root of unity of an order above 2147483647\n",
  }
}

test "only the breakdown that's in the way is passed over" {
  mixer = "F(13) * diag([w(2^27, j) for j in 0..12])"
  source = source_for(each("diag({mixer}, F(17))", "diag(F(17), {mixer})"))
  expect source.contains("//   F(17) by rader\n")
  expect source.lines().filter(line => line.contains("passed over for"))
    == ["//   passed over for F(13): rule rader"]
}

test "a breakdown inside another is passed over alone" {
  source = source_for("F(26) * diag([w(2^27, j) for j in 0..25])")
  expect source.contains("//   F(26) by prime_factor, k = 2\n//   F(13) by symmetry\n")
  expect source.count("passed over for") == 1
}

test "a breakdown isn't passed over if the work that's in the way is for other channels" {
  expect not source_for("F(13) * diag([w(2^27, j) for j in 0..12])", channels: "0").contains("over")
}

// The limit on work.

// With one try, the routine is by the first rule that applies. That's Rader's from size 13 on.
fn first_try_within(formula: Str, terms: Size, terms_per_step: Size) -> Text {
  source_for(formula, :real, max_tries: 1, work_limit: WorkLimit { terms, terms_per_step })
}

test "whatever the gains, Rader's rule is passed over when its check is too much work" (seed: u32) {
  var rng = random.new(seed)
  size = [5, 12, 13, 13][rng.below(4)]
  gain = ["j + 1", "w(8, j)", "1 - re(w(4, j)) / 2", "sqrt(2)"][rng.below(4)]
  gains = "diag([{gain} for j in 0..{size - 1}])"
  formula = ["F({size}) * {gains}", "{gains} * F({size})"][rng.below(2)]

  unhurried = first_try_within(formula, 1 << 40, 0)
  expect not unhurried.contains("passed over")
  expect first_try_within(formula, 0, 1 << 20) == unhurried

  hurried = first_try_within(formula, 0, 0)
  if size < 13 {
    expect hurried == unhurried
  } else {
    expect unhurried.contains("F(13) by rader")
    expect hurried.contains("//   F(13) by symmetry\n//   passed over for F(13): rule rader\n")
  }
}

// What's wrong is never passed over.

test "a wrong rule stops the run, even after one that's passed over" with scenarios {
  rules = """
    transform A = diag(1, w(2^30, 1))
    rule same: A => diag(1, w(2^30, 1))
    rule turn: A => diag(1, w(2^30, 1) * w(3, 1) * w(3, -1))
    rule lazy: A => I(2)
    """
  expect run_tool("A -r a.rules --tries 1", [("a.rules", rules)]) == CommandResult {
    exit_code: 1,
    stderr: "fftgen: formula:1:1: in A: a.rules:4:6: rule lazy is wrong: row 1, column 1 is 1 and not w(1073741824, 1)\n",
  }
}

// The evaluator refuses a wrong rule, so this stands for a bug in building routines.
test "a wrong routine stops the run, though another breakdown would be right" {
  var constants = Constants()
  doubling = matrix.square(1, :diagonal([constants.complex(exact.whole(2))]))
  breakdowns: List<Breakdown> = [
    Breakdown { label: "wrong", matrix: matrix.identity(1) },
    Breakdown { label: "its definition", matrix: doubling },
  ]
  problem = Problem {
    formula: matrix.square(1, :transform(0)),
    transforms: [Transform { label: "A", breakdowns }],
    channels: [0],
    samples: :real,
  }

  effort = Effort { max_tries: 9, work_limit: work.reasonable_limit }
  expect checked_routine(problem, effort, constants) fails Mismatch { .. }
}
