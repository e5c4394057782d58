import ./builder { Samples }
import ./check
import ./constants { Constants }
import ./evaluate { Evaluator }
import ./library { Library }
import ./parser

fn pose(
  text: Str,
  rules: Str = "",
  channels: List<Size>? = none,
  samples: Samples = :complex,
) -> (Problem, Constants) {
  var library = Library()
  library.add("r", rules)
  library.add_standard_rules()
  var evaluator = Evaluator(library)
  formula = evaluator.formula(parser.parse_formula("f", text))
  problem = Problem {
    channels: channels else List<Size>.filled_by(formula.rows, row => row),
    formula,
    transforms: evaluator.transforms,
    samples,
  }

  (problem, evaluator.constants)
}

// Also compares the winner with the direct matrix.
fn search(
  size: Size,
  max_tries: Tries = 30,
  channels: List<Size>? = none,
  samples: Samples = :complex,
) -> Outcome {
  (problem, constants) = pose("F({size})", "", channels, samples)
  var builder = Builder(constants)
  outcome = cheapest(problem, max_tries, edit builder)
  _ = check.compare(outcome.routine, problem, builder.constants)
  outcome
}

// These are the published counts for split-radix and prime-factor transforms.
test "the standard rules reach the textbook counts" {
  (size, additions, multiplications) = each(
    (1, 0, 0),
    (2, 4, 0),
    (3, 12, 4),
    (4, 16, 0),
    (5, 32, 12),
    (6, 36, 8),
    (7, 60, 36),
    (8, 52, 4),
    (9, 80, 40),
    (10, 84, 24),
    (12, 96, 16),
    (15, 156, 56),
    (16, 144, 24),
    (32, 372, 84),
  )
  expect search(size).routine.counts() == Counts { additions, multiplications, negations: 0 }
}

test "Rader's rule beats the 576 operations of a direct transform of size 17" {
  expect search(17).routine.steps.size < 440
}

test "a small space is searched to its end, and no further than the bound" {
  // F(4) has split radix, the two decimations and its definition.
  expect search(4, 99) is Outcome { tried, is_exhaustive: true, .. } and tried.size == 4
  expect search(4, 4).is_exhaustive
  expect not search(4, 3).is_exhaustive
}

test "channel zero alone is just a sum" {
  expect search(16, channels: [0]).routine.counts()
    == Counts { additions: 30, multiplications: 0, negations: 0 }
  expect search(16, channels: [0], samples: :real).routine.steps.size == 15
}

test "the best breakdown depends on the channels" {
  expect search(13, 30, [1]).routine.steps.size < search(13, 1, [1]).routine.steps.size
}

type SmallSize = Int where 1 <= it <= 10
type FewTries = Int where 1 <= it <= 8

test "another try never makes a routine dearer" (
  size: SmallSize,
  tries: FewTries,
  channel: u8,
  samples: Samples,
) {
  fewer = search(size, tries, [Int(channel) % size], samples)
  more = search(size, tries + 1, [Int(channel) % size], samples)
  expect more.routine.steps.size <= fewer.routine.steps.size
}

// Searches a transform that has just these two breakdowns, for real samples.
fn contest(first: Str, second: Str) -> Outcome {
  (problem, constants) = pose("A", "transform A = {second} rule r: A => {first}", samples: :real)
  var builder = Builder(constants)
  cheapest(problem, 9, edit builder)
}

test "a tie in operations goes to fewer multiplications, whichever is tried first" {
  doubling = "matrix([[2, 1]])"
  adding_twice = "matrix([[1, 1]]) * matrix([[1, 1], [1, 0]])"
  (first, second) = each((doubling, adding_twice), (adding_twice, doubling))
  outcome = contest(first, second)
  expect outcome.tried.has(Counts { additions: 1, multiplications: 1, negations: 0 })
  expect outcome.routine.counts() == Counts { additions: 2, multiplications: 0, negations: 0 }
}

test "fewer operations win, even with more multiplications" {
  tripling = "matrix([[3, 1]])"
  adding_thrice = "matrix([[1, 1]]) * matrix([[1, 1], [0, 1]]) * matrix([[1, 1], [1, 0]])"
  (first, second) = each((tripling, adding_thrice), (adding_thrice, tripling))
  outcome = contest(first, second)
  expect outcome.tried.has(Counts { additions: 3, multiplications: 0, negations: 0 })
  expect outcome.routine.counts() == Counts { additions: 1, multiplications: 1, negations: 0 }
}

test "of routines that cost the same, the first wins" {
  from_left = "matrix([[1, 1, 1]])"
  from_right = "matrix([[1, 1, 1]]) * perm(2, 1, 0)"
  (first, second) = each((from_left, from_right), (from_right, from_left))
  outcome = contest(first, second)
  expect outcome.tried is [a, b] and a == b
  expect outcome.plan == [0]
}

// The model: each combination of choices, even for transforms that it leaves unused.
fn all_plans(problem: Problem) -> List<Plan> {
  var plans: List<Plan> = [[]]
  for transform in problem.transforms {
    choices = List<Size>.filled_by(transform.breakdowns.size, choice => choice)
    plans = plans.flat_map(plan => choices.map(choice => plan + [choice]))
  }

  plans
}

test "with none left to try, no combination of breakdowns is cheaper" {
  channels: List<Size>? = if each(true, false) { [1, 2] } else { none }
  (problem, constants) =
    pose(each("F(6)", "F(8)", "kron(F(3), F(4))", "diag(F(5), F(4) * F(4))"), "", channels)
  var builder = Builder(constants)
  outcome = cheapest(problem, 500, edit builder)
  expect outcome.is_exhaustive
  for plan in all_plans(problem) {
    routine = routine_for(problem, plan, edit builder)
    expect outcome.tried.has(routine.counts())
    expect outcome.routine.steps.size <= routine.steps.size
  }
}

test "each breakdown is tried once" {
  // F(8) has its definition, and five breakdowns that each use one of the four of F(4).
  expect search(8, 99) is Outcome { tried, is_exhaustive: true, .. } and tried.size == 1 + 5 * 4
}

test "a transform that was first met inside a rule is still broken down in the formula" {
  rules = """
    transform Mirror(n) = perm([-j % n for j in 0..n - 1])
    transform Backward(n) = Mirror(n) * F(n)
    rule mirrored: F(8) => Mirror(8) * Backward(8)
    """
  (problem, constants) = pose(each("diag(Backward(8), F(8))", "diag(F(8), Backward(8))"), rules)
  var builder = Builder(constants)
  outcome = cheapest(problem, 500, edit builder)
  expect outcome.is_exhaustive

  // Each half is a split-radix transform of 56 operations.
  expect outcome.routine.steps.size == 112
}

test "cosine transforms whose rules mention each other reach the textbook count" {
  rules = """
    transform C2(n) = matrix([[re(w(4 * n, k * (2 * j + 1))) for j in 0..n - 1] for k in 0..n - 1])
    transform C4(n) =
      matrix([[re(w(8 * n, (2 * k + 1) * (2 * j + 1))) for j in 0..n - 1] for k in 0..n - 1])
    transform J(n) = perm([n - j for j in 1..n])

    # Adds each sample to the one before it, and undoes that.
    transform S(n) = matrix([[0 ^ ((j - k) * (j - k - 1)) for j in 1..n] for k in 1..n])
    transform U(n) = matrix([[sum([(-1) ^ (j - k) if j >= k]) for j in 1..n] for k in 1..n])

    rule split: C2(n) if n % 2 == 0 let m = n / 2
      => L(n, m) * diag(C2(m), C4(m)) * blocks([[I(m), J(m)], [I(m), -J(m)]])
    rule by_c4: C2(n) => U(n) * C4(n) * diag([2 * re(w(8 * n, 2 * j + 1)) for j in 0..n - 1])
    rule by_c2: C4(n) => S(n) * C2(n) * diag([0.5 / re(w(8 * n, 2 * j + 1)) for j in 0..n - 1])
    """
  (problem, constants) = pose("C2(16)", rules, samples: :real)
  var builder = Builder(constants)
  expect cheapest(problem, 50, edit builder).routine.steps.size == 113
}
