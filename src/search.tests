import ./builder { Samples }
import ./check
import ./evaluate { Evaluator }
import ./library { Library }
import ./parser

// Also compares the winner with the direct matrix.
fn search(
  size: Size,
  max_tries: Tries = 30,
  channels: List<Size>? = none,
  samples: Samples = :complex,
) -> Outcome {
  var library = Library()
  library.add_standard_rules()
  var evaluator = Evaluator(library)
  formula = evaluator.formula(parser.parse_formula("f", "F({size})"))
  problem = Problem {
    formula,
    transforms: evaluator.transforms,
    channels: channels else List<Size>.filled_by(size, row => row),
    samples,
  }

  var builder = Builder(evaluator.constants)
  outcome = cheapest(problem, max_tries, edit builder)
  _ = check.compare(outcome.routine, problem, edit builder.constants)
  outcome
}

// These are the published counts for split-radix and prime-factor transforms.
test "the standard rules reach the textbook counts" {
  (size, additions, multiplications) = each(
    (1, 0, 0),
    (2, 4, 0),
    (3, 12, 4),
    (4, 16, 0),
    (5, 32, 12),
    (6, 36, 8),
    (7, 60, 36),
    (8, 52, 4),
    (9, 80, 40),
    (10, 84, 24),
    (12, 96, 16),
    (15, 156, 56),
    (16, 144, 24),
    (32, 372, 84),
  )
  expect search(size).routine.counts() == Counts { additions, multiplications, negations: 0 }
}

test "Rader's rule beats the 576 operations of a direct transform of size 17" {
  expect search(17).routine.steps.size < 440
}

test "a small space is searched to its end, and no further than the bound" {
  // F(4) has split radix, the two decimations and its definition.
  expect search(4, 99) is Outcome { tried, is_exhaustive: true, .. } and tried.size == 4
  expect search(4, 4).is_exhaustive
  expect not search(4, 3).is_exhaustive
}

test "channel zero alone is just a sum" {
  expect search(16, channels: [0]).routine.counts()
    == Counts { additions: 30, multiplications: 0, negations: 0 }
  expect search(16, channels: [0], samples: :real).routine.steps.size == 15
}

test "the best breakdown depends on the channels" {
  expect search(13, 30, [1]).routine.steps.size < search(13, 1, [1]).routine.steps.size
}

type SmallSize = Int where 1 <= it <= 10
type FewTries = Int where 1 <= it <= 8

test "another try never makes a routine dearer" (
  size: SmallSize,
  tries: FewTries,
  channel: u8,
  samples: Samples,
) {
  fewer = search(size, tries, [Int(channel) % size], samples)
  more = search(size, tries + 1, [Int(channel) % size], samples)
  expect more.routine.steps.size <= fewer.routine.steps.size
}
