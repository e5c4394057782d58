import ./check { Mismatch }
import ./matrix { Breakdown }

// The evaluator refuses a wrong rule, so this stands for a bug in building routines.
test "a wrong routine stops the run, though another breakdown would be right" {
  var constants = Constants()
  doubling = matrix.square(1, :diagonal([constants.complex(exact.whole(2))]))
  breakdowns: List<Breakdown> = [
    Breakdown { label: "wrong", matrix: matrix.identity(1) },
    Breakdown { label: "its definition", matrix: doubling },
  ]
  problem = Problem {
    formula: matrix.square(1, :transform(0)),
    transforms: [Transform { label: "A", breakdowns }],
    channels: [0],
    samples: :real,
  }

  effort = Effort { max_tries: 9, work_limit: check.reasonable_work }
  expect checked_routine(problem, effort, constants) fails Mismatch { .. }
}
