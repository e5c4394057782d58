import ./check { Agreement }
import ./expand { Problem }
import ./matrix
import ./routine { Input, Output, Routine }

// Checks 2 * √2 * √2 * (x[0] + x[1]). √2 has two terms, so each of the two unit inputs takes
// 1 + 2 + 4 + 2 terms, in four steps.
fn compare_within(terms: Size, terms_per_step: Size) -> Agreement {
  var constants = Constants()
  id = constants.complex(exact.square_root(2))
  root_of_two = constants.parts(id).0
  row = List.filled(2, constants.complex(exact.whole(4)))
  formula = matrix.Matrix { rows: 1, columns: 2, form: :entries([row]) }
  steps: List<Step> = [
    :add(:input(Input { sample: 0, part: :re }), :input(Input { sample: 1, part: :re })),
    :multiply(root_of_two, :temporary(0)),
    :multiply(root_of_two, :temporary(1)),
    :add(:temporary(2), :temporary(2)),
  ]
  check.compare(
    Routine(steps, [Output { re: :temporary(3), im: :zero }]),
    Problem { formula, transforms: [], channels: [0], samples: :real },
    constants,
    WorkLimit { terms, terms_per_step },
  )
}

test "a check gives up only when it's over both parts of its limit" {
  expect compare_within(18, 0).unit_inputs == 2
  expect compare_within(0, 3).unit_inputs == 2
  expect compare_within(17, 2) fails TooMuchWork {}
}
