import ./matrix
import ./routine { Output }

const x_re: Operand = :input(Input { sample: 0, part: :re })
const x_im: Operand = :input(Input { sample: 0, part: :im })

fn compare_with_scaling(output: Output, factor: Exact) -> Agreement {
  var constants = Constants()
  formula = matrix.square(1, :diagonal([constants.complex(factor)]))
  problem = Problem { formula, transforms: [], channels: [0], samples: :complex }
  compare(Routine([], [output]), problem, edit constants)
}

expect compare_with_scaling(Output { re: x_re, im: x_im }, exact.whole(1))
  == Agreement { unit_inputs: 2, worst_error: 0.0 }

test "a routine that's only wrong for imaginary inputs is caught" {
  expect compare_with_scaling(Output { re: x_re, im: :zero }, exact.whole(1)) fails Mismatch {
    input: Input { sample: 0, part: :im },
    ..,
  }
}

test "a difference that's too small for floats is caught" {
  nearly_one = exact.root(1 << 30, 1).real_part()
  expect compare_with_scaling(Output { re: x_re, im: x_im }, nearly_one) fails Mismatch { .. }
}
