import ./matrix
import ./routine { Operand, Output, Step }

const x_re: Operand = :input(Input { sample: 0, part: :re })
const x_im: Operand = :input(Input { sample: 0, part: :im })

fn compare_with_scaling(output: Output, factor: Exact) -> Agreement {
  var constants = Constants()
  formula = matrix.square(1, :diagonal([constants.complex(factor)]))
  problem = Problem { formula, transforms: [], channels: [0], samples: :complex }
  compare(Routine([], [output]), problem, constants)
}

expect compare_with_scaling(Output { re: x_re, im: x_im }, exact.whole(1))
  == Agreement { unit_inputs: 2, worst_error: 0.0 }

test "a routine that's only wrong for imaginary inputs is caught" {
  expect compare_with_scaling(Output { re: x_re, im: :zero }, exact.whole(1)) fails Mismatch {
    input: Input { sample: 0, part: :im },
    ..,
  }
}

test "a difference that's too small for floats is caught" {
  nearly_one = exact.root(1 << 30, 1).real_part()
  expect compare_with_scaling(Output { re: x_re, im: x_im }, nearly_one) fails Mismatch { .. }
}

test "a leak from any one input into any one output is caught, and named" {
  channels: List<Size> = [2, 0, 3]
  problem = Problem { formula: matrix.identity(4), transforms: [], channels, samples: :complex }
  var outputs = channels.map(sample => Output {
    re: :input(Input { sample, part: :re }),
    im: :input(Input { sample, part: :im }),
  })

  expect compare(Routine([], outputs), problem, Constants()).unit_inputs == 8

  leaked = Input { sample: each(0..4), part: each(Part.all) }
  at = each(0..3)
  edit spoiled = if each(Part.all) == :re { outputs[at].re } else { outputs[at].im }
  leak: Step = :add(replace(edit spoiled, :temporary(0)), :input(leaked))
  _ = compare(Routine([leak], outputs), problem, Constants()) catch Mismatch(mismatch) {
    expect mismatch.input == leaked and mismatch.channel == channels[at]
    return
  }

  panic("the leak was missed")
}

test "the largest error is found in whichever sample, channel and part has it" {
  (sample, channel, part, sign) = (each(0..3), each(0..3), each(Part.all), each(1, -1))
  var constants = Constants()
  large = constants.complex(exact.whole(1 << 60))
  unit = if part == :re { exact.whole(1) } else { exact.imaginary_unit() }
  var rows = List.filled(3, List.filled(3, constants.complex(exact.whole(0))))
  rows[channel][sample] = constants.complex(unit.times(exact.whole(sign)))
  formula = matrix.square(3, :entries(rows))
  problem = Problem { formula, transforms: [], channels: [0, 1, 2], samples: :real }

  // In doubles, 2^60 x + x and 2^60 x are equal, so their difference is off by x.
  x: Operand = :input(Input { sample, part: :re })
  steps: List<Step> = [
    :multiply(constants.parts(large).0, x),
    :add(:temporary(0), x),
    :subtract(:temporary(1), :temporary(0)),
    :negate(:temporary(2)),
  ]
  answer: Operand = :temporary(if sign == 1 { 2 } else { 3 })
  var outputs = List.filled(3, Output { re: :zero, im: :zero })
  if part == :re { outputs[channel].re = answer } else { outputs[channel].im = answer }

  expect compare(Routine(steps, outputs), problem, constants)
    == Agreement { unit_inputs: 3, worst_error: 1.0 }
}

test "a mismatch says where it is" {
  mismatch = Mismatch {
    input: Input { sample: 2, part: :im },
    channel: 5,
    found: exact.whole(0),
    expected: exact.root(8, 1).times(exact.whole(3)),
  }

  expect "{mismatch}" == "when sample 2 is i, channel 5 is 0 and not 3*w(8, 1)"
}
