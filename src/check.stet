// Compares a routine with the direct matrix on each unit input.
//
// A routine is linear over the reals, so if it's right whenever one real or imaginary part is 1 and
// the rest are 0, it's right for every input.
import ./constants { Constants }
import ./direct
import ./exact { Exact }
import ./expand { Problem }
import ./routine { Input, Operand, Part, Routine }

// `worst_error` is the furthest that an output strayed when the routine was run in floats.
pub data Agreement { unit_inputs: Size, worst_error: F64 }

pub data Mismatch { input: Input, channel: Size, found: Exact, expected: Exact }

pub Mismatch is Shown {
  fn text(self) -> Text {
    unit = if @input.part == :re { "1" } else { "i" }
    "when sample {@input.sample} is {unit}, channel {@channel} is {@found} and not {@expected}"
  }
}

pub fn compare(routine: Routine, problem: Problem, edit constants: Constants) -> Agreement {
  require routine.outputs.size == problem.channels.size

  rows = direct.multiply_out(problem.formula, problem.transforms, constants)
  inputs = unit_inputs(problem)
  i = exact.imaginary_unit()
  var worst_error = 0.0
  for input in inputs {
    values = run(routine, input, constants)
    for at, channel in problem.channels {
      entry = rows[channel][input.sample]
      expected = if input.part == :re { entry } else { entry.times(i) }
      re = values[slot(routine.outputs[at].re, input)]
      im = values[slot(routine.outputs[at].im, input)]
      found = re.exact.plus(im.exact.times(i))
      if found != expected { fail Mismatch { input, channel, found, expected } }

      id = constants.complex(expected)
      (expected_re, expected_im) = constants.parts(id)
      worst_error = max(worst_error, (re.rounded - constants.rounded(expected_re)).abs())
      worst_error = max(worst_error, (im.rounded - constants.rounded(expected_im)).abs())
    }
  }

  Agreement { unit_inputs: inputs.size, worst_error }
}

fn unit_inputs(problem: Problem) -> List<Input> {
  var inputs = List<Input>()
  for sample in 0..problem.formula.columns {
    inputs.push(Input { sample, part: :re })
    if problem.samples == :complex { inputs.push(Input { sample, part: :im }) }
  }

  inputs
}

// A real value, worked out exactly and also as the printed code would.
data Value { exact: Exact, rounded: F64 }

// Where `run` keeps an operand's value: zero and one come first, and then the temporaries.
fn slot(operand: Operand, unit: Input) -> Int {
  match operand {
    :zero => 0
    :input(input) => if input == unit { 1 } else { 0 }
    :temporary(number) => 2 + number
  }
}

fn run(routine: Routine, unit: Input, constants: Constants) -> List<Value> {
  var values = [0, 1].map(number => Value { exact: exact.whole(number), rounded: F64(number) })
  for step in routine.steps {
    a = values[slot(step.operands().0, unit)]
    b = values[slot(step.operands().1, unit)]
    value = match step {
      :add(_, _) => Value { exact: a.exact.plus(b.exact), rounded: a.rounded + b.rounded }
      :subtract(_, _) => Value { exact: a.exact.minus(b.exact), rounded: a.rounded - b.rounded }
      :negate(_) => Value { exact: a.exact.negated(), rounded: -a.rounded }
      :multiply(factor, _) => Value {
        exact: constants.real_value(factor).times(a.exact),
        rounded: constants.rounded(factor) * a.rounded,
      }
    }

    values.push(value)
  }

  values
}
