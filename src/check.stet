// Compares a routine with the direct matrix on each unit input.
//
// A routine is linear over the reals, so if it's right whenever one real or imaginary part is 1 and
// the rest are 0, it's right for every input.
import ./constants { Constants }
import ./direct
import ./exact { Exact }
import ./expand { Problem }
import ./routine { Input, Operand, Part, Routine }
import ./work { Meter, WorkLimit }

const i = exact.imaginary_unit()

// `worst_error` is the furthest that an output strayed when the routine was run in floats.
pub data Agreement { unit_inputs: Size, worst_error: F64 }

pub data Mismatch { input: Input, channel: Size, found: Exact, expected: Exact }

pub Mismatch is Shown {
  fn text(self) -> Text {
    "when {describe(@input)}, channel {@channel} is {@found} and not {@expected}"
  }
}

// The routine is right in exact arithmetic, but gives infinity or NaN in doubles.
pub data Overflow { input: Input, channel: Size }

pub Overflow is Shown {
  fn text(self) -> Text {
    "channel {@channel} overflows in doubles when {describe(@input)}"
  }
}

fn describe(input: Input) -> Text {
  unit = if input.part == :re { "1" } else { "i" }
  "sample {input.sample} is {unit}"
}

pub fn compare(
  routine: Routine,
  problem: Problem,
  constants: Constants,
  limit: WorkLimit? = none,
) -> Agreement {
  require routine.outputs.size == problem.channels.size

  // Every requested channel is right for a 1 in each sample, and an i in each complex one.
  claim if succeeds {
    rows = direct.multiply_out(problem.formula, problem.transforms, constants)
    every input: Input {
      if is_input_of(problem, input) {
        any meter: Meter {
          responses(routine, input, constants, meter) returns found
            and every at, channel in problem.channels {
              is_right(found.0, at, rows, channel, input)
            }
        }
      }
    }
  }

  claim if succeeds { result.unit_inputs == input_count(problem) }

  rows = direct.multiply_out(problem.formula, problem.transforms, constants)
  inputs = unit_inputs(problem)
  var worst_error = 0.0, entries = copy constants  // This rounds each distinct entry just once.
  var meter = Meter(limit)
  for done, input in inputs {
    invariant every earlier in inputs[..done] {
      any then: Meter {
        responses(routine, earlier, constants, then) returns known
          and every at, channel in problem.channels {
            is_right(known.0, at, rows, channel, earlier)
          }
      }
    }

    (outputs, charged) = responses(routine, input, constants, meter)
    meter = charged
    for at, channel in problem.channels {
      invariant every earlier in 0..at {
        is_right(outputs, earlier, rows, problem.channels[earlier], input)
      }

      expected = response_to(input.part, rows[channel][input.sample])
      found = outputs[at]
      if found.exact != expected {
        fail Mismatch { input, channel, found: found.exact, expected }
      }

      if not (found.re.is_finite() and found.im.is_finite()) { fail Overflow { input, channel } }

      id = entries.complex(expected)
      (expected_re, expected_im) = entries.parts(id)
      worst_error = max(worst_error, (found.re - entries.rounded(expected_re)).abs())
      worst_error = max(worst_error, (found.im - entries.rounded(expected_im)).abs())
    }
  }

  Agreement { unit_inputs: inputs.size, worst_error }
}

// Whether output `at` is what the matrix gives in this channel for this unit input, and is a finite
// number in doubles too.
spec fn is_right(
  found: [Response],
  at: Int,
  rows: direct.Rows,
  channel: Int,
  input: Input,
) -> Bool {
  found.get(at) is some(output)
    and output.re.is_finite()
    and output.im.is_finite()
    and rows.get(channel) is some(row)
    and row.get(input.sample) is some(entry)
    and if input.part == :re {
      output.exact == entry
    } else {
      entry.times(i) returns turned and output.exact == turned
    }
}

spec fn is_input_of(problem: Problem, input: Input) -> Bool {
  input.sample < problem.formula.columns and (input.part == :re or problem.samples == :complex)
}

spec fn input_count(problem: Problem) -> Int {
  if problem.samples == :real { problem.formula.columns } else { 2 * problem.formula.columns }
}

fn unit_inputs(problem: Problem) -> List<Input> {
  claim every input: Input { result.has(input) == is_input_of(problem, input) }
  claim result.size == input_count(problem)

  var inputs = List<Input>()
  for sample in 0..problem.formula.columns {
    invariant inputs.size == if problem.samples == :real { sample } else { 2 * sample }

    inputs.push(Input { sample, part: :re })
    if problem.samples == :complex { inputs.push(Input { sample, part: :im }) }
  }

  inputs
}

// What an entry of the matrix makes of a sample that's 1 or i.
fn response_to(unit: Part, entry: Exact) -> Exact {
  if unit == :re { entry } else { entry.times(i) }
}

// A channel's value, worked out exactly and also as the printed code would.
data Response { exact: Exact, re: F64, im: F64 }

// Also returns the meter, with this run's work added.
fn responses(
  routine: Routine,
  unit: Input,
  constants: Constants,
  take meter: Meter,
) -> (List<Response>, Meter) {
  values = run(routine, unit, constants, edit meter)
  found = routine.outputs.map(output => {
    re = values[slot(output.re, unit)]
    im = values[slot(output.im, unit)]
    Response { exact: re.exact.plus(im.exact.times(i)), re: re.rounded, im: im.rounded }
  })

  (found, meter)
}

// A real value, worked out in the same two ways.
data Value { exact: Exact, rounded: F64 }

// Where `run` keeps an operand's value: zero and one come first, and then the temporaries.
fn slot(operand: Operand, unit: Input) -> Int {
  match operand {
    :zero => 0
    :input(input) => if input == unit { 1 } else { 0 }
    :temporary(number) => 2 + number
  }
}

fn run(routine: Routine, unit: Input, constants: Constants, edit meter: Meter) -> List<Value> {
  last_readers = routine.last_readers()
  var values = [0, 1].map(number => Value { exact: exact.whole(number), rounded: F64(number) })
  for at, step in routine.steps {
    a = values[slot(step.operands().0, unit)]
    b = values[slot(step.operands().1, unit)]
    meter.charge(step, a.exact, b.exact, constants)
    value = match step {
      :add(_, _) => Value { exact: a.exact.plus(b.exact), rounded: a.rounded + b.rounded }
      :subtract(_, _) => Value { exact: a.exact.minus(b.exact), rounded: a.rounded - b.rounded }
      :negate(_) => Value { exact: a.exact.negated(), rounded: -a.rounded }
      :multiply(factor, _) => Value {
        exact: constants.real_value(factor).times(a.exact),
        rounded: constants.rounded(factor) * a.rounded,
      }
    }

    values.push(value)

    // A value can have thousands of terms, so keeping them all could take gigabytes.
    for operand in [step.operands().0, step.operands().1] {
      if operand is :temporary(number) and last_readers[number] == at {
        values[slot(operand, unit)].exact = exact.zero
      }
    }
  }

  values
}
