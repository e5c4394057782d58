// Compares a routine with the direct matrix on each unit input.
//
// A routine is linear over the reals, so if it's right whenever one real or imaginary part is 1 and
// the rest are 0, it's right for every input.
import ./constants { Constants }
import ./direct
import ./exact { Exact }
import ./expand { Problem }
import ./interpreter { Interpreter, Response }
import ./routine { Input, Part, Routine }
import ./work { WorkLimit }

const i = exact.imaginary_unit()

// `worst_error` is the furthest that an output strayed when the routine was run in floats.
pub data Agreement { unit_inputs: Size, worst_error: F64 }

pub data Mismatch { input: Input, channel: Size, found: Exact, expected: Exact }

pub Mismatch is Shown {
  fn text(self) -> Text {
    "when {describe(@input)}, channel {@channel} is {@found} and not {@expected}"
  }
}

// The routine is right in exact arithmetic, but gives infinity or NaN in doubles.
pub data Overflow { input: Input, channel: Size }

pub Overflow is Shown {
  fn text(self) -> Text {
    "channel {@channel} overflows in doubles when {describe(@input)}"
  }
}

fn describe(input: Input) -> Text {
  unit = if input.part == :re { "1" } else { "i" }
  "sample {input.sample} is {unit}"
}

pub fn compare(
  routine: Routine,
  problem: Problem,
  constants: Constants,
  limit: WorkLimit? = none,
) -> Agreement {
  require routine.outputs.size == problem.channels.size

  // Every requested channel is right for a 1 in each sample, and an i in each complex one.
  claim if succeeds {
    rows = direct.multiply_out(problem.formula, problem.transforms, constants)
    every input: Input {
      if is_input_of(problem, input) {
        any Interpreter.responses(ran, unit) returned found {
          ran.runs(routine, constants)
            and unit == input
            and every at, channel in problem.channels { is_right(found, at, rows, channel, input) }
        }
      }
    }
  }

  claim if succeeds { result.unit_inputs == input_count(problem) }

  rows = direct.multiply_out(problem.formula, problem.transforms, constants)
  inputs = unit_inputs(problem)
  var worst_error = 0.0, entries = copy constants  // This rounds each distinct entry just once.
  var interpreter = Interpreter(routine, constants, limit)
  for done, input in inputs {
    invariant interpreter.runs(routine, constants)
    invariant every earlier in inputs[..done] {
      any Interpreter.responses(ran, unit) returned known {
        ran.runs(routine, constants)
          and unit == earlier
          and every at, channel in problem.channels { is_right(known, at, rows, channel, earlier) }
      }
    }

    outputs = interpreter.responses(input)
    for at, channel in problem.channels {
      invariant every earlier in 0..at {
        is_right(outputs, earlier, rows, problem.channels[earlier], input)
      }

      expected = response_to(input.part, rows[channel][input.sample])
      found = outputs[at]
      if found.exact != expected {
        fail Mismatch { input, channel, found: found.exact, expected }
      }

      if not (found.re.is_finite() and found.im.is_finite()) { fail Overflow { input, channel } }

      id = entries.complex(expected)
      (expected_re, expected_im) = entries.parts(id)
      worst_error = max(worst_error, (found.re - entries.rounded(expected_re)).abs())
      worst_error = max(worst_error, (found.im - entries.rounded(expected_im)).abs())
    }
  }

  Agreement { unit_inputs: inputs.size, worst_error }
}

// Whether output `at` is what the matrix gives in this channel for this unit input, and is a finite
// number in doubles too.
spec fn is_right(
  found: [Response],
  at: Int,
  rows: direct.Rows,
  channel: Int,
  input: Input,
) -> Bool {
  found.get(at) is some(output)
    and output.re.is_finite()
    and output.im.is_finite()
    and rows.get(channel) is some(row)
    and row.get(input.sample) is some(entry)
    and if input.part == :re {
      output.exact == entry
    } else {
      entry.times(i) returns turned and output.exact == turned
    }
}

spec fn is_input_of(problem: Problem, input: Input) -> Bool {
  input.sample < problem.formula.columns and (input.part == :re or problem.samples == :complex)
}

spec fn input_count(problem: Problem) -> Int {
  if problem.samples == :real { problem.formula.columns } else { 2 * problem.formula.columns }
}

fn unit_inputs(problem: Problem) -> List<Input> {
  claim every input: Input { result.has(input) == is_input_of(problem, input) }
  claim result.size == input_count(problem)

  var inputs = List<Input>()
  for sample in 0..problem.formula.columns {
    invariant inputs.size == if problem.samples == :real { sample } else { 2 * sample }

    inputs.push(Input { sample, part: :re })
    if problem.samples == :complex { inputs.push(Input { sample, part: :im }) }
  }

  inputs
}

// What an entry of the matrix makes of a sample that's 1 or i.
fn response_to(unit: Part, entry: Exact) -> Exact {
  if unit == :re { entry } else { entry.times(i) }
}
