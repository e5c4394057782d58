// Runs a routine's steps on a unit input, both exactly and in floats.
import ./constants { Constants }
import ./exact { Exact }
import ./routine { Input, LastReaders, Operand, Routine }
import ./work { Meter, WorkLimit }

const i = exact.imaginary_unit()

// A channel's value, worked out exactly and also as the printed code would.
pub data Response { exact: Exact, re: F64, im: F64 }

// A real value, worked out in the same two ways.
data Value { exact: Exact, rounded: F64 }

pub type Interpreter {
  routine: read Routine,
  constants: read Constants,
  last_readers: LastReaders,
  meter: Meter,
}

// The limit is on all of the interpreter's runs together.
pub fn Interpreter.new(routine: Routine, constants: Constants, limit: WorkLimit?) -> Interpreter {
  Interpreter { routine, constants, last_readers: routine.last_readers(), meter: Meter(limit) }
}

pub spec fn Interpreter.runs(self, routine: Routine, constants: Constants) -> Bool {
  @routine == routine and identical(@constants, constants)
}

// Returns each output's value when `unit` is 1 and every other part of the samples is 0.
pub fn Interpreter.responses(edit self, unit: Input) -> List<Response> {
  values = @run(unit)
  @routine.outputs.map(output => {
    re = values[slot(output.re, unit)]
    im = values[slot(output.im, unit)]
    Response { exact: re.exact.plus(im.exact.times(i)), re: re.rounded, im: im.rounded }
  })
}

// Where `run` keeps an operand's value: zero and one come first, and then the temporaries.
fn slot(operand: Operand, unit: Input) -> Int {
  match operand {
    :zero => 0
    :input(input) => if input == unit { 1 } else { 0 }
    :temporary(number) => 2 + number
  }
}

fn Interpreter.run(edit self, unit: Input) -> List<Value> {
  var values = [0, 1].map(number => Value { exact: exact.whole(number), rounded: F64(number) })
  for at, step in @routine.steps {
    a = values[slot(step.operands().0, unit)]
    b = values[slot(step.operands().1, unit)]
    @meter.charge(step, a.exact, b.exact, @constants)
    value = match step {
      :add(_, _) => Value { exact: a.exact.plus(b.exact), rounded: a.rounded + b.rounded }
      :subtract(_, _) => Value { exact: a.exact.minus(b.exact), rounded: a.rounded - b.rounded }
      :negate(_) => Value { exact: a.exact.negated(), rounded: -a.rounded }
      :multiply(factor, _) => Value {
        exact: @constants.real_value(factor).times(a.exact),
        rounded: @constants.rounded(factor) * a.rounded,
      }
    }

    values.push(value)

    // A value can have thousands of terms, so keeping them all could take gigabytes.
    @last_readers.release_after(at, number => {
      values[slot(:temporary(number), unit)].exact = exact.zero
    })
  }

  values
}
