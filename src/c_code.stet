// Writes a routine as a C function, with one operation on each line.
import ./builder { Samples }
import ./constants { Constants, Real }
import ./routine { Counts, Operand, Output, Routine, Step }

part c_reading

pub type FunctionName = Text where is_identifier(it), "has to be a C identifier, and not a keyword"

const keywords = """
  auto break case char const continue default do double else enum extern float for goto if inline int
  long register restrict return short signed sizeof static struct switch typedef union unsigned void
  volatile while _Bool _Complex _Imaginary
  """

fn is_identifier(name: Str) -> Bool {
  first = name.get(0) else return false
  not first.is_digit()
    and name.bytes.all(c => c.is_letter() or c.is_digit() or c == '_')
    and not keywords.words().has(name)
}

// A constant would be printed as zero or infinity, though it's neither.
pub data ConstantOutOfRange {}

pub ConstantOutOfRange is Shown {
  fn text(self) -> LogLine { "a constant is too large or too small for a double" }
}

pub fn function(
  name: FunctionName,
  routine: Routine,
  channels: [Size],
  samples: Samples,
  constants: Constants,
) -> List<Text> {
  require channels.size == routine.outputs.size

  // The body has the routine's counts, if you count them from its text.
  claim if succeeds {
    result.size > 3 and has_counts(result[3..], routine.counts())
  }

  // Line n of the body assigns temporary n, by step n. Then the outputs are stored, and that's all.
  claim if succeeds {
    result.size == 3 + routine.steps.size + routine.outputs.size + 1
  }

  claim if succeeds {
    every number, step in routine.steps { assigns(result[3 + number], number, step) }
  }

  claim if succeeds {
    every at, output in routine.outputs {
      stores(result[3 + routine.steps.size + at], at, output, channels[at])
    }
  }

  inputs = match samples {
    :real => "const double *restrict x_re"
    :complex => "const double *restrict x_re, const double *restrict x_im"
  }

  var lines: List<Text> = [
    "void {name}({inputs},",
    " ".repeat("void {name}(".size) + "double *restrict y_re, double *restrict y_im)",
    "\{",
  ]
  for number, step in routine.steps {
    invariant lines.size == 3 + number
    invariant every done in 0..number { assigns(lines[3 + done], done, routine.steps[done]) }
    invariant lines[3..].count(line => adds(line))
      == routine.steps[..number].count(done => done is :add(_, _) | :subtract(_, _))
    invariant lines[3..].count(line => multiplies(line))
      == routine.steps[..number].count(done => done is :multiply(_, _))
    invariant lines[3..].count(line => negates(line))
      == routine.steps[..number].count(done => done is :negate(_))

    lines.push(assignment(number, step, constants))
  }

  for at, output in routine.outputs {
    invariant lines.size == 3 + routine.steps.size + at
    invariant every number, step in routine.steps { assigns(lines[3 + number], number, step) }
    invariant every done in 0..at {
      stores(lines[3 + routine.steps.size + done], done, routine.outputs[done], channels[done])
    }

    invariant has_counts(lines[3..], routine.counts())

    lines.push(store(at, output, channels[at]))
  }

  lines.push("}")
  lines
}

fn assignment(number: Size, step: Step, constants: Constants) -> Text {
  claim if succeeds { assigns(result, number, step) }
  claim if succeeds { adds(result) == (step is :add(_, _) | :subtract(_, _)) }
  claim if succeeds { multiplies(result) == (step is :multiply(_, _)) }
  claim if succeeds { negates(result) == (step is :negate(_)) }

  "  const double t{number} = {arithmetic(step, constants)};"
}

fn store(at: Size, output: Output, channel: Size) -> Text {
  claim stores(result, at, output, channel)
  claim not adds(result) and not multiplies(result) and not negates(result)

  "  y_re[{at}] = {operand(output.re)}; y_im[{at}] = {operand(output.im)};  // channel {channel}"
}

fn arithmetic(step: Step, constants: Constants) -> Text {
  match step {
    :add(left, right) => "{operand(left)} + {operand(right)}"
    :subtract(left, right) => "{operand(left)} - {operand(right)}"
    :multiply(factor, right) => "{literal(factor, constants)} * {operand(right)}"
    :negate(right) => "-{operand(right)}"
  }
}

fn operand(source: Operand) -> Text {
  claim result == name_of(source)

  match source {
    :input(input) => "x_{input.part.name}[{input.sample}]"
    :temporary(number) => "t{number}"
    :zero => "0.0"
  }
}

// Writes the shortest decimal that reads back as the nearest double.
fn literal(factor: Real, constants: Constants) -> Text {
  rounded = constants.rounded(factor)
  if rounded == 0.0 or not rounded.is_finite() { fail ConstantOutOfRange {} }
  text = "{rounded}"
  if text.has('.') or text.has('e') { text } else { "{text}.0" }
}
