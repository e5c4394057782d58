// Writes a routine as a C function, with one operation on each line.
import ./builder { Samples }
import ./constants { Constants, Real }
import ./routine { Operand, Routine, Step }

pub type FunctionName = Text where is_identifier(it), "has to be a C identifier, and not a keyword"

const keywords = """
  auto break case char const continue default do double else enum extern float for goto if inline int
  long register restrict return short signed sizeof static struct switch typedef union unsigned void
  volatile while
  """

fn is_identifier(name: Str) -> Bool {
  first = name.get(0) else return false
  not first.is_digit()
    and name.bytes.all(c => c.is_letter() or c.is_digit() or c == '_')
    and not keywords.words().has(name)
}

// A constant would be printed as zero or infinity, though it's neither.
pub data ConstantOutOfRange {}

pub ConstantOutOfRange is Shown {
  fn text(self) -> LogLine { "a constant is too large or too small for a double" }
}

pub fn function(
  name: FunctionName,
  routine: Routine,
  channels: [Size],
  samples: Samples,
  constants: Constants,
) -> List<Text> {
  require channels.size == routine.outputs.size

  inputs = match samples {
    :real => "const double *restrict x_re"
    :complex => "const double *restrict x_re, const double *restrict x_im"
  }

  var lines: List<Text> = [
    "void {name}({inputs},",
    " ".repeat("void {name}(".size) + "double *restrict y_re, double *restrict y_im)",
    "\{",
  ]
  for number, step in routine.steps {
    lines.push("  const double t{number} = {arithmetic(step, constants)};")
  }

  for at, output in routine.outputs {
    lines.push(
      "  y_re[{at}] = {operand(output.re)}; y_im[{at}] = {operand(output.im)};  // channel {channels[at]}"
    )
  }

  lines.push("}")
  lines
}

fn arithmetic(step: Step, constants: Constants) -> Text {
  match step {
    :add(left, right) => "{operand(left)} + {operand(right)}"
    :subtract(left, right) => "{operand(left)} - {operand(right)}"
    :multiply(factor, right) => "{literal(factor, constants)} * {operand(right)}"
    :negate(right) => "-{operand(right)}"
  }
}

fn operand(source: Operand) -> Text {
  match source {
    :input(input) => "x_{input.part.name}[{input.sample}]"
    :temporary(number) => "t{number}"
    :zero => "0.0"
  }
}

// Writes the shortest decimal that reads back as the nearest double.
fn literal(factor: Real, constants: Constants) -> Text {
  rounded = constants.rounded(factor)
  if rounded == 0.0 or not rounded.is_finite() { fail ConstantOutOfRange {} }
  text = "{rounded}"
  if text.has('.') or text.has('e') { text } else { "{text}.0" }
}
