// Writes a routine as a C function, with one operation on each line.
import ./builder { Samples }
import ./constants { Constants, Real }
import ./precision { Precision, SampleBits }
import ./quantization { Quantization, multiplier_for }
import ./routine { Counts, Input, Operand, Output, Routine, Step }
import ./storing { Placement, stores_for }

part c_format, c_reading

pub type FunctionName = Text where is_identifier(it), "has to be a C identifier, and not a keyword"

const keywords = """
  auto break case char const continue default do double else enum extern float for goto if inline int
  long register restrict return short signed sizeof static struct switch typedef union unsigned void
  volatile while _Bool _Complex _Imaginary
  """

fn is_identifier(name: Str) -> Bool {
  first = name.get(0) else return false
  not first.is_digit()
    and name.bytes.all(c => c.is_letter() or c.is_digit() or c == '_')
    and not keywords.words().has(name)
}

// What the function's caller sees. `channels` has the channel that each output is.
pub data Interface {
  name: FunctionName,
  samples: Samples,
  channels: List<Size>,
  placement: Placement,
}

// A constant would be printed as zero or infinity, though it's neither.
pub data ConstantOutOfRange {}

pub ConstantOutOfRange is Shown {
  fn text(self) -> LogLine { "a constant is too large or too small for a double" }
}

// This comes before `function`, in fixed point too, so that what's refused in doubles is refused
// there for the same reason.
pub fn check_constants(routine: Routine, constants: Constants) {
  for step in routine.steps {
    if step is :multiply(factor, _) and not fits_in_double(factor, constants) {
      fail ConstantOutOfRange {}
    }
  }
}

fn fits_in_double(factor: Real, constants: Constants) -> Bool {
  rounded = constants.rounded(factor)
  rounded != 0.0 and rounded.is_finite()
}

pub fn function(
  interface: Interface,
  routine: Routine,
  constants: Constants,
  format: Format,
) -> List<Text> {
  require interface.channels.size == routine.outputs.size

  // The comparison takes x_im to be zero for real samples, but in place it can hold anything.
  require interface.samples == :complex or not routine.reads_imaginary_part()

  spec top = if interface.placement == :in_place { 2 } else { 3 }

  // The body has the routine's counts, if you count them from its text.
  claim result.size > top and has_counts(result[top..], routine.counts())

  // Line n of the body assigns temporary n, by step n.
  claim every number, step in routine.steps {
    assigns(result[top + number], number, step, interface.name, format)
  }

  // Any copies assign the next temporaries. Then the outputs are stored, and that's all.
  claim {
    planned = stores_for(routine, interface.placement)
    first_store = top + routine.steps.size + planned.copies.size
    result.size == first_store + routine.outputs.size + 1
      and (every at, input in planned.copies {
        number = routine.steps.size + at
        copies(result[top + number], number, input, format)
      })
      and every at, output in planned.outputs {
        stores(
          result[first_store + at],
          at,
          output,
          interface.channels[at],
          format,
          interface.placement,
        )
      }
  }

  Interface { name, channels, placement, .. } = interface
  var step_lines = List<Text>()
  for number, step in routine.steps {
    invariant step_lines.size == number
    invariant every done in 0..number {
      assigns(step_lines[done], done, routine.steps[done], name, format)
    }

    invariant step_lines.count(line => adds(line))
      == routine.steps[..number].count(done => done is :add(_, _) | :subtract(_, _))
    invariant step_lines.count(line => multiplies(line))
      == routine.steps[..number].count(done => done is :multiply(_, _))
    invariant step_lines.count(line => negates(line))
      == routine.steps[..number].count(done => done is :negate(_))

    step_lines.push(assignment(number, step, name, constants, format))
  }

  prove has_counts(step_lines, routine.counts())
  ending = stores_for(routine, placement)
  copy_lines = List.filled_by(ending.copies.size, at => {
    sample_copy(routine.steps.size + at, ending.copies[at], format)
  })

  store_lines = List.filled_by(ending.outputs.size, at => {
    store(at, ending.outputs[at], channels[at], format, placement)
  })

  spec free = Counts { additions: 0, multiplications: 0, negations: 0 }
  prove has_counts(copy_lines, free) and has_counts(store_lines, free)
  prove not adds("}") and not multiplies("}") and not negates("}")
  body = step_lines + copy_lines + store_lines + ["}"]
  prove has_counts(body, routine.counts())
  heading(interface, format) + ["\{"] + body
}

fn heading(interface: Interface, format: Format) -> List<Text> {
  Interface { name, samples, placement, .. } = interface
  Spelling { sample_type: x_type, value_type: y_type, .. } = format.spelling()
  if placement == :in_place {
    return ["void {name}({y_type} *restrict x_re, {y_type} *restrict x_im)"]
  }

  inputs = match samples {
    :real => "const {x_type} *restrict x_re"
    :complex => "const {x_type} *restrict x_re, const {x_type} *restrict x_im"
  }

  [
    "void {name}({inputs},",
    " ".repeat("void {name}(".size) + "{y_type} *restrict y_re, {y_type} *restrict y_im)",
  ]
}

fn assignment(
  number: Size,
  step: Step,
  name: FunctionName,
  constants: Constants,
  format: Format,
) -> Text {
  claim assigns(result, number, step, name, format)
  claim adds(result) == (step is :add(_, _) | :subtract(_, _))
  claim multiplies(result) == (step is :multiply(_, _))
  claim negates(result) == (step is :negate(_))

  declaration(number, arithmetic(step, name, constants, format), :step, format)
}

fn sample_copy(number: Size, input: Input, format: Format) -> Text {
  claim copies(result, number, input, format)
  claim not adds(result) and not multiplies(result) and not negates(result)

  declaration(number, operand(:input(input), format), :sample_copy, format)
}

fn declaration(number: Size, value: Str, origin: Origin, format: Format) -> Text {
  comment = format.width_comment(number, origin)
  "  const {format.spelling().value_type} t{number} = {value};{comment}"
}

fn store(at: Size, output: Output, channel: Size, format: Format, placement: Placement) -> Text {
  claim stores(result, at, output, channel, format, placement)
  claim not adds(result) and not multiplies(result) and not negates(result)

  (re, im) = (operand(output.re, format), operand(output.im, format))
  "  {placement.arrays}_re[{at}] = {re}; {placement.arrays}_im[{at}] = {im};  // channel {channel}"
}

fn arithmetic(step: Step, name: FunctionName, constants: Constants, format: Format) -> Text {
  match step {
    :add(left, right) => "{operand(left, format)} + {operand(right, format)}"
    :subtract(left, right) => "{operand(left, format)} - {operand(right, format)}"
    :multiply(factor, right) => format.product(factor, operand(right, format), name, constants)
    :negate(right) => "-{operand(right, format)}"
  }
}

fn operand(source: Operand, format: Format) -> Text {
  claim result == name_of(source, format)

  match source {
    :input(input) => "x_{input.part.name}[{input.sample}]"
    :temporary(number) => "t{number}"
    :zero => format.spelling().zero
  }
}
