// Builds a routine from complex sums and scalings, and simplifies the arithmetic as it goes.
//
// A multiplication is put off until something needs its result. So factors in a row become one, a
// factor of zero or one costs nothing, a sign is absorbed by the next addition, and a factor that
// the parts of a sum share is applied once to the sum. No step is ever made twice.
import ./constants { Complex, Constants, Magnitude, Real, complex_one, complex_zero, one, zero }
import ./routine { Input, Operand, Output, Routine, Step }

// A real value, `factor` times `operand`.
data Multiple { factor: Real, operand: Operand }

const no_multiple = Multiple { factor: zero, operand: :zero }

fn Multiple.is_zero(self) -> Bool { @factor == zero }

fn Multiple.negated(self) -> Multiple { Multiple { ..self, factor: @factor.negated() } }

// A complex value, `factor` times (re + i·im).
pub type Signal { factor: Complex = complex_one, re: Multiple, im: Multiple }

pub fn Signal.is_zero(self) -> Bool { @factor == complex_zero or (@re.is_zero() and @im.is_zero()) }

// Whether this is just a sample or zero, with no arithmetic done on it or waiting.
pub spec fn Signal.is_untouched(self) -> Bool {
  @factor == complex_one and @re.is_untouched() and @im.is_untouched()
}

spec fn Multiple.is_untouched(self) -> Bool {
  @factor == zero or (@factor == one and @operand is :input(_))
}

pub type Samples = real | complex

pub fn sample(index: Size, samples: Samples) -> Signal {
  claim result.is_untouched()

  re = Multiple { factor: one, operand: :input(Input { sample: index, part: :re }) }
  im = match samples {
    :real => no_multiple
    :complex => Multiple { factor: one, operand: :input(Input { sample: index, part: :im }) }
  }

  Signal { re, im }
}

pub type Builder {
  pub constants: Constants,
  steps: List<Step> = [],
  results: Map<Step, Operand> = Map(),
}

pub fn Builder.new(take constants: Constants) -> Builder { Builder { constants } }

pub fn Builder.scale(edit self, factor: Complex, signal: Signal) -> Signal {
  Signal { ..signal, factor: @constants.complex_product(factor, signal.factor) }
}

// Carries out the signal's complex multiplication, so that several sums can share it.
pub fn Builder.settle(edit self, signal: Signal) -> Signal {
  if signal.factor == complex_one { signal } else { @sum([signal]) }
}

// Products by the factors' real and imaginary parts are added up apart. That way two sums with
// conjugate factors, like channels k and n - k of a transform, share all but their last steps.
pub fn Builder.sum(edit self, signals: [Signal]) -> Signal {
  var re_re = List<Multiple>()
  var im_im = List<Multiple>()
  var re_im = List<Multiple>()
  var im_re = List<Multiple>()
  for signal in signals {
    (re, im) = @constants.parts(signal.factor)
    re_re.push(@scale_multiple(re, signal.re))
    im_im.push(@scale_multiple(im, signal.im))
    re_im.push(@scale_multiple(re, signal.im))
    im_re.push(@scale_multiple(im, signal.re))
  }

  (a, b, c, d) = (@add_all(re_re), @add_all(im_im), @add_all(re_im), @add_all(im_re))
  Signal { re: @add(a, b.negated()), im: @add(c, d) }
}

// Returns a routine for just these signals, and leaves the builder ready for another.
pub fn Builder.finish(edit self, signals: [Signal]) -> Routine {
  claim if succeeds { result.uses_every_step() }
  claim if succeeds and every signal in signals { signal.is_untouched() } {
    result.steps.is_empty()
  }

  var outputs = List<Output>()
  for signal in signals {
    invariant if every given in signals { given.is_untouched() } {
      every output in outputs {
        output.re is not :temporary(_) and output.im is not :temporary(_)
      }
    }

    settled = @settle(signal)
    outputs.push(Output { re: @signed_value(settled.re), im: @signed_value(settled.im) })
  }

  @results = Map()
  Routine(replace(edit @steps, []), outputs).pruned()
}

fn Builder.scale_multiple(edit self, factor: Real, multiple: Multiple) -> Multiple {
  if factor == zero or multiple.is_zero() { return no_multiple }
  Multiple { ..multiple, factor: @constants.real_product(factor, multiple.factor) }
}

// Multiples whose factors differ only in sign are added first, so that they share a multiplication.
fn Builder.add_all(edit self, multiples: [Multiple]) -> Multiple {
  var groups = Map<Magnitude, Multiple>()
  for multiple in multiples {
    if multiple.is_zero() { continue }
    edit group = groups.get_or_insert(multiple.factor.magnitude, no_multiple)
    group = @add(group, multiple)
  }

  var total = no_multiple
  for _, group in groups { total = @add(total, group) }
  total
}

fn Builder.add(edit self, left: Multiple, right: Multiple) -> Multiple {
  if left.is_zero() { return right }
  if right.is_zero() { return left }
  if left.operand == right.operand {
    return Multiple { ..left, factor: @constants.real_sum(left.factor, right.factor) }
  }

  if left.factor.abs() != right.factor.abs() {
    (left_product, right_product) = (@multiplied(left), @multiplied(right))
    return @add(left_product, right_product)
  }

  if left.factor == right.factor {
    swapped = @results.get(:add(right.operand, left.operand))
    if swapped is some(operand) { return Multiple { ..left, operand } }
    return Multiple { ..left, operand: @result_of(:add(left.operand, right.operand)) }
  }

  (positive, negative) = if left.factor.is_negative { (right, left) } else { (left, right) }
  swapped = @results.get(:subtract(negative.operand, positive.operand))
  if swapped is some(operand) { return Multiple { ..negative, operand } }
  Multiple { ..positive, operand: @result_of(:subtract(positive.operand, negative.operand)) }
}

// Returns the same value, with a factor of 1 or -1.
fn Builder.multiplied(edit self, multiple: Multiple) -> Multiple {
  proved require not multiple.is_zero()

  if multiple.factor.abs() == one { return multiple }
  operand = @result_of(:multiply(multiple.factor.abs(), multiple.operand))
  Multiple { factor: one.negated_if(multiple.factor.is_negative), operand }
}

// An output has no later addition to absorb its sign, so its last step does that where it can.
fn Builder.signed_value(edit self, multiple: Multiple) -> Operand {
  if multiple.is_zero() { return :zero }
  if multiple.factor == one { return multiple.operand }
  if multiple.factor.abs() != one {
    return @result_of(:multiply(multiple.factor, multiple.operand))
  }

  if multiple.operand is :temporary(number) and @steps[number] is :subtract(left, right) {
    return @result_of(:subtract(right, left))
  }

  @result_of(:negate(multiple.operand))
}

fn Builder.result_of(edit self, step: Step) -> Operand {
  // Nothing is ever multiplied by 0, 1 or -1.
  proved require if step is :multiply(factor, _) { factor != zero and factor.abs() != one }

  if @results.get(step) is some(known) { return known }
  operand: Operand = :temporary(@steps.size)
  @steps.push(step)
  @results[step] = operand
  operand
}
