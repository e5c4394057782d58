// Straight-line code over real numbers.
import ./constants { Real }

part pruning

pub type Part = re | im

// The real or imaginary part of a sample.
pub data Input { sample: Size, part: Part }

// Temporary n is the result of step n, so none can be assigned twice.
pub type Operand = input(Input) | temporary(Size) | zero

pub type Step =
  | add(Operand, Operand)
  | subtract(Operand, Operand)
  | multiply(Real, Operand)
  | negate(Operand)

pub data Output { re: Operand, im: Operand }

pub fn Output.part(self, which: Part) -> Operand {
  if which == :re { @re } else { @im }
}

// Whether the operand has a value by the time that `step_count` steps have run.
pub fn Operand.is_ready_after(self, step_count: Int) -> Bool {
  if self is :temporary(number) { number < step_count } else { true }
}

// A step with one operand gives it twice.
pub fn Step.operands(self) -> (Operand, Operand) {
  match self {
    :add(left, right) | :subtract(left, right) => (left, right)
    :multiply(_, operand) | :negate(operand) => (operand, operand)
  }
}

pub fn Step.is_ready_after(self, step_count: Int) -> Bool {
  @operands().0.is_ready_after(step_count) and @operands().1.is_ready_after(step_count)
}

// Whether every temporary is assigned before it's used.
pub fn is_in_order(steps: [Step], outputs: [Output]) -> Bool {
  (every at, step in steps { step.is_ready_after(at) })
    and outputs.all(
      output => output.re.is_ready_after(steps.size) and output.im.is_ready_after(steps.size)
    )
}

pub type Routine { pub readonly steps: List<Step>, pub readonly outputs: List<Output> }
  claim is_in_order(@steps, @outputs)

pub fn Routine.new(take steps: List<Step>, take outputs: List<Output>) -> Routine {
  require is_in_order(steps, outputs)

  Routine { steps, outputs }
}

// For each temporary, the last step that reads it. The outputs count as one step after the others.
pub type LastReaders { steps: [Step], readers: List<Size> }

pub fn Routine.last_readers(self) -> LastReaders {
  var readers = List<Size>.filled(@steps.size, 0)
  for at, step in @steps {
    for operand in [step.operands().0, step.operands().1] {
      if operand is :temporary(number) { readers[number] = at }
    }
  }

  for output in @outputs {
    for operand in [output.re, output.im] {
      if operand is :temporary(number) { readers[number] = @steps.size }
    }
  }

  LastReaders { steps: @steps, readers }
}

// Calls `release` once with each temporary that step `at` is the last to read.
pub fn LastReaders.release_after(self, at: Size, release: fn(Size)) {
  (left, right) = @steps[at].operands()
  if left is :temporary(number) and @readers[number] == at { release(number) }
  if right != left and right is :temporary(number) and @readers[number] == at { release(number) }
}

pub fn Routine.reads_imaginary_part(self) -> Bool {
  @steps.any(step => step.operands().0.is_imaginary_part() or step.operands().1.is_imaginary_part())
    or @outputs.any(output => output.re.is_imaginary_part() or output.im.is_imaginary_part())
}

fn Operand.is_imaginary_part(self) -> Bool { self is :input(input) and input.part == :im }

// A subtraction counts as an addition.
pub data Counts { additions: Size, multiplications: Size, negations: Size }

pub fn Counts.total(self) -> Int { @additions + @multiplications + @negations }

pub spec fn Routine.multiplication_count(self) -> Int {
  @steps.count(step => step is :multiply(_, _))
}

pub fn Routine.counts(self) -> Counts {
  // No step is missed or counted twice.
  claim result.total() == @steps.size

  // Each is counted as what it is.
  claim result.additions == @steps.count(step => step is :add(_, _) | :subtract(_, _))
  claim result.multiplications == @multiplication_count()
  claim result.negations == @steps.count(step => step is :negate(_))

  Counts {
    additions: @steps.count(step => step is :add(_, _) | :subtract(_, _)),
    multiplications: @steps.count(step => step is :multiply(_, _)),
    negations: @steps.count(step => step is :negate(_)),
  }
}
