// Straight-line code over real numbers.
import ./constants { Real }

pub type Part = re | im

// The real or imaginary part of a sample.
pub data Input { sample: Size, part: Part }

// Temporary n is the result of step n, so none can be assigned twice.
pub type Operand = input(Input) | temporary(Size) | zero

pub type Step =
  | add(Operand, Operand)
  | subtract(Operand, Operand)
  | multiply(Real, Operand)
  | negate(Operand)

pub data Output { re: Operand, im: Operand }

// Whether the operand has a value by the time that `step_count` steps have run.
pub fn Operand.is_ready_after(self, step_count: Int) -> Bool {
  if self is :temporary(number) { number < step_count } else { true }
}

// A step with one operand gives it twice.
pub fn Step.operands(self) -> (Operand, Operand) {
  match self {
    :add(left, right) | :subtract(left, right) => (left, right)
    :multiply(_, operand) | :negate(operand) => (operand, operand)
  }
}

// Whether every temporary is assigned before it's used.
pub fn is_in_order(steps: [Step], outputs: [Output]) -> Bool {
  (every at, step in steps {
    step.operands().0.is_ready_after(at) and step.operands().1.is_ready_after(at)
  })
    and (outputs.all(output => {
      output.re.is_ready_after(steps.size) and output.im.is_ready_after(steps.size)
    }))
}

pub type Routine { pub readonly steps: List<Step>, pub readonly outputs: List<Output> }
  where is_in_order(steps, outputs)

pub fn Routine.new(take steps: List<Step>, take outputs: List<Output>) -> Routine {
  Routine { steps, outputs }
}

// A subtraction counts as an addition.
pub data Counts { additions: Size, multiplications: Size, negations: Size }

pub fn Counts.total(self) -> Int { @additions + @multiplications + @negations }

pub fn Routine.counts(self) -> Counts {
  // No step is missed or counted twice.
  claim result.total() == @steps.size

  Counts {
    additions: @steps.count(step => step is :add(_, _) | :subtract(_, _)),
    multiplications: @steps.count(step => step is :multiply(_, _)),
    negations: @steps.count(step => step is :negate(_)),
  }
}

// Removes the steps that no output needs, and renumbers the rest.
pub fn Routine.pruned(self) -> Routine {
  is_needed = @needed_steps()
  var steps = List<Step>(), new_numbers = List<Size>()
  for at, step in @steps {
    new_numbers.push(steps.size)
    if is_needed[at] { steps.push(step.renumbered(new_numbers)) }
  }

  outputs = @outputs.map(output => Output {
    re: output.re.renumbered(new_numbers),
    im: output.im.renumbered(new_numbers),
  })

  Routine { steps, outputs }
}

fn Routine.needed_steps(self) -> List<Bool> {
  var is_needed = List.filled(@steps.size, false)
  for output in @outputs {
    mark(edit is_needed, output.re)
    mark(edit is_needed, output.im)
  }

  for at, step in reverse @steps {
    if is_needed[at] {
      mark(edit is_needed, step.operands().0)
      mark(edit is_needed, step.operands().1)
    }
  }

  is_needed
}

fn mark(edit is_needed: [Bool], operand: Operand) {
  if operand is :temporary(number) { is_needed[number] = true }
}

fn Operand.renumbered(self, new_numbers: [Size]) -> Operand {
  if self is :temporary(number) { :temporary(new_numbers[number]) } else { self }
}

fn Step.renumbered(self, numbers: [Size]) -> Step {
  match self {
    :add(left, right) => :add(left.renumbered(numbers), right.renumbered(numbers))
    :subtract(left, right) => :subtract(left.renumbered(numbers), right.renumbered(numbers))
    :multiply(factor, operand) => :multiply(factor, operand.renumbered(numbers))
    :negate(operand) => :negate(operand.renumbered(numbers))
  }
}
