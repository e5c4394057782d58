// Removes the work for unwanted channels.
part of routine

// A value written out in full, with no temporaries. Equal ones give equal answers, even in floats.
pub spec type Written =
  | leaf(Operand)
  | sum(Written, Written)
  | difference(Written, Written)
  | product(Real, Written)
  | negation(Written)

pub spec fn written_out(steps: [Step], operand: Operand) -> Written {
  decreases if operand is :temporary(position) { position + 1 } else { 0 }

  :temporary(number) = operand else return :leaf(operand)
  step = steps.get(number) else return :leaf(operand)
  if not step.is_ready_after(number) { return :leaf(operand) }

  match step {
    :add(left, right) => :sum(written_out(steps, left), written_out(steps, right))
    :subtract(left, right) => :difference(written_out(steps, left), written_out(steps, right))
    :multiply(factor, right) => :product(factor, written_out(steps, right))
    :negate(right) => :negation(written_out(steps, right))
  }
}

pub spec fn Output.reads(self, number: Int) -> Bool { @re.names(number) or @im.names(number) }

pub spec fn Step.reads(self, number: Int) -> Bool {
  @operands().0.names(number) or @operands().1.names(number)
}

pub spec fn Operand.names(self, number: Int) -> Bool { self is :temporary(own) and own == number }

// Whether each step is read by an output or by a later step.
pub spec fn Routine.uses_every_step(self) -> Bool {
  every number in 0..@steps.size {
    (any output in @outputs { output.reads(number) }) or (any step in @steps { step.reads(number) })
  }
}

// Removes the steps that no output needs, and renumbers the rest.
pub fn Routine.pruned(self) -> Routine {
  // Each output is computed just as it was.
  claim result.outputs.size == @outputs.size
  claim every at, output in @outputs {
    written_out(result.steps, result.outputs[at].re) == written_out(@steps, output.re)
      and written_out(result.steps, result.outputs[at].im) == written_out(@steps, output.im)
  }

  claim result.uses_every_step()

  // So if no output reads a temporary, nothing is left.
  claim if every output in @outputs {
    output.re is not :temporary(_) and output.im is not :temporary(_)
  } {
    result.steps.is_empty()
  }

  is_needed = @needed_steps()
  (kept, new_numbers) = renumbering(is_needed)
  steps = kept.map(number => @steps[number].renumbered(new_numbers))
  outputs = @outputs.map(output => Output {
    re: output.re.renumbered(new_numbers),
    im: output.im.renumbered(new_numbers),
  })

  prove is_in_order(steps, outputs)
  prove every at, output in @outputs {
    written_out(steps, outputs[at].re) == written_out(@steps, output.re)
      and written_out(steps, outputs[at].im) == written_out(@steps, output.im)
  } by {
    renumbering_keeps_values(@steps, steps, is_needed, new_numbers, output.re)
    renumbering_keeps_values(@steps, steps, is_needed, new_numbers, output.im)
  }

  prove every number in 0..steps.size {
    (any output in outputs { output.reads(number) }) or (any step in steps { step.reads(number) })
  } by {
    prove every at, step in @steps {
      if is_needed[at] and step.reads(kept[number]) { steps[new_numbers[at]].reads(number) }
    }
  }

  Routine { steps, outputs }
}

// Returns the old number of each step that's kept, and the new number of each old step.
fn renumbering(is_needed: [Bool]) -> (List<Size>, List<Size>) {
  claim is_renumbering(is_needed, is_needed.size, result.0, result.1)

  var kept = List<Size>(), new_numbers = List<Size>()
  for number in 0..is_needed.size {
    new_numbers.push(kept.size)
    if is_needed[number] { kept.push(number) }
  }

  (kept, new_numbers)
}

fn Routine.needed_steps(self) -> List<Bool> {
  claim result.size == @steps.size
  claim every output in @outputs { output.only_reads(result) }
  claim every at, step in @steps {
    if result[at] { step.only_reads(result) }
  }

  claim every at in 0..result.size {
    if result[at] { @has_reader(result, at) }
  }

  var is_needed = List.filled(@steps.size, false)
  for output in @outputs {
    mark(edit is_needed, output.re)
    mark(edit is_needed, output.im)
  }

  for number, step in reverse @steps {
    // A step only reads earlier ones, so one backward pass is enough.
    invariant every at in number..@steps.size {
      if is_needed[at] { @steps[at].only_reads(is_needed) }
    }

    if is_needed[number] {
      mark(edit is_needed, step.operands().0)
      mark(edit is_needed, step.operands().1)
    }
  }

  is_needed
}

fn mark(edit is_needed: [Bool], operand: Operand) {
  if operand is :temporary(number) { is_needed[number] = true }
}

fn Operand.renumbered(self, new_numbers: [Size]) -> Operand {
  if self is :temporary(number) { :temporary(new_numbers[number]) } else { self }
}

fn Step.renumbered(self, numbers: [Size]) -> Step {
  match self {
    :add(left, right) => :add(left.renumbered(numbers), right.renumbered(numbers))
    :subtract(left, right) => :subtract(left.renumbered(numbers), right.renumbered(numbers))
    :multiply(factor, operand) => :multiply(factor, operand.renumbered(numbers))
    :negate(operand) => :negate(operand.renumbered(numbers))
  }
}

// The rest is only for the proofs.

// On the needed steps among the first `count`, the two lists undo each other and keep the order.
spec fn is_renumbering(is_needed: [Bool], count: Int, kept: [Size], new_numbers: [Size]) -> Bool {
  new_numbers.size == count
    and count <= is_needed.size
    and (every at, number in kept {
      number < count and is_needed[number] and new_numbers[number] == at
    })
    and (every number, at in new_numbers {
      if is_needed[number] { at < kept.size and kept[at] == number }
    })
    and (every later in 0..count {
      every number in 0..later {
        if is_needed[number] { new_numbers[number] < new_numbers[later] }
      }
    })
}

// Whether an output or a needed step reads this temporary.
spec fn Routine.has_reader(self, is_needed: [Bool], number: Int) -> Bool {
  (any output in @outputs { output.reads(number) })
    or (any at, step in @steps { at < is_needed.size and is_needed[at] and step.reads(number) })
}

spec fn Operand.is_among(self, is_needed: [Bool]) -> Bool {
  if self is :temporary(number) { number < is_needed.size and is_needed[number] } else { true }
}

spec fn Step.only_reads(self, is_needed: [Bool]) -> Bool {
  @operands().0.is_among(is_needed) and @operands().1.is_among(is_needed)
}

spec fn Output.only_reads(self, is_needed: [Bool]) -> Bool {
  @re.is_among(is_needed) and @im.is_among(is_needed)
}

proof fn renumbering_keeps_values(
  before: [Step],
  after: [Step],
  is_needed: [Bool],
  new_numbers: [Size],
  operand: Operand,
) {
  require is_needed.size == before.size, new_numbers.size == before.size, before.size <= 1 << 48
  require operand.is_among(is_needed)
  require every at, step in before {
    if is_needed[at] {
      step.only_reads(is_needed)
        and step.is_ready_after(at)
        and new_numbers[at] < after.size
        and after[new_numbers[at]] == step.renumbered(new_numbers)
        and after[new_numbers[at]].is_ready_after(new_numbers[at])
    }
  }

  claim written_out(after, operand.renumbered(new_numbers)) == written_out(before, operand)
  decreases if operand is :temporary(position) { position + 1 } else { 0 }

  if operand is :temporary(number) {
    renumbering_keeps_values(before, after, is_needed, new_numbers, before[number].operands().0)
    renumbering_keeps_values(before, after, is_needed, new_numbers, before[number].operands().1)
  }
}
