// What a fixed-point routine computes, in whole numbers of any size. This is only for claims.
part of quantization

// Whether every K fits in 32 bits, and every temporary in its width for any samples in range.
pub spec fn Quantization.is_safe_for(self, routine: Routine) -> Bool {
  @widths.size == routine.steps.size
    and (every step in routine.steps { has_narrow_multiplier(step, @multipliers) })
    and every run: Run {
      if run.is_of(routine, @multipliers, @precision) { run.keeps_to(@widths) }
    }
}

spec fn has_narrow_multiplier(step: Step, multipliers: Multipliers) -> Bool {
  :multiply(factor, _) = step else return true
  multipliers.get(factor) is some(k) and -(1 << 31) <= k.value() < 1 << 31
}

// `samples` has the real and then the imaginary part of each.
pub data Run {
  routine: Routine,
  multipliers: Multipliers,
  precision: Precision,
  samples: List<Int>,
}

// Whether this is a run of that code, on samples that are in range.
pub spec fn Run.is_of(
  self,
  routine: Routine,
  multipliers: Multipliers,
  precision: Precision,
) -> Bool {
  @routine == routine
    and identical(@multipliers, multipliers)
    and @precision == precision
    and precision.allows(@samples)
}

spec fn Run.keeps_to(self, widths: [Width]) -> Bool {
  every number, width in widths { width <= 32 and fits(@value_of(:temporary(number)), width) }
}

pub spec fn Run.value_of(self, operand: Operand) -> Int {
  decreases if operand is :temporary(position) { position + 1 } else { 0 }

  if operand is :input(input) {
    return @samples.get(2 * input.sample + Int(input.part)) else 0
  }

  :temporary(number) = operand else return 0
  step = @routine.steps.get(number) else return 0
  if not step.is_ready_after(number) { return 0 }

  match step {
    :add(left, right) => @value_of(left) + @value_of(right)
    :subtract(left, right) => @value_of(left) - @value_of(right)
    :multiply(factor, right) => rounded(@multiplier(factor) * @value_of(right), @precision)
    :negate(right) => -@value_of(right)
  }
}

spec fn Run.multiplier(self, factor: Real) -> Int { @multipliers.get(factor)?.value() else 0 }

// This is the printed helper's last line.
spec fn rounded(p: Int, precision: Precision) -> Int {
  // It gives the nearest whole number, and a half goes away from zero.
  claim big.is_rounded_quotient(result, p, 1 << precision.fraction_bits, :half_up) by {
    cases precision.fraction_bits
  }

  (p + precision.half() - Int(p < 0)) >> precision.fraction_bits
}

// The rest is only for the proofs.

spec fn Run.rounding_in(self, step: Step) -> Int {
  claim -@precision.half() <= result <= @precision.half()

  :multiply(factor, right) = step else return 0
  product = @multiplier(factor) * @value_of(right)
  rounded(product, @precision) * @precision.one() - product
}

spec fn Run.unknowns(self) -> Unknowns {
  opaque

  claim result.samples == @samples
  claim every number, step in @routine.steps {
    result.roundings.get(number) is some(rounding) and rounding == @rounding_in(step)
  }

  claim if @precision.allows(@samples) { result.are_in_range(@precision) }

  Unknowns { samples: @samples, roundings: @routine.steps.map(step => @rounding_in(step)) }
}

spec fn Run.agrees(self, operand: Operand, sum: WeightedSum) -> Bool {
  sum.comes_to(@value_of(operand), @unknowns()) and -(1 << 31) <= @value_of(operand) < 1 << 31
}

spec fn Run.agrees_with_all(self, sums: Sums) -> Bool {
  every number, sum in sums { @agrees(:temporary(number), sum) }
}
