// Gives a routine whole numbers for its constants, and a width for each temporary.
import big { Integer }
import ./constants { Constants, Real }
import ./linear_form { fits }
import ./precision { Precision }
import ./rounding { Rounder }
import ./routine { Operand, Routine, Step }
import ./weighted_sum { Unknowns, WeightedSum }

part fixed_point_semantics

pub const max_bits = 32

pub type Width = Int where 1 <= it <= max_bits

// Each constant's K: the whole number that stands for it.
pub type Multipliers = Map<Real, Integer>

pub data Quantization { precision: Precision, multipliers: Multipliers, widths: List<Width> }

// The weighted sums of some temporaries, by their numbers.
pub type Sums = Map<Size, Frozen<WeightedSum>>

pub type TooWide = multiplier(step: Size, bits: Int) | temporary(step: Size, bits: Int)

pub TooWide is Shown {
  fn text(self) -> Text {
    (name, needed) = match self {
      :multiplier(step, bits) => ("the constant K for t{step}", bits)
      :temporary(step, bits) => ("temporary t{step}", bits)
    }

    "{name} needs {needed} bits, but fixed point has {max_bits}"
  }
}

// Also returns the sums of the temporaries that the outputs read.
pub fn quantize(
  routine: Routine,
  precision: Precision,
  constants: Constants,
) -> (Quantization, Sums) {
  claim if succeeds {
    result.0.precision == precision and result.0.is_safe_for(routine)
  }

  multipliers = multipliers_for(routine, precision, constants)
  last_readers = routine.last_readers()
  var widths = List<Width>(), sums = Sums()
  for number, step in routine.steps {
    invariant widths.size == number
    invariant every done in 0..number { has_narrow_multiplier(routine.steps[done], multipliers) }
    invariant every run: Run {
      if run.is_of(routine, multipliers, precision) {
        run.agrees_with_all(sums) and run.keeps_to(widths)
      }
    }

    if step is :multiply(factor, _) {
      needed = linear_form.signed_bits(multiplier_for(factor, multipliers))
      if needed > max_bits { fail TooWide.multiplier(number, needed) }
      proof big.power_of_two_is_shift(needed - 1)
    }

    sum = result_of(step, number, sums, multipliers, precision)
    bits = sum.range(precision).width()
    widths.push(Width.of(bits) else fail TooWide.temporary(number, bits))
    proof big.power_of_two_is_shift(bits - 1)
    sums[number] = Frozen.of(sum)

    // A large routine's sums would take gigabytes if they were all kept.
    last_readers.release_after(number, earlier => { _ = sums.swap_remove(earlier) })
  }

  (Quantization { precision, multipliers, widths }, sums)
}

fn multipliers_for(routine: Routine, precision: Precision, constants: Constants) -> Multipliers {
  var multipliers = Multipliers(), rounder = Rounder()
  for step in routine.steps {
    if step is :multiply(factor, _) and not multipliers.has(factor) {
      multipliers[factor] = nearest_multiplier(factor, precision, constants, edit rounder)
    }
  }

  multipliers
}

// A half goes away from zero.
fn nearest_multiplier(
  factor: Real,
  precision: Precision,
  constants: Constants,
  edit rounder: Rounder,
) -> Integer {
  magnitude = constants.real_value(factor.abs())
  whole_halves = rounder.ceiling(Integer.from_int(-2 * precision.one()), [magnitude]).neg()
  nearest = whole_halves.add_int(1).shr(1)
  if factor.is_negative { nearest.neg() } else { nearest }
}

fn result_of(
  step: Step,
  number: Size,
  sums: Sums,
  multipliers: Multipliers,
  precision: Precision,
) -> WeightedSum {
  claim every run: Run {
    if run.is_of(run.routine, multipliers, precision)
        and run.routine.steps.get(number) == step
        and has_narrow_multiplier(step, multipliers)
        and run.agrees_with_all(sums) {
      value = run.value_of(:temporary(number))
      result.comes_to(value, run.unknowns()) and -(1 << 63) <= value < 1 << 63
    }
  }

  match step {
    :add(left, right) => sum_of(left, sums).plus(sum_of(right, sums))
    :subtract(left, right) => sum_of(left, sums).minus(sum_of(right, sums))
    :multiply(factor, right) =>
      sum_of(right, sums).times(multiplier_for(factor, multipliers), number, precision)
    :negate(right) => WeightedSum {}.minus(sum_of(right, sums))
  }
}

pub fn multiplier_for(factor: Real, multipliers: Multipliers) -> Integer {
  multipliers.get(factor) else panic("each of the routine's constants has a multiplier")
}

pub fn sum_of(operand: Operand, sums: Sums) -> Frozen<WeightedSum> {
  claim every run: Run {
    if run.precision.allows(run.samples) and run.agrees_with_all(sums) {
      run.agrees(operand, result)
    }
  }

  match operand {
    :input(input) => Frozen.of(weighted_sum.of_input(input))
    :temporary(number) => sums.get(number) else panic("a sum is kept until its last reader")
    :zero => Frozen.of(WeightedSum {})
  }
}
