// Gives a routine whole numbers for its constants, and a width for each temporary.
import big { Integer }
import ./constants { Constants, Real }
import ./precision { Precision }
import ./rounding { Rounder }
import ./routine { Operand, Routine, Step }
import ./terms
import ./weighted_sum { WeightedSum }

const max_bits = 32

pub type Width = Int where 1 <= it <= max_bits

// Each constant's K: the whole number that stands for it.
pub type Multipliers = Map<Real, i32>

pub data Scaling { precision: Precision, multipliers: Multipliers, widths: List<Width> }

// The weighted sums of some temporaries, by their numbers.
pub type Sums = Map<Size, Frozen<WeightedSum>>

pub type TooWide = multiplier(step: Size, bits: Int) | temporary(step: Size, bits: Int)

pub TooWide is Shown {
  fn text(self) -> Text {
    (name, needed) = match self {
      :multiplier(step, bits) => ("the constant K for t{step}", bits)
      :temporary(step, bits) => ("temporary t{step}", bits)
    }

    "{name} needs {needed} bits, but fixed point has {max_bits}"
  }
}

// Also returns the sums of the temporaries that the outputs read.
pub fn scale(routine: Routine, precision: Precision, constants: Constants) -> (Scaling, Sums) {
  last_readers = find_last_readers(routine)
  var multipliers = Multipliers(), widths = List<Width>(), sums = Sums(), rounder = Rounder()
  for number, step in routine.steps {
    if step is :multiply(factor, _) and not multipliers.has(factor) {
      nearest = nearest_multiplier(factor, precision, constants, edit rounder)
      multipliers[factor] =
        to_i32(nearest) else fail TooWide.multiplier(number, terms.signed_bits(nearest))
    }

    sum = result_of(step, number, sums, multipliers, precision)
    bits = sum.range(precision).width()
    widths.push(Width.of(bits) else fail TooWide.temporary(number, bits))
    sums[number] = Frozen.of(sum)

    // A large routine's sums would take gigabytes if they were all kept.
    for operand in [step.operands().0, step.operands().1] {
      if operand is :temporary(earlier) and last_readers[earlier] == number {
        _ = sums.swap_remove(earlier)
      }
    }
  }

  (Scaling { precision, multipliers, widths }, sums)
}

// A half goes away from zero.
fn nearest_multiplier(
  factor: Real,
  precision: Precision,
  constants: Constants,
  edit rounder: Rounder,
) -> Integer {
  magnitude = constants.real_value(factor.abs())
  whole_halves = rounder.ceiling(Integer.from_int(-2 * precision.one()), [magnitude]).neg()
  nearest = whole_halves.add_int(1).shr(1)
  if factor.is_negative { nearest.neg() } else { nearest }
}

fn to_i32(number: Integer) -> i32? { i32.of(try number.to_int()) }

fn result_of(
  step: Step,
  number: Size,
  sums: Sums,
  multipliers: Multipliers,
  precision: Precision,
) -> WeightedSum {
  match step {
    :add(left, right) => sum_of(left, sums).plus(sum_of(right, sums))
    :subtract(left, right) => sum_of(left, sums).minus(sum_of(right, sums))
    :multiply(factor, right) =>
      sum_of(right, sums).times(multiplier_for(factor, multipliers), number, precision)
    :negate(right) => WeightedSum {}.minus(sum_of(right, sums))
  }
}

pub fn multiplier_for(factor: Real, multipliers: Multipliers) -> i32 {
  multipliers.get(factor) else panic("each of the routine's constants has a multiplier")
}

pub fn sum_of(operand: Operand, sums: Sums) -> Frozen<WeightedSum> {
  match operand {
    :input(input) => Frozen.of(weighted_sum.of_input(input))
    :temporary(number) => sums.get(number) else panic("a sum is kept until its last reader")
    :zero => Frozen.of(WeightedSum {})
  }
}

// For each temporary, returns the last step that reads it. The outputs count as one more step.
fn find_last_readers(routine: Routine) -> List<Int> {
  var last_readers = List.filled(routine.steps.size, 0)
  for number, step in routine.steps {
    for operand in [step.operands().0, step.operands().1] {
      if operand is :temporary(earlier) { last_readers[earlier] = number }
    }
  }

  for output in routine.outputs {
    for operand in [output.re, output.im] {
      if operand is :temporary(earlier) { last_readers[earlier] = routine.steps.size }
    }
  }

  last_readers
}
