// A fixed-point value, as an exact sum of the samples' parts and of the roundings that led to it.
import big { Integer, power }
import ./linear_form { Coefficient, Range, total }
import ./precision { Precision }
import ./routine { Input }

// The two linear forms, added up and divided by 2^shift. A rounding has its step's number, and is
// counted in the constants' last place, so it's a whole number from -half to half.
pub data WeightedSum {
  samples: List<Coefficient> = [],
  roundings: List<Coefficient> = [],
  shift: Size = 0,
}

// A value for each unknown. This is only for claims.
pub data Unknowns { samples: List<Int>, roundings: List<Int> }

pub spec fn Unknowns.are_in_range(self, precision: Precision) -> Bool {
  precision.allows(@samples)
    and @roundings.all(value => -precision.half() <= value <= precision.half())
}

pub spec fn WeightedSum.numerator(self, unknowns: Unknowns) -> Int {
  total(@samples, unknowns.samples) + total(@roundings, unknowns.roundings)
}

pub spec fn WeightedSum.comes_to(self, value: Int, unknowns: Unknowns) -> Bool {
  opaque
  @numerator(unknowns) == value * power(2, @shift)
}

// Numbers the parts of the samples.
pub fn unknown_for(input: Input) -> Size { 2 * input.sample + Int(input.part) }

pub fn of_input(input: Input) -> WeightedSum {
  claim every unknowns: Unknowns {
    result.comes_to(unknowns.samples.get(unknown_for(input)) else 0, unknowns)
  }

  WeightedSum {
    samples: [Coefficient { unknown: unknown_for(input), weight: Integer.from_int(1) }],
  }
}

pub fn WeightedSum.plus(self, other: WeightedSum) -> WeightedSum { @plus_multiple(1, other) }

pub fn WeightedSum.minus(self, other: WeightedSum) -> WeightedSum { @plus_multiple(-1, other) }

fn WeightedSum.plus_multiple(self, count: Int, other: WeightedSum) -> WeightedSum {
  claim every unknowns: Unknowns, x: Int, y: Int {
    if @comes_to(x, unknowns) and other.comes_to(y, unknowns) {
      result.comes_to(x + count * y, unknowns)
    }
  }

  shift = max(@shift, other.shift)
  proof big.exponents_add(2, shift - @shift, @shift)
  proof big.exponents_add(2, shift - other.shift, other.shift)
  a = Integer.from_int(1).shl(shift - @shift)
  b = Integer.from_int(count).shl(shift - other.shift)
  WeightedSum {
    samples: linear_form.combined(a, @samples, b, other.samples),
    roundings: linear_form.combined(a, @roundings, b, other.roundings),
    shift,
  }
}

// Multiplies by a fixed-point constant, and rounds. `step` is later than any that led to this sum.
pub fn WeightedSum.times(
  self,
  multiplier: Integer,
  step: Size,
  precision: Precision,
) -> WeightedSum {
  claim every unknowns: Unknowns, x: Int, product: Int {
    rounding = unknowns.roundings.get(step) else 0
    if @comes_to(x, unknowns) and precision.rounds(multiplier.value(), x, rounding, product) {
      result.comes_to(product, unknowns)
    }
  }

  proof big.exponents_add(2, @shift, precision.fraction_bits)
  proof big.power_of_two_is_shift(precision.fraction_bits)
  var roundings = linear_form.scaled(multiplier, @roundings)
  is_whole = multiplier.magnitude.low_bits(precision.fraction_bits).is_zero()
  prove is_whole == (multiplier.value() % precision.one() == 0)
  if not is_whole {
    roundings.push(Coefficient { unknown: step, weight: Integer.from_int(1).shl(@shift) })
  }

  prove every values: List<Int> {
    rounding = if is_whole { 0 } else { values.get(step) else 0 }
    total(roundings, values)
      == multiplier.value() * total(@roundings, values) + power(2, @shift) * rounding
  }

  WeightedSum {
    samples: linear_form.scaled(multiplier, @samples),
    roundings,
    shift: @shift + precision.fraction_bits,
  }
}

// Returns what the roundings can add up to, before the division by 2^shift.
pub fn WeightedSum.rounding_range(self, precision: Precision) -> Range {
  linear_form.range(@roundings, -precision.half(), precision.half())
}

// Returns the whole numbers between the sum's least and greatest values.
pub fn WeightedSum.range(self, precision: Precision) -> Range {
  claim every unknowns: Unknowns, x: Int {
    if unknowns.are_in_range(precision) and @comes_to(x, unknowns) { result.has(x) }
  }

  samples = linear_form.range(@samples, precision.least_sample(), precision.greatest_sample())
  roundings = @rounding_range(precision)
  Range {
    least: samples.least.add(roundings.least).neg().shr(@shift).neg(),
    greatest: samples.greatest.add(roundings.greatest).shr(@shift),
  }
}
