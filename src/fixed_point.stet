// Puts a routine into fixed point, with the fraction bits or the accuracy that's asked for.
import ./accuracy { Reference }
import ./constants { Constants }
import ./hundredths { Hundredths }
import ./precision { FractionBits, Precision, SampleBits, max_fraction_bits }
import ./quantization { Quantization, TooWide, max_bits, quantize }
import ./routine { Routine }

pub data Goal { sample_bits: SampleBits, fractions: Fractions }

pub type Fractions = bits(FractionBits) | max_error(Hundredths)

pub data Conversion { quantization: Quantization, error: Hundredths }

// `least` is the least error of the conversions that fit, if any did.
pub data Unreachable { limit: Hundredths, least: Hundredths? }

pub Unreachable is Shown {
  fn text(self) -> Text {
    reason = if @least is some(error) {
      "the least error is {error}"
    } else {
      "a temporary or a constant always needs more than {max_bits} bits"
    }

    "--max-error {@limit} can't be met: with 1 to {max_fraction_bits} fraction bits, {reason}"
  }
}

pub fn convert(
  goal: Goal,
  routine: Routine,
  reference: Reference,
  constants: Constants,
) -> Conversion {
  claim if succeeds { result.quantization.is_safe_for(routine) }
  claim if succeeds {
    result.quantization.precision.sample_bits == goal.sample_bits
  }

  match goal.fractions {
    :bits(fraction_bits) => {
      precision = Precision { sample_bits: goal.sample_bits, fraction_bits }
      convert_at(precision, routine, reference, constants)
    }
    :max_error(limit) => convert_within(limit, goal.sample_bits, routine, reference, constants)
  }
}

// More bits can make the error worse, or a temporary narrower, so each number is tried in turn.
fn convert_within(
  limit: Hundredths,
  sample_bits: SampleBits,
  routine: Routine,
  reference: Reference,
  constants: Constants,
) -> Conversion {
  claim if succeeds { result.error.count.value() <= limit.count.value() }

  // If some number of bits would do, it takes no more than that, and doesn't give up.
  claim every bits: FractionBits {
    if meets(limit, sample_bits, bits, routine, reference, constants) {
      if succeeds {
        result.quantization.precision.fraction_bits <= bits
      } else {
        never (fails Unreachable)
      }
    }
  }

  var least: Hundredths? = none
  for fraction_bits in 1..=max_fraction_bits {
    invariant every bits in 1..fraction_bits {
      not meets(limit, sample_bits, bits, routine, reference, constants)
    }

    precision = Precision { sample_bits, fraction_bits }
    conversion = convert_at(precision, routine, reference, constants) catch TooWide(_) { continue }
    if conversion.error.is_at_most(limit) { return conversion }
    if conversion.error.is_at_most(least else conversion.error) { least = conversion.error }
  }

  fail Unreachable { limit, least }
}

// Whether the routine isn't refused at this precision, and its error is within the limit.
spec fn meets(
  limit: Hundredths,
  sample_bits: SampleBits,
  fraction_bits: FractionBits,
  routine: Routine,
  reference: Reference,
  constants: Constants,
) -> Bool {
  precision = Precision { sample_bits, fraction_bits }
  convert_at(precision, routine, reference, constants) returns conversion
    and conversion.error.count.value() <= limit.count.value()
}

fn convert_at(
  precision: Precision,
  routine: Routine,
  reference: Reference,
  constants: Constants,
) -> Conversion {
  (quantization, sums) = quantize(routine, precision, constants)
  Conversion { quantization, error: reference.worst_error(routine.outputs, sums, precision) }
}
