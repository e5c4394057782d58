// Finds how far a fixed-point routine's outputs can be from the direct matrix's answers.
import big { Integer, Nat }
import ./constants { Constants, Real, zero }
import ./direct
import ./exact { Exact }
import ./expand { Problem }
import ./hundredths { Hundredths }
import ./precision { Precision }
import ./quantization { Sums }
import ./rounding { Rounder }
import ./routine { Input, Output }
import ./weighted_sum { WeightedSum, unknown_for }

// What each part of each sample is multiplied by, numbered as in a weighted sum.
type Row = List<Real>

// The exact answers, with a row for each requested channel's real part and one for its imaginary
// part.
pub type Reference { channels: List<(Row, Row)>, constants: Constants }

pub fn Reference.new(problem: Problem, take constants: Constants) -> Reference {
  matrix = direct.multiply_out(problem.formula, problem.transforms, constants)
  var channels = List<(Row, Row)>()
  for channel in problem.channels {
    var re_row = Row.filled(2 * problem.formula.columns, zero), im_row = copy re_row
    for sample, entry in matrix[channel] {
      id = constants.complex(entry)
      (re, im) = constants.parts(id)
      x_re = unknown_for(Input { sample, part: :re })
      re_row[x_re] = re
      im_row[x_re] = im
      if problem.samples == :complex {
        x_im = unknown_for(Input { sample, part: :im })
        re_row[x_im] = im.negated()
        im_row[x_im] = re
      }
    }

    channels.push((re_row, im_row))
  }

  Reference { channels, constants }
}

// Returns the greatest error in any part of any output, rounded up.
pub fn Reference.worst_error(
  self,
  outputs: [Output],
  sums: Sums,
  precision: Precision,
) -> Hundredths {
  require outputs.size == @channels.size

  var gauge = Gauge { constants: @constants, precision }, worst = Hundredths { count: Nat.zero() }
  for at, output in outputs {
    (re_row, im_row) = @channels[at]
    re_errors = gauge.errors(quantization.sum_of(output.re, sums), re_row)
    im_errors = gauge.errors(quantization.sum_of(output.im, sums), im_row)
    for error in re_errors + im_errors {
      if worst.is_at_most(error) { worst = error }
    }
  }

  worst
}

type Gauge {
  constants: read Constants,
  precision: Precision,
  rounder: Rounder = Rounder(),
  ceilings: Map<(Real, Size), Integer> = Map(),  // each constant times 2^shift, rounded up
}

// Returns how far the sum can be above the row's answer, and how far below. Neither is negative,
// since they agree when every unknown is zero.
fn Gauge.errors(edit self, sum: WeightedSum, row: [Real]) -> List<Hundredths> {
  // A part that the sum leaves out has a weight of zero.
  var is_overweighted = row.map(constant => constant.is_negative)
  for coefficient in sum.samples {
    is_overweighted[coefficient.unknown] =
      @is_at_least(coefficient.weight, sum.shift, row[coefficient.unknown])
  }

  (low, high) = (@precision.least_sample(), @precision.greatest_sample())
  raising = is_overweighted.map(is_over => if is_over { high } else { low })
  lowering = is_overweighted.map(is_over => if is_over { low } else { high })
  roundings = sum.rounding_range(@precision)
  above = @difference(sum, row, raising, roundings.greatest)
  below = @difference(sum, row, lowering, roundings.least)
  [
    Hundredths { count: @rounder.ceiling(Integer.from_int(100), above).magnitude },
    Hundredths { count: @rounder.ceiling(Integer.from_int(-100), below).magnitude },
  ]
}

// Whether weight / 2^shift is at least the constant.
fn Gauge.is_at_least(edit self, weight: Integer, shift: Size, constant: Real) -> Bool {
  ceiling = @ceilings.get_or_insert_by((constant, shift), () => {
    @rounder.ceiling(Integer.from_int(1).shl(shift), [@constants.real_value(constant)])
  })

  weight.compare(ceiling) >= 0
}

// Returns numbers that add up to the sum minus the row's answer, for these samples and roundings.
fn Gauge.difference(
  self,
  sum: WeightedSum,
  row: [Real],
  samples: [Int],
  take roundings: Integer,
) -> List<Exact> {
  var computed = roundings
  for coefficient in sum.samples {
    computed = computed.add(coefficient.weight.mul_int(samples[coefficient.unknown]))
  }

  // Exact arithmetic is slow, so the samples that share a constant are added up first.
  var totals = Map<Real, Int>()
  for unknown, constant in row {
    totals.get_or_insert(constant.abs(), 0) += if constant.is_negative {
      -samples[unknown]
    } else {
      samples[unknown]
    }
  }

  var numbers =
    totals.map((constant, total) => @constants.real_value(constant).times(exact.whole(-total)))
  numbers.push(exact.fraction(computed, Integer.from_int(1).shl(sum.shift)))
  numbers
}
