import ./exact { Exact }
import ./precision { FractionBits, SampleBits }
import ./routine { Input, Output }

const x: Operand = :input(Input { sample: 0, part: :re })

fn ratio(numerator: Int, denominator: Int) -> Exact {
  exact.fraction(Integer.from_int(numerator), Integer.from_int(denominator))
}

// Quantizes t0 = -x and t1 = constant × t0, and returns K and the widths.
fn quantized(constant: Exact, sample_bits: SampleBits, fraction_bits: FractionBits) -> Text {
  var constants = Constants()
  id = constants.complex(constant)
  factor = constants.parts(id).0
  routine = Routine(
    [:negate(x), :multiply(factor, :temporary(0))],
    [Output { re: :temporary(1), im: :zero }],
  )
  (quantization, _) = quantize(routine, Precision { sample_bits, fraction_bits }, constants)
  "{multiplier_for(factor, quantization.multipliers)} {quantization.widths}"
}

test "a constant goes to the nearest whole number, and a half goes away from zero" (
  numerator: i16,
  divisor: u8,
) {
  denominator = Int(divisor) + 1
  expected = Int(numerator).mul_div(4, denominator, :half_up) else panic("it fits")
  expect quantized(ratio(numerator, denominator), 4, 2).starts_with("{expected} ")
}

test "a constant is rounded from its exact value, and not from a double" {
  tiny = exact.square_root(2).times(ratio(1, 1 << 62))
  expect quantized(ratio(3, 8), 4, 2) == "2 [5, 4]"
  expect quantized(ratio(3, 8).minus(tiny), 4, 2) == "1 [5, 3]"
  expect quantized(ratio(-3, 8), 4, 2) == "-2 [5, 4]"
  expect quantized(ratio(-3, 8).plus(tiny), 4, 2) == "-1 [5, 3]"
}

test "K can be anything that fits in 32 signed bits" {
  expect quantized(ratio(-2, 1), 4, 30) == "-2147483648 [5, 5]"
  expect quantized(ratio((1 << 31) - 1, 1 << 30), 4, 30) == "2147483647 [5, 6]"
  expect quantized(ratio(2, 1), 4, 30) fails :multiplier(1, 33)
  expect quantized(ratio(-(1 << 32) - 1, 1 << 31), 4, 30) fails :multiplier(1, 33)
  expect quantized(ratio(1 << 62, 1), 4, 30) fails :multiplier(1, 94)
}

test "the first number that's too wide is the one that's refused" {
  expect quantized(ratio(-2, 1), 31, 15) == "-65536 [32, 32]"
  expect quantized(ratio(2, 1), 31, 15) fails :temporary(1, 33)
  expect quantized(ratio(1000, 1), 31, 15) fails :temporary(1, 41)
  expect quantized(ratio(2, 1), 31, 30) fails :multiplier(1, 33)
  expect quantized(ratio(2, 1), 32, 30) fails :temporary(0, 33)
}

test "only the outputs' sums are kept, even if a later step reads them too" {
  steps: List<Step> = [:negate(x), :add(:temporary(0), :temporary(0)), :add(:temporary(1), x)]
  routine = Routine(steps, [Output { re: :temporary(2), im: :temporary(1) }])
  (_, sums) = quantize(routine, Precision { sample_bits: 8, fraction_bits: 15 }, Constants())
  expect sums.keys().sorted() == [1, 2]
}
