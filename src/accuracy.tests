import ./builder { Builder, Samples }
import ./evaluate { Evaluator }
import ./library { Library }
import ./parser

// Samples go from -8 to 7, and constants are rounded to quarters.
fn error_of(text: Str, samples: Samples = :real) -> Text {
  precision = Precision { sample_bits: 4, fraction_bits: 2 }
  var evaluator = Evaluator(Library())
  formula = evaluator.formula(parser.parse_formula("formula", text))
  channels = List<Size>.filled_by(formula.rows, row => row)
  problem = Problem { formula, transforms: [], channels, samples }

  var builder = Builder(evaluator.constants)
  routine = expand.routine_for(problem, [], edit builder)
  (_, sums) = quantization.quantize(routine, precision, builder.constants)
  "{Reference(problem, builder.constants).worst_error(routine.outputs, sums, precision)}"
}

test "whole constants make no error, and exact fractions only that of their rounding" {
  expect error_of("diag(0, 1, -1, 3, i)", each(Samples.all)) == "0.00"
  expect error_of("diag(1 / 4)") == "0.50"
  expect error_of("matrix([[1 / 4, 3 / 4]])") == "1.00"
}

test "the worst error is found in any channel and part, and on either side" {
  constant = "{each("1", "-1", "i", "-i")} * {each("0.2", "0.3")}"
  formula = each("diag(0.26, {constant})", "diag({constant}, 0.26)")
  expect error_of(formula, each(Samples.all)) == "0.90"  // 0.05 × 8 + 0.5
}

test "errors of opposite signs can't both have the least sample" {
  expect error_of("matrix([[0.3, 0.55]])") == "1.80"
  expect error_of("matrix([[0.3, 0.45]])") == "1.75"
}

test "imaginary parts only count if the samples have them" {
  expect error_of("diag(1.1 + 2.1 * i)") == "0.80"
  expect error_of("diag(1.1 + 2.1 * i)", :complex) == "1.60"
}

test "the least excess is rounded up" {
  expect error_of("diag(1 + 1e-300)") == "0.01"
  expect error_of("diag(0.3 + sqrt(2) * 1e-300)") == "0.91"
  expect error_of("diag(0.3 - sqrt(2) * 1e-300)") == "0.90"
}

test "irrational errors can add up to an exact number of hundredths" {
  expect error_of("matrix([[1.05 + sqrt(2) / 100, 2.05 - sqrt(2) / 100]])") == "0.80"
}

test "a row's constants needn't have a common order" {
  // 8 × 0.3918
  expect error_of("matrix([[sqrt(p) / 100 for p in 2..31 if is_prime(p)]])") == "3.14"
}
