import big { Integer }
import ./exact
import ./precision { Precision }
import ./routine { Input, Output }

fn power_of_ten(exponent: i32, edit constants: Constants) -> Real {
  id = constants.complex(exact.whole(10).power(exponent) else panic("ten isn't zero"))
  constants.parts(id).0
}

fn written(exponent: i32) -> Text {
  var constants = Constants()
  factor = power_of_ten(exponent, edit constants)
  check_constants(each_kind_of_step(factor), constants)
  literal(factor, constants)
}

expect written(-1) == "0.1"
expect written(20) == "100000000000000000000.0"
expect written(-30) == "1e-30"
expect written(400) fails ConstantOutOfRange {}
expect written(-400) fails ConstantOutOfRange {}

expect is_identifier("fft_16")
expect ["", "16", "a-b", "double", "_Bool", "_Complex", "é"].all(name => not is_identifier(name))

const separate = Interface { name: "f", samples: :real, channels: [7], placement: :separate }
const in_place = Interface { name: "f", samples: :complex, channels: [7], placement: :in_place }

fn each_kind_of_step(factor: Real) -> Routine {
  x: Operand = :input(Input { sample: 3, part: :re })
  steps: List<Step> = [
    :multiply(factor, x),
    :add(x, :temporary(0)),
    :subtract(:temporary(1), x),
    :negate(:temporary(2)),
  ]
  Routine(steps, [Output { re: :temporary(3), im: :zero }])
}

test "each kind of step and operand" {
  var constants = Constants()
  routine = each_kind_of_step(power_of_ten(1, edit constants).negated())
  expect Format.doubles.preamble("f", routine).is_empty()
  expect function(separate, routine, constants, :doubles).join("\n") == """
    void f(const double *restrict x_re,
           double *restrict y_re, double *restrict y_im)
    \{
      const double t0 = -10.0 * x_re[3];
      const double t1 = x_re[3] + t0;
      const double t2 = t1 - x_re[3];
      const double t3 = -t2;
      y_re[0] = t3; y_im[0] = 0.0;  // channel 7
    }
    """
}

test "each kind of step and operand in fixed point" {
  var constants = Constants()
  factor = power_of_ten(1, edit constants).negated()
  routine = each_kind_of_step(factor)
  format = Format.fixed_point(Quantization {
    precision: Precision { sample_bits: 9, fraction_bits: 3 },
    multipliers: Map.of_pairs([(factor, Integer.from_int(-80))]),
    widths: [13, 14, 15, 16],
  })

  lines = format.preamble("f", routine) + function(separate, routine, constants, format)
  expect lines.join("\n") == """
    #include <stdint.h>
    static inline int32_t f_times(int64_t k, int32_t x)
    \{
      const int64_t p = k * x;
      return (int32_t)((p + 4 - (p < 0)) >> 3);
    }
    void f(const int16_t *restrict x_re,
           int32_t *restrict y_re, int32_t *restrict y_im)
    \{
      const int32_t t0 = f_times(-80, x_re[3]);  // 13-bit
      const int32_t t1 = x_re[3] + t0;  // 14-bit
      const int32_t t2 = t1 - x_re[3];  // 15-bit
      const int32_t t3 = -t2;  // 16-bit
      y_re[0] = t3; y_im[0] = 0;  // channel 7
    }
    """
  expect format.preamble("f", Routine([], [])) == ["#include <stdint.h>"]
}

test "in place, a copy is the next temporary, and is as wide as the samples" {
  (re, im) = (Input { sample: 0, part: :re }, Input { sample: 0, part: :im })
  times_i = Routine([:negate(:input(im))], [Output { re: :temporary(0), im: :input(re) }])
  expect function(in_place, times_i, Constants(), :doubles).join("\n") == """
    void f(double *restrict x_re, double *restrict x_im)
    \{
      const double t0 = -x_im[0];
      const double t1 = x_re[0];
      x_re[0] = t0; x_im[0] = t1;  // channel 7
    }
    """

  precision = Precision { sample_bits: 9, fraction_bits: 3 }
  format = Format.fixed_point(Quantization { precision, multipliers: Map(), widths: [10] })
  expect function(in_place, times_i, Constants(), format).join("\n") == """
    void f(int32_t *restrict x_re, int32_t *restrict x_im)
    \{
      const int32_t t0 = -x_im[0];  // 10-bit
      const int32_t t1 = x_re[0];  // 9-bit
      x_re[0] = t0; x_im[0] = t1;  // channel 7
    }
    """
}

expect [2, 8, 9, 16, 17, 32].map(bits => sample_type(bits))
  == ["int8_t", "int8_t", "int16_t", "int16_t", "int32_t", "int32_t"]
