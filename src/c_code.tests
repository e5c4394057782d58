import ./exact
import ./routine { Input, Output }

fn power_of_ten(exponent: i32, edit constants: Constants) -> Real {
  id = constants.complex(exact.whole(10).power(exponent) else panic("ten isn't zero"))
  constants.parts(id).0
}

fn written(exponent: i32) -> Text {
  var constants = Constants()
  factor = power_of_ten(exponent, edit constants)
  literal(factor, constants)
}

expect written(-1) == "0.1"
expect written(20) == "100000000000000000000.0"
expect written(-30) == "1e-30"
expect written(400) fails ConstantOutOfRange {}
expect written(-400) fails ConstantOutOfRange {}

expect is_identifier("fft_16")
expect ["", "16", "a-b", "double", "_Bool", "_Complex", "é"].all(name => not is_identifier(name))

test "each kind of step and operand" {
  var constants = Constants()
  x: Operand = :input(Input { sample: 3, part: :re })
  steps: List<Step> = [
    :multiply(power_of_ten(1, edit constants).negated(), x),
    :add(x, :temporary(0)),
    :subtract(:temporary(1), x),
    :negate(:temporary(2)),
  ]
  routine = Routine(steps, [Output { re: :temporary(3), im: :zero }])
  expect function("f", routine, [7], :real, constants).join("\n") == """
    void f(const double *restrict x_re,
           double *restrict y_re, double *restrict y_im)
    \{
      const double t0 = -10.0 * x_re[3];
      const double t1 = x_re[3] + t0;
      const double t2 = t1 - x_re[3];
      const double t3 = -t2;
      y_re[0] = t3; y_im[0] = 0.0;  // channel 7
    }
    """
}
