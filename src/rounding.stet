// Rounds exact real numbers to floats.
//
// Terms can cancel to almost nothing, so adding them up as floats could get every digit wrong. This
// works in fixed point, with as many bits as it takes.
import big { Integer }
import ./exact { Exact, quotient }

// Returns the float nearest to a real number. Its sign is right even if it's a zero or an infinity.
pub fn nearest_float(real: Exact) -> F64 {
  // An irrational number is never halfway between floats, and a rational one is estimated with no
  // error, so this ends.
  var bits: Size = 96
  loop {
    (low, high) = numerator_bounds(real, bits)
    denominator = real.denominator.shl(bits)
    rounded = divide(low, denominator)
    if rounded.bits() == divide(high, denominator).bits() { return rounded }
    bits *= 2
  }
}

fn divide(numerator: Integer, denominator: Integer) -> F64 {
  numerator.divide_to_float(denominator) else (F64.infinity() * F64(numerator.sign()))
}

// Returns bounds on the sum of the terms, in units of 2^-bits, as everything below is.
fn numerator_bounds(real: Exact, bits: Size) -> (Integer, Integer) {
  turn = full_turn(bits)
  var sum = Integer.from_int(0), error = Integer.from_int(0)
  for term in real.terms {
    angle = quotient(turn.mul_int(term.exponent), Integer.from_int(real.order))
    sum = sum.add(term.weight.mul(cosine(angle, bits)))

    // Each series has fewer than `bits` terms, and what's lost in one grows by at most e^2π,
    // or 536.
    if term.exponent != 0 { error = error.add(term.weight.abs().mul_int(1024 * bits)) }
  }

  (sum.sub(error), sum.add(error))
}

// Returns 2π, by Machin's formula.
fn full_turn(bits: Size) -> Integer {
  arccotangent(5, bits).mul_int(32).sub(arccotangent(239, bits).mul_int(8))
}

fn arccotangent(x: Int, bits: Size) -> Integer {
  var power = quotient(Integer.from_int(1).shl(bits), Integer.from_int(x))
  var sum = Integer.from_int(0), degree = 1
  while not power.is_zero() {
    sum = sum.add(quotient(power, Integer.from_int(degree)))
    power = quotient(power, Integer.from_int(-x * x))
    degree += 2
  }

  sum
}

fn cosine(angle: Integer, bits: Size) -> Integer {
  square = angle.mul(angle).shr(bits)
  var term = Integer.from_int(1).shl(bits), sum = Integer.from_int(0), degree = 0
  while not term.is_zero() {
    sum = sum.add(term)
    degree += 2
    term = quotient(term.mul(square).shr(bits), Integer.from_int(-degree * (degree - 1)))
  }

  sum
}
