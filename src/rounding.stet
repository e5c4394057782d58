// Rounds exact real numbers to floats and to whole numbers.
//
// Terms can cancel to almost nothing, so adding them up as floats could get every digit wrong. This
// works in fixed point, with as many bits as it takes.
import big { Integer }
import ./exact { Exact, quotient }

const first_bits = 96

// Returns the float nearest to a real number. Its sign is right even if it's a zero or an infinity.
pub fn nearest_float(real: Exact) -> F64 {
  // An irrational number is never halfway between floats, and a rational one is estimated with no
  // error, so this ends.
  sum = sum_of([real])
  var rounder = Rounder(), bits: Size = first_bits
  loop {
    (low, high) = rounder.numerator_bounds(sum, bits)
    denominator = sum.denominator.shl(bits)
    rounded = divide(low, denominator)
    if rounded.bits() == divide(high, denominator).bits() { return rounded }
    bits *= 2
  }
}

fn divide(numerator: Integer, denominator: Integer) -> F64 {
  numerator.divide_to_float(denominator) else (F64.infinity() * F64(numerator.sign()))
}

// Remembers the cosines that it works out, since a routine's numbers share a few angles.
pub type Rounder {
  full_turns: Map<Size, Integer> = Map(),
  cosines: Map<(Angle, Size), Integer> = Map(),
}

pub fn Rounder.new() -> Rounder { Rounder {} }

// Returns `scale` times the sum of some real numbers, rounded up.
pub fn Rounder.ceiling(edit self, scale: Integer, reals: [Exact]) -> Integer {
  // An irrational number is never whole, so this ends too.
  sum = sum_of(reals)
  var bits: Size = first_bits
  loop {
    (low, high) = @numerator_bounds(sum, bits)
    denominator = sum.denominator.shl(bits)
    rounded = divide_up(low.mul(scale), denominator)
    if rounded == divide_up(high.mul(scale), denominator) { return rounded }
    bits *= 2
  }
}

fn divide_up(numerator: Integer, denominator: Integer) -> Integer {
  numerator.div_rounded(denominator, :ceiling) else panic("a denominator is never zero")
}

// A fraction of a turn, in its lowest terms.
data Angle { numerator: Int, denominator: Int }

// Each angle's cosine times its weight, added up and divided by the denominator.
data CosineSum { weights: Map<Angle, Integer>, denominator: Integer }

// Unlike `Exact.plus`, this needs no order that all the roots share, which could be too large. The
// roots are still in the basis, so if the sum is rational, only the angle 0 is left with a weight.
fn sum_of(reals: [Exact]) -> CosineSum {
  var denominator = Integer.from_int(1)
  for real in reals {
    common = denominator.magnitude.gcd(real.denominator.magnitude).to_integer()
    denominator = denominator.mul(quotient(real.denominator, common))
  }

  var weights = Map<Angle, Integer>()
  for real in reals {
    factor = quotient(denominator, real.denominator)
    for term in real.terms {
      common = term.exponent.gcd(real.order)
      angle = Angle { numerator: term.exponent / common, denominator: real.order / common }
      edit weight = weights.get_or_insert(angle, Integer.from_int(0))
      weight = weight.add(term.weight.mul(factor))
    }
  }

  CosineSum { weights, denominator }
}

// Returns bounds on the sum's numerator, in units of 2^-bits, as everything below is.
fn Rounder.numerator_bounds(edit self, sum: CosineSum, bits: Size) -> (Integer, Integer) {
  var estimate = Integer.from_int(0), error = Integer.from_int(0)
  for angle, weight in sum.weights {
    estimate = estimate.add(weight.mul(@cosine_of(angle, bits)))

    // Each series has fewer than `bits` terms, and what's lost in one grows by at most e^2π,
    // or 536.
    if angle.numerator != 0 { error = error.add(weight.abs().mul_int(1024 * bits)) }
  }

  (estimate.sub(error), estimate.add(error))
}

fn Rounder.cosine_of(edit self, angle: Angle, bits: Size) -> Integer {
  if @cosines.get((angle, bits)) is some(known) { return known }

  turn = @full_turns.get_or_insert_by(bits, () => full_turn(bits))
  radians = quotient(turn.mul_int(angle.numerator), Integer.from_int(angle.denominator))
  value = cosine(radians, bits)
  @cosines[(angle, bits)] = value
  value
}

// Returns 2π, by Machin's formula.
fn full_turn(bits: Size) -> Integer {
  arccotangent(5, bits).mul_int(32).sub(arccotangent(239, bits).mul_int(8))
}

fn arccotangent(x: Int, bits: Size) -> Integer {
  var power = quotient(Integer.from_int(1).shl(bits), Integer.from_int(x))
  var sum = Integer.from_int(0), degree = 1
  while not power.is_zero() {
    sum = sum.add(quotient(power, Integer.from_int(degree)))
    power = quotient(power, Integer.from_int(-x * x))
    degree += 2
  }

  sum
}

fn cosine(angle: Integer, bits: Size) -> Integer {
  square = angle.mul(angle).shr(bits)
  var term = Integer.from_int(1).shl(bits), sum = Integer.from_int(0), degree = 0
  while not term.is_zero() {
    sum = sum.add(term)
    degree += 2
    term = quotient(term.mul(square).shr(bits), Integer.from_int(-degree * (degree - 1)))
  }

  sum
}
