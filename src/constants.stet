// Gives each distinct constant an id, and remembers the arithmetic that's done on them.
//
// The search meets the same few constants in every routine that it tries, so this lets it work on
// small ids. Two ids are equal only if their exact values are.
import ./exact { Exact }
import ./rounding

// The id of a real number that isn't negative.
pub type Magnitude = distinct Int

pub data Real { magnitude: Magnitude, is_negative: Bool = false }
  where not is_negative or magnitude != Magnitude(0), "zero isn't negative"

pub const zero = Real { magnitude: Magnitude(0) }
pub const one = Real { magnitude: Magnitude(1) }

pub fn Real.negated(self) -> Real { @negated_if(true) }

pub fn Real.negated_if(self, condition: Bool) -> Real {
  Real { magnitude: @magnitude, is_negative: self != zero and @is_negative != condition }
}

pub fn Real.abs(self) -> Real { Real { magnitude: @magnitude } }

// The id of a complex number.
pub type Complex = distinct Int

pub const complex_zero = Complex(0)
pub const complex_one = Complex(1)

data MagnitudeEntry { value: Exact, rounded: F64 }
data ComplexEntry { value: Exact, re: Real, im: Real }

pub type Constants {
  magnitudes: List<MagnitudeEntry> = [],
  complexes: List<ComplexEntry> = [],
  real_ids: Map<Exact, Real> = Map(),
  complex_ids: Map<Exact, Complex> = Map(),
  real_products: Map<(Real, Real), Real> = Map(),
  complex_products: Map<(Complex, Complex), Complex> = Map(),
}

pub fn Constants.new() -> Constants {
  var constants = Constants {}

  // These come first, so that they get the ids that are named above.
  _ = constants.complex(exact.whole(0))
  _ = constants.complex(exact.whole(1))
  constants
}

pub fn Constants.complex(edit self, value: Exact) -> Complex {
  if @complex_ids.get(value) is some(known) { return known }

  re = @real(value.real_part())
  im = @real(value.imaginary_part())
  id = Complex(@complexes.size)
  @complexes.push(ComplexEntry { value, re, im })
  @complex_ids[value] = id
  id
}

fn Constants.real(edit self, value: Exact) -> Real {
  if @real_ids.get(value) is some(known) { return known }

  // The float's sign is exact, even if it has rounded to zero.
  rounded = rounding.nearest_float(value)
  is_negative = F64(1).copysign(rounded) < 0.0

  real = Real { magnitude: Magnitude(@magnitudes.size), is_negative }
  positive = if is_negative { value.negated() } else { value }
  @magnitudes.push(MagnitudeEntry { value: positive, rounded: rounded.abs() })
  @real_ids[value] = real
  @real_ids[value.negated()] = real.negated()
  real
}

// Returns the real and imaginary parts.
pub fn Constants.parts(self, id: Complex) -> (Real, Real) {
  entry = @complexes[Int(id)]
  (entry.re, entry.im)
}

pub fn Constants.complex_value(self, id: Complex) -> Exact { @complexes[Int(id)].value }

pub fn Constants.real_value(self, real: Real) -> Exact {
  value = @magnitudes[Int(real.magnitude)].value
  if real.is_negative { value.negated() } else { value }
}

pub fn Constants.rounded(self, real: Real) -> F64 {
  rounded = @magnitudes[Int(real.magnitude)].rounded
  if real.is_negative { -rounded } else { rounded }
}

pub fn Constants.real_sum(edit self, left: Real, right: Real) -> Real {
  @real(@real_value(left).plus(@real_value(right)))
}

pub fn Constants.real_product(edit self, left: Real, right: Real) -> Real {
  if left.abs() == one { return right.negated_if(left.is_negative) }
  if right.abs() == one { return left.negated_if(right.is_negative) }
  if @real_products.get((left, right)) is some(known) { return known }

  product = @real(@real_value(left).times(@real_value(right)))
  @real_products[(left, right)] = product
  product
}

pub fn Constants.complex_product(edit self, left: Complex, right: Complex) -> Complex {
  if left == complex_one { return right }
  if right == complex_one { return left }
  if @complex_products.get((left, right)) is some(known) { return known }

  product = @complex(@complex_value(left).times(@complex_value(right)))
  @complex_products[(left, right)] = product
  product
}
