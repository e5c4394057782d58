// Gives each distinct constant an id, and remembers the arithmetic that's done on them.
//
// The search meets the same few constants in every routine that it tries, so this lets it work on
// small ids. Two ids are equal only if their exact values are.
import ./exact { Exact }
import ./integers { Positive }
import ./rounding

// The id of a real number that isn't negative.
pub type Magnitude = distinct Int

pub data Real { magnitude: Magnitude, is_negative: Bool = false }
  where not is_negative or magnitude != Magnitude(0), "zero isn't negative"

pub const zero = Real { magnitude: Magnitude(0) }
pub const one = Real { magnitude: Magnitude(1) }

pub fn Real.negated(self) -> Real { @negated_if(true) }

pub fn Real.negated_if(self, condition: Bool) -> Real {
  Real { magnitude: @magnitude, is_negative: self != zero and @is_negative != condition }
}

pub fn Real.abs(self) -> Real { Real { magnitude: @magnitude } }

fn Real.signed(self, magnitude: Exact) -> Exact {
  if @is_negative { magnitude.negated() } else { magnitude }
}

// The id of a complex number.
pub type Complex = distinct Int

pub const complex_zero = Complex(0)
pub const complex_one = Complex(1)

data MagnitudeEntry { value: Exact, rounded: F64 }
data ComplexEntry { value: Exact, re: Real, im: Real }

pub type Constants {
  magnitudes: List<MagnitudeEntry>,
  complexes: List<ComplexEntry>,
  real_ids: Map<Exact, Real>,
  complex_ids: Map<Exact, Complex>,
  real_products: Map<(Real, Real), Real> = Map(),
  complex_products: Map<(Complex, Complex), Complex> = Map(),
}
  // Each id stands for the number that it was given to, so no two numbers share one.
  claim every value, id in @real_ids { stands_for(@magnitudes, id, value) }
  claim every value, id in @complex_ids {
    @complexes.get(Int(id)) is some(entry) and entry.value == value
  }
  // The ids that are named above belong to 0, 1 and -1.
  claim @real_ids.get(exact.zero) == zero and @complex_ids.get(exact.zero) == complex_zero
  claim @real_ids.get(exact.one) == one and @complex_ids.get(exact.one) == complex_one
  claim @real_ids.get(exact.minus_one) == one.negated()
  // A complex number's parts are its own.
  claim every entry in @complexes { has_own_parts(@magnitudes, entry) }
  // A product that's remembered is the one that would be worked out.
  claim every pair, id in @real_products { is_real_product(@magnitudes, pair.0, pair.1, id) }
  claim every pair, id in @complex_products { is_complex_product(@complexes, pair.0, pair.1, id) }

spec fn stands_for(magnitudes: [MagnitudeEntry], id: Real, value: Exact) -> Bool {
  magnitudes.get(Int(id.magnitude)) is some(entry)
    and id.recognizes(value)
    and if id.is_negative { value.is_opposite_of(entry.value) } else { value == entry.value }
}

spec fn has_own_parts(magnitudes: [MagnitudeEntry], entry: ComplexEntry) -> Bool {
  (entry.value.real_part() returns re and stands_for(magnitudes, entry.re, re))
    and (entry.value.imaginary_part() returns im and stands_for(magnitudes, entry.im, im))
}

spec fn is_real_product(magnitudes: [MagnitudeEntry], left: Real, right: Real, id: Real) -> Bool {
  magnitudes.get(Int(left.magnitude)) is some(a)
    and magnitudes.get(Int(right.magnitude)) is some(b)
    and left.signed(a.value).times(right.signed(b.value)) returns product
    and stands_for(magnitudes, id, product)
}

spec fn is_complex_product(
  complexes: [ComplexEntry],
  left: Complex,
  right: Complex,
  id: Complex,
) -> Bool {
  complexes.get(Int(left)) is some(a)
    and complexes.get(Int(right)) is some(b)
    and complexes.get(Int(id)) is some(entry)
    and a.value.times(b.value) returns product
    and product == entry.value
}

// Whether the id is that of 0, 1 or -1 just when the value is that number.
pub spec fn Real.recognizes(self, value: Exact) -> Bool {
  (self == zero) == (value == exact.zero)
    and (self == one) == (value == exact.one)
    and (self == one.negated()) == (value == exact.minus_one)
}

pub fn Constants.new() -> Constants {
  Constants {
    magnitudes: [
      MagnitudeEntry { value: exact.zero, rounded: 0.0 },
      MagnitudeEntry { value: exact.one, rounded: 1.0 },
    ],
    complexes: [
      ComplexEntry { value: exact.zero, re: zero, im: zero },
      ComplexEntry { value: exact.one, re: one, im: zero },
    ],
    real_ids: Map.of_pairs([
      (exact.zero, zero),
      (exact.one, one),
      (exact.minus_one, one.negated()),
    ]),
    complex_ids: Map.of_pairs([(exact.zero, complex_zero), (exact.one, complex_one)]),
  }
}

pub fn Constants.complex(edit self, value: Exact) -> Complex {
  // A number is taken for zero or one just when it is.
  claim if succeeds { (result == complex_zero) == (value == exact.zero) }
  claim if succeeds { (result == complex_one) == (value == exact.one) }
  claim if succeeds { @complex_value(result) == value }
  claim (old @complexes).is_prefix_of(@complexes)

  if @complex_ids.get(value) is some(known) { return known }

  re = @real(value.real_part())
  im = @real(value.imaginary_part())
  id = Complex(@complexes.size)
  @complexes.push(ComplexEntry { value, re, im })
  @complex_ids[value] = id
  id
}

fn Constants.real(edit self, value: Exact) -> Real {
  claim stands_for(@magnitudes, result, value)
  claim (old @magnitudes).size <= @magnitudes.size
  claim every at, entry in old @magnitudes { @magnitudes[at].value == entry.value }

  if @real_ids.get(value) is some(known) { return known }

  proof exact.has_one_opposite(exact.one, exact.minus_one, value)
  proof exact.has_one_opposite(exact.minus_one, exact.one, value)

  // The float's sign is exact, even if it has rounded to zero.
  rounded = rounding.nearest_float(value)
  is_negative = F64(1).copysign(rounded) < 0.0

  real = Real { magnitude: Magnitude(@magnitudes.size), is_negative }
  positive = if is_negative { value.negated() } else { value }
  @magnitudes.push(MagnitudeEntry { value: positive, rounded: rounded.abs() })
  @real_ids[value] = real
  @real_ids[value.negated()] = real.negated()
  real
}

// Returns the real and imaginary parts.
pub fn Constants.parts(self, id: Complex) -> (Real, Real) {
  claim result.0.recognizes(@complex_value(id).real_part())
  claim result.1.recognizes(@complex_value(id).imaginary_part())

  entry = @complexes[Int(id)]
  (entry.re, entry.im)
}

pub fn Constants.complex_value(self, id: Complex) -> Exact { @complexes[Int(id)].value }

pub fn Constants.order_of(self, id: Complex) -> Positive { @complexes[Int(id)].value.order }

pub fn Constants.real_value(self, real: Real) -> Exact {
  real.signed(@magnitudes[Int(real.magnitude)].value)
}

pub fn Constants.term_count(self, real: Real) -> Size {
  @magnitudes[Int(real.magnitude)].value.terms.size
}

pub fn Constants.rounded(self, real: Real) -> F64 {
  rounded = @magnitudes[Int(real.magnitude)].rounded
  if real.is_negative { -rounded } else { rounded }
}

pub fn Constants.real_sum(edit self, left: Real, right: Real) -> Real {
  claim if succeeds {
    result.recognizes((old self).real_value(left).plus((old self).real_value(right)))
  }

  @real(@real_value(left).plus(@real_value(right)))
}

pub fn Constants.real_product(edit self, left: Real, right: Real) -> Real {
  claim if succeeds and left.abs() != one and right.abs() != one {
    result.recognizes((old self).real_value(left).times((old self).real_value(right)))
  }

  if left.abs() == one { return right.negated_if(left.is_negative) }
  if right.abs() == one { return left.negated_if(right.is_negative) }
  if @real_products.get((left, right)) is some(known) { return known }

  product = @real(@real_value(left).times(@real_value(right)))
  @real_products[(left, right)] = product
  product
}

pub fn Constants.complex_product(edit self, left: Complex, right: Complex) -> Complex {
  claim if succeeds and left != complex_one and right != complex_one {
    @complex_value(result) == @complex_value(left).times(@complex_value(right))
  }

  if left == complex_one { return right }
  if right == complex_one { return left }
  if @complex_products.get((left, right)) is some(known) { return known }

  product = @complex(@complex_value(left).times(@complex_value(right)))
  @complex_products[(left, right)] = product
  product
}
