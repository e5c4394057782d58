// Exact complex numbers: sums of roots of unity with rational weights.
//
// Each number has just one representation, so `==` says whether two are equal, with no rounding.
// That takes a basis, since roots aren't independent: for any prime p, p roots that are evenly
// spaced around the circle add up to zero. A root's angle is a sum of one fraction of a turn for
// each prime p, whose denominator is a power of p. The root is in the basis if each is less than
// (p - 1) / p. This depends only on the angle, so numbers of different orders share the basis.
import big { Integer }
import ./integers { Positive, PrimePower }

// `weight` times w(order, exponent), where w(n, k) is e^(-2πik/n).
pub data Term { exponent: Int, weight: Integer }

// The sum of the terms, divided by the denominator. The terms are in the basis, nonzero and sorted.
// The order and the denominator are positive, and as small as they can be.
pub type Exact {
  pub readonly order: Positive,
  pub readonly terms: List<Term>,
  pub readonly denominator: Integer,
}

// The roots in one number have no common order that's a Positive. If the number is in a formula or
// a rule, `place` has the locations and calls that led to it. It's behind a pointer because all the
// arithmetic can fail with this, and a larger failure slows it down.
pub data OrderTooLarge { place: Frozen<Text>? = none }

// Puts `outer` before any place that's already known.
pub fn OrderTooLarge.inside(self, outer: Str) -> OrderTooLarge {
  place: Text = if @place is some(inner) { "{outer}: {inner.value}" } else { outer }
  OrderTooLarge { place: Frozen.of(place) }
}

pub OrderTooLarge is Shown {
  fn text(self) -> Text {
    reason = "a constant needs a root of unity of an order above {integers.max_positive}"
    if @place is some(place) { "{place.value}: {reason}" } else { reason }
  }
}

pub fn fraction(take numerator: Integer, take denominator: Integer) -> Exact {
  require not denominator.is_zero()

  in_lowest_terms(1, collected([Term { exponent: 0, weight: numerator }]), denominator)
}

pub fn whole(number: Int) -> Exact { fraction(Integer.from_int(number), Integer.from_int(1)) }

pub const zero = whole(0)
pub const one = whole(1)
pub const minus_one = whole(-1)

// Returns e^(-2πi exponent/order).
pub fn root(order: Positive, exponent: Int) -> Exact {
  term = Term { exponent: exponent.floor_mod(order), weight: Integer.from_int(1) }
  from_any_roots(order, [term], Integer.from_int(1))
}

pub fn imaginary_unit() -> Exact { root(4, -1) }

// Uses Gauss's sum: w(4n, k²), added up for each k below 2n, is (1 - i)√n. That's 2n terms, so
// square factors are taken out first.
pub fn square_root(number: Positive) -> Exact {
  side = integers.largest_square_side(number)
  rest = number / (side * side)
  order = Positive.of(4 * rest) else fail OrderTooLarge {}
  terms =
    List.filled_by(2 * rest, k => Term { exponent: k * k % order, weight: Integer.from_int(side) })
  from_any_roots(order, terms, Integer.from_int(1)).real_part()
}

pub fn Exact.is_zero(self) -> Bool { @terms.is_empty() }

// Returns none unless the number is rational.
fn Exact.numerator(self) -> Integer? {
  if @order != 1 { return none }
  if @terms.first() is some(term) { term.weight } else { Integer.from_int(0) }
}

pub fn Exact.to_integer(self) -> Integer? {
  if @denominator.to_int() == 1 { @numerator() } else { none }
}

pub spec fn Exact.is_opposite_of(self, other: Exact) -> Bool {
  @order == other.order
    and @denominator == other.denominator
    and @terms.size == other.terms.size
    and every at, term in @terms {
      term.exponent == other.terms[at].exponent
        and term.weight.value() == -other.terms[at].weight.value()
    }
}

pub proof fn has_one_opposite(number: Exact, a: Exact, b: Exact) {
  claim if a.is_opposite_of(number) and b.is_opposite_of(number) { a == b }

  if a.is_opposite_of(number) and b.is_opposite_of(number) {
    prove every at, term in a.terms { term == b.terms[at] } by {
      term.weight.equals_by_value(b.terms[at].weight)
    }
  }
}

pub fn Exact.negated(self) -> Exact {
  claim result.is_opposite_of(self)

  terms = @terms.map(term => Term { exponent: term.exponent, weight: term.weight.neg() })
  Exact { order: @order, terms, denominator: @denominator }
}

pub fn Exact.plus(self, other: Exact) -> Exact {
  if @is_zero() { return other }
  if other.is_zero() { return self }

  order = common_order(self, other)
  shared = @denominator.magnitude.gcd(other.denominator.magnitude).to_integer()
  (own_factor, other_factor) = (quotient(other.denominator, shared), quotient(@denominator, shared))
  terms = merged(@scaled_terms(order, own_factor), other.scaled_terms(order, other_factor))
  in_lowest_terms(order, terms, @denominator.mul(own_factor))
}

pub fn Exact.minus(self, other: Exact) -> Exact { @plus(other.negated()) }

pub fn Exact.times(self, other: Exact) -> Exact {
  if @is_zero() { return self }
  if other.is_zero() { return other }

  order = common_order(self, other)
  (left_step, right_step) = (order / @order, order / other.order)
  var terms = List<Term>()
  for left in @terms {
    for right in other.terms {
      exponent = (left.exponent * left_step + right.exponent * right_step) % order
      terms.push(Term { exponent, weight: left.weight.mul(right.weight) })
    }
  }

  // Only a prime that's in both orders can take a product out of the basis.
  for factor in integers.prime_powers(order) {
    if @order % factor.prime == 0 and other.order % factor.prime == 0 {
      terms = in_basis_for(factor, order, terms)
    }
  }

  in_lowest_terms(order, collected(terms), @denominator.mul(other.denominator))
}

// Returns none for zero. The product of all of a number's Galois conjugates is rational, so this
// multiplies the top and the bottom of 1 / self by them until the bottom is.
pub fn Exact.inverse(self) -> Exact? {
  if @is_zero() { return none }
  if @square_of_square_root() is some(square) { return @times(try square.inverse()) }

  var top = whole(1), bottom = self, multiplier = @order - 1
  loop {
    if bottom.numerator() is some(numerator) {
      return top.times(fraction(bottom.denominator, numerator))
    }

    if multiplier.gcd(@order) == 1 {
      conjugate = @galois_conjugate(multiplier)
      top = top.times(conjugate)
      bottom = bottom.times(conjugate)
    }

    multiplier -= 1
  }
}

// Returns the square of a rational multiple of √n or i√n, and none for a rational number or any
// other. √n has up to n terms, so multiplying it by itself or by a conjugate could take n² steps.
fn Exact.square_of_square_root(self) -> Exact? {
  // Such a number has an order of n or 4n, and each odd prime p of n multiplies its terms by
  // (p + 1) / 2. Counting them first keeps this cheap for a short sum of a large order.
  var fewest_terms = 1
  for factor in integers.prime_powers(@order) { fewest_terms *= (factor.prime + 1) / 2 }
  if @order == 1 or @terms.size < fewest_terms { return none }

  radicand = if @order % 4 == 0 { @order / 4 } else { @order }
  is_real = @galois_conjugate(-1) == self
  root_of_radicand = square_root(radicand)
  candidate = if is_real { root_of_radicand } else { root_of_radicand.times(imaginary_unit()) }
  ratio = fraction(
    @terms[0].weight.mul(candidate.denominator),
    candidate.terms[0].weight.mul(@denominator),
  )
  if candidate.times(ratio) != self { return none }

  ratio.times(ratio).times(whole(if is_real { radicand } else { -radicand }))
}

// Returns none for a negative power of zero.
pub fn Exact.power(self, exponent: i32) -> Exact? {
  var square = if exponent < 0 { try @inverse() } else { self }
  var product = whole(1), rest = Int(exponent).abs()
  while rest > 0 {
    if rest % 2 == 1 { product = product.times(square) }
    rest /= 2
    if rest > 0 { square = square.times(square) }
  }

  product
}

pub fn Exact.real_part(self) -> Exact {
  if @order == 1 { return self }

  Exact { order, terms, denominator } = @plus(@galois_conjugate(-1))
  in_lowest_terms(order, terms, denominator.mul_int(2))
}

pub fn Exact.imaginary_part(self) -> Exact {
  if @order == 1 { zero } else { @times(imaginary_unit().negated()).real_part() }
}

// Writes the number as a formula would.
pub Exact is Shown {
  fn text(self) -> Text {
    if @is_zero() { return "0" }
    sum = @terms.map(term => term.text(@order)).join(" + ").replace("+ -", "- ")
    if @denominator.to_int() == 1 { return sum }
    if @terms.size == 1 { "{sum}/{@denominator}" } else { "({sum})/{@denominator}" }
  }
}

fn Term.text(self, order: Int) -> Text {
  if @exponent == 0 { return "{@weight}" }
  match @weight.to_int() {
    some(1) => "w({order}, {@exponent})"
    some(-1) => "-w({order}, {@exponent})"
    else => "{@weight}*w({order}, {@exponent})"
  }
}

// Raises each root to the power `multiplier`. With -1, that's the complex conjugate.
fn Exact.galois_conjugate(self, multiplier: Int) -> Exact {
  terms =
    @terms.map(term => Term { ..term, exponent: (term.exponent * multiplier).floor_mod(@order) })
  from_any_roots(@order, terms, @denominator)
}

// Returns the terms times `factor`, as roots of `order`, which is a multiple of the number's own.
fn Exact.scaled_terms(self, order: Positive, factor: Integer) -> List<Term> {
  step = order / @order
  @terms.map(term => Term { exponent: term.exponent * step, weight: term.weight.mul(factor) })
}

fn common_order(left: Exact, right: Exact) -> Positive {
  Positive.of(left.order / left.order.gcd(right.order) * right.order) else fail OrderTooLarge {}
}

fn from_any_roots(order: Positive, take terms: List<Term>, take denominator: Integer) -> Exact {
  for factor in integers.prime_powers(order) { terms = in_basis_for(factor, order, terms) }
  in_lowest_terms(order, collected(terms), denominator)
}

// Replaces each root that this prime keeps out of the basis by minus the others that are evenly
// spaced with it. Those have the same fractions for every other prime.
fn in_basis_for(factor: PrimePower, order: Positive, take terms: List<Term>) -> List<Term> {
  inverse = factor.inverse_of(order / factor.power)
  basis_size = factor.power - factor.power / factor.prime
  spacing = order / factor.prime

  var kept = List<Term>(), outside = List<Term>()
  for term in take terms {
    if term.exponent * inverse % factor.power < basis_size {
      kept.push(term)
    } else {
      outside.push(term)
    }
  }

  for term in collected(outside) {
    for step in 1..factor.prime {
      kept.push(Term {
        exponent: (term.exponent + step * spacing) % order,
        weight: term.weight.neg(),
      })
    }
  }

  kept
}

// Sorts the terms, adds up those with the same root, and drops those that come to zero.
fn collected(take terms: List<Term>) -> List<Term> {
  terms.sort_by_int(term => term.exponent)
  var sums = List<Term>()
  for term in take terms {
    if edit sums.last() is some(last) and last.exponent == term.exponent {
      last.weight = last.weight.add(term.weight)
    } else {
      sums.push(term)
    }
  }

  sums.retain(term => not term.weight.is_zero())
  sums
}

// Collects the terms of two lists that are each collected already, which needs no sort.
fn merged(take left: List<Term>, take right: List<Term>) -> List<Term> {
  var sums = List<Term>()
  right.reverse()
  for term in take left {
    while right.last() is some(next) and next.exponent < term.exponent {
      sums.push(right.remove(right.size - 1))
    }

    if right.last() is some(next) and next.exponent == term.exponent {
      weight = term.weight.add(next.weight)
      if not weight.is_zero() { sums.push(Term { exponent: term.exponent, weight }) }
      _ = right.pop()
    } else {
      sums.push(term)
    }
  }

  right.reverse()
  sums.append(right)
  sums
}

// Makes a number from roots that are already in the basis, and collected.
fn in_lowest_terms(order: Positive, take terms: List<Term>, take denominator: Integer) -> Exact {
  var step: Int = order, common = denominator.magnitude
  for term in terms {
    if step != 1 { step = step.gcd(term.exponent) }
    if common.to_u64() != 1 { common = common.gcd(term.weight.magnitude) }
  }

  for edit term in terms { term.exponent /= step }

  divisor = Integer.from_sign_and_magnitude(denominator.negative, common)
  if divisor.to_int() != 1 {
    for edit term in terms { term.weight = quotient(term.weight, divisor) }
    denominator = quotient(denominator, divisor)
  }

  Exact { order: order / step, terms, denominator }
}

// Divides, rounding toward zero.
pub fn quotient(dividend: Integer, divisor: Integer) -> Integer {
  division = dividend.div_rem_truncated(divisor) else panic("a divisor is never zero")
  division.quotient
}
