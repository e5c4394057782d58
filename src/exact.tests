import math { tau }
import tasks
import ./polynomials { Polynomial, cyclotomic, divides }

type SmallOrder = Int where 1 <= it <= 10
data Part { weight: i8, order: SmallOrder, exponent: i8 }
data Sample { parts: [Part; 2], denominator: SmallOrder }

fn Sample.exact(self) -> Exact {
  var sum = whole(0)
  for part in @parts {
    weight = fraction(Integer.from_int(part.weight), Integer.from_int(@denominator))
    sum = sum.plus(weight.times(root(part.order, part.exponent)))
  }

  sum
}

// The model: the same number as a pair of floats.
fn Sample.floats(self) -> (F64, F64) {
  var re = 0.0, im = 0.0
  for part in @parts {
    angle = -tau * F64(part.exponent) / F64(part.order)
    re += F64(part.weight) * angle.cos() / F64(@denominator)
    im += F64(part.weight) * angle.sin() / F64(@denominator)
  }

  (re, im)
}

fn is_near(number: Exact, re: F64, im: F64) -> Bool {
  var re_left = re, im_left = im
  for term in number.terms {
    angle = -tau * F64(term.exponent) / F64(number.order)
    weight = term.weight.divide_to_float(number.denominator) else return false
    re_left -= weight * angle.cos()
    im_left -= weight * angle.sin()
  }

  re_left.abs() + im_left.abs() < 1e-7
}

test "arithmetic agrees with floats" (left: Sample, right: Sample) {
  (a, b) = left.floats()
  (c, d) = right.floats()
  expect is_near(left.exact().plus(right.exact()), a + c, b + d)
  expect is_near(left.exact().times(right.exact()), a * c - b * d, a * d + b * c)
  expect is_near(left.exact().real_part(), a, 0.0)
  expect is_near(left.exact().imaginary_part(), b, 0.0)
}

test "a number is the same however it's reached" (first: Sample, second: Sample, third: Sample) {
  (a, b, c) = (first.exact(), second.exact(), third.exact())
  expect a.plus(b).minus(b) == a
  expect a.times(b.plus(c)) == c.times(a).plus(b.times(a))
  expect a.real_part().plus(imaginary_unit().times(a.imaginary_part())) == a
}

test "zero and one are recognized in disguise" {
  for order in 2..=105 {
    var sum = whole(0)
    for exponent in 0..order { sum = sum.plus(root(order, exponent)) }
    expect sum == whole(0)

    (cosine, sine) = (root(order, 1).real_part(), root(order, 1).imaginary_part())
    expect cosine.times(cosine).plus(sine.times(sine)) == whole(1)
    expect root(order, 1).power(i32(order)) == whole(1)
  }
}

test "a number that only rounds to zero or one is neither" {
  tiny = whole(10).power(-400) else panic("ten isn't zero")
  expect not tiny.is_zero()
  expect whole(1).plus(tiny) != whole(1)
  expect root(1 << 30, 1).real_part() != whole(1)
}

test "a number times its inverse is one" (order: SmallOrder, exponent: i8, offset: i8) {
  number = root(3 * order, exponent).plus(whole(offset))
  if number.is_zero() { return }
  expect number.inverse() is some(inverse) and number.times(inverse) == whole(1)
}

test "square roots are exact and positive" {
  number = each(1..=30)
  expect square_root(number).power(2) == whole(number)
  expect is_near(square_root(number), F64(number).sqrt(), 0.0)
}

test "so is the root of a small number times any square that fits" (seed: u16) {
  small = each(1..=30)
  largest_side = (integers.max_positive / small).isqrt()
  side = largest_side - Int(seed) % largest_side
  number = side * side * small
  expect square_root(number).power(2) == whole(number)
  expect is_near(square_root(number), F64(number).sqrt(), 0.0)
}

type Radicand = Int where 1 <= it <= 5000

test "the inverse of any multiple of a square root is right, and takes little memory" (
  number: Radicand,
  numerator: i8,
  denominator: SmallOrder,
  is_imaginary: Bool,
) {
  if numerator == 0 { return }
  ratio = fraction(Integer.from_int(numerator), Integer.from_int(denominator))
  factor = if is_imaginary { ratio.times(imaginary_unit()) } else { ratio }
  divisor = factor.times(square_root(number))
  inverses = tasks.isolated(limits: tasks.Limits { memory: 16 << 20 }, () => [
    divisor.inverse(),
    divisor.power(-1),
  ])

  // 1 / (f√n) is √n / fn.
  for inverse in inverses {
    expect inverse?.times(factor).times(whole(number)) == square_root(number)
  }
}

test "a sum that's nearly a multiple of a square root has its own inverse" {
  root_of_number = square_root(each(2, 3, 5, 6, 7, 15))
  number = root_of_number.plus(root(root_of_number.order, each(0..3)))
  expect number.inverse()?.times(number) == one
}

expect root(1 << 30, 1).times(root(3, 1)) fails OrderTooLarge { place: none }
expect "{root(8, 1).real_part()}" == "(w(8, 1) - w(8, 3))/2"
expect whole(-6).inverse().map(number => "{number}") == "-1/6"
expect whole(0).inverse() is none

fn value_at_root(polynomial: Polynomial, order: Positive) -> Exact {
  var sum = zero
  for exponent, weight in polynomial {
    if weight != 0 { sum = sum.plus(whole(weight).times(root(order, exponent))) }
  }

  sum
}

test "every subset of a circle's roots adds up to 0, 1 or -1 just when polynomials say so" {
  order = each(1..=12)
  divisor = cyclotomic(order)
  for subset in 0..(1 << order) {
    weights = Polynomial.filled_by(order, exponent => (subset >> exponent) & 1)
    sum = value_at_root(weights, order)
    for (number, known) in [(0, zero), (1, one), (-1, minus_one)] {
      expect (sum == known) == divides(divisor, [weights[0] - number] + weights[1..])
    }
  }
}

// These have repeated primes, and up to four different ones. A root of order 210 reduces to one of
// order 105, so it takes 420 to keep all four.
const mixed_orders: List<Positive> = [16, 18, 25, 27, 30, 36, 49, 60, 64, 77, 100, 105, 210, 420]

test "a root is a zero of its own cyclotomic polynomial" {
  for order in mixed_orders { expect value_at_root(cyclotomic(order), order) == zero }
}

data Sparse { terms: [(u8, i8); 3] }

fn Sparse.polynomial(self, order: Positive) -> Polynomial {
  var weights = Polynomial.filled(order, 0)
  for (exponent, weight) in @terms { weights[Int(exponent) % order] += weight }
  weights
}

test "0, 1 and -1 are recognized behind any sum that vanishes" (
  disguise: Sparse,
  near_miss: Sparse,
) {
  order = each(mixed_orders)
  divisor = cyclotomic(order)
  for (number, known) in [(0, zero), (1, one), (-1, minus_one)] {
    var weights = polynomials.product(disguise.polynomial(order), divisor)
    weights[0] += number
    expect value_at_root(weights, order) == known

    offset = near_miss.polynomial(order)
    for exponent, weight in offset { weights[exponent] += weight }
    expect (value_at_root(weights, order) == known) == divides(divisor, offset)
  }
}

test "products are those of polynomials" (left: Sparse, right: Sparse) {
  order = each(mixed_orders)
  (a, b) = (left.polynomial(order), right.polynomial(order))
  expect value_at_root(a, order).times(value_at_root(b, order))
    == value_at_root(polynomials.product(a, b), order)
}

test "each root is where it belongs on the circle" {
  order = each(mixed_orders)
  for exponent in 0..order {
    angle = -tau * F64(exponent) / F64(order)
    expect is_near(root(order, exponent), angle.cos(), angle.sin())
  }
}

test "a fraction is 0, 1 or -1 just when its two numbers say so" (top: i8, bottom: i8, shift: u8) {
  if bottom == 0 { return }
  scale = Integer.from_int(3).shl(shift)
  for numerator in [Int(top), Int(bottom), -Int(bottom), 0] {
    number = fraction(scale.mul_int(numerator), scale.mul_int(bottom))
    expect (number == zero) == (numerator == 0)
    expect (number == one) == (numerator == bottom)
    expect (number == minus_one) == (numerator == -Int(bottom))

    near = fraction(scale.mul_int(numerator).add_int(1), scale.mul_int(bottom))
    expect not [zero, one, minus_one].has(near)
  }
}
