import math { tau }

type SmallOrder = Int where 1 <= it <= 10
data Part { weight: i8, order: SmallOrder, exponent: i8 }
data Sample { parts: [Part; 2], denominator: SmallOrder }

fn Sample.exact(self) -> Exact {
  var sum = whole(0)
  for part in @parts {
    weight = fraction(Integer.from_int(part.weight), Integer.from_int(@denominator))
    sum = sum.plus(weight.times(root(part.order, part.exponent)))
  }

  sum
}

// The model: the same number as a pair of floats.
fn Sample.floats(self) -> (F64, F64) {
  var re = 0.0, im = 0.0
  for part in @parts {
    angle = -tau * F64(part.exponent) / F64(part.order)
    re += F64(part.weight) * angle.cos() / F64(@denominator)
    im += F64(part.weight) * angle.sin() / F64(@denominator)
  }

  (re, im)
}

fn is_near(number: Exact, re: F64, im: F64) -> Bool {
  var re_left = re, im_left = im
  for term in number.terms {
    angle = -tau * F64(term.exponent) / F64(number.order)
    weight = term.weight.divide_to_float(number.denominator) else return false
    re_left -= weight * angle.cos()
    im_left -= weight * angle.sin()
  }

  re_left.abs() + im_left.abs() < 1e-7
}

test "arithmetic agrees with floats" (left: Sample, right: Sample) {
  (a, b) = left.floats()
  (c, d) = right.floats()
  expect is_near(left.exact().plus(right.exact()), a + c, b + d)
  expect is_near(left.exact().times(right.exact()), a * c - b * d, a * d + b * c)
  expect is_near(left.exact().real_part(), a, 0.0)
  expect is_near(left.exact().imaginary_part(), b, 0.0)
}

test "a number is the same however it's reached" (first: Sample, second: Sample, third: Sample) {
  (a, b, c) = (first.exact(), second.exact(), third.exact())
  expect a.plus(b).minus(b) == a
  expect a.times(b.plus(c)) == c.times(a).plus(b.times(a))
  expect a.real_part().plus(imaginary_unit().times(a.imaginary_part())) == a
}

test "zero and one are recognized in disguise" {
  for order in 2..=105 {
    var sum = whole(0)
    for exponent in 0..order { sum = sum.plus(root(order, exponent)) }
    expect sum == whole(0)

    (cosine, sine) = (root(order, 1).real_part(), root(order, 1).imaginary_part())
    expect cosine.times(cosine).plus(sine.times(sine)) == whole(1)
    expect root(order, 1).power(i32(order)) == whole(1)
  }
}

test "a number that only rounds to zero or one is neither" {
  tiny = whole(10).power(-400) else panic("ten isn't zero")
  expect not tiny.is_zero()
  expect whole(1).plus(tiny) != whole(1)
  expect root(1 << 30, 1).real_part() != whole(1)
}

test "a number times its inverse is one" (order: SmallOrder, exponent: i8, offset: i8) {
  number = root(3 * order, exponent).plus(whole(offset))
  if number.is_zero() { return }
  expect number.inverse() is some(inverse) and number.times(inverse) == whole(1)
}

test "square roots are exact and positive" {
  number = each(1..=30)
  expect square_root(number).power(2) == whole(number)
  expect is_near(square_root(number), F64(number).sqrt(), 0.0)
}

expect root(1 << 30, 1).times(root(3, 1)) fails OrderTooLarge {}
expect "{root(8, 1).real_part()}" == "(w(8, 1) - w(8, 3))/2"
expect whole(-6).inverse().map(number => "{number}") == "-1/6"
expect whole(0).inverse() is none
