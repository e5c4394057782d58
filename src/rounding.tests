import math { tau }
import ./exact { root, square_root, whole }

fn power_of_ten(exponent: i32) -> Exact { whole(10).power(exponent) else panic("ten isn't zero") }

test "square roots round as the processor's do" {
  number = each(1..=40)
  expect nearest_float(square_root(number)) == F64(number).sqrt()
  expect nearest_float(square_root(number).negated()) == -F64(number).sqrt()
}

test "cosines are right all around the circle" {
  order = each(7, 12, 61)
  for exponent in 0..order {
    expected = (tau * F64(exponent) / F64(order)).cos()
    expect (nearest_float(root(order, exponent).real_part()) - expected).abs() < 2e-15
  }
}

test "no digit is lost when terms almost cancel" {
  // √2 is 1.414213562373095048 80168872420969807856967187537694...
  near_root = whole(1_414_213_562_373_095_048).times(power_of_ten(-18))
  expect nearest_float(square_root(2).minus(near_root)) == 8.0168872420969807856967e-19
}

test "a fraction halfway between two floats goes to the even one" {
  expect nearest_float(whole((1 << 53) + 1)) == 9007199254740992.0
}

test "a number outside the floats keeps its sign" {
  expect nearest_float(power_of_ten(400).negated()) == -F64.infinity()
  expect nearest_float(power_of_ten(-400).negated()).bits() == 1 << 63
  expect nearest_float(whole(0)).bits() == 0
}

// These were worked out in decimal arithmetic with 70 digits.
test "a cosine is rounded to the very nearest float" {
  (order, exponent, expected) = each(
    (7, 1, 6.23489801858733530525004884004e-1),
    (9, 4, -9.39692620785908384054109277325e-1),
    (16, 1, 9.23879532511286756128183189397e-1),
    (61, 15, 2.57479136549885570940081203878e-2),
    (61, 59, 9.78855685095357847548845990242e-1),
    (1024, 255, 6.13588464915447535964023459037e-3),
    (1073741824, 268435455, 5.85167231706863869080979010083e-9),
  )
  expect nearest_float(root(order, exponent).real_part()) == expected
}

fn rounded_up(scale: Int, reals: [Exact]) -> Int? {
  var rounder = Rounder()
  rounder.ceiling(Integer.from_int(scale), reals).to_int()
}

expect rounded_up(100, []) == 0
expect rounded_up(100, [square_root(2)]) == 142
expect rounded_up(-100, [square_root(2)]) == -141

test "a sum that's whole stays as it is, and the least bit more goes up" {
  // The cosines of 1/5 and 2/5 of a turn add up to -1/2.
  (a, b) = (root(5, 1).real_part(), root(5, 2).real_part())
  expect rounded_up(10, [a, b]) == -5
  expect rounded_up(10, [a, b, power_of_ten(-200)]) == -4
  expect rounded_up(10, [a, b, power_of_ten(-200).times(a)]) == -4
  expect rounded_up(10, [a, b, power_of_ten(-200).times(b)]) == -5
}

test "an irrational number that's very nearly whole is on the right side" {
  // (√2 - 1)^200 is about 3e-77, and its terms are about 1e76.
  tiny = square_root(2).minus(whole(1)).power(200) else panic("the exponent is positive")
  expect rounded_up(1, [whole(3), tiny]) == 4
  expect rounded_up(1, [whole(3), tiny.negated()]) == 3
}

test "roots can be added up, and cancel, though their common order is too large" {
  roots = [2, 3, 5, 7, 11, 13, 17, 19, 23, 29, 31].map(prime => square_root(prime))
  expect rounded_up(1000, roots) == 39_182  // The sum is 39.18102.

  pairs = List.filled_by(roots.size, at => roots[at].minus(roots[(at + 1) % roots.size]))
  expect rounded_up(1000, pairs) == 0
}
