import ./exact { root, whole }

test "the parts of a quarter turn are zero and one" {
  var constants = Constants()
  minus_i = constants.complex(root(64, 16))
  expect constants.parts(minus_i) == (zero, one.negated())
}

test "opposite numbers share a magnitude" {
  var constants = Constants()
  eighth = constants.complex(root(8, 1))
  (re, im) = constants.parts(eighth)
  expect im == re.negated() and im.is_negative
  expect constants.rounded(im) == -0.7071067811865476
  expect constants.real_sum(re, im) == zero
}

test "a number that rounds to one isn't one" {
  var constants = Constants()
  nearly_one = constants.real(root(1 << 30, 1).real_part())
  expect constants.rounded(nearly_one) == 1.0 and nearly_one != one
}

test "remembered products are the exact ones" (pairs: List<(i8, i8)>) {
  var constants = Constants()
  for (a, b) in pairs {
    (left, right) = (constants.complex(root(12, a)), constants.complex(root(12, b)))
    product = constants.complex_product(left, right)
    expect constants.complex_value(product) == root(12, Int(a) + b)

    (x, y) = (constants.real(whole(a)), constants.real(whole(b)))
    expect constants.real_product(x, y) == constants.real(whole(Int(a) * b))
  }
}
