// A second way to decide whether a sum of roots of unity is zero, which shares nothing with
// exact.stet. The sum of c[k] w(n, k) is zero just when the nth cyclotomic polynomial divides the
// sum of c[k] x^k.

// The coefficients, from the constant up.
pub type Polynomial = List<Int>

// Returns the quotient and the remainder. The divisor's last coefficient is 1.
fn divide(take rest: Polynomial, divisor: Polynomial) -> (Polynomial, Polynomial) {
  var quotient = Polynomial.filled(max(rest.size - divisor.size + 1, 0), 0)
  for shift in reverse 0..quotient.size {
    quotient[shift] = rest[shift + divisor.size - 1]
    for degree, coefficient in divisor { rest[shift + degree] -= quotient[shift] * coefficient }
  }

  (quotient, rest)
}

// x^n - 1 is the product of the cyclotomic polynomials of n's divisors.
pub fn cyclotomic(order: Int) -> Polynomial {
  var polynomial = [-1] + Polynomial.filled(order - 1, 0) + [1]
  for divisor in 1..order {
    if order % divisor == 0 { polynomial = divide(polynomial, cyclotomic(divisor)).0 }
  }

  polynomial
}

pub fn divides(divisor: Polynomial, polynomial: Polynomial) -> Bool {
  divide(polynomial, divisor).1.all(coefficient => coefficient == 0)
}

pub fn product(left: Polynomial, right: Polynomial) -> Polynomial {
  var sums = Polynomial.filled(left.size + right.size, 0)
  for j, a in left {
    for k, b in right { sums[j + k] += a * b }
  }

  sums
}

expect cyclotomic(1) == [-1, 1] and cyclotomic(12) == [1, 0, -1, 0, 1] and cyclotomic(105)[7] == -2
