// The number theory that roots of unity and Rader's rule need.

// Sizes and the orders of roots are kept to 31 bits, so that a product of two always fits in an
// Int.
pub const max_positive = 2_147_483_647
pub type Positive = Int where 1 <= it <= max_positive

// `power` is the highest power of `prime` that divides some number.
pub data PrimePower { prime: Int, power: Int }

pub fn prime_powers(number: Positive) -> List<PrimePower> {
  var found = List<PrimePower>(), rest: Int = number, prime = 2
  while prime * prime <= rest {
    var power = 1
    while rest % prime == 0 {
      rest /= prime
      power *= prime
    }

    if power > 1 { found.push(PrimePower { prime, power }) }
    prime += 1
  }

  if rest > 1 { found.push(PrimePower { prime: rest, power: rest }) }
  found
}

// Returns the largest number whose square divides `number`.
pub fn largest_square_side(number: Positive) -> Int {
  var side = 1
  for factor in prime_powers(number) {
    var rest = factor.power
    while rest > factor.prime {
      rest /= factor.prime * factor.prime
      side *= factor.prime
    }
  }

  side
}

fn pow_mod(base: Int, exponent: Int, modulus: Int) -> Int {
  if exponent == 0 { return 1 % modulus }
  half = pow_mod(base, exponent / 2, modulus)
  square = half * half % modulus
  if exponent % 2 == 0 { square } else { square * base % modulus }
}

// Returns the inverse of `number` modulo this power, by Euler's theorem.
pub fn PrimePower.inverse_of(self, number: Int) -> Int {
  require number % @prime != 0

  pow_mod(number, @power - @power / @prime - 1, @power)
}

pub fn is_prime(number: Positive) -> Bool {
  prime_powers(number).any(factor => factor.prime == number)
}

// Returns the least number whose powers give every nonzero remainder of `prime`, or none if that
// isn't a prime.
pub fn primitive_root(prime: Positive) -> Int? {
  if not is_prime(prime) { return none }
  factors = prime_powers(prime - 1)
  var root = 1
  while factors.any(factor => pow_mod(root, (prime - 1) / factor.prime, prime) == 1) { root += 1 }
  root
}

expect prime_powers(360).map(factor => factor.power) == [8, 9, 5]
expect [1, 30, 8, 360, 1 << 30].map(number => largest_square_side(number)) == [1, 1, 2, 6, 1 << 15]
expect is_prime(2) and is_prime(max_positive) and not is_prime(1) and not is_prime(49)
expect PrimePower { prime: 3, power: 9 }.inverse_of(40) == 7
expect primitive_root(2) == 1 and primitive_root(41) == 6 and primitive_root(9) is none
