# The search starts from the first rule that applies to each size, so the usual winners come first.

# One transform of the even samples, and two of a quarter of the size for the odd ones.
rule split_radix: F(n) if n % 4 == 0 let q = n / 4
  => kron(F(2), I(2 * q))
   * diag(I(2 * q), kron(matrix([[1, 1], [-i, i]]), I(q)))
   * diag(I(2 * q), [w(n, j) for j in 0..q - 1], [w(n, 3 * j) for j in 0..q - 1])
   * diag(F(2 * q), kron(I(2), F(q)) * L(2 * q, 2))
   * L(n, 2)

# Good and Thomas: factors with no common divisor need no twiddles.
rule prime_factor: F(n) for k in 2..n - 1 if n % k == 0 let m = n / k if gcd(k, m) == 1
  => perm([j % k * m + j % m for j in 0..n - 1])
   * kron(F(k), F(m))
   * perm([(m * a + k * b) % n for a in 0..k - 1 for b in 0..m - 1])

# Cooley and Tukey, and then its transpose.
rule decimation_in_time: F(n) for k in 2..n - 1 if n % k == 0 let m = n / k
  => kron(F(k), I(m)) * T(n, m) * kron(I(k), F(m)) * L(n, k)

rule decimation_in_frequency: F(n) for k in 2..n - 1 if n % k == 0 let m = n / k
  => L(n, m) * kron(I(k), F(m)) * T(n, m) * kron(F(k), I(m))

# The two cosines of size five are -1/4 plus and minus sqrt(5)/4, which saves four multiplications.
rule five: F(5)
  let fold = diag(1, blocks([[I(2), perm(1, 0)], [perm(1, 0), -I(2)]]))
  let cosines = diag(1, F(2)) * diag(matrix([[1, 1], [1, -1 / 4]]), sqrt(5) / 4) * diag(1, F(2))
  let sines = matrix([[-im(w(5, 1)), im(w(5, 2))], [im(w(5, 2)), im(w(5, 1))]])
  => fold * diag(cosines, i * sines) * fold

# Rader: in the order of a primitive root's powers, a prime size is a convolution of size n - 1.
# Its constants are long sums of roots, which make the exact check slow for larger primes than these.
rule rader: F(n) if is_prime(n) if n >= 13 if n <= 43
  let m = n - 1
  let g = primitive_root(n)
  let spectrum = [sum([w(n, g ^ j) * w(m, -j * k) for j in 0..m - 1]) / m for k in 1..m - 1]
  => perm(0, [1 + j for channel in 1..m for j in 0..m - 1 if g ^ j % n == channel])
   * diag(1, F(m))
   * diag(matrix([[1, 1], [1, -1 / m]]), spectrum)
   * diag(1, F(m))
   * perm(0, [g ^ j % n for j in 0..m - 1])

# Samples j and n - j have the same cosines and opposite sines, so take their sum and difference.
rule symmetry: F(n) if n % 2 == 1 if n > 1
  let h = (n - 1) / 2
  let mirror = perm([h - j for j in 1..h])
  let fold = diag(1, blocks([[I(h), mirror], [mirror, -I(h)]]))
  let cosines = matrix([[re(w(n, row * column)) for column in 0..h] for row in 0..h])
  let sines = matrix([[im(w(n, row * column)) for column in h + 1..n - 1] for row in h + 1..n - 1])
  => fold * diag(cosines, i * sines) * fold
