transform Hann(n) = diag([(1 - re(w(n, j))) / 2 for j in 0..n - 1])

# Adds up several blocks of n samples.
transform Fold(n, taps) = kron(matrix([[1 for tap in 1..taps]]), I(n))

# The structure of a polyphase filter bank. A real one would have its own filter in place of Hann.
transform Bank(n, taps) = F(n) * Fold(n, taps) * Hann(n * taps)

# The radix-2 step, as a block matrix.
rule radix_2: F(n) if n > 2 if n % 2 == 0 let m = n / 2
  let twiddles = diag([w(n, j) for j in 0..m - 1])
  => blocks([[I(m), twiddles], [I(m), -twiddles]]) * diag(F(m), F(m)) * L(n, 2)
