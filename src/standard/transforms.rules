# The discrete Fourier transform.
transform F(n) = matrix([[w(n, row * column) for column in 0..n - 1] for row in 0..n - 1])

# The stride permutation, which takes every kth sample from 0, then every kth from 1, and so on.
transform L(n, k) = perm([start + k * j for start in 0..k - 1 for j in 0..n / k - 1])

# The twiddle factors that follow n / m transforms of size m.
transform T(n, m) = diag([w(n, block * j) for block in 0..n / m - 1 for j in 0..m - 1])
