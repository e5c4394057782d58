# fftgen

fftgen turns a matrix formula for a small Fourier transform into straight-line C. It tries a bounded number of ways to break the formula down, simplifies each, and drops the work for channels that you don't want. It then compares the cheapest routine with the direct matrix on each unit input, in exact arithmetic, and prints it.

Build it with `stet build -o tmp/fftgen`.

    $ tmp/fftgen 'F(4)' --real --channels 0,1
    // F(4): 4 real samples to 2 channels
    // Cost: 5 operations (5 additions, 0 multiplications, 0 negations)
    // Search: the cheapest of 4 breakdowns, with none left to try
    //   F(4) by split_radix
    // Check: equals the direct matrix on 4 unit inputs, in exact arithmetic
    //   largest error on those in doubles: 0.0e+00
    void transform(const double *restrict x_re,
                   double *restrict y_re, double *restrict y_im)
    {
      const double t0 = x_re[0] + x_re[2];
      const double t1 = x_re[0] - x_re[2];
      const double t2 = x_re[1] + x_re[3];
      const double t3 = x_re[3] - x_re[1];
      const double t4 = t0 + t2;
      y_re[0] = t4; y_im[0] = 0.0;  // channel 0
      y_re[1] = t1; y_im[1] = t3;  // channel 1
    }

| Option | Meaning |
|-|-|
| `-c`, `--channels 0,4..7` | Compute only these channels. They're stored side by side, in this order. |
| `--real` | The samples have no imaginary part. |
| `-r`, `--rules FILE` | Read your own transforms and rules. It can be repeated. |
| `--no-standard-rules` | Break transforms down only by your own rules. |
| `--tries N` | Try at most N complete breakdowns (500 by default). |
| `--name NAME` | Name the C function. |

It exits with 1 for a mistake in a formula or a rule, 2 for a bad option or an unreadable file, 3 if output was lost, and 4 if its own routine fails the comparison.

`F(64)` takes a fraction of a second, `F(256)` about 3 seconds, `F(512)` about 20, and `F(1024)` about 150 seconds and 800 MB.

## Formulas

A formula is a matrix that multiplies the column of samples, so its rightmost factor acts first. Everything is numbered from 0.

| Write | For |
|-|-|
| `F(n)` | the Fourier transform, with entries `w(n, row * column)` and no scaling |
| `L(n, k)`, `T(n, m)` | the [stride permutation and twiddle factors](src/standard/transforms.rules) |
| `I(n)`, `O(rows, columns)` | identity and zero matrices |
| `A * B`, `2 * A`, `A / 8`, `kron(A, B, ...)` | products, scaling and Kronecker products |
| `matrix([[1, 1], [1, -1]])`, `blocks([[A, B], [C, D]])` | a matrix given by rows of numbers, or of blocks |
| `diag(1, -i, A, ...)` | numbers or blocks down the diagonal |
| `perm(0, 2, 1, 3)` | the permutation that takes the samples in this order |
| `w(n, k)`, `i`, `sqrt(n)`, `1.5e-3` | exact constants, where `w(n, k)` is e^(-2πik/n) and n is a positive whole number |
| `+ - * / ^`, `== !=`, `re(z)`, `im(z)`, `sum(...)` | arithmetic on numbers |
| `%`, `< <= > >=`, `gcd(a, b)`, `is_prime(n)`, `primitive_root(p)` | more for whole numbers |
| `[1, 2]`, `0..7`, `[k for j in 0..7 if j != 3 let k = j * j]` | lists, where a range includes both ends |

In `diag`, `perm`, `kron` and `sum`, a list stands for its items. `#` starts a comment.

## Rules

A rule file defines transforms, and says how they can be broken down. A rule offers one breakdown for each way of satisfying its `for`, `if` and `let` clauses.

    transform Inverse(n) = perm([-j % n for j in 0..n - 1]) * F(n) / n

    rule cooley_tukey: F(n) for k in 2..n - 1 if n % k == 0 let m = n / k
      => kron(F(k), I(m)) * T(n, m) * kron(I(k), F(m)) * L(n, k)

    rule by_hand: F(4) => kron(F(2), I(2)) * diag(1, 1, 1, -i) * kron(I(2), F(2)) * L(4, 2)

A transform's definition is always a candidate too. The [standard rules](src/standard/breakdowns.rules) are written in the same language, and include split radix, prime factors, Cooley-Tukey, and Rader's rule for primes from 13 to 43. There's also an example of a filter bank:

    tmp/fftgen 'Bank(16, 4)' --rules examples/filter_bank.rules --real --channels 2..5 --name bank

## What you can rely on

These are proved of the list of operations that the C is printed from:
- Removing unwanted work leaves each requested channel with exactly the same expression, leaves no operation whose result is unused, and keeps every temporary assigned before it's used.
- The counts of additions, multiplications and negations add up to the number of operations.
- The simplifier never multiplies by a constant that it has recognized as 0, 1 or -1. Recognizing them is only tested.
- The search builds at most `--tries` routines, and none of the costs that it records is lower than that of the routine it returns.
- No routine is written as C unless the comparison with the direct matrix has accepted it. The comparison itself is only tested.

These are checked on every run:
- The routine equals the direct matrix on each real and imaginary unit input, with exact constants.
- Each breakdown that a rule offers equals its transform's definition.
- The simplifier's operations only read temporaries that are already assigned. A temporary is named by its position, so none can be assigned twice.

The rest is only tested, including the exact arithmetic, the rounding of constants, the formula language and the C text. test/compiled.py recounts the operations in that text and checks its temporaries, and then compiles it and compares its answers with a separately computed transform.
