# fftgen

fftgen writes small, fast C routines that split samples into frequency channels. It's made for the signal team at a radio telescope. You give it a matrix formula, such as a Fourier transform, and it prints straight-line C with as few operations as it can find. It checks every routine against the formula before printing it.

## A first routine

Build the program, and then ask for channels 0 and 1 of a Fourier transform of four real samples:

    $ stet build -o tmp/fftgen
    $ tmp/fftgen 'F(4)' --real --channels 0,1
    // F(4): 4 real samples to 2 channels
    // Cost: 5 operations (5 additions, 0 multiplications, 0 negations)
    // Search: the cheapest of 4 breakdowns, with none left to try
    //   F(4) by split_radix
    // Check: equals the direct matrix on 4 unit inputs, in exact arithmetic
    //   largest error on those in doubles: 0.0e+00
    void transform(const double *restrict x_re,
                   double *restrict y_re, double *restrict y_im)
    {
      const double t0 = x_re[0] + x_re[2];
      const double t1 = x_re[0] - x_re[2];
      const double t2 = x_re[1] + x_re[3];
      const double t3 = x_re[3] - x_re[1];
      const double t4 = t0 + t2;
      y_re[0] = t4; y_im[0] = 0.0;  // channel 0
      y_re[1] = t1; y_im[1] = t3;  // channel 1
    }

The routine is C99, and it keeps real and imaginary parts in separate arrays. It reads the samples from `x_re`, and from `x_im` too if they're complex, and stores the channels in `y_re` and `y_im`. The comments above it are the report:

- **The first line** repeats the formula, and says how many samples go in and how many channels come out.
- **Cost** counts the routine's operations on real numbers, which all weigh alike. A subtraction counts as an addition, and loads, stores and the sign of a constant are free. There's no work here for channels 2 and 3, since they weren't asked for.
- **Search** says how many *breakdowns* were tried. A breakdown is one way of writing the formula as simpler factors, by [rules](#rules). fftgen simplifies the arithmetic of each, and keeps the routine with the fewest operations, or in a tie the one with fewer multiplications. "With none left to try" means that it didn't have to stop at `--tries`. The lines below name the rule that won for each transform that had a choice.
- **Check** says that the routine equals the *direct matrix*, which is the formula multiplied out with no rules. They're compared in exact arithmetic on each *unit input*, which has a 1 in one sample, or an i if the samples are complex, and 0 in the others.
- **The last line** gives the largest absolute error on those inputs when the routine is run in doubles. It's only reported, however large it is, and the search ignores it.

## Options

The command is `fftgen FORMULA [OPTIONS]`, and it prints to standard output.

| Option | Meaning |
|-|-|
| `-c`, `--channels 0,4..7` | Compute only these channels. They're stored side by side, in this order. |
| `--real` | The samples have no imaginary part. |
| `--in-place` | Store the channels [where the samples were](#in-place). |
| `-r`, `--rules FILE` | Read your own transforms and rules. It can be repeated. |
| `--no-standard-rules` | Break transforms down only by your own rules. |
| `--tries N` | Try at most N complete breakdowns in a search (500 by default). |
| `--name NAME` | Name the C function. |
| `--fixed B` | Print a [fixed-point routine](#fixed-point) for samples of B bits, from 2 to 32. |
| `--fraction-bits Q` | With `--fixed`, give constants Q fraction bits, from 1 to 30 (15 by default). |
| `--max-error E` | In place of `--fraction-bits`, use the smallest Q that fits and whose error is at most E, such as `0` or `0.75`. |

When something goes wrong, the exit code says what kind of thing it was:

| Code | Meaning |
|-|-|
| 1 | A formula or a rule has a mistake, a number doesn't fit in doubles or in fixed point, or `--max-error` can't be met. |
| 2 | An option is bad, or a file can't be read. |
| 3 | Some of the output was lost. |
| 4 | fftgen's own routine failed the check, which is a bug in fftgen. |

## Formulas

A formula is a matrix that multiplies the column of samples, so its rightmost factor acts first. Everything is numbered from 0.

| Write | For |
|-|-|
| `F(n)` | the Fourier transform, with entries `w(n, row * column)` and no scaling |
| `L(n, k)`, `T(n, m)` | the [stride permutation and twiddle factors](src/standard/transforms.rules) |
| `I(n)`, `O(rows, columns)` | identity and zero matrices |
| `A * B`, `2 * A`, `A / 8`, `kron(A, B, ...)` | products, scaling and Kronecker products |
| `matrix([[1, 1], [1, -1]])`, `blocks([[A, B], [C, D]])` | a matrix given by rows of numbers, or of blocks |
| `diag(1, -i, A, ...)` | numbers or blocks down the diagonal |
| `perm(0, 2, 1, 3)` | the permutation that takes the samples in this order |
| `w(n, k)`, `i`, `sqrt(n)`, `1.5e-3` | exact constants, where `w(n, k)` is e^(-2πik/n) and n is a positive whole number |
| `+ - * / ^`, `== !=`, `re(z)`, `im(z)`, `sum(...)` | arithmetic on numbers |
| `%`, `< <= > >=`, `gcd(a, b)`, `is_prime(n)`, `primitive_root(p)` | more for whole numbers |
| `[1, 2]`, `0..7`, `[k for j in 0..7 if j != 3 let k = j * j]` | lists, where a range includes both ends |

The second argument of `L` and `T` has to divide the first, so `L(6, 2)` is allowed and `L(6, 4)` is refused. In `diag`, `perm`, `kron` and `sum`, a list stands for its items. `#` starts a comment, which runs to the next LF or CR.

## Rules

A rule file defines transforms, and says how they can be broken down. A rule offers one breakdown for each way of satisfying its `for`, `if` and `let` clauses.

    transform Inverse(n) = perm([-j % n for j in 0..n - 1]) * F(n) / n

    rule cooley_tukey: F(n) for k in 2..n - 1 if n % k == 0 let m = n / k
      => kron(F(k), I(m)) * T(n, m) * kron(I(k), F(m)) * L(n, k)

    rule by_hand: F(4) => kron(F(2), I(2)) * diag(1, 1, 1, -i) * kron(I(2), F(2)) * L(4, 2)

A transform with no parameters is written with no parentheses. After this definition, a formula can use it as in `kron(H, H)`:

    transform H = matrix([[1, 1], [1, -1]])

In a rule's patterns, a new name such as `n` matches any argument, and anything else has to equal its argument. The pattern `i` means the constant, unless the transform's definition names that parameter `i`.

A transform's definition is always a candidate too. The [standard rules](src/standard/breakdowns.rules) are written in the same language, and include split radix, prime factors, Cooley-Tukey, and Rader's rule for primes from 13 to 43. There's also an example of a filter bank:

    tmp/fftgen 'Bank(16, 4)' --rules examples/filter_bank.rules --real --channels 2..5 --name bank

Two things can make a routine dearer than it might be, even "with none left to try":
- **Uses of one transform share a breakdown.** So the halves of `diag(F(17), F(17)) --channels 1,17..33` are cheaper if you generate them separately.
- **Inside its own rule, a transform is left as its definition unless it's smaller.** So a rule `G(n, -1) => perm(...) * G(n, 1)` gets none of the rules for `G(n, 1)`, and the report doesn't say so.

### Breakdowns that are passed over

**A breakdown is passed over if, with it, a routine can't be built and checked within these limits:**
- No number may need a root of unity of an order above 2,147,483,647.
- If the routine uses a breakdown with roots that its transform lacks, as Rader's rule has, the check may handle 600 million terms of exact sums, or 5,000 for each operation that it has run if that's more. That's a count and not a time, so it's the same on any machine.

fftgen finds out by trying. When a limit is hit, it searches again without the breakdowns that could be the cause, and lets each back that can be. Each search has the whole of `--tries`, and the report is about the last one that worked:

    $ tmp/fftgen 'F(19) * diag([w(2^24, 12347 * j) for j in 0..18])'
    ...
    // Search: the cheapest of 2 breakdowns, with some passed over
    //   F(19) by symmetry
    //   passed over for F(19): rule rader

A definition is never passed over, so a matrix that's itself beyond the limit on orders is refused. A rule or a routine that's found wrong stops the run.

## Fixed point

With `--fixed B`, the routine works in whole numbers, on samples of B bits:

    $ tmp/fftgen 'F(3)' --real --channels 0,1 --fixed 12
    // F(3): 3 real samples to 2 channels
    // Cost: 6 operations (4 additions, 2 multiplications, 0 negations)
    // Search: the cheapest of 2 breakdowns, with none left to try
    //   F(3) by symmetry
    // Check: equals the direct matrix on 3 unit inputs, in exact arithmetic
    // Fixed point: 12-bit samples, 15-bit fractions, 14-bit values
    //   error for any samples: at most 0.51
    #include <stdint.h>
    static inline int32_t transform_times(int64_t k, int32_t x)
    {
      const int64_t p = k * x;
      return (int32_t)((p + 16384 - (p < 0)) >> 15);
    }
    void transform(const int16_t *restrict x_re,
                   int32_t *restrict y_re, int32_t *restrict y_im)
    {
      const int32_t t0 = x_re[1] + x_re[2];  // 13-bit
      const int32_t t1 = x_re[1] - x_re[2];  // 13-bit
      const int32_t t2 = x_re[0] + t0;  // 14-bit
      const int32_t t3 = transform_times(16384, t0);  // 12-bit
      const int32_t t4 = x_re[0] - t3;  // 13-bit
      const int32_t t5 = transform_times(-28378, t1);  // 13-bit
      y_re[0] = t2; y_im[0] = 0;  // channel 0
      y_re[1] = t4; y_im[1] = t5;  // channel 1
    }

The operations are the same as in doubles. Each part of each sample has to be from -2^(B-1) to 2^(B-1) - 1, even if its type holds more. A constant c becomes K, the whole number nearest to c × 2^Q, and the helper gives the whole number nearest to K × x / 2^Q. In both, halves go away from zero. A call of the helper counts as one multiplication.

Each temporary's line ends with the signed bits that it needs, and "values" is the largest of those and B. The error is how far the real or imaginary part of any output can be from the direct matrix's answer, rounded up. Both allow for the worst samples, and for every rounding being off by a half in the worse direction, so a routine may never reach them. If a temporary or a K needs more than 32 bits, the routine is refused. The search doesn't look at widths or error.

Watch out for these:
- **A K of 0 gets no warning.** `F(8)/100000 --fixed 16` prints a routine whose channels are always 0. Compare the reported error with the size of your answers.
- **`--max-error` judges only the cheapest routine.** When it says that E can't be met, a dearer one may meet it, as the `symmetry` rule alone does for `F(17) --fixed 12 --max-error 10`.
- **Scaling the samples first may make no room.** The simplifier can move the scaling after the additions, so `F(16) * (I(16) / 16) --fixed 30` is refused.

The printed code assumes this of its compiler:
- It's C99 or later, and `<stdint.h>` has the exact-width types from `int8_t` to `int64_t`.
- `int` has at least 32 bits, since C adds, subtracts and negates 8-bit and 16-bit samples as `int`s.
- `>>` on a negative `int64_t` is an arithmetic shift, which rounds down. C leaves that to the compiler, and GCC, Clang and MSVC all do it.

## In place

With `--in-place`, the routine stores the channels where the samples were:

    $ tmp/fftgen 'diag(1, i) * perm(1, 0)' --in-place
    // diag(1, i) * perm(1, 0): 2 complex samples to 2 channels
    // Cost: 1 operation (0 additions, 0 multiplications, 1 negation)
    // Search: the cheapest of 1 breakdown, with none left to try
    // Check: equals the direct matrix on 4 unit inputs, in exact arithmetic
    //   largest error on those in doubles: 0.0e+00
    void transform(double *restrict x_re, double *restrict x_im)
    {
      const double t0 = -x_im[0];
      const double t1 = x_re[0];
      x_re[0] = x_re[1]; x_im[0] = x_im[1];  // channel 0
      x_re[1] = t0; x_im[1] = t1;  // channel 1
    }

`x_re` and `x_im` hold the samples when the routine is called, and the channels when it returns. **Each array needs room for the samples or the requested channels, whichever are more.** The channels are side by side from position 0, and the positions after them are left as they were.

- With `--real`, the routine still takes both arrays, and you needn't set `x_im` beforehand.
- With `--fixed B`, both are arrays of `int32_t`. The samples still have to fit in B bits.

The search, the operations, the report and the refusals are the same as without `--in-place`. If a channel needs a part of a sample that an earlier store changes, that part is copied after the arithmetic, as `t1` is above. A copy isn't counted as an operation, and in fixed point its width is B.

**An in-place routine saves arrays, but not stack.** All of the arithmetic comes before the stores, so the results wait in temporaries.

## Time and memory

`F(64)` takes a fraction of a second, `F(256)` about 3 seconds, `F(512)` about 20, and `F(1024)` about 150 seconds and 800 MB. Rader's rule makes some primes slow for their size, up to about 9 seconds for `F(43)`. A filter between two such transforms can take two or three minutes. `--fixed` adds about a tenth to a plain transform, but can double or triple the time of a filter bank with 512 taps. `--max-error` may try all 30 values of Q, which takes `F(256)` to about 6 seconds.

Dividing by `sqrt(n)` is as quick as multiplying by it. **Other arithmetic on roots of a large prime order may take minutes and gigabytes,** as a product of two diagonals of `w(10007, j)` around a transform does. `sqrt(n)` is made of roots of order n or 4n, so that includes `sqrt(100003)^2`.

## What's proved and what's only tested

The simplifier and the rules aren't proved right. Instead, **every run checks its routine** against the direct matrix, in exact arithmetic: in each requested channel, for a 1 in each sample and an i in each complex one. Those answers also have to be finite in doubles. It's proved that no routine is printed without passing this check. The check is made before constants are rounded to doubles or to fixed point, and the reported error in doubles has no limit. Every run also checks each breakdown that a rule offers against its transform's definition, or else passes it over.

These rules are proved, as far as each one says. `stet prove` proves them, and with `--list-claims` it lists the claims behind them.

- **Counts.** The reported additions, multiplications and negations are exactly those in the function's body, and the total is their sum.
- **Temporaries.** Each is assigned once, before it's used. Every run checks the order of the steps, and it's proved that the printed lines keep to it.
- **Unwanted work.** Removing it doesn't change how any requested channel is computed, and no operation is left whose result is unused.
- **Zero and one.** A constant counts as 0, 1 or -1 only by its exact form, never by rounding, and nothing is multiplied by one that does. Another constant can still round to `1.0`, or to a K of 0. It's only tested that every way of writing a number gives the same exact form.
- **Permutations.** Products and Kronecker products of permutations take no operations, so long as any rule that breaks them down uses only those too. It's only tested that `perm`, `I` and `L` are read as permutations, and that one is free beside other factors or when it's written with `matrix`, `blocks` or `diag`. The order of the channels can still change the cost, as [NOTES.md](NOTES.md#cost) shows.
- **The search.** Each search keeps to its limit on tries, and picks the cheapest routine that it built, which is the one with the fewest operations, and then the fewest multiplications. Which breakdowns it tries or passes over, and that the first of equal routines wins, are only tested.
- **Widths.** For any samples in range, each temporary of a fixed-point routine fits the width on its line. No width or K needs more than 32 bits. It's only tested that K is the nearest whole number, and that no width is larger than it should be.
- **`--max-error`.** No Q that fits and meets E is passed over for a larger one, going by the errors that fftgen works out. **The error bound itself is only tested,** with or without this option: that the chosen Q meets E, and that no output is further from the direct matrix's answer than the report says.
- **In place.** Each channel gets the value that it would in separate arrays, and the positions after the last channel are left as they were. Every run checks that a routine for real samples never reads `x_im`. It's only tested that no copy is needless, and that the report and the refusals don't change.

All of these rules also rest on things that are only tested:
- **Reading your request.** This covers reading the formula, the rule files and the options, such as `--channels`, `--tries` and `--in-place`, and passing them on to the proved code. It's also only tested that a valid request isn't refused.
- **The arithmetic.** This covers the exact arithmetic, multiplying the formula out, and running the routine's steps for the check.
- **The rest of the output.** This covers the digits of a double, the function's heading, the fixed-point helper, every line of the report but the cost, and sending the text to standard output. It's also only tested that the printed routine is the one that the search picked, and that the compiled C does what the proofs describe.

The routine and the direct matrix share the reading of the formula and the exact arithmetic, so the check can't see a slip in either. These tests judge them separately, and `stet test --scripts` runs them:
- src/generate.tests makes up formulas, reads and runs the printed C, and compares it with a model of the language in floats. It also recounts the operations, and measures the reported error again. In fixed point, it tries the widths and the error on extreme samples. It compares in-place routines with ordinary ones, as test/compiled.py does in compiled C.
- src/exact.tests decides by cyclotomic polynomials which sums of roots are 0, 1 or -1.
- test/printed.py recounts the operations and checks the temporaries in the built program's output, up to `F(256)`. test/compiled.py compiles the same routines, and compares their answers with a separately computed transform. Only that script needs a C compiler, and it's skipped if there's none.
- test/fixed.py works out each K, width, error and refusal again by a plain model, up to `F(256)`. test/compiled.py checks that the compiled fixed-point routines give exactly that model's answers.

slow/filters.py runs the filters and mixers of prime sizes up to 43, and checks their costs and times. It takes about ten minutes, so run it by hand.

[NOTES.md](NOTES.md) has the rules that must always hold, and the finer points that this page leaves out.
