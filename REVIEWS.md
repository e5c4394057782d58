# Reviews

The bugs below have been fixed, and NOTES.md has the owner's answers to the questions.

## 2027-01-08, of 8ee23eb

I found one bug, which is a crash. I found no wrong routine from a formula or rule file in the documented form.

### Bug: dividing by a square root can use up all the memory

- **Input:** `fftgen 'F(4)/sqrt(100003)'`.
- **Right answer:** a routine of 24 operations, within seconds. `F(4)*sqrt(100003)/100003` is the same matrix, and prints one in 0.7 s and 160 MB. Scaling by 1/√N is ordinary, N is well within the limits, and the transform is tiny, so the decision that a huge size may run out of memory doesn't cover it.
- **What it did:** it passed 9 GB in 5 s. Left to run on a machine with 24 GiB, it was killed by signal 9 after 17 s, with no output and no message.
- **Others:** `F(4)/sqrt(123457)` also passes 9 GB. `F(4)/sqrt(65535)` takes 8 s and 5.2 GB, against 0.1 s and 20 MB for `F(4)*sqrt(65535)/65535`. `F(4)/sqrt(10007)` takes 5 s and 2.7 GB. Watch the memory when you repeat these.

### For the owner to decide

1. **Should a bare CR in a rule file be refused?** NOTES.md asks for LF or CR LF, but nothing checks it. A comment runs on past a bare CR, so `transform A = F(2) # first stage\r * diag(1, 2)\r` gives the routine for `F(2)` alone, with exit code 0 and the usual "equals the direct matrix".
2. **Should `i` in a rule's pattern mean the constant?** It's taken as a new name, which matches anything. With `transform R(z) = diag(1, z)` and `rule quarter: R(i) => diag(1, w(4, 3))`, `R(2)` is refused because "rule quarter is wrong". With the pattern `R(w(4, 3))`, it works. README.md doesn't say.
3. **Should a constant whose K is 0 get a warning?** `F(8)/100000 --fixed 16` prints a routine whose channels are always 0. Its reported error of 3.17 is true, but that's more than the largest right answer, and it's easy to read as small.
4. **Does `--in-place` save the memory that you hoped for?** All of the arithmetic comes before the stores, as the ticket asks, so the results wait on the stack. With GCC 12 at -O2 on x86-64, `F(256) --in-place` takes 4,392 bytes of stack, and the ordinary routine 4,400. So the second pair of arrays is saved, but the stack is still as large as such a pair. The copies in NOTES.md's open question were no worse: `L(256, 16)` takes 2,200 bytes in place, and 3,752 otherwise.
5. **Do you use roots of unity of a large prime order?** `D * F(8) * D`, with `diag([w(10007, j) for j in 0..7])` for D, passed 4 GB within a second, and I stopped it. With 1009 it takes 0.7 s. README.md's timings give no hint of that.

### What I tried

- About 50,000 random formulas of up to 13 channels, with random `--real`, `--channels`, `--tries`, `--fixed`, `--fraction-bits` and `--max-error`, each with and without `--in-place`. I ran the printed lines against my own 70-digit matrices, and checked the counts, unused temporaries, widths and error on extreme samples, the choice of Q, and the positions after the last channel. About 1,800 in-place fixed-point routines were also compiled and run with the undefined-behavior sanitizer. All agreed.
- The edges: 2-bit and 32-bit samples, a K of 0 and of -2^31, the least and greatest doubles, orders of roots near the limit, 1,000 levels of nesting, and a sum of 50,000 terms.
- Rule files through links and pipes, given twice, and with rules that refer to each other; comments that end in a backslash; malformed and repeated options; and a full or closed standard output.
- Times for primes, composite sizes up to 256, inverse and unitary transforms, and filter banks with up to 1,024 coefficients. Apart from the above, the slowest was 33 s, for `Inverse(43) * F(43)`. README.md says that `--fixed` adds about a tenth, but it nearly tripled the time of a bank with 512 Hamming-windowed taps, from 1.2 s to 3.3 s.
- The error in doubles has no limit, as the owner decided. `matrix([[1, -1]]) * matrix([[1e17, 1], [1e17, 0]]) * F(2)` with `--real` loses its whole answer, and the report rightly says 1.0e+00.

### What the claims allow

In a scratch copy, I made three slips together: ignoring `--in-place`, ignoring `--tries`, and having `--max-error` stop at Q = 3 and report E as its error. All 99 claims were still proved. The committed program has none of these slips.

## 2027-01-08, a second review, of c0a7585

I found two more bugs, both at prime sizes from 13 to 43, and no wrong routine. The bug above is still there. On this machine `F(43)` takes 15 s, where README.md says about 9.

### Bug: a filter of 43 samples takes minutes, and a delay didn't finish in 25

- **Input:** `fftgen 'Inverse(43) * diag([w(1000, j) for j in 0..42]) * F(43)' -r inv.rules`, where the file has README.md's `Inverse`. It's a phase slope across the channels, as for a small delay.
- **Right answer:** a routine within seconds. The same formula takes 11 s with `--no-standard-rules`, and 18 s at the larger size 47, though neither uses Rader's rule. README.md says that the rule takes "up to about 9 seconds for `F(43)`", and 43 isn't one of the huge sizes that the owner decided may run on.
- **What it did:** it had printed nothing after 25 minutes, and had used 2 GB, so I stopped it.
- **Others:** whole-number gains are slow too. `Inverse(43) * diag(1..43) * F(43)` takes 130 s, against 0.7 s at size 44, 2.8 s at 47, and 3.8 s with `--no-standard-rules`. With a Hann window for the gains it takes 190 s. `F(n) * diag(1..n) * F(n)` takes 21 s at 31, 62 s at 41 and 146 s at 43, where `--tries 1` is no faster.

### Bug: a formula within the limits is refused for the order of its roots

- **Input:** `fftgen 'F(19) * diag([w(2^24, 12347 * j) for j in 0..18])'`, which is a mixer with a 24-bit phase before a transform.
- **Right answer:** a routine. Every entry of the matrix is a root whose order divides 19 × 2^24 = 318,767,104, which is within NOTES.md's 32 signed bits. With `--no-standard-rules` it prints a checked routine of 846 operations, and with just the standard `symmetry` rule, one of 828.
- **What it did:** it exited with 1, as for a mistake in the formula, and said "a constant needs a root of unity of an order above 2147483647". Nothing points to the rules.
- **Others:** sizes 29, 31, 37, 41 and 43 are refused too, and each works with `--no-standard-rules`. Size 47 works as it is.

### More for the owner to decide

The first three are gaps that NOTES.md or README.md names. This is what they can cost.

6. **Should a rule be able to use its own transform at the same size?** With the rules below, `G(64, 1)` takes 1,160 operations, but `G(64, -1)`, which only permutes it, takes 2,964. The report says "none left to try", and doesn't mention that `G(64, 1)` was left as its definition. Your decision was only about a larger transform.

       transform G(n, s) = matrix([[w(n, s * j * k) for j in 0..n - 1] for k in 0..n - 1])
       rule forward: G(n, 1) => F(n)
       rule backward: G(n, -1) => perm([-j % n for j in 0..n - 1]) * G(n, 1)

7. **Should a `--max-error` refusal say that it's only about the cheapest routine?** `F(17) --fixed 12 --max-error 10` says that it "can't be met", and "the least error is 25.38". The standard `symmetry` rule alone meets it with 9.86, in 576 operations against 428.
8. **Should two uses of a transform be free to differ?** `diag(F(17), F(17)) --channels 1,17..33` takes 672 operations, "with none left to try". Its two halves, generated separately, take 96 and 428, or 524 in all.
9. **Should scaling the samples first make room in fixed point?** `F(16) * (I(16) / 16) --fixed 30` is refused because t32 needs 33 bits. As it's written, the samples shrink to about 26 bits before they're added, but the simplifier moves the scaling after the additions. README.md doesn't say so.

### What I tried

- 8,000 copies of the standard and example rules, each with up to two tokens changed, on sizes up to 20. 2,636 were refused with a message and no code. The rest gave routines that matched my own transform on random samples, and none crashed or hung.
- 6,000 random products, with permutations written by `perm`, `matrix` and `blocks`. Neither permuting the samples nor putting a permutation and its inverse between the factors ever changed the cost, and asking for fewer channels never raised it.
- 6,000 constants exactly halfway between two doubles, or an irrational hair to either side, including subnormal ones. Each was printed as the nearest double.
- Six cosine and sine transforms with twelve rules that call each other, for the type-2 cosine transform up to size 64. Each run took under a second.
- Symmetric and sinc windows, their reciprocals, and windows between two transforms. Two more were slow: `F(128) * diag([0.54 - 0.46 * re(w(127, j)) for j in 0..127]) * F(128)` takes 155 s, and dividing the channels of `F(256)` by such a window takes 68 s and 1.3 GB.
- A rule file with 65,536 coefficients on one line, which takes 4 s for one channel, and a filter bank with 2,048, which takes 8 s and 660 MB.
- `--tries 5000` at ten sizes from 12 to 128, which found no routine with fewer operations than the default did.
