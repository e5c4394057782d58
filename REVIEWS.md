# Reviews

## 2027-01-08, of 8ee23eb

I found one bug, which is a crash. I found no wrong routine from a formula or rule file in the documented form.

### Bug: dividing by a square root can use up all the memory

- **Input:** `fftgen 'F(4)/sqrt(100003)'`.
- **Right answer:** a routine of 24 operations, within seconds. `F(4)*sqrt(100003)/100003` is the same matrix, and prints one in 0.7 s and 160 MB. Scaling by 1/√N is ordinary, N is well within the limits, and the transform is tiny, so the decision that a huge size may run out of memory doesn't cover it.
- **What it did:** it passed 9 GB in 5 s. Left to run on a machine with 24 GiB, it was killed by signal 9 after 17 s, with no output and no message.
- **Others:** `F(4)/sqrt(123457)` also passes 9 GB. `F(4)/sqrt(65535)` takes 8 s and 5.2 GB, against 0.1 s and 20 MB for `F(4)*sqrt(65535)/65535`. `F(4)/sqrt(10007)` takes 5 s and 2.7 GB. Watch the memory when you repeat these.

### For the owner to decide

1. **Should a bare CR in a rule file be refused?** NOTES.md asks for LF or CR LF, but nothing checks it. A comment runs on past a bare CR, so `transform A = F(2) # first stage\r * diag(1, 2)\r` gives the routine for `F(2)` alone, with exit code 0 and the usual "equals the direct matrix".
2. **Should `i` in a rule's pattern mean the constant?** It's taken as a new name, which matches anything. With `transform R(z) = diag(1, z)` and `rule quarter: R(i) => diag(1, w(4, 3))`, `R(2)` is refused because "rule quarter is wrong". With the pattern `R(w(4, 3))`, it works. README.md doesn't say.
3. **Should a constant whose K is 0 get a warning?** `F(8)/100000 --fixed 16` prints a routine whose channels are always 0. Its reported error of 3.17 is true, but that's more than the largest right answer, and it's easy to read as small.
4. **Does `--in-place` save the memory that you hoped for?** All of the arithmetic comes before the stores, as the ticket asks, so the results wait on the stack. With GCC 12 at -O2 on x86-64, `F(256) --in-place` takes 4,392 bytes of stack, and the ordinary routine 4,400. So the second pair of arrays is saved, but the stack is still as large as such a pair. The copies in NOTES.md's open question were no worse: `L(256, 16)` takes 2,200 bytes in place, and 3,752 otherwise.
5. **Do you use roots of unity of a large prime order?** `D * F(8) * D`, with `diag([w(10007, j) for j in 0..7])` for D, passed 4 GB within a second, and I stopped it. With 1009 it takes 0.7 s. README.md's timings give no hint of that.

### What I tried

- About 50,000 random formulas of up to 13 channels, with random `--real`, `--channels`, `--tries`, `--fixed`, `--fraction-bits` and `--max-error`, each with and without `--in-place`. I ran the printed lines against my own 70-digit matrices, and checked the counts, unused temporaries, widths and error on extreme samples, the choice of Q, and the positions after the last channel. About 1,800 in-place fixed-point routines were also compiled and run with the undefined-behavior sanitizer. All agreed.
- The edges: 2-bit and 32-bit samples, a K of 0 and of -2^31, the least and greatest doubles, orders of roots near the limit, 1,000 levels of nesting, and a sum of 50,000 terms.
- Rule files through links and pipes, given twice, and with rules that refer to each other; comments that end in a backslash; malformed and repeated options; and a full or closed standard output.
- Times for primes, composite sizes up to 256, inverse and unitary transforms, and filter banks with up to 1,024 coefficients. Apart from the above, the slowest was 33 s, for `Inverse(43) * F(43)`. README.md says that `--fixed` adds about a tenth, but it nearly tripled the time of a bank with 512 Hamming-windowed taps, from 1.2 s to 3.3 s.
- The error in doubles has no limit, as the owner decided. `matrix([[1, -1]]) * matrix([[1e17, 1], [1e17, 0]]) * F(2)` with `--real` loses its whole answer, and the report rightly says 1.0e+00.

### What the claims allow

In a scratch copy, I made three slips together: ignoring `--in-place`, ignoring `--tries`, and having `--max-error` stop at Q = 3 and report E as its error. All 99 claims were still proved. The committed program has none of these slips.
