# Notes

## Rules that must always hold
1. A printed routine gives the same answer as the direct matrix on every unit input, in each channel that I asked for. It's equal in exact arithmetic, and finite in doubles.
2. Every temporary is assigned once, before it's used.
3. The reported operation counts are exactly those of the printed code.
4. A constant counts as zero or one only if it's exactly that, however it's written and however close it comes.
5. An operation is removed only when no channel that I asked for needs it, and none is left that they don't need. A channel needs an operation if it reads its result, directly or not.
6. A permutation costs no arithmetic.
7. Each search has the whole of `--tries`, and stays within it. I get the cheapest routine of the search that's reported.
8. For any samples in range, nothing in a fixed-point routine overflows, and every temporary fits the width on its line.
9. For any samples in range, no part of a fixed-point routine's output is further from the direct matrix's answer than the reported error.
10. An in-place routine leaves every position after the last stored channel as it was.
11. With `--real`, no channel depends on what `x_im` held before the call.
12. What a command prints never depends on the machine's speed or free memory.

Rules 1 to 7 hold for fixed-point routines too, with the exact comparison made before any rounding. Rules 1 to 9 hold for in-place routines too.

## Other rules

### Formulas and rule files
- A formula that starts with a minus sign has to come after `--`.
- A rule file is UTF-8, with or without a byte-order mark. In a rule file or a formula, a line ends in LF, CR LF or a lone CR.
- Sizes, the ends of ranges, exponents and the orders of roots of unity have to fit in 32 signed bits, and expressions can nest 1,000 deep.
- A definition can only use transforms that are defined before it, and no transform can be defined twice, though rules can share a name. A transform's arguments are numbers.
- Whether a pattern `i` is the constant goes by its own parameter alone. So with `transform S(i, z)`, the patterns `S(i, i)` match any first argument, and the constant as the second.
- A wrong rule stops the run, even if the search wouldn't have chosen it. A rule that applies to nothing in the formula only has its names checked.

### Cost
- The order of the channels may change the cost, so long as a permutation makes no operation of its own. With `--real`, `diag(1 - i, w(8, 7)) * matrix([[1 + i, -i], [i - 1, 1]])` takes 5 operations, and 6 after `perm(1, 0)` or with `--channels 1,0`.
- Stages of additions don't cancel, so `F(4) * F(4) / 4` takes 40 operations although it multiplies out to a permutation.
- `A / c` is `(1 / c) * A`, so `F(5) / sqrt(7)` gives the routine for `sqrt(7) / 7 * F(5)`. Scaling the samples, as in `F(5) * (sqrt(7) / 7)`, can cost more or less.

### The search
- The search starts from the first rule that applies to each transform, and the user's rules come before the standard ones. Of routines that cost the same, the first one tried wins.
- Inside its own breakdown, a transform is only broken down again if it's smaller, so rules can't loop. Otherwise it's left as its definition, as `F(16)` is in Bluestein's rule for `F(7)`, and that doesn't limit its other uses in the formula. Within one routine, the uses of a transform share a breakdown unless this leaves them different choices, and then the report can list it more than once.
- If a rule's `for`, `if` or `let` clauses go beyond the limit on orders, all of its breakdowns for that transform are passed over, under the rule's name alone.
- The report lists a breakdown that was passed over even if the printed routine doesn't use its transform. If `--tries` stopped the search too, the first line says that.
- No size is refused for being slow, so a huge one runs until time, memory or the stack runs out. `--tries` doesn't limit the time that it takes to check every breakdown.

### The printed routine
- `--name` refuses only C99's keywords and what isn't an identifier. Names that C reserves, such as `sin`, `__func__` and `int32_t`, are left to the compiler.
- Without `--fixed`, constants are printed as the nearest double. One that would be printed as zero or infinity is refused.
- If the cheapest routine gives infinity or NaN for a unit input, it's refused, and no dearer one is printed in its place.
- A formula that's refused in doubles is refused with `--fixed` too, with the same message. That includes a constant that's too small for a double, though its K would be 0.
- Of the numbers that need more than 32 bits, the refusal names the one on the earliest line, and a line's K comes before its temporary.
- `--max-error` needs a digit on each side of its point and at most two after it, so `.5`, `1.` and `0.750` are refused.
- An in-place routine copies a part of a sample at most once, and its copies come in the order that the stores need them. A store such as `x_re[0] = x_re[0]` changes nothing, so it causes no copy.
