# Notes

## Open questions
- **How large an error in doubles is too large?** A routine has to be right in exact arithmetic and finite in doubles. Any other error is only reported, as an absolute figure, and the search ignores it. So `matrix([[1, -1]]) * matrix([[1, 1e20], [0, 1e20]]) * F(2)` is printed with exit code 0 and an error of 1, as large as its answer. The alternative is to refuse a routine above a tolerance that you choose.
- **Which language should routines be in?** The spec doesn't say. They're C99 over `double`, with real and imaginary parts in separate arrays.
- **What does "cheapest" mean?** Here it's the fewest real operations, with additions, multiplications and negations counted alike. A tie goes to fewer multiplications. On an FPGA, multiplications should probably weigh more.
- **How small is "small"?** No size is refused for being slow, so a huge one runs until time or memory runs out. `--tries` doesn't limit the time that it takes to check every breakdown. Dividing by the root of a large prime is costly too: `F(8) / sqrt(10007)` takes 7 seconds and 2.7 GB, though `F(8) * sqrt(10007) / 10007` takes half a second. A chain of some 200,000 operators runs out of stack, and exits with 101.
- **Does rule 6 mean that the order of the channels can't change the cost?** A permutation makes no operation of its own, but the first channel to need a shared subtraction decides which way round it goes. So with `--real`, `diag(1 - i, w(8, 7)) * matrix([[1 + i, -i], [i - 1, 1]])` takes 5 operations, and 6 after `perm(1, 0)` or with `--channels 1,0`. A fixed order would make them agree, but not always on the lower cost.
- **Should stages of additions cancel?** They don't, so `F(4) * F(4) / 4` takes 40 operations although it multiplies out to a permutation. The alternative is to try the multiplied-out formula as one more breakdown.
- **Should a rule be able to use a larger transform cheaply?** Bluestein's rule writes `F(7)` with `F(16)`, which the rule against loops leaves as its definition, so it costs more than it should. The alternative is to allow one step up in size.
- **Should `--name` refuse more than C99's keywords?** It accepts names that C reserves, such as `sin` and `__func__`, and leaves those to the compiler.

## Rules that must always hold
1. A printed routine gives the same answer as the direct matrix on every unit input, in each channel that I asked for. It's equal in exact arithmetic, and finite in doubles.
2. Every temporary is assigned once, before it's used.
3. The reported operation counts are exactly those of the printed code.
4. A constant counts as zero or one only if it's exactly that, however it's written and however close it comes.
5. An operation is removed only when no channel that I asked for needs it, and none is left that they don't need.
6. A permutation costs no arithmetic.
7. The search stays within its bound, and I get the cheapest routine that it tried.

## Other rules
- A subtraction counts as an addition. Loads, stores and the sign of a constant are free.
- An operation counts as needed if a requested channel reads its result, directly or not.
- Of routines that cost the same, the first one tried wins. The search starts from the first rule that applies to each transform, and the user's rules come before the standard ones.
- Inside its own breakdown, a transform is only broken down again if it's smaller. Otherwise its definition is used, so rules can't loop. That doesn't limit its other uses in the formula.
- Within one routine, every use of a transform such as `F(4)` is broken down in the same way, unless the rule above leaves them different choices. Then the report can list it more than once.
- A wrong rule stops the run, even if the search wouldn't have chosen it. A rule that applies to nothing in the formula only has its names checked.
- A definition can only use transforms that are defined before it, and no transform can be defined twice, though rules can share a name. A transform's arguments are numbers.
- Constants are printed as the nearest double, so one that's very near 1 appears as a multiplication by `1.0`. One that would be printed as zero or infinity is refused.
- If the cheapest routine gives infinity or NaN for a unit input, it's refused, and no dearer one is printed in its place.
- Sizes, the ends of ranges, exponents and the orders of roots of unity have to fit in 32 signed bits, and expressions can nest 1,000 deep.
- A rule file is UTF-8, with or without a byte-order mark, and its lines end in LF or CR LF.
- A formula that starts with a minus sign has to come after `--`.
