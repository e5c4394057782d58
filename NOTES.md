# Notes

## Open questions
- **Which language should routines be in?** The spec doesn't say. They're C99 over `double`, with real and imaginary parts in separate arrays.
- **What does "cheapest" mean?** Here it's the fewest real operations, with additions, multiplications and negations counted alike. A tie goes to fewer multiplications. On an FPGA, multiplications should probably weigh more.
- **How small is "small"?** No size is refused for being slow, so a huge one runs until time or memory runs out.
- **Does rule 6 mean that the order of the channels can't change the cost?** A permutation makes no operation of its own, but the first channel to need a shared subtraction decides which way round it goes. So with `--real`, `diag(1 - i, w(8, 7)) * matrix([[1 + i, -i], [i - 1, 1]])` takes 5 operations, and 6 after `perm(1, 0)` or with `--channels 1,0`. A fixed order would make them agree, but not always on the lower cost.

## Rules that must always hold
1. A printed routine gives the same answer as the direct matrix on every unit input, in each channel that I asked for.
2. Every temporary is assigned once, before it's used.
3. The reported operation counts are exactly those of the printed code.
4. A constant counts as zero or one only if it's exactly that, however it's written and however close it comes.
5. An operation is removed only when no channel that I asked for needs it, and none is left that they don't need.
6. A permutation costs no arithmetic.
7. The search stays within its bound, and I get the cheapest routine that it tried.

## Other rules
- A subtraction counts as an addition. Loads, stores and the sign of a constant are free.
- An operation counts as needed if a requested channel reads its result, directly or not. Stages of additions aren't cancelled against each other, so `F(4) * F(4) / 4` keeps its arithmetic although it multiplies out to a permutation.
- Of routines that cost the same, the first one tried wins. The search starts from the first rule that applies to each transform, and the user's rules come before the standard ones.
- Inside its own breakdown, a transform is only broken down again if it's smaller. Otherwise its definition is used, so rules can't loop. That doesn't limit its other uses in the formula.
- Within one routine, every use of a transform such as `F(4)` is broken down in the same way, unless the rule above leaves them different choices. Then the report can list it more than once.
- A wrong rule stops the run, even if the search wouldn't have chosen it. A rule that applies to nothing in the formula only has its names checked.
- A definition can only use transforms that are defined before it, and no name can be defined twice. A transform's arguments are numbers.
- Constants are printed as the nearest double, so one that's very near 1 appears as a multiplication by `1.0`. One that would be printed as zero or infinity is refused.
- If the cheapest routine gives infinity or NaN for a unit input, it's refused, and no dearer one is printed in its place.
- Sizes, the ends of ranges, exponents and the orders of roots of unity have to fit in 32 signed bits, and expressions can nest 1,000 deep.
- A rule file is UTF-8, with or without a byte-order mark, and its lines end in LF or CR LF.
- A formula that starts with a minus sign has to come after `--`.
