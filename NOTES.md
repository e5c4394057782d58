# Notes

## Open questions
- **Which language should routines be in?** The spec doesn't say. They're C99 over `double`, with real and imaginary parts in separate arrays.
- **What does "cheapest" mean?** Here it's the fewest real operations, with additions, multiplications and negations counted alike. A tie goes to fewer multiplications. On an FPGA, multiplications should probably weigh more.
- **How small is "small"?** No size is refused for being slow, so a huge one runs until time or memory runs out.

## Rules that must always hold
1. A printed routine gives the same answer as the direct matrix on every unit input, in each channel that I asked for.
2. Every temporary is assigned once, before it's used.
3. The reported operation counts are exactly those of the printed code.
4. A constant counts as zero or one only if it's exactly that, however it's written and however close it comes.
5. An operation is removed only when no channel that I asked for needs it, and none is left that they don't need.
6. A permutation costs no arithmetic.
7. The search stays within its bound, and I get the cheapest routine that it tried.
