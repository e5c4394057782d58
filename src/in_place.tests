// These tests run the tool with --in-place.
import server/scenarios { CommandResult }
import ./main { run_tool, wrong_by_hand }

test "an in-place routine takes just two arrays" with scenarios {
  expected = """
    // F(2): 2 complex samples to 2 channels
    // Cost: 4 operations (4 additions, 0 multiplications, 0 negations)
    // Search: the cheapest of 1 breakdown, with none left to try
    // Check: equals the direct matrix on 4 unit inputs, in exact arithmetic
    //   largest error on those in doubles: 0.0e+00
    void transform(double *restrict x_re, double *restrict x_im)
    \{
      const double t0 = x_re[0] + x_re[1];
      const double t1 = x_im[0] + x_im[1];
      const double t2 = x_re[0] - x_re[1];
      const double t3 = x_im[0] - x_im[1];
      x_re[0] = t0; x_im[0] = t1;  // channel 0
      x_re[1] = t2; x_im[1] = t3;  // channel 1
    }

    """
  expect run_tool("F(2) --in-place") == CommandResult { stdout: expected }
}

test "in place, the channels are side by side in the order asked for" with scenarios {
  expected = """
    // F(4): 4 complex samples to 2 channels
    // Cost: 8 operations (8 additions, 0 multiplications, 0 negations)
    // Search: the cheapest of 4 breakdowns, with none left to try
    //   F(4) by split_radix
    // Check: equals the direct matrix on 8 unit inputs, in exact arithmetic
    //   largest error on those in doubles: 0.0e+00
    void pick(double *restrict x_re, double *restrict x_im)
    \{
      const double t0 = x_re[0] - x_re[2];
      const double t1 = x_im[0] - x_im[2];
      const double t2 = x_im[3] - x_im[1];
      const double t3 = x_re[3] - x_re[1];
      const double t4 = t0 - t2;
      const double t5 = t1 + t3;
      const double t6 = t0 + t2;
      const double t7 = t1 - t3;
      x_re[0] = t6; x_im[0] = t7;  // channel 3
      x_re[1] = t4; x_im[1] = t5;  // channel 1
    }

    """
  expect run_tool("F(4) --channels 3,1 --name pick --in-place")
    == CommandResult { stdout: expected }
}

test "an in-place routine for real samples takes both arrays" with scenarios {
  expected = """
    // F(4): 4 real samples to 3 channels
    // Cost: 6 operations (6 additions, 0 multiplications, 0 negations)
    // Search: the cheapest of 4 breakdowns, with none left to try
    //   F(4) by split_radix
    // Check: equals the direct matrix on 4 unit inputs, in exact arithmetic
    //   largest error on those in doubles: 0.0e+00
    void transform(double *restrict x_re, double *restrict x_im)
    \{
      const double t0 = x_re[0] + x_re[2];
      const double t1 = x_re[0] - x_re[2];
      const double t2 = x_re[1] + x_re[3];
      const double t3 = x_re[3] - x_re[1];
      const double t4 = t0 + t2;
      const double t5 = t0 - t2;
      x_re[0] = t4; x_im[0] = 0.0;  // channel 0
      x_re[1] = t1; x_im[1] = t3;  // channel 1
      x_re[2] = t5; x_im[2] = 0.0;  // channel 2
    }

    """
  expect run_tool("F(4) --real --channels 0..2 --in-place") == CommandResult { stdout: expected }
}

test "an in-place routine can have more channels than samples" with scenarios {
  expected = """
    // matrix([[1,1],[1,-1],[2,0]]): 2 complex samples to 3 channels
    // Cost: 6 operations (4 additions, 2 multiplications, 0 negations)
    // Search: the cheapest of 1 breakdown, with none left to try
    // Check: equals the direct matrix on 4 unit inputs, in exact arithmetic
    //   largest error on those in doubles: 0.0e+00
    void transform(double *restrict x_re, double *restrict x_im)
    \{
      const double t0 = x_re[0] + x_re[1];
      const double t1 = x_im[0] + x_im[1];
      const double t2 = x_re[0] - x_re[1];
      const double t3 = x_im[0] - x_im[1];
      const double t4 = 2.0 * x_re[0];
      const double t5 = 2.0 * x_im[0];
      x_re[0] = t0; x_im[0] = t1;  // channel 0
      x_re[1] = t2; x_im[1] = t3;  // channel 1
      x_re[2] = t4; x_im[2] = t5;  // channel 2
    }

    """
  expect run_tool("matrix([[1,1],[1,-1],[2,0]]) --in-place") == CommandResult { stdout: expected }
}

test "a channel has its line even if that changes nothing" with scenarios {
  expected = """
    // diag(1,2): 2 complex samples to 2 channels
    // Cost: 2 operations (0 additions, 2 multiplications, 0 negations)
    // Search: the cheapest of 1 breakdown, with none left to try
    // Check: equals the direct matrix on 4 unit inputs, in exact arithmetic
    //   largest error on those in doubles: 0.0e+00
    void transform(double *restrict x_re, double *restrict x_im)
    \{
      const double t0 = 2.0 * x_re[1];
      const double t1 = 2.0 * x_im[1];
      x_re[0] = x_re[0]; x_im[0] = x_im[0];  // channel 0
      x_re[1] = t0; x_im[1] = t1;  // channel 1
    }

    """
  expect run_tool("diag(1,2) --in-place") == CommandResult { stdout: expected }
}

test "in place, fixed-point arrays have 32-bit items" with scenarios {
  expected = """
    // F(3): 3 real samples to 2 channels
    // Cost: 6 operations (4 additions, 2 multiplications, 0 negations)
    // Search: the cheapest of 2 breakdowns, with none left to try
    //   F(3) by symmetry
    // Check: equals the direct matrix on 3 unit inputs, in exact arithmetic
    // Fixed point: 12-bit samples, 15-bit fractions, 14-bit values
    //   error for any samples: at most 0.51
    #include <stdint.h>
    static inline int32_t transform_times(int64_t k, int32_t x)
    \{
      const int64_t p = k * x;
      return (int32_t)((p + 16384 - (p < 0)) >> 15);
    }
    void transform(int32_t *restrict x_re, int32_t *restrict x_im)
    \{
      const int32_t t0 = x_re[1] + x_re[2];  // 13-bit
      const int32_t t1 = x_re[1] - x_re[2];  // 13-bit
      const int32_t t2 = x_re[0] + t0;  // 14-bit
      const int32_t t3 = transform_times(16384, t0);  // 12-bit
      const int32_t t4 = x_re[0] - t3;  // 13-bit
      const int32_t t5 = transform_times(-28378, t1);  // 13-bit
      x_re[0] = t2; x_im[0] = 0;  // channel 0
      x_re[1] = t4; x_im[1] = t5;  // channel 1
    }

    """
  expect run_tool("F(3) --real --channels 0,1 --fixed 12 --in-place")
    == CommandResult { stdout: expected }
}

test "in place, a fixed-point permutation copies what it would overwrite" with scenarios {
  expected = """
    // perm(2, 0, 1): 3 complex samples to 3 channels
    // Cost: 0 operations (0 additions, 0 multiplications, 0 negations)
    // Search: the cheapest of 1 breakdown, with none left to try
    // Check: equals the direct matrix on 6 unit inputs, in exact arithmetic
    // Fixed point: 10-bit samples, 15-bit fractions, 10-bit values
    //   error for any samples: at most 0.00
    #include <stdint.h>
    void transform(int32_t *restrict x_re, int32_t *restrict x_im)
    \{
      const int32_t t0 = x_re[0];  // 10-bit
      const int32_t t1 = x_im[0];  // 10-bit
      const int32_t t2 = x_re[1];  // 10-bit
      const int32_t t3 = x_im[1];  // 10-bit
      x_re[0] = x_re[2]; x_im[0] = x_im[2];  // channel 0
      x_re[1] = t0; x_im[1] = t1;  // channel 1
      x_re[2] = t2; x_im[2] = t3;  // channel 2
    }

    """
  expect run_tool("'perm(2, 0, 1)' --in-place --fixed 10") == CommandResult { stdout: expected }
}

test "--in-place works with --max-error" with scenarios {
  expected = """
    // F(2): 2 complex samples to 2 channels
    // Cost: 4 operations (4 additions, 0 multiplications, 0 negations)
    // Search: the cheapest of 1 breakdown, with none left to try
    // Check: equals the direct matrix on 4 unit inputs, in exact arithmetic
    // Fixed point: 8-bit samples, 1-bit fractions, 9-bit values
    //   error for any samples: at most 0.00
    #include <stdint.h>
    void transform(int32_t *restrict x_re, int32_t *restrict x_im)
    \{
      const int32_t t0 = x_re[0] + x_re[1];  // 9-bit
      const int32_t t1 = x_im[0] + x_im[1];  // 9-bit
      const int32_t t2 = x_re[0] - x_re[1];  // 9-bit
      const int32_t t3 = x_im[0] - x_im[1];  // 9-bit
      x_re[0] = t0; x_im[0] = t1;  // channel 0
      x_re[1] = t2; x_im[1] = t3;  // channel 1
    }

    """
  expect run_tool("F(2) --fixed 8 --max-error 0 --in-place") == CommandResult { stdout: expected }
}

test "--in-place changes no refusal" with scenarios {
  (arguments, exit_code, reason) = each(
    ("F(8) --fixed 31", 1, "needs 33 bits"),
    ("diag(i,3) --fixed 31", 1, "temporary t1 needs 33 bits"),
    ("F(8) --fixed 8 --max-error 0", 1, "can't be met"),
    ("diag(1e-400)", 1, "too small"),
    ("F(4) -r bad", 1, "rule by_hand is wrong"),
    ("F(4) -c 4", 2, "no channel 4"),
  )
  files: List<(Str, [u8])> = [("bad", wrong_by_hand)]
  refusal = run_tool("{arguments} --in-place", files)
  expect refusal == CommandResult { exit_code, stderr: run_tool(arguments, files).stderr }
  expect refusal.stderr.contains(reason)
}

test "--in-place takes no value, and the help gives the room that it needs" with scenarios {
  expect run_tool("F(2) --in-place=yes") is CommandResult { exit_code: 2, stdout: "", .. }
  expect run_tool("--help").stdout
    .lines()
    .any(line => line.contains("--in-place") and line.contains("room"))
}
