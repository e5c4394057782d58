// These tests run the tool with --fixed.
import server/scenarios { CommandResult }
import ./main { run_tool, wrong_by_hand }

test "a fixed-point routine with no multiplication has no helper" with scenarios {
  expected = """
    // F(4): 4 real samples to 2 channels
    // Cost: 5 operations (5 additions, 0 multiplications, 0 negations)
    // Search: the cheapest of 4 breakdowns, with none left to try
    //   F(4) by split_radix
    // Check: equals the direct matrix on 4 unit inputs, in exact arithmetic
    // Fixed point: 8-bit samples, 15-bit fractions, 10-bit values
    //   error for any samples: at most 0.00
    #include <stdint.h>
    void transform(const int8_t *restrict x_re,
                   int32_t *restrict y_re, int32_t *restrict y_im)
    \{
      const int32_t t0 = x_re[0] + x_re[2];  // 9-bit
      const int32_t t1 = x_re[0] - x_re[2];  // 9-bit
      const int32_t t2 = x_re[1] + x_re[3];  // 9-bit
      const int32_t t3 = x_re[3] - x_re[1];  // 9-bit
      const int32_t t4 = t0 + t2;  // 10-bit
      y_re[0] = t4; y_im[0] = 0;  // channel 0
      y_re[1] = t1; y_im[1] = t3;  // channel 1
    }

    """
  expect run_tool("F(4) --real --channels 0,1 --fixed 8") == CommandResult { stdout: expected }
}

test "a fixed-point routine's helper is named after it" with scenarios {
  expected = """
    // F(3): 3 complex samples to 3 channels
    // Cost: 16 operations (12 additions, 4 multiplications, 0 negations)
    // Search: the cheapest of 2 breakdowns, with none left to try
    //   F(3) by symmetry
    // Check: equals the direct matrix on 6 unit inputs, in exact arithmetic
    // Fixed point: 12-bit samples, 15-bit fractions, 14-bit values
    //   error for any samples: at most 1.01
    #include <stdint.h>
    static inline int32_t three_times(int64_t k, int32_t x)
    \{
      const int64_t p = k * x;
      return (int32_t)((p + 16384 - (p < 0)) >> 15);
    }
    void three(const int16_t *restrict x_re, const int16_t *restrict x_im,
               int32_t *restrict y_re, int32_t *restrict y_im)
    \{
      const int32_t t0 = x_re[1] + x_re[2];  // 13-bit
      const int32_t t1 = x_im[1] + x_im[2];  // 13-bit
      const int32_t t2 = x_re[1] - x_re[2];  // 13-bit
      const int32_t t3 = x_im[1] - x_im[2];  // 13-bit
      const int32_t t4 = x_re[0] + t0;  // 14-bit
      const int32_t t5 = x_im[0] + t1;  // 14-bit
      const int32_t t6 = three_times(16384, t0);  // 12-bit
      const int32_t t7 = x_re[0] - t6;  // 13-bit
      const int32_t t8 = three_times(16384, t1);  // 12-bit
      const int32_t t9 = x_im[0] - t8;  // 13-bit
      const int32_t t10 = three_times(28378, t3);  // 13-bit
      const int32_t t11 = t7 + t10;  // 14-bit
      const int32_t t12 = three_times(28378, t2);  // 13-bit
      const int32_t t13 = t9 - t12;  // 14-bit
      const int32_t t14 = t7 - t10;  // 14-bit
      const int32_t t15 = t9 + t12;  // 14-bit
      y_re[0] = t4; y_im[0] = t5;  // channel 0
      y_re[1] = t11; y_im[1] = t13;  // channel 1
      y_re[2] = t14; y_im[2] = t15;  // channel 2
    }

    """
  expect run_tool("F(3) --name three --fixed 12") == CommandResult { stdout: expected }
}

test "a multiplication stays, whatever its constant rounds to" with scenarios {
  expected = """
    // diag(3/8, -3/8, 3/8 - 1e-30, 1/100, 99/100, -1, 3): 7 real samples to 7 channels
    // Cost: 7 operations (0 additions, 6 multiplications, 1 negation)
    // Search: the cheapest of 1 breakdown, with none left to try
    // Check: equals the direct matrix on 7 unit inputs, in exact arithmetic
    // Fixed point: 4-bit samples, 2-bit fractions, 6-bit values
    //   error for any samples: at most 1.50
    #include <stdint.h>
    static inline int32_t transform_times(int64_t k, int32_t x)
    \{
      const int64_t p = k * x;
      return (int32_t)((p + 2 - (p < 0)) >> 2);
    }
    void transform(const int8_t *restrict x_re,
                   int32_t *restrict y_re, int32_t *restrict y_im)
    \{
      const int32_t t0 = transform_times(2, x_re[0]);  // 4-bit
      const int32_t t1 = transform_times(-2, x_re[1]);  // 4-bit
      const int32_t t2 = transform_times(1, x_re[2]);  // 3-bit
      const int32_t t3 = transform_times(0, x_re[3]);  // 1-bit
      const int32_t t4 = transform_times(4, x_re[4]);  // 4-bit
      const int32_t t5 = -x_re[5];  // 5-bit
      const int32_t t6 = transform_times(12, x_re[6]);  // 6-bit
      y_re[0] = t0; y_im[0] = 0;  // channel 0
      y_re[1] = t1; y_im[1] = 0;  // channel 1
      y_re[2] = t2; y_im[2] = 0;  // channel 2
      y_re[3] = t3; y_im[3] = 0;  // channel 3
      y_re[4] = t4; y_im[4] = 0;  // channel 4
      y_re[5] = t5; y_im[5] = 0;  // channel 5
      y_re[6] = t6; y_im[6] = 0;  // channel 6
    }

    """
  expect run_tool(
    "'diag(3/8, -3/8, 3/8 - 1e-30, 1/100, 99/100, -1, 3)' --real --fixed 4 --fraction-bits 2"
  ) == CommandResult { stdout: expected }
}

test "work for unwanted channels can't make a routine too wide" with scenarios {
  expected = """
    // diag(2, F(4)): 5 real samples to 1 channel
    // Cost: 1 operation (0 additions, 1 multiplication, 0 negations)
    // Search: the cheapest of 4 breakdowns, with none left to try
    //   F(4) by split_radix
    // Check: equals the direct matrix on 5 unit inputs, in exact arithmetic
    // Fixed point: 31-bit samples, 15-bit fractions, 32-bit values
    //   error for any samples: at most 0.00
    #include <stdint.h>
    static inline int32_t transform_times(int64_t k, int32_t x)
    \{
      const int64_t p = k * x;
      return (int32_t)((p + 16384 - (p < 0)) >> 15);
    }
    void transform(const int32_t *restrict x_re,
                   int32_t *restrict y_re, int32_t *restrict y_im)
    \{
      const int32_t t0 = transform_times(65536, x_re[0]);  // 32-bit
      y_re[0] = t0; y_im[0] = 0;  // channel 0
    }

    """
  expect run_tool("'diag(2, F(4))' --real --channels 0 --fixed 31")
    == CommandResult { stdout: expected }
}

test "a fixed-point refusal says why, and prints no code" with scenarios {
  (arguments, message) = each(
    ("F(4) --fixed 31", "temporary t8 needs 33 bits, but fixed point has 32"),
    ("diag(-1) --fixed 32", "temporary t0 needs 33 bits, but fixed point has 32"),
    (
      "diag(3,65536) --real --fixed 2",
      "the constant K for t1 needs 33 bits, but fixed point has 32",
    ),
    ("diag(1e300) --fixed 2", "the constant K for t0 needs 1013 bits, but fixed point has 32"),
  )
  expect run_tool(arguments) == CommandResult { exit_code: 1, stderr: "fftgen: {message}\n" }
}

test "an unwanted channel's constant isn't refused, and the values are as wide as the samples"
    with scenarios {
  expect run_tool("diag(1e300,1e-400,1/8) -c 2 --fixed 32").stdout.contains("32-bit values")
}

test "what's refused in doubles is refused in fixed point" with scenarios {
  formula = each("diag(1e-400)", "diag(1e9,1e-400)", "diag(1e400)", "F(4) -r bad", "F(4) -c 4")
  files: List<(Str, [u8])> = [("bad", wrong_by_hand)]
  refusal = run_tool(formula, files)
  expect refusal.exit_code != 0
  expect run_tool("{formula} --fixed 8", files) == refusal
  expect run_tool("{formula} --fixed 8 --max-error 0", files) == refusal
}

test "a bad fixed-point option is refused by name" with scenarios {
  (options, names) = each(
    ("--fixed 1", "--fixed"),
    ("--fixed 33", "--fixed"),
    ("--fixed 8.5", "--fixed"),
    ("--fixed 8 --fraction-bits 0", "--fraction-bits"),
    ("--fixed 8 --fraction-bits 31", "--fraction-bits"),
    ("--fraction-bits 12", "--fraction-bits --fixed"),
    ("--fixed 8 --max-error 0.125", "--max-error"),
    ("--fixed 8 --max-error -1", "--max-error"),
    ("--max-error 1", "--max-error --fixed"),
    ("--fixed 8 --fraction-bits 15 --max-error 1", "--fraction-bits --max-error"),
    ("--fraction-bits 15 --max-error 1", "--fraction-bits --max-error --fixed"),
  )
  refusal = run_tool("F(4) {options}")
  expect refusal is CommandResult { exit_code: 2, stdout: "", .. }
  expect names.words().all(name => refusal.stderr.lines()[0].contains(name))
}

test "--max-error takes the fewest fraction bits that will do" with scenarios {
  expected = """
    // F(8): 8 real samples to 2 channels
    // Cost: 12 operations (10 additions, 2 multiplications, 0 negations)
    // Search: the cheapest of 21 breakdowns, with none left to try
    //   F(8) by decimation_in_time, k = 2
    //   F(4) by split_radix
    // Check: equals the direct matrix on 8 unit inputs, in exact arithmetic
    // Fixed point: 8-bit samples, 8-bit fractions, 11-bit values
    //   error for any samples: at most 0.54
    #include <stdint.h>
    static inline int32_t transform_times(int64_t k, int32_t x)
    \{
      const int64_t p = k * x;
      return (int32_t)((p + 128 - (p < 0)) >> 8);
    }
    void transform(const int8_t *restrict x_re,
                   int32_t *restrict y_re, int32_t *restrict y_im)
    \{
      const int32_t t0 = x_re[0] - x_re[4];  // 9-bit
      const int32_t t1 = x_re[6] - x_re[2];  // 9-bit
      const int32_t t2 = x_re[1] - x_re[5];  // 9-bit
      const int32_t t3 = x_re[7] - x_re[3];  // 9-bit
      const int32_t t4 = t2 + t3;  // 10-bit
      const int32_t t5 = t3 - t2;  // 10-bit
      const int32_t t6 = transform_times(181, t4);  // 10-bit
      const int32_t t7 = t0 + t6;  // 11-bit
      const int32_t t8 = transform_times(181, t5);  // 10-bit
      const int32_t t9 = t1 + t8;  // 11-bit
      const int32_t t10 = t0 - t6;  // 11-bit
      const int32_t t11 = t8 - t1;  // 11-bit
      y_re[0] = t10; y_im[0] = t11;  // channel 3
      y_re[1] = t7; y_im[1] = t9;  // channel 1
    }

    """
  expect run_tool("F(8) --real --channels 3,1 --fixed 8 --max-error 0.75")
    == CommandResult { stdout: expected }
}

test "--max-error can be met exactly, and passes over what's refused" with scenarios {
  (arguments, fraction_bits) = each(
    ("F(8) --real -c 3,1 --fixed 8 --max-error 0.54", 8),
    ("F(4) --fixed 8 --max-error 0", 1),
    ("diag(1+2^-30) --fixed 31 --max-error 0.5", 30),
    ("diag(-0.99) --fixed 32 --max-error 99999999999999999999", 6),  // With fewer, K is -2^Q.
  )
  expect run_tool(arguments).stdout.contains(" {fraction_bits}-bit fractions")
}

test "a --max-error that can't be met says why" with scenarios {
  (arguments, reason) = each(
    ("F(8) --real --channels 3,1 --fixed 8", "the least error is 0.51"),
    ("F(4) --fixed 31", "a temporary or a constant always needs more than 32 bits"),
  )
  expect run_tool("{arguments} --max-error 0.5") == CommandResult {
    exit_code: 1,
    stderr: "fftgen: --max-error 0.50 can't be met: with 1 to 30 fraction bits, {reason}\n",
  }
}
