// These tests run the real main on a simulated machine. So do those in rule_files.tests,
// fixed_point.tests, in_place.tests and passing_over.tests.
import server/scenarios { CommandResult, run_command, start_command }

// Each file is a name and its text.
pub fn run_tool(arguments: Str, files: [(Str, [u8])] = []) -> CommandResult {
  var result = CommandResult {}
  scenarios.run(main, autostart: false, files: files, () => { result = run_command(arguments) })
  result
}

pub const by_hand =
  "rule by_hand: F(4) => kron(F(2), I(2)) * diag(1, 1, 1, -i) * kron(I(2), F(2)) * L(4, 2)"

pub const wrong_by_hand = by_hand.replace("-i", "i")

test "a routine and its report" with scenarios {
  expected = """
    // F(4): 4 real samples to 2 channels
    // Cost: 5 operations (5 additions, 0 multiplications, 0 negations)
    // Search: the cheapest of 2 breakdowns, with none left to try
    //   F(4) by by_hand
    // Check: equals the direct matrix on 4 unit inputs, in exact arithmetic
    //   largest error on those in doubles: 0.0e+00
    void four(const double *restrict x_re,
              double *restrict y_re, double *restrict y_im)
    \{
      const double t0 = x_re[0] + x_re[2];
      const double t1 = x_re[0] - x_re[2];
      const double t2 = x_re[1] + x_re[3];
      const double t3 = x_re[1] - x_re[3];
      const double t4 = t0 + t2;
      y_re[0] = t1; y_im[0] = t3;  // channel 3
      y_re[1] = t4; y_im[1] = 0.0;  // channel 0
    }

    """
  expect run_tool("F(4) -r good --no-standard-rules --real -c 3,0 --name four", [("good", by_hand)])
    == CommandResult { stdout: expected }
}

test "the search starts from the user's rules, and stops at --tries" with scenarios {
  expected = "// Search: the cheapest of 2 breakdowns, stopped by --tries\n//   F(4) by by_hand\n"
  expect run_tool("F(4) -r good --tries 2", [("good", by_hand)]).stdout.contains(expected)
}

test "0 and 1 are recognized by their exact values" with scenarios {
  expected = """
    // diag(1 + w(3, 1) + w(3, 2), sqrt(2) * re(w(8, 1)), 1 + 1e-30): 3 real samples to 3 channels
    // Cost: 1 operation (0 additions, 1 multiplication, 0 negations)
    // Search: the cheapest of 1 breakdown, with none left to try
    // Check: equals the direct matrix on 3 unit inputs, in exact arithmetic
    //   largest error on those in doubles: 0.0e+00
    void transform(const double *restrict x_re,
                   double *restrict y_re, double *restrict y_im)
    \{
      const double t0 = 1.0 * x_re[2];
      y_re[0] = 0.0; y_im[0] = 0.0;  // channel 0
      y_re[1] = x_re[1]; y_im[1] = 0.0;  // channel 1
      y_re[2] = t0; y_im[2] = 0.0;  // channel 2
    }

    """
  expect run_tool("'diag(1 + w(3, 1) + w(3, 2), sqrt(2) * re(w(8, 1)), 1 + 1e-30)' --real")
    == CommandResult { stdout: expected }
}

test "a constant that only rounds to -1 is printed as a multiplication" with scenarios {
  expect run_tool("--real -- -diag(1+1e-30)").stdout.contains("t0 = -1.0 * x_re[0];")
}

test "a formula can be divided by the square root of a large number" with scenarios {
  expected = """
    // F(4)/sqrt(65535): 4 complex samples to 4 channels
    // Cost: 24 operations (16 additions, 8 multiplications, 0 negations)
    // Search: the cheapest of 4 breakdowns, with none left to try
    //   F(4) by split_radix
    // Check: equals the direct matrix on 8 unit inputs, in exact arithmetic
    //   largest error on those in doubles: 0.0e+00
    void transform(const double *restrict x_re, const double *restrict x_im,
                   double *restrict y_re, double *restrict y_im)
    \{
      const double t0 = x_re[0] + x_re[2];
      const double t1 = x_im[0] + x_im[2];
      const double t2 = x_re[0] - x_re[2];
      const double t3 = x_im[0] - x_im[2];
      const double t4 = x_re[1] + x_re[3];
      const double t5 = x_im[1] + x_im[3];
      const double t6 = x_im[3] - x_im[1];
      const double t7 = x_re[3] - x_re[1];
      const double t8 = t0 + t4;
      const double t9 = t1 + t5;
      const double t10 = t0 - t4;
      const double t11 = t1 - t5;
      const double t12 = t2 - t6;
      const double t13 = t3 + t7;
      const double t14 = t2 + t6;
      const double t15 = t3 - t7;
      const double t16 = 0.0039062798026634525 * t8;
      const double t17 = 0.0039062798026634525 * t9;
      const double t18 = 0.0039062798026634525 * t12;
      const double t19 = 0.0039062798026634525 * t13;
      const double t20 = 0.0039062798026634525 * t10;
      const double t21 = 0.0039062798026634525 * t11;
      const double t22 = 0.0039062798026634525 * t14;
      const double t23 = 0.0039062798026634525 * t15;
      y_re[0] = t16; y_im[0] = t17;  // channel 0
      y_re[1] = t18; y_im[1] = t19;  // channel 1
      y_re[2] = t20; y_im[2] = t21;  // channel 2
      y_re[3] = t22; y_im[3] = t23;  // channel 3
    }

    """
  expect run_tool("F(4)/sqrt(65535)") == CommandResult { stdout: expected }
}

test "the square root of a large prime can be raised to -1" with scenarios {
  expected = """
    // F(2)*sqrt(100003)^-1: 2 real samples to 2 channels
    // Cost: 4 operations (2 additions, 2 multiplications, 0 negations)
    // Search: the cheapest of 1 breakdown, with none left to try
    // Check: equals the direct matrix on 2 unit inputs, in exact arithmetic
    //   largest error on those in doubles: 0.0e+00
    void transform(const double *restrict x_re,
                   double *restrict y_re, double *restrict y_im)
    \{
      const double t0 = x_re[0] + x_re[1];
      const double t1 = x_re[0] - x_re[1];
      const double t2 = 0.003162230227070719 * t0;
      const double t3 = 0.003162230227070719 * t1;
      y_re[0] = t2; y_im[0] = 0.0;  // channel 0
      y_re[1] = t3; y_im[1] = 0.0;  // channel 1
    }

    """
  expect run_tool("F(2)*sqrt(100003)^-1 --real") == CommandResult { stdout: expected }
}

test "a refusal says why, and prints no code" with scenarios {
  (arguments, exit_code, message) = each(
    ("F(4", 1, "formula:1:4: expected ')'"),
    ("4", 1, "formula:1:1: expected a matrix, but got 4"),
    (
      "F(4) -r bad",
      1,
      "formula:1:1: in F(4): bad:1:6: rule by_hand is wrong: row 1, column 1 is -w(4, 1) and not w(4, 1)",
    ),
    ("diag(10^-400)", 1, "a constant is too large or too small for a double"),
    ("F(4) -c 4", 2, "there's no channel 4, as they go from 0 to 3"),
    ("F(8) --channels 1..3,2", 2, "channel 2 is requested twice"),
    ("F(4) -r x", 2, "\"x\": no such file or folder"),
  )
  expect run_tool(arguments, [("bad", wrong_by_hand)])
    == CommandResult { exit_code, stderr: "fftgen: {message}\n" }
}

test "a routine that overflows is refused, though its matrix fits in doubles" with scenarios {
  expect run_tool("1e-200*F(2)*diag(1e200,1)*F(2)*diag(1e200,1)") == CommandResult {
    exit_code: 1,
    stderr: "fftgen: channel 0 overflows in doubles when sample 0 is 1\n",
  }
}

test "a bad option is refused" with scenarios {
  arguments = each("", "F(4) --tries 0", "F(4) --name 4x", "F(4) -c 1 -c 2")
  expect run_tool(arguments) is CommandResult { exit_code: 2, stdout: "", .. }
}

test "a reader that goes away ends the tool with 141" with scenarios {
  scenarios.run(main, autostart: false, () => {
    process = start_command("F(2)")
    process.close_output()
    expect process.wait_for_exit(1m) == 141
  })
}
