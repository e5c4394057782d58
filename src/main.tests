// These tests run the real main on a simulated machine.
import server/scenarios { CommandResult, run_command, start_command }

const by_hand =
  "rule by_hand: F(4) => kron(F(2), I(2)) * diag(1, 1, 1, -i) * kron(I(2), F(2)) * L(4, 2)"

fn with_tool(scene: fn()) {
  scenarios.run(
    main,
    autostart: false,
    files: [
      ("good", by_hand),
      ("bad", by_hand.replace("-i", "i")),
      ("windows", "\u{feff}# Saved with a byte-order mark.\r\n{by_hand}\r\n"),
    ],
    scene,
  )
}

test "a routine and its report" with scenarios {
  expected = """
    // F(4): 4 real samples to 2 channels
    // Cost: 5 operations (5 additions, 0 multiplications, 0 negations)
    // Search: the cheapest of 2 breakdowns, with none left to try
    //   F(4) by by_hand
    // Check: equals the direct matrix on 4 unit inputs, in exact arithmetic
    //   largest error on those in doubles: 0.0e+00
    void four(const double *restrict x_re,
              double *restrict y_re, double *restrict y_im)
    \{
      const double t0 = x_re[0] + x_re[2];
      const double t1 = x_re[0] - x_re[2];
      const double t2 = x_re[1] + x_re[3];
      const double t3 = x_re[1] - x_re[3];
      const double t4 = t0 + t2;
      y_re[0] = t1; y_im[0] = t3;  // channel 3
      y_re[1] = t4; y_im[1] = 0.0;  // channel 0
    }

    """
  with_tool(() => {
    expect run_command("F(4) -r good --no-standard-rules --real -c 3,0 --name four")
      == CommandResult { stdout: expected }
  })
}

test "the search starts from the user's rules, and stops at --tries" with scenarios {
  expected = "// Search: the cheapest of 2 breakdowns, stopped by --tries\n//   F(4) by by_hand\n"
  with_tool(() => {
    expect run_command("F(4) -r good --tries 2").stdout.contains(expected)
  })
}

test "a rule file can have a byte-order mark and CR LF" with scenarios {
  with_tool(() => {
    expect run_command("F(4) -r windows") == run_command("F(4) -r good")
  })
}

test "a constant that only rounds to -1 is printed as a multiplication" with scenarios {
  with_tool(() => {
    expect run_command("--real -- -diag(1+1e-30)").stdout.contains("t0 = -1.0 * x_re[0];")
  })
}

test "a refusal says why, and prints no code" with scenarios {
  (arguments, exit_code, message) = each(
    ("F(4", 1, "formula:1:4: expected ')'"),
    ("4", 1, "formula:1:1: expected a matrix, but got 4"),
    (
      "F(4) -r bad",
      1,
      "formula:1:1: in F(4): bad:1:6: rule by_hand is wrong: row 1, column 1 is -w(4, 1) and not w(4, 1)",
    ),
    ("diag(10^-400)", 1, "a constant is too large or too small for a double"),
    ("F(4) -c 4", 2, "there's no channel 4, as they go from 0 to 3"),
    ("F(4) -r x", 2, "\"x\": no such file or folder"),
  )
  with_tool(() => {
    expect run_command(arguments) == CommandResult { exit_code, stderr: "fftgen: {message}\n" }
  })
}

test "a routine that overflows is refused, though its matrix fits in doubles" with scenarios {
  with_tool(() => {
    expect run_command("1e-200*F(2)*diag(1e200,1)*F(2)*diag(1e200,1)") == CommandResult {
      exit_code: 1,
      stderr: "fftgen: channel 0 overflows in doubles when sample 0 is 1\n",
    }
  })
}

test "a bad option is refused" with scenarios {
  arguments = each("", "F(4) --tries 0", "F(4) --name 4x", "F(4) -c 1 -c 2")
  with_tool(() => {
    expect run_command(arguments) is CommandResult { exit_code: 2, stdout: "", .. }
  })
}

test "a reader that goes away ends the tool with 141" with scenarios {
  with_tool(() => {
    process = start_command("F(2)")
    process.close_output()
    expect process.wait_for_exit(1m) == 141
  })
}
