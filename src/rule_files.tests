// These tests run the tool on rule files, for their line endings and their patterns.
import server/scenarios { CommandResult }
import ./main { by_hand, run_tool }

test "a rule file can use an earlier one's transforms" with scenarios {
  first = "transform H = matrix([[1, 1], [1, -1]])\n"
  second = "transform B = kron(H, H)\nrule stages: B => kron(H, I(2)) * kron(I(2), H)\n"
  expected = """
    // B: 4 real samples to 1 channel
    // Cost: 3 operations (3 additions, 0 multiplications, 0 negations)
    // Search: the cheapest of 1 breakdown, stopped by --tries
    //   B by stages
    // Check: equals the direct matrix on 4 unit inputs, in exact arithmetic
    //   largest error on those in doubles: 0.0e+00
    void transform(const double *restrict x_re,
                   double *restrict y_re, double *restrict y_im)
    \{
      const double t0 = x_re[0] - x_re[1];
      const double t1 = x_re[2] - x_re[3];
      const double t2 = t0 - t1;
      y_re[0] = t2; y_im[0] = 0.0;  // channel 3
    }

    """
  expect run_tool(
    "B -r a.rules --rules b.rules --no-standard-rules --real --channels 3 --tries 1",
    [("a.rules", first), ("b.rules", second)],
  ) == CommandResult { stdout: expected }
}

test "a rule file can have a byte-order mark and CR LF" with scenarios {
  windows = "\u{feff}# Saved with a byte-order mark.\r\n{by_hand}\r\n"
  expect run_tool("F(4) -r a", [("a", windows)]) == run_tool("F(4) -r a", [("a", by_hand)])
}

test "a lone CR ends a comment in a rule file" with scenarios {
  expected = """
    // A: 2 complex samples to 2 channels
    // Cost: 6 operations (4 additions, 2 multiplications, 0 negations)
    // Search: the cheapest of 1 breakdown, with none left to try
    // Check: equals the direct matrix on 4 unit inputs, in exact arithmetic
    //   largest error on those in doubles: 0.0e+00
    void transform(const double *restrict x_re, const double *restrict x_im,
                   double *restrict y_re, double *restrict y_im)
    \{
      const double t0 = 2.0 * x_re[1];
      const double t1 = x_re[0] + t0;
      const double t2 = 2.0 * x_im[1];
      const double t3 = x_im[0] + t2;
      const double t4 = x_re[0] - t0;
      const double t5 = x_im[0] - t2;
      y_re[0] = t1; y_im[0] = t3;  // channel 0
      y_re[1] = t4; y_im[1] = t5;  // channel 1
    }

    """
  expect run_tool("A -r a.rules", [
    ("a.rules", "transform A = F(2) # first stage\r * diag(1, 2)\r"),
  ]) == CommandResult { stdout: expected }
}

test "a lone CR counts as a line, and so does CR LF" with scenarios {
  expect run_tool("A -r a.rules", [
    ("a.rules", "# one\r\n# two\rtransform A = F(2)\n# four\r * Missing(2)\r"),
  ]) == CommandResult { exit_code: 1, stderr: "fftgen: a.rules:5:4: Missing isn't defined\n" }
}

table LineEnding | characters: Str {
  lf             | "\n"
  cr_lf          | "\r\n"
  cr             | "\r"
}

// Each line is a number for `diag`, or else has nothing, or a mistake.
table Line  | content: Str {
  number    | "2,"
  commented | "3, # 4,"
  comment   | "# 5,"
  blank     | " "
  undefined | "Missing,"
}

fn diagonal_of(lines: [(Line, LineEnding)]) -> Text {
  "diag(1, {lines.map(((line, ending)) => "{line.content}{ending.characters}").join("")})"
}

test "however their lines end, a formula and a rule file give what they do with LF" (
  lines: [(Line, LineEnding); 4],
) with scenarios {
  given = diagonal_of(lines)
  plain = diagonal_of(lines.map(((line, _)) => (line, LineEnding.lf)))
  expect run_tool("A -r a.rules", [("a.rules", "transform A = {given}")])
    == run_tool("A -r a.rules", [("a.rules", "transform A = {plain}")])
  expect run_tool("'{given}'") == run_tool("'{plain}'")
}

const quarter_turn = "transform R(z) = diag(1, z)\nrule quarter: R(i) => diag(1, w(4, 3))\n"

test "a rule for R(i) isn't applied to R(2)" with scenarios {
  expected = """
    // R(2): 2 complex samples to 2 channels
    // Cost: 2 operations (0 additions, 2 multiplications, 0 negations)
    // Search: the cheapest of 1 breakdown, with none left to try
    // Check: equals the direct matrix on 4 unit inputs, in exact arithmetic
    //   largest error on those in doubles: 0.0e+00
    void transform(const double *restrict x_re, const double *restrict x_im,
                   double *restrict y_re, double *restrict y_im)
    \{
      const double t0 = 2.0 * x_re[1];
      const double t1 = 2.0 * x_im[1];
      y_re[0] = x_re[0]; y_im[0] = x_im[0];  // channel 0
      y_re[1] = t0; y_im[1] = t1;  // channel 1
    }

    """
  expect run_tool("R(2) -r a.rules", [("a.rules", quarter_turn)])
    == CommandResult { stdout: expected }
}

test "a rule for R(i) is applied to R(i)" with scenarios {
  expected = """
    // diag(R(i), R(3)): 4 complex samples to 4 channels
    // Cost: 3 operations (0 additions, 2 multiplications, 1 negation)
    // Search: the cheapest of 2 breakdowns, with none left to try
    //   R(-w(4, 1)) by quarter
    // Check: equals the direct matrix on 8 unit inputs, in exact arithmetic
    //   largest error on those in doubles: 0.0e+00
    void transform(const double *restrict x_re, const double *restrict x_im,
                   double *restrict y_re, double *restrict y_im)
    \{
      const double t0 = -x_im[1];
      const double t1 = 3.0 * x_re[3];
      const double t2 = 3.0 * x_im[3];
      y_re[0] = x_re[0]; y_im[0] = x_im[0];  // channel 0
      y_re[1] = t0; y_im[1] = x_re[1];  // channel 1
      y_re[2] = x_re[2]; y_im[2] = x_im[2];  // channel 2
      y_re[3] = t1; y_im[3] = t2;  // channel 3
    }

    """
  expect run_tool("'diag(R(i), R(3))' -r a.rules", [("a.rules", quarter_turn)])
    == CommandResult { stdout: expected }
}

test "a pattern i is a name where the definition's parameter is i" with scenarios {
  expected = """
    // S(2): 2 complex samples to 2 channels
    // Cost: 2 operations (0 additions, 2 multiplications, 0 negations)
    // Search: the cheapest of 2 breakdowns, with none left to try
    //   S(2) by same
    // Check: equals the direct matrix on 4 unit inputs, in exact arithmetic
    //   largest error on those in doubles: 0.0e+00
    void transform(const double *restrict x_re, const double *restrict x_im,
                   double *restrict y_re, double *restrict y_im)
    \{
      const double t0 = 2.0 * x_re[1];
      const double t1 = 2.0 * x_im[1];
      y_re[0] = x_re[0]; y_im[0] = x_im[0];  // channel 0
      y_re[1] = t0; y_im[1] = t1;  // channel 1
    }

    """
  expect run_tool("S(2) -r a.rules", [
    ("a.rules", "transform S(i) = diag(1, i)\nrule same: S(i) => diag(1, i)\n"),
  ]) == CommandResult { stdout: expected }
}
