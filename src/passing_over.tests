import server/scenarios { CommandResult }
import ./check { Mismatch }
import ./main { run_tool }
import ./matrix { Breakdown }

// The evaluator refuses a wrong rule, so this stands for a bug in building routines.
test "a wrong routine stops the run, though another breakdown would be right" {
  var constants = Constants()
  doubling = matrix.square(1, :diagonal([constants.complex(exact.whole(2))]))
  breakdowns: List<Breakdown> = [
    Breakdown { label: "wrong", matrix: matrix.identity(1) },
    Breakdown { label: "its definition", matrix: doubling },
  ]
  problem = Problem {
    formula: matrix.square(1, :transform(0)),
    transforms: [Transform { label: "A", breakdowns }],
    channels: [0],
    samples: :real,
  }

  effort = Effort { max_tries: 9, work_limit: work.reasonable_limit }
  expect checked_routine(problem, effort, constants) fails Mismatch { .. }
}

test "one of a rule's breakdowns can be passed over, and another used" with scenarios {
  rules = """
    transform A = diag(1, w(2^30, 1))
    rule turn: A for k in [3, 4] => diag(1, w(2^30, 1) * w(k, 1) * w(k, -1))
    """
  expected = """
    // A: 2 real samples to 2 channels
    // Cost: 2 operations (0 additions, 2 multiplications, 0 negations)
    // Search: the cheapest of 2 breakdowns, with some passed over
    //   A by turn, k = 4
    //   passed over for A: rule turn, k = 3
    // Check: equals the direct matrix on 2 unit inputs, in exact arithmetic
    //   largest error on those in doubles: 0.0e+00
    void transform(const double *restrict x_re,
                   double *restrict y_re, double *restrict y_im)
    \{
      const double t0 = 1.0 * x_re[1];
      const double t1 = -5.8516723170686385e-9 * x_re[1];
      y_re[0] = x_re[0]; y_im[0] = 0.0;  // channel 0
      y_re[1] = t0; y_im[1] = t1;  // channel 1
    }

    """
  expect run_tool("A -r a.rules --real", [("a.rules", rules)]) == CommandResult { stdout: expected }
}

test "a breakdown is passed over for a factor beside it, even with one try" with scenarios {
  rules = """
    transform A = I(2)
    rule thirds: A => diag(1, w(3, 1)) * diag(1, w(3, -1))
    """
  expected = """
    // A * diag(1, w(2^30, 1)): 2 real samples to 2 channels
    // Cost: 2 operations (0 additions, 2 multiplications, 0 negations)
    // Search: the cheapest of 1 breakdown, with some passed over
    //   A by its definition
    //   passed over for A: rule thirds
    // Check: equals the direct matrix on 2 unit inputs, in exact arithmetic
    //   largest error on those in doubles: 0.0e+00
    void transform(const double *restrict x_re,
                   double *restrict y_re, double *restrict y_im)
    \{
      const double t0 = 1.0 * x_re[1];
      const double t1 = -5.8516723170686385e-9 * x_re[1];
      y_re[0] = x_re[0]; y_im[0] = 0.0;  // channel 0
      y_re[1] = t0; y_im[1] = t1;  // channel 1
    }

    """
  expect run_tool("'A * diag(1, w(2^30, 1))' -r a.rules --real --tries 1", [("a.rules", rules)])
    == CommandResult { stdout: expected }
}

test "a wrong rule stops the run, even after one that's passed over" with scenarios {
  rules = """
    transform A = diag(1, w(2^30, 1))
    rule same: A => diag(1, w(2^30, 1))
    rule turn: A => diag(1, w(2^30, 1) * w(3, 1) * w(3, -1))
    rule lazy: A => I(2)
    """
  expect run_tool("A -r a.rules --tries 1", [("a.rules", rules)]) == CommandResult {
    exit_code: 1,
    stderr: "fftgen: formula:1:1: in A: a.rules:4:6: rule lazy is wrong: row 1, column 1 is 1 and not w(1073741824, 1)\n",
  }
}
