// Words the report that's printed above a routine.
import printf
import ./check { Agreement }
import ./expand { Problem }
import ./fixed_point { Conversion }
import ./parser
import ./passing_over { Checked }
import ./precision { Precision }
import ./routine { Counts }
import ./search { Outcome }

// A routine in doubles has no conversion.
pub fn lines(
  formula: Str,
  problem: Problem,
  checked: Checked,
  conversion: Conversion?,
) -> List<Text> {
  claim result.get(1) is some(cost) and states(cost, checked.outcome.routine.counts())

  var report: List<Text> = [
    describe_problem(formula, problem),
    describe_cost(checked.outcome.routine.counts()),
  ]
  report.append(describe_search(checked.outcome, checked.searched))
  report.push(describe_check(checked.agreement))
  if conversion is some(fixed) {
    report.append(describe_fixed_point(fixed))
  } else {
    report.push(describe_doubles(checked.agreement))
  }

  report
}

fn describe_problem(formula: Str, problem: Problem) -> Text {
  // Without its comments and line breaks, a formula has nothing that could end or extend a C
  // comment.
  plain = parser.with_lf_endings(formula)
  one_line = plain.lines().flat_map(line => line.cut('#').0.words().list()).join(" ")
  kind = problem.samples.name
  samples = problem.formula.columns.with_noun("{kind} sample", "{kind} samples")
  "{one_line}: {samples} to {problem.channels.size.with_noun("channel", "channels")}"
}

// Whether the line gives the total, and each count under its own name.
pub spec fn states(line: [u8], counts: Counts) -> Bool {
  total = counted(counts.additions + counts.multiplications + counts.negations, "operation")
  additions = counted(counts.additions, "addition")
  multiplications = counted(counts.multiplications, "multiplication")
  negations = counted(counts.negations, "negation")
  line == "Cost: " + total + " (" + additions + ", " + multiplications + ", " + negations + ")"
}

spec fn counted(count: Int, noun: [u8]) -> [u8] {
  decimal_with_commas(count) + " " + if count == 1 { noun } else { noun + "s" }
}

fn describe_cost(counts: Counts) -> Text {
  claim states(result, counts)

  parts = [
    counts.additions.with_noun("addition", "additions"),
    counts.multiplications.with_noun("multiplication", "multiplications"),
    counts.negations.with_noun("negation", "negations"),
  ]
  "Cost: {counts.total().with_noun("operation", "operations")} ({parts.join(", ")})"
}

fn describe_search(outcome: Outcome, problem: Problem) -> List<Text> {
  passed_over = problem.transforms.flat_map(transform => {
    transform.passed_over.map(rule => "  passed over for {transform.label}: rule {rule}")
  })

  ending = if not outcome.is_exhaustive {
    "stopped by --tries"
  } else if passed_over.is_empty() {
    "with none left to try"
  } else {
    "with some passed over"
  }

  var lines: List<Text> = [
    "Search: the cheapest of {outcome.tried.size.with_noun("breakdown", "breakdowns")}, {ending}",
  ]
  for id in search.used_transforms(problem, outcome.plan) {
    transform = problem.transforms[id]
    if transform.breakdowns.size + transform.passed_over.size > 1 {
      lines.push("  {transform.label} by {transform.breakdowns[outcome.plan[id]].label}")
    }
  }

  lines + passed_over
}

fn describe_check(agreement: Agreement) -> Text {
  inputs = agreement.unit_inputs.with_noun("unit input", "unit inputs")
  "Check: equals the direct matrix on {inputs}, in exact arithmetic"
}

fn describe_doubles(agreement: Agreement) -> Text {
  "  largest error on those in doubles: {printf.format_double(agreement.worst_error, 'e', 1)}"
}

fn describe_fixed_point(conversion: Conversion) -> List<Text> {
  Precision { sample_bits, fraction_bits } = conversion.quantization.precision
  var value_bits: Int = sample_bits
  for width in conversion.quantization.widths { value_bits = max(value_bits, width) }
  [
    "Fixed point: {sample_bits}-bit samples, {fraction_bits}-bit fractions, {value_bits}-bit values",
    "  error for any samples: at most {conversion.error}",
  ]
}
