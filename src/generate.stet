// The whole job, from a formula's text to a checked routine and its report.
import printf
import ./accuracy { Reference }
import ./builder { Samples }
import ./c_code { FunctionName }
import ./channels
import ./check { Agreement }
import ./constants { Constants }
import ./evaluate { Evaluator }
import ./expand { Problem }
import ./fixed_point { Conversion, Goal }
import ./library { Library }
import ./parser
import ./passing_over { Checked, Effort }
import ./precision { Precision }
import ./routine { Counts, Routine }
import ./search { Outcome, Tries }
import ./storing { Placement }
import ./work { WorkLimit }

pub data Request {
  formula: Text,
  channels: Text?,
  samples: Samples,
  max_tries: Tries,
  name: FunctionName,
  fixed: Goal? = none,
  placement: Placement = :separate,

  // No option sets this. Only tests do, so that a small formula can reach the limit.
  work_limit: WorkLimit = work.reasonable_limit,
}

pub fn source_file(request: Request, take library: Library) -> Text {
  // A routine is only written out after it has matched the direct matrix.
  claim before c_code.function(_, written, outputs, samples, constants, _, _) {
    any check.compare(checked, posed, known, _) returned _ {
      checked == written
        and posed.channels == outputs
        and posed.samples == samples
        and identical(known, constants)
    }
  }

  // No operation is written out whose result goes unused.
  claim before c_code.function(_, written, _, _, _, _, _) { written.uses_every_step() }

  // With --fixed, a routine is only written out with widths that hold for samples of that size.
  claim before c_code.function(_, written, _, _, _, scaled, _) {
    if request.fixed is some(goal) {
      scaled is some(used)
        and used.is_safe_for(written)
        and used.precision.sample_bits == goal.sample_bits
    } else {
      scaled is none
    }
  }

  // The file is a report and then the code, and the report has the counts of that code's routine.
  claim if succeeds {
    any c_code.function(name, written, _, _, _, scaled, _) returned lines {
      any listing(comments, listed) returned text {
        result == text
          and listed == c_code.preamble(name, written, scaled) + lines
          and comments.get(1) is some(cost)
          and states(cost, written.counts())
      }
    }
  }

  var evaluator = Evaluator(library)
  formula = evaluator.formula(parser.parse_formula("formula", request.formula))
  problem = Problem {
    channels: channels.parse(request.channels, formula.rows),
    formula,
    transforms: evaluator.transforms,
    samples: request.samples,
  }

  effort = Effort { max_tries: request.max_tries, work_limit: request.work_limit }
  Checked { searched, outcome, constants, agreement } =
    passing_over.checked_routine(problem, effort, evaluator.constants)
  conversion = in_fixed_point(request.fixed, outcome.routine, problem, constants)

  var report: List<Text> = [
    describe_problem(request.formula, problem),
    describe_cost(outcome.routine.counts()),
  ]
  report.append(describe_search(outcome, searched))
  report.push(describe_check(agreement))
  if conversion is some(fixed) {
    report.append(describe_fixed_point(fixed))
  } else {
    report.push(describe_doubles(agreement))
  }

  scaling = conversion?.scaling
  code = c_code.function(
    request.name, outcome.routine, problem.channels, problem.samples, constants, scaling,
    request.placement,
  )
  listing(report, c_code.preamble(request.name, outcome.routine, scaling) + code)
}

fn in_fixed_point(
  fixed: Goal?,
  routine: Routine,
  problem: Problem,
  constants: Constants,
) -> Conversion? {
  goal = try fixed

  // What's refused in doubles is refused here too, for the same reason.
  c_code.check_constants(routine, constants)
  fixed_point.convert(goal, routine, Reference(problem, constants), constants)
}

fn listing(report: [Text], code: [Text]) -> Text {
  claim result
    == report.flat_map(line => "// {line}\n".bytes) + code.flat_map(line => "{line}\n".bytes)

  var text = ""
  for line in report { text.add("// {line}\n") }
  for line in code { text.add("{line}\n") }
  text
}

fn describe_problem(formula: Str, problem: Problem) -> Text {
  // Without its comments and line breaks, a formula has nothing that could end or extend a C
  // comment.
  plain = parser.with_lf_endings(formula)
  one_line = plain.lines().flat_map(line => line.cut('#').0.words().list()).join(" ")
  kind = problem.samples.name
  samples = problem.formula.columns.with_noun("{kind} sample", "{kind} samples")
  "{one_line}: {samples} to {problem.channels.size.with_noun("channel", "channels")}"
}

// Whether the line gives the total, and each count under its own name.
spec fn states(line: [u8], counts: Counts) -> Bool {
  total = counted(counts.additions + counts.multiplications + counts.negations, "operation")
  additions = counted(counts.additions, "addition")
  multiplications = counted(counts.multiplications, "multiplication")
  negations = counted(counts.negations, "negation")
  line == "Cost: " + total + " (" + additions + ", " + multiplications + ", " + negations + ")"
}

spec fn counted(count: Int, noun: [u8]) -> [u8] {
  decimal_with_commas(count) + " " + if count == 1 { noun } else { noun + "s" }
}

fn describe_cost(counts: Counts) -> Text {
  claim states(result, counts)

  parts = [
    counts.additions.with_noun("addition", "additions"),
    counts.multiplications.with_noun("multiplication", "multiplications"),
    counts.negations.with_noun("negation", "negations"),
  ]
  "Cost: {counts.total().with_noun("operation", "operations")} ({parts.join(", ")})"
}

fn describe_search(outcome: Outcome, problem: Problem) -> List<Text> {
  passed_over = problem.transforms.flat_map(transform => {
    transform.passed_over.map(rule => "  passed over for {transform.label}: rule {rule}")
  })

  ending = if not outcome.is_exhaustive {
    "stopped by --tries"
  } else if passed_over.is_empty() {
    "with none left to try"
  } else {
    "with some passed over"
  }

  var lines: List<Text> = [
    "Search: the cheapest of {outcome.tried.size.with_noun("breakdown", "breakdowns")}, {ending}",
  ]
  for id in search.used_transforms(problem, outcome.plan) {
    transform = problem.transforms[id]
    if transform.breakdowns.size + transform.passed_over.size > 1 {
      lines.push("  {transform.label} by {transform.breakdowns[outcome.plan[id]].label}")
    }
  }

  lines + passed_over
}

fn describe_check(agreement: Agreement) -> Text {
  inputs = agreement.unit_inputs.with_noun("unit input", "unit inputs")
  "Check: equals the direct matrix on {inputs}, in exact arithmetic"
}

fn describe_doubles(agreement: Agreement) -> Text {
  "  largest error on those in doubles: {printf.format_double(agreement.worst_error, 'e', 1)}"
}

fn describe_fixed_point(conversion: Conversion) -> List<Text> {
  Precision { sample_bits, fraction_bits } = conversion.scaling.precision
  var value_bits: Int = sample_bits
  for width in conversion.scaling.widths { value_bits = max(value_bits, width) }
  [
    "Fixed point: {sample_bits}-bit samples, {fraction_bits}-bit fractions, {value_bits}-bit values",
    "  error for any samples: at most {conversion.error}",
  ]
}
