// The whole job, from a formula's text to a checked routine and its report.
import printf
import ./builder { Builder, Samples }
import ./c_code { FunctionName }
import ./channels
import ./check { Agreement }
import ./evaluate { Evaluator }
import ./expand { Problem }
import ./library { Library }
import ./parser
import ./routine { Counts }
import ./search { Outcome, Tries }

pub data Request {
  formula: Text,
  channels: Text?,
  samples: Samples,
  max_tries: Tries,
  name: FunctionName,
}

pub fn source_file(request: Request, take library: Library) -> Text {
  // A routine is only written out after it has matched the direct matrix.
  claim before c_code.function(_, written, _, _, _) { check.compare(routine: written) returned _ }

  var evaluator = Evaluator(library)
  formula = evaluator.formula(parser.parse_formula("formula", request.formula))
  problem = Problem {
    channels: channels.parse(request.channels, formula.rows),
    formula,
    transforms: evaluator.transforms,
    samples: request.samples,
  }

  var builder = Builder(evaluator.constants)
  outcome = search.cheapest(problem, request.max_tries, edit builder)
  agreement = check.compare(outcome.routine, problem, builder.constants)

  var report: List<Text> = [
    describe_problem(request.formula, problem),
    describe_cost(outcome.routine.counts()),
  ]
  report.append(describe_search(outcome, problem))
  report.append(describe_check(agreement))
  code = c_code.function(
    request.name, outcome.routine, problem.channels, problem.samples, builder.constants,
  )
  (report.map(line => "// {line}") + code).join("\n") + "\n"
}

fn describe_problem(formula: Str, problem: Problem) -> Text {
  // Without its comments and line breaks, a formula has nothing that could end or extend a C
  // comment.
  one_line = formula.lines().flat_map(line => line.cut('#').0.words().list()).join(" ")
  kind = problem.samples.name
  samples = problem.formula.columns.with_noun("{kind} sample", "{kind} samples")
  "{one_line}: {samples} to {problem.channels.size.with_noun("channel", "channels")}"
}

fn describe_cost(counts: Counts) -> Text {
  parts = [
    counts.additions.with_noun("addition", "additions"),
    counts.multiplications.with_noun("multiplication", "multiplications"),
    counts.negations.with_noun("negation", "negations"),
  ]
  "Cost: {counts.total().with_noun("operation", "operations")} ({parts.join(", ")})"
}

fn describe_search(outcome: Outcome, problem: Problem) -> List<Text> {
  ending = if outcome.is_exhaustive { "with none left to try" } else { "stopped by --tries" }
  var lines: List<Text> = [
    "Search: the cheapest of {outcome.tried.size.with_noun("breakdown", "breakdowns")}, {ending}",
  ]
  for id in search.used_transforms(problem, outcome.plan) {
    transform = problem.transforms[id]
    if transform.breakdowns.size > 1 {
      lines.push("  {transform.label} by {transform.breakdowns[outcome.plan[id]].label}")
    }
  }

  lines
}

fn describe_check(agreement: Agreement) -> List<Text> {
  inputs = agreement.unit_inputs.with_noun("unit input", "unit inputs")
  [
    "Check: equals the direct matrix on {inputs}, in exact arithmetic",
    "  largest error on those in doubles: {printf.format_double(agreement.worst_error, 'e', 1)}",
  ]
}
