// The whole job, from a formula's text to a checked routine and its report.
import ./accuracy { Reference }
import ./builder { Samples }
import ./c_code { Format, FunctionName, Interface }
import ./channels
import ./check
import ./constants { Constants }
import ./evaluate { Evaluator }
import ./expand { Problem }
import ./fixed_point { Conversion, Goal }
import ./library { Library }
import ./parser
import ./passing_over { Effort }
import ./report
import ./routine { Routine }
import ./search { Tries }
import ./storing { Placement }
import ./work { WorkLimit }

pub data Request {
  formula: Text,
  channels: Text?,
  samples: Samples,
  max_tries: Tries,
  name: FunctionName,
  fixed: Goal? = none,
  placement: Placement = :separate,

  // No option sets this. Only tests do, so that a small formula can reach the limit.
  work_limit: WorkLimit = work.reasonable_limit,
}

pub fn source_file(request: Request, take library: Library) -> Text {
  // A routine is only written out after it has matched the direct matrix.
  claim before c_code.function(declared, written, constants, _) {
    any check.compare(checked, posed, known, _) returned _ {
      checked == written
        and posed.channels == declared.channels
        and posed.samples == declared.samples
        and identical(known, constants)
    }
  }

  // No operation is written out whose result goes unused.
  claim before c_code.function(_, written, _, _) { written.uses_every_step() }

  // With --fixed, a routine is only written out with widths that hold for samples of that size.
  claim before c_code.function(_, written, _, written_as) {
    if request.fixed is some(goal) {
      written_as is :fixed_point(used)
        and used.is_safe_for(written)
        and used.precision.sample_bits == goal.sample_bits
    } else {
      written_as is :doubles
    }
  }

  // The file is a report and then the code, and the report has the counts of that code's routine.
  claim if succeeds {
    any c_code.function(declared, written, _, written_as) returned lines {
      any listing(comments, listed) returned text {
        result == text
          and listed == written_as.preamble(declared.name, written) + lines
          and comments.get(1) is some(cost)
          and report.states(cost, written.counts())
      }
    }
  }

  var evaluator = Evaluator(library)
  formula = evaluator.formula(parser.parse_formula("formula", request.formula))
  problem = Problem {
    channels: channels.parse(request.channels, formula.rows),
    formula,
    transforms: evaluator.transforms,
    samples: request.samples,
  }

  effort = Effort { max_tries: request.max_tries, work_limit: request.work_limit }
  checked = passing_over.checked_routine(problem, effort, evaluator.constants)
  routine = checked.outcome.routine
  c_code.check_constants(routine, checked.constants)
  conversion = in_fixed_point(request.fixed, routine, problem, checked.constants)

  comments = report.lines(request.formula, problem, checked, conversion)
  format: Format = if conversion is some(fixed) {
    :fixed_point(fixed.quantization)
  } else {
    :doubles
  }

  interface = Interface {
    name: request.name,
    samples: problem.samples,
    channels: problem.channels,
    placement: request.placement,
  }

  code = c_code.function(interface, routine, checked.constants, format)
  listing(comments, format.preamble(request.name, routine) + code)
}

fn in_fixed_point(
  fixed: Goal?,
  routine: Routine,
  problem: Problem,
  constants: Constants,
) -> Conversion? {
  goal = try fixed
  fixed_point.convert(goal, routine, Reference(problem, constants), constants)
}

fn listing(comments: [Text], code: [Text]) -> Text {
  claim result
    == comments.flat_map(line => "// {line}\n".bytes) + code.flat_map(line => "{line}\n".bytes)

  var text = ""
  for line in comments { text.add("// {line}\n") }
  for line in code { text.add("{line}\n") }
  text
}
