// fftgen FORMULA [OPTIONS]
//
// Reads the command line and the rule files, and prints the generated routine.
import cli
import io
import system
import ./c_code { ConstantOutOfRange, FunctionName }
import ./channels { BadChannels }
import ./check { Mismatch, Overflow }
import ./exact { OrderTooLarge }
import ./fixed_point { Fractions, Goal, Unreachable }
import ./generate { Request }
import ./hundredths { Hundredths }
import ./library { Library }
import ./precision { FractionBits, SampleBits }
import ./quantization { TooWide }
import ./search { Tries }
import ./syntax { Mistake }

const byte_order_mark = "\u{feff}"
const default_fraction_bits = 15

// Expands a matrix formula, such as 'F(16)', into straight-line C.
data Options {
  formula: Text,
  rules: List<cli.File>,             // read transforms and rules from this file
  channels: Text?,                   // compute only these channels, as in 0,4..7
  real: Bool,                        // the samples have no imaginary part
  in_place: Bool,                    // overwrite the samples, given room for max(samples, channels)
  tries: Tries = 500,                // try at most this many breakdowns
  name: FunctionName = "transform",  // the C function's name
  no_standard_rules: Bool,           // break transforms down only by your own rules
  fixed: SampleBits?,                // use fixed point, for samples of this many bits
  fraction_bits: FractionBits?,      // give constants this many fraction bits, 15 by default
  max_error: Hundredths?,            // use the fewest fraction bits whose error is at most this
}
  where fraction_bits is none or max_error is none,
    "--fixed takes --fraction-bits or --max-error, but not both",
    max_error is none or fixed is not none, "--max-error needs --fixed",
    fraction_bits is none or fixed is not none, "--fraction-bits needs --fixed"

Options is cli.Cli {
  formula as "FORMULA",
  rules as "-r --rules",
  channels as "-c --channels LIST",
  name as "--name NAME",
  fixed as "--fixed B",
  fraction_bits as "--fraction-bits Q",
  max_error as "--max-error E"
}

fn Options.fixed_point(self) -> Goal? {
  fractions: Fractions = if @max_error is some(limit) {
    :max_error(limit)
  } else {
    :bits(@fraction_bits else default_fraction_bits)
  }

  Goal { sample_bits: try @fixed, fractions }
}

fn run(options: Options) -> Text {
  var library = Library()
  for file in options.rules {
    library.add(file.text(), io.read_text(file.path()).trim_prefix(byte_order_mark))
  }

  // These come last, so that the search starts from the user's rules.
  if not options.no_standard_rules { library.add_standard_rules() }

  request = Request {
    formula: options.formula,
    channels: options.channels,
    samples: if options.real { :real } else { :complex },
    max_tries: options.tries,
    name: options.name,
    fixed: options.fixed_point(),
    placement: if options.in_place { :in_place } else { :separate },
  }

  generate.source_file(request, library)
}

// Prints the message on standard error, with any control characters escaped, and returns the code.
fn report_error(exit_code: u8, message: Str) -> u8 {
  io.report(exit_code, "fftgen: {system.unquoted_line(message)}")
}

fn main() -> u8 {
  options = cli.read<Options>("fftgen", reject_repeats: true) catch e { return cli.report(e) }
  source = run(options) catch failure {
    return match failure {
      Mistake(_)
        | OrderTooLarge(_)
        | ConstantOutOfRange(_)
        | Overflow(_)
        | TooWide(_)
        | Unreachable(_) => report_error(1, "{failure}")
      BadChannels(_) | io.Error(_) => report_error(2, "{failure}")
      Mismatch(_) => report_error(4, "a bug in fftgen made a wrong routine: {failure}")
    }
  }

  io.with_stdout(print => print(source)) catch e {
    return report_error(3, "the output is incomplete: {e}")
  }

  0
}
