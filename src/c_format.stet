// Everything that's written differently in doubles and in fixed point.
part of c_code

pub type Format = doubles | fixed_point(Quantization)

// The C types of a sample and of any other value, and how to write zero.
data Spelling { sample_type: Str, value_type: Str, zero: Str }

fn Format.spelling(self) -> Spelling {
  match self {
    :doubles => Spelling { sample_type: "double", value_type: "double", zero: "0.0" }
    :fixed_point(quantization) => Spelling {
      sample_type: sample_type(quantization.precision.sample_bits),
      value_type: "int32_t",
      zero: "0",
    }
  }
}

table sample_type(bits: SampleBits) -> Str {
  2..=8  => "int8_t"
  9..=16 => "int16_t"
  else   => "int32_t"
}

// What a temporary holds.
type Origin = step | sample_copy

// Returns the end of a temporary's line. A copy is as wide as the samples are.
fn Format.width_comment(self, number: Size, origin: Origin) -> Text {
  match self {
    :doubles => ""
    :fixed_point(quantization) => {
      width: Int = match origin {
        :step => quantization.widths[number]
        :sample_copy => quantization.precision.sample_bits
      }

      "  // {width}-bit"
    }
  }
}

fn Format.product(
  self,
  factor: Real,
  right: Str,
  name: FunctionName,
  constants: Constants,
) -> Text {
  match self {
    :doubles => "{literal(factor, constants)} * {right}"
    :fixed_point(quantization) =>
      "{name}_times({multiplier_for(factor, quantization.multipliers)}, {right})"
  }
}

// Writes the shortest decimal that reads back as the nearest double.
fn literal(factor: Real, constants: Constants) -> Text {
  require fits_in_double(factor, constants)

  text = "{constants.rounded(factor)}"
  if text.has('.') or text.has('e') { text } else { "{text}.0" }
}

// Returns what has to come before the function.
pub fn Format.preamble(self, name: FunctionName, routine: Routine) -> List<Text> {
  match self {
    :doubles => []
    :fixed_point(quantization) => {
      var lines: List<Text> = ["#include <stdint.h>"]
      if routine.counts().multiplications > 0 { lines.append(helper(name, quantization.precision)) }
      lines
    }
  }
}

fn helper(name: FunctionName, precision: Precision) -> List<Text> {
  [
    "static inline int32_t {name}_times(int64_t k, int32_t x)",
    "\{",
    "  const int64_t p = k * x;",
    "  return (int32_t)((p + {precision.half()} - (p < 0)) >> {precision.fraction_bits});",
    "}",
  ]
}
