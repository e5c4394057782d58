// What a reader sees in a line of the function's body. This is only for claims.
part of c_code

// In fixed point, a multiplication is a call. A sign in a multiplication belongs to its constant.
pub spec fn multiplies(line: [u8]) -> Bool { line.has('*') or line.has('(') }

pub spec fn adds(line: [u8]) -> Bool {
  not multiplies(line) and (line.has('+') or (has_minus(line) and not has_leading_minus(line)))
}

pub spec fn negates(line: [u8]) -> Bool { not multiplies(line) and has_leading_minus(line) }

// The hyphen in a comment such as `// 9-bit` isn't one.
spec fn has_minus(line: [u8]) -> Bool { line[..line.find_or_end('/')].has('-') }

spec fn has_leading_minus(line: [u8]) -> Bool { line.get(line.find_or_end('=') + 2) == '-' }

pub spec fn has_counts(lines: [Text], counts: Counts) -> Bool {
  lines.count(line => adds(line)) == counts.additions
    and lines.count(line => multiplies(line)) == counts.multiplications
    and lines.count(line => negates(line)) == counts.negations
}

// This leaves out how a double is written.
pub spec fn assigns(line: [u8], number: Int, step: Step, name: [u8], format: Format) -> Bool {
  opaque
  (left, right) = (name_of(step.operands().0, format), name_of(step.operands().1, format))
  var start = "  const double t" + signed_decimal(number) + " = ", end: [u8] = ";"
  if format is :fixed_point(fixed) {
    width = fixed.widths.get(number) else return false
    start = "  const int32_t t" + signed_decimal(number) + " = "
    end = ";  // " + signed_decimal(width) + "-bit"
  }

  match step {
    :add(_, _) => line == start + left + " + " + right + end
    :subtract(_, _) => line == start + left + " - " + right + end
    :negate(_) => line == start + "-" + right + end
    :multiply(factor, _) if format is :fixed_point(fixed) => fixed.multipliers.get(factor)
        is some(k)
      and line == start + name + "_times(" + signed_decimal(k.value()) + ", " + right + ")" + end
    :multiply(_, _) => line.starts_with(start) and line.ends_with(" * " + right + end)
  }
}

// In fixed point, a copy is as wide as the samples are.
pub spec fn copies(line: [u8], number: Int, input: Input, format: Format) -> Bool {
  opaque
  statement = "t" + signed_decimal(number) + " = " + name_of(:input(input), format) + ";"
  :fixed_point(fixed) = format else return line == "  const double " + statement
  width = signed_decimal(fixed.precision.sample_bits)
  line == "  const int32_t " + statement + "  // " + width + "-bit"
}

pub spec fn stores(
  line: [u8],
  at: Int,
  output: Output,
  channel: Int,
  format: Format,
  placement: Placement,
) -> Bool {
  opaque
  arrays: [u8] = if placement == :in_place { "x" } else { "y" }
  re = arrays + "_re[" + signed_decimal(at) + "] = " + name_of(output.re, format)
  im = arrays + "_im[" + signed_decimal(at) + "] = " + name_of(output.im, format)
  line == "  " + re + "; " + im + ";  // channel " + signed_decimal(channel)
}

spec fn name_of(source: Operand, format: Format) -> [u8] {
  claim not result.has('+') and not result.has('-') and not result.has('*') and result.size > 0
  claim not result.has('(') and not result.has('/')

  match source {
    :input(input) if input.part == :re => "x_re[" + signed_decimal(input.sample) + "]"
    :input(input) => "x_im[" + signed_decimal(input.sample) + "]"
    :temporary(number) => "t" + signed_decimal(number)
    :zero if format is :doubles => "0.0"
    :zero => "0"
  }
}
