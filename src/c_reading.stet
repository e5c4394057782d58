// What a reader sees in a line of the function's body. This is only for claims.
part of c_code

// A sign in a multiplication belongs to its constant.
pub spec fn multiplies(line: [u8]) -> Bool { line.has('*') }

pub spec fn adds(line: [u8]) -> Bool {
  not multiplies(line) and (line.has('+') or (line.has('-') and not has_leading_minus(line)))
}

pub spec fn negates(line: [u8]) -> Bool { not multiplies(line) and has_leading_minus(line) }

spec fn has_leading_minus(line: [u8]) -> Bool { line.get(line.find_or_end('=') + 2) == '-' }

pub spec fn has_counts(lines: [Text], counts: Counts) -> Bool {
  lines.count(line => adds(line)) == counts.additions
    and lines.count(line => multiplies(line)) == counts.multiplications
    and lines.count(line => negates(line)) == counts.negations
}

// This leaves out how a constant is written.
pub spec fn assigns(line: [u8], number: Int, step: Step) -> Bool {
  opaque
  start = "  const double t" + signed_decimal(number) + " = "
  match step {
    :add(left, right) => line == start + name_of(left) + " + " + name_of(right) + ";"
    :subtract(left, right) => line == start + name_of(left) + " - " + name_of(right) + ";"
    :negate(right) => line == start + "-" + name_of(right) + ";"
    :multiply(_, right) => line.starts_with(start) and line.ends_with(" * " + name_of(right) + ";")
  }
}

pub spec fn stores(line: [u8], at: Int, output: Output, channel: Int) -> Bool {
  opaque
  re = "y_re[" + signed_decimal(at) + "] = " + name_of(output.re)
  im = "y_im[" + signed_decimal(at) + "] = " + name_of(output.im)
  line == "  " + re + "; " + im + ";  // channel " + signed_decimal(channel)
}

spec fn name_of(source: Operand) -> [u8] {
  claim not result.has('+') and not result.has('-') and not result.has('*') and result.size > 0

  match source {
    :input(input) if input.part == :re => "x_re[" + signed_decimal(input.sample) + "]"
    :input(input) => "x_im[" + signed_decimal(input.sample) + "]"
    :temporary(number) => "t" + signed_decimal(number)
    :zero => "0.0"
  }
}
