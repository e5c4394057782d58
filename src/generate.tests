// These tests go from a formula's text to the printed text, and judge only that.
import printf
import random
import ./exact
import ./formulas { Number }
import ./precision { FractionBits, SampleBits }
import ./printed { Run, Variables }
import ./quantization { TooWide }
import ./rounding

pub fn source_for(
  formula: Str,
  samples: Samples = :complex,
  channels: Text? = none,
  fixed: Goal? = none,
  placement: Placement = :separate,
  rules: Str = "",
  max_tries: Tries = 4,
  work_limit: WorkLimit = work.reasonable_limit,
) -> Text {
  var library = Library()
  library.add("r", rules)
  library.add_standard_rules()
  request = Request {
    formula,
    channels,
    samples,
    max_tries,
    name: "f",
    fixed,
    placement,
    work_limit,
  }

  source_file(request, library)
}

// Runs the code with `unit` in one sample, and zero in the others.
fn run_on(source: Str, unit: Number, sample: Int, count: Int, samples: Samples) -> Run {
  var variables = Variables()
  for at in 0..count {
    value = if at == sample { unit } else { Number {} }
    variables["x_re[{at}]"] = value.re
    if samples == :complex { variables["x_im[{at}]"] = value.im }
  }

  printed.run(source, variables)
}

fn units(samples: Samples) -> List<Number> {
  if samples == :real { [Number { re: 1.0 }] } else { [Number { re: 1.0 }, Number { im: 1.0 }] }
}

fn error_in(run: Run, output: Int, expected: Number) -> F64 {
  re_error = run.variables["y_re[{output}]"] - expected.re
  im_error = run.variables["y_im[{output}]"] - expected.im
  max(re_error.abs(), im_error.abs())
}

// The total, and then the additions, multiplications and negations.
fn reported_counts(source: Str) -> List<Int> {
  source.lines()[1].words().filter_map(word => word.trim_prefix("(").replace(",", "").to_int())
}

// The report has the counts of what was run, and no temporary went unread.
fn expect_cost_as_reported(source: Str, run: Run) {
  counts: List<Int> = [run.additions, run.multiplications, run.negations]
  expect reported_counts(source) == [counts.sum()] + counts
  expect run.unread.is_empty()
}

type Side = Int where 1 <= it <= 6

test "the printed code computes what any formula means, at the reported cost" (
  seed: u32,
  rows: Side,
  samples: Samples,
) {
  var rng = random.new(seed)
  columns = if rng.below(2) == 0 { rows } else { 1 + rng.below(6) }
  formula = formulas.any_formula(rows, columns, 2, edit rng)
  var wanted = List.filled_by(rows, row => row)
  rng.shuffle(edit wanted)
  wanted.truncate(1 + rng.below(2 * rows))

  source = source_for(formula.text, samples, wanted.map(channel => "{channel}").join(","))
  for sample in 0..columns {
    for unit in units(samples) {
      run = run_on(source, unit, sample, columns, samples)
      for at, channel in wanted {
        expect error_in(run, at, unit.times(formula.entries[channel][sample])) < 1e-9
      }

      expect_cost_as_reported(source, run)
    }
  }
}

// The worst cases are at the ends of the range, or near them where a rounding is worse.
fn any_sample_part(bits: SampleBits, edit rng: random.Rng) -> F64 {
  limit = 1 << (bits - 1)
  inset = [0, 0, rng.below(4), rng.below(2 * limit)][rng.below(4)]
  F64(if rng.below(2) == 0 { inset - limit } else { limit - 1 - inset })
}

test "any fixed-point routine keeps to its widths, its error and its cost" (
  seed: u32,
  rows: Side,
  columns: Side,
  samples: Samples,
  sample_bits: SampleBits,
  fraction_bits: FractionBits,
) {
  var rng = random.new(seed)
  formula = formulas.any_formula(rows, columns, 2, edit rng)
  goal = Goal { sample_bits, fractions: :bits(fraction_bits) }

  // test/fixed.py judges which routines are refused.
  source = source_for(formula.text, samples, fixed: goal) catch TooWide(_) { return }
  expect source.cut_text("// Fixed point").0
    == source_for(formula.text, samples).cut_text("//   largest error").0

  reported = source.cut_text("at most ").1?.cut('\n').0.to_float() else panic("there's no error")
  for _ in 0..20 {
    var variables = Variables(), answers = List.filled(rows, Number {})
    for column in 0..columns {
      var sample = Number { re: any_sample_part(sample_bits, edit rng) }
      variables["x_re[{column}]"] = sample.re
      if samples == :complex {
        sample.im = any_sample_part(sample_bits, edit rng)
        variables["x_im[{column}]"] = sample.im
      }

      for row in 0..rows {
        answers[row] = answers[row].plus(sample.times(formula.entries[row][column]))
      }
    }

    run = printed.run(source, variables)
    model_error = 1e-13 * F64(1 << sample_bits)
    for row, answer in answers { expect error_in(run, row, answer) <= reported + model_error }

    expect_cost_as_reported(source, run)
    expect source.contains("static inline") == (run.multiplications > 0)
  }
}

test "in place, any routine leaves the same channels, and changes nothing after them" (
  seed: u32,
  rows: Side,
  columns: Side,
  samples: Samples,
  is_fixed: Bool,
) {
  var rng = random.new(seed), wanted = List.filled_by(rows, row => "{row}")
  rng.shuffle(edit wanted)
  wanted.truncate(1 + rng.below(2 * rows))
  fixed: Goal? = if is_fixed { Goal { sample_bits: 8, fractions: :bits(8) } } else { none }

  // A run panics if it reads what isn't set here, such as the x_im of real samples.
  var before = Variables()
  for column in 0..columns {
    before["x_re[{column}]"] = F64(127 - 7 * column)
    if samples == :complex { before["x_im[{column}]"] = F64(11 * column - 128) }
  }

  for formula in [
    formulas.any_formula(rows, columns, 1, edit rng).text,
    formulas.any_selection(rows, columns, edit rng),
  ] {
    separate = source_for(formula, samples, wanted.join(","), fixed)
    in_place = source_for(formula, samples, wanted.join(","), fixed, :in_place)
    expect in_place.cut_text("void").0 == separate.cut_text("void").0
    expect temporaries(in_place).starts_with(temporaries(separate))

    var expected = copy before
    for name, value in printed.run(separate, before).variables {
      if name.starts_with("y_") { expected[name.replace("y_", "x_")] = value }
    }

    run = printed.run(in_place, before)
    expect run.variables.filter((name, _) => not name.starts_with("t")) == expected

    expect_cost_as_reported(in_place, run)
  }
}

fn temporaries(source: Str) -> Text {
  source.lines().filter(line => line.starts_with("  const")).join("\n")
}

// Returns the largest error of a Fourier transform's code on any unit input.
fn measured_error(source: Str, size: Int, samples: Samples) -> F64 {
  roots = List.filled_by(size, exponent => Number {
    re: rounding.nearest_float(exact.root(size, exponent).real_part()),
    im: rounding.nearest_float(exact.root(size, exponent).imaginary_part()),
  })

  var worst = 0.0
  for sample in 0..size {
    for unit in units(samples) {
      run = run_on(source, unit, sample, size, samples)
      for channel in 0..size {
        worst = max(worst, error_in(run, channel, unit.times(roots[channel * sample % size])))
      }
    }
  }

  worst
}

// Many small transforms round perfectly on unit inputs, so the next test needs one that doesn't.
expect measured_error(source_for("F(15)"), 15, :complex) > 0.0

test "the reported error is the printed code's" {
  (size, samples) = (each(5, 9, 13, 15, 16), each(Samples.all))
  source = source_for("F({size})", samples)
  worst = measured_error(source, size, samples)
  expect source.contains("on {size * units(samples).size} unit inputs")
  expect source.contains("in doubles: {printf.format_double(worst, 'e', 1)}\n")
}

test "an overflow is refused, and the largest answers that fit aren't" {
  (unit, samples) = (each("1", "-1", "i", "-i"), each(Samples.all))
  scaled = "{unit} * matrix([[1, 1]]) * diag(1e200, 1)"
  expect source_for("1e200 * {scaled}", samples) fails check.Overflow { channel: 0, .. }
  expect source_for("1e108 * {scaled}", samples).contains("equals the direct matrix")
}

test "0, 1 and -1 cost no multiplication in any disguise, and their neighbors do" {
  one = each(
    "0.1 * 10",
    "(0.1 + 0.2) / 0.3",
    "w(7, 3) * w(14, 8)",
    "-sum([w(15, k) for k in 1..14])",
    "re(w(9, 2)) ^ 2 + im(w(9, 2)) ^ 2",
    "sqrt(2) * sqrt(3) / sqrt(6)",
    "(sqrt(2) + 1) * (sqrt(2) - 1)",
    "sqrt(5) - 4 * re(w(5, 1))",
  )
  expect reported_counts(source_for("diag({one} - 1, {one}, {one} - 2)", :real)) == [1, 0, 0, 1]

  near = "{one} {each("+", "-")} 1e-300"
  expect reported_counts(source_for("diag({near} - 1, {near}, {near} - 2)", :real)) == [3, 0, 3, 0]
}

test "so do those that only appear as factors are merged" {
  (formula, multiplications) = each(
    ("diag(sqrt(2) + 1) * diag(sqrt(2) - 1)", 0),
    ("diag(3) * diag(0.333333333333333333333333)", 1),
    ("matrix([[0.1, 0.2, 0.7]]) * matrix([[1], [1], [1]])", 0),
    ("matrix([[0.1, 0.2, -0.3]]) * matrix([[1], [1], [1]])", 0),
    ("matrix([[1, 1e-30]]) * matrix([[1], [1]])", 1),
    ("matrix([[2, 1e-30, -1, -1]]) * matrix([[1], [1], [1], [1]])", 1),
  )
  expect reported_counts(source_for(formula, :real)) == [multiplications, 0, multiplications, 0]
}

type Spelling = perm | entries | small_blocks | column_blocks

fn spell_permutation(sources: [Int], spelling: Spelling) -> Text {
  all = "0..{sources.size - 1}"
  entry = "0 ^ ((source - j) ^ 2)"  // This is 1 if they're equal, and otherwise 0.
  match spelling {
    :perm => "perm({sources})"
    :entries => "matrix([[{entry} for j in {all}] for source in {sources}])"
    :small_blocks => "blocks([[{entry} * I(1) for j in {all}] for source in {sources}])"
    :column_blocks => "blocks([[matrix([[{entry}] for source in {sources}]) for j in {all}]])"
  }
}

test "a permutation is free however it's spelled, on the samples or between two stages" (
  seed: u32,
  size: Side,
  spelling: Spelling,
  samples: Samples,
) {
  var rng = random.new(seed), sources = List.filled_by(size, index => index)
  rng.shuffle(edit sources)
  there = spell_permutation(sources, spelling)
  back = spell_permutation(sources.sorted_by(index => sources[index]), spelling)
  expect reported_counts(source_for(there, samples)) == [0, 0, 0, 0]

  // The twiddles meet in the middle, where they can merge.
  twiddles = "diag([w(24, k) for k in {List.filled_by(size, _ => rng.below(24))}])"
  first = "{twiddles} * {formulas.any_formula(size, size, 1, edit rng).text}"
  second = "{formulas.any_formula(size, size, 1, edit rng).text} * {twiddles}"
  cost = reported_counts(source_for("{second} * {first}", samples))
  expect reported_counts(source_for("{second} * {first} * {there}", samples)) == cost
  expect reported_counts(source_for("{second} * {back} * {there} * {first}", samples)) == cost
}

test "twiddles cancel across a permutation that's written as blocks" {
  swap = "blocks([[O(1, 1), I(1)], [I(1), O(1, 1)]])"
  expect reported_counts(source_for("diag(1, w(16, -1)) * {swap} * diag(w(16, 1), 1)"))
    == [0, 0, 0, 0]
}

test "a permutation that's written as entries doesn't turn a later subtraction round" {
  swap = "matrix([[0, 1], [1, 0]])"
  formula = "diag(1 - i, -1) * {swap} * {swap} * matrix([[2], [i - 1]])"
  expect reported_counts(source_for(formula)) == [4, 2, 2, 0]
}
