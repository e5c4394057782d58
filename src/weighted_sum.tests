// Samples go from -8 to 7, and a multiplier counts quarters.
const quarters = Precision { sample_bits: 4, fraction_bits: 2 }

const x = of_input(Input { sample: 0, part: :re })
const y = of_input(Input { sample: 0, part: :im })

fn WeightedSum.times_quarters(self, count: Int, step: Size) -> WeightedSum {
  @times(Integer.from_int(count), step, quarters)
}

fn ends(sum: WeightedSum) -> Text {
  range = sum.range(quarters)
  "{range.least} to {range.greatest}"
}

expect ends(WeightedSum {}) == "0 to 0"
expect ends(WeightedSum {}.minus(x)) == "-7 to 8"
expect ends(x.plus(y)) == "-16 to 14"
expect ends(x.minus(y)) == "-15 to 15"

test "a sample that's added and then subtracted cancels" {
  expect ends(x.plus(y).minus(x.minus(y))) == "-16 to 14"
}

test "a rounding adds a half each way, and the ends are rounded inward" {
  expect ends(x.times_quarters(2, 0)) == "-4 to 4"  // -4.5 to 4
  expect ends(x.times_quarters(3, 0)) == "-6 to 5"  // -6.5 to 5.75
}

test "a whole multiplier scales earlier roundings, and adds none" {
  expect ends(x.times_quarters(4, 0).times_quarters(-40, 1)) == "-70 to 80"
  expect ends(x.times_quarters(2, 0).times_quarters(-40, 1)) == "-40 to 45"
  expect ends(x.times_quarters(0, 0).times_quarters(-40, 1)) == "0 to 0"
}

test "a rounding cancels itself, but not another step's" {
  (first, second) = (x.times_quarters(3, 0), x.times_quarters(3, 1))
  expect ends(first.plus(y).minus(first).times_quarters(40, 2)) == "-80 to 70"
  expect ends(first.plus(y).minus(second).times_quarters(40, 2)) == "-90 to 80"
}
