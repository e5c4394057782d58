// A linear form is a sum of unknowns with whole weights. It's a list of coefficients that's sorted
// by unknown, with one for each at most.
import big { Integer, power }

pub data Coefficient { unknown: Size, weight: Integer }

// Both ends are included.
pub data Range { least: Integer, greatest: Integer }

pub spec fn Range.has(self, number: Int) -> Bool { @least.value() <= number <= @greatest.value() }

// An unknown that isn't given a value is zero.
pub spec fn total(form: [Coefficient], values: [Int]) -> Int {
  last = form.last() else return 0
  total(form[..form.size - 1], values) + last.weight.value() * (values.get(last.unknown) else 0)
}

pub spec fn fits(number: Int, bits: Int) -> Bool {
  -power(2, bits - 1) <= number < power(2, bits - 1)
}

pub fn scaled(factor: Integer, form: [Coefficient]) -> List<Coefficient> {
  claim every values: List<Int> {
    total(result, values) == factor.value() * total(form, values)
  }

  combined(factor, form, factor, [])
}

// Returns `a` times `left` plus `b` times `right`, with each unknown's weights added up.
pub fn combined(
  a: Integer,
  left: [Coefficient],
  b: Integer,
  right: [Coefficient],
) -> List<Coefficient> {
  claim every values: List<Int> {
    total(result, values) == a.value() * total(left, values) + b.value() * total(right, values)
  }

  var sum = List<Coefficient>(), i = 0, j = 0
  while i < left.size or j < right.size {
    invariant 0 <= i <= left.size and 0 <= j <= right.size
    invariant every values: List<Int> {
      total(sum, values)
        == a.value() * total(left[..i], values) + b.value() * total(right[..j], values)
    }

    if j == right.size or (i < left.size and left[i].unknown < right[j].unknown) {
      sum.push(Coefficient { unknown: left[i].unknown, weight: a.mul(left[i].weight) })
      i += 1
    } else if i == left.size or right[j].unknown < left[i].unknown {
      sum.push(Coefficient { unknown: right[j].unknown, weight: b.mul(right[j].weight) })
      j += 1
    } else {
      weight = a.mul(left[i].weight).add(b.mul(right[j].weight))
      sum.push(Coefficient { unknown: left[i].unknown, weight })
      i += 1
      j += 1
    }
  }

  sum
}

// Returns the sum's range when each unknown can be anything from `low` to `high`.
pub fn range(form: [Coefficient], low: Int, high: Int) -> Range {
  claim every values: List<Int> {
    if low <= 0 <= high and values.all(value => low <= value <= high) {
      result.has(total(form, values))
    }
  }

  var positive = Integer.from_int(0), negative = Integer.from_int(0)
  for at, coefficient in form {
    invariant every values: List<Int> {
      if low <= 0 <= high and values.all(value => low <= value <= high) {
        positive.value() * low + negative.value() * high
          <= total(form[..at], values)
          <= positive.value() * high + negative.value() * low
      }
    }

    if coefficient.weight.negative {
      negative = negative.add(coefficient.weight)
    } else {
      positive = positive.add(coefficient.weight)
    }
  }

  Range {
    least: positive.mul_int(low).add(negative.mul_int(high)),
    greatest: positive.mul_int(high).add(negative.mul_int(low)),
  }
}

// Returns the fewest signed bits that hold every number in the range.
pub fn Range.width(self) -> Int {
  claim fits(@least.value(), result) and fits(@greatest.value(), result)

  (for_least, for_greatest) = (signed_bits(@least), signed_bits(@greatest))
  proof big.power_of_two_is_monotonic(
    min(for_least, for_greatest) - 1,
    max(for_least, for_greatest) - 1,
  )
  max(for_least, for_greatest)
}

pub fn signed_bits(number: Integer) -> Int {
  claim result >= 1 and fits(number.value(), result)
  claim result == 1 or not fits(number.value(), result - 1)

  if number.negative {
    number.add_int(1).magnitude.bit_length() + 1
  } else {
    number.magnitude.bit_length() + 1
  }
}
