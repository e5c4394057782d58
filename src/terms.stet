// Sums of unknowns with whole weights. Their terms are sorted by unknown, with one for each at
// most.
import big { Integer }

pub data Term { unknown: Size, weight: Integer }

// Both ends are included.
pub data Range { least: Integer, greatest: Integer }

pub fn scaled(factor: Integer, terms: [Term]) -> List<Term> { combined(factor, terms, factor, []) }

// Returns `a` times `left` plus `b` times `right`, with like terms collected.
pub fn combined(a: Integer, left: [Term], b: Integer, right: [Term]) -> List<Term> {
  var sum = List<Term>(), i = 0, j = 0
  while i < left.size or j < right.size {
    if j == right.size or (i < left.size and left[i].unknown < right[j].unknown) {
      sum.push(Term { unknown: left[i].unknown, weight: a.mul(left[i].weight) })
      i += 1
    } else if i == left.size or right[j].unknown < left[i].unknown {
      sum.push(Term { unknown: right[j].unknown, weight: b.mul(right[j].weight) })
      j += 1
    } else {
      weight = a.mul(left[i].weight).add(b.mul(right[j].weight))
      sum.push(Term { unknown: left[i].unknown, weight })
      i += 1
      j += 1
    }
  }

  sum
}

// Returns the sum's range when each unknown can be anything from `low` to `high`.
pub fn range(terms: [Term], low: Int, high: Int) -> Range {
  var positive = Integer.from_int(0), negative = Integer.from_int(0)
  for term in terms {
    if term.weight.negative {
      negative = negative.add(term.weight)
    } else {
      positive = positive.add(term.weight)
    }
  }

  Range {
    least: positive.mul_int(low).add(negative.mul_int(high)),
    greatest: positive.mul_int(high).add(negative.mul_int(low)),
  }
}

// Returns the fewest signed bits that hold every number in the range.
pub fn Range.width(self) -> Int { max(signed_bits(@least), signed_bits(@greatest)) }

pub fn signed_bits(number: Integer) -> Int {
  if number.negative {
    number.add_int(1).magnitude.bit_length() + 1
  } else {
    number.magnitude.bit_length() + 1
  }
}
