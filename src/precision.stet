// How many bits a fixed-point routine gives its samples, and the fractions of its constants.

pub type SampleBits = Int where 2 <= it <= 32
pub type FractionBits = Int where 1 <= it <= max_fraction_bits

pub const max_fraction_bits = 30

pub data Precision { sample_bits: SampleBits, fraction_bits: FractionBits }

pub fn Precision.least_sample(self) -> Int { -(1 << (@sample_bits - 1)) }

pub fn Precision.greatest_sample(self) -> Int { (1 << (@sample_bits - 1)) - 1 }

pub spec fn Precision.allows(self, samples: [Int]) -> Bool {
  limit = 1 << (@sample_bits - 1)
  samples.all(part => -limit <= part < limit)
}

// The whole numbers that stand for 1 and for 1/2.
pub fn Precision.one(self) -> Int { 1 << @fraction_bits }

pub fn Precision.half(self) -> Int { 1 << (@fraction_bits - 1) }

// Whether `product` is what's left of `k` times `x` after a rounding of at most a half.
pub spec fn Precision.rounds(self, k: Int, x: Int, rounding: Int, product: Int) -> Bool {
  product * @one() == k * x + rounding and -@half() <= rounding <= @half()
}

pub proof fn whole_multiplier_is_exact(
  precision: Precision,
  k: Int,
  x: Int,
  rounding: Int,
  product: Int,
) {
  about precision.rounds(k, x, rounding, product)
  claim if precision.rounds(k, x, rounding, product) and k % precision.one() == 0 { rounding == 0 }

  if precision.rounds(k, x, rounding, product) and k % precision.one() == 0 {
    prove rounding == (product - k / precision.one() * x) * precision.one()
  }
}
