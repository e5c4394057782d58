// How many bits a fixed-point routine gives its samples, and the fractions of its constants.

pub type SampleBits = Int where 2 <= it <= 32
pub type FractionBits = Int where 1 <= it <= max_fraction_bits

pub const max_fraction_bits = 30

pub data Precision { sample_bits: SampleBits, fraction_bits: FractionBits }

pub fn Precision.least_sample(self) -> Int { -(1 << (@sample_bits - 1)) }

pub fn Precision.greatest_sample(self) -> Int { (1 << (@sample_bits - 1)) - 1 }

// The whole numbers that stand for 1 and for 1/2.
pub fn Precision.one(self) -> Int { 1 << @fraction_bits }

pub fn Precision.half(self) -> Int { 1 << (@fraction_bits - 1) }
