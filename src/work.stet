// Counts the work that a check does, and stops it at a limit.
//
// Work is counted in terms of exact numbers, and not in seconds, so it's the same on any machine.
import ./constants { Constants }
import ./exact { Exact }
import ./routine { Step }

// A check gives up once it's over both `terms` in all and `terms_per_step` on average.
pub data WorkLimit { terms: Size, terms_per_step: Size }

// `terms` is a minute or two of work, and lowering it could change routines that are in use.
// `terms_per_step` lets through those that are just long: F(43) averages under 200, where a delay
// filter of that size averages 11,000.
pub const reasonable_limit = WorkLimit { terms: 600_000_000, terms_per_step: 5_000 }

pub data TooMuchWork {}

// The work that's been done, on all the unit inputs so far.
pub type Meter { limit: WorkLimit?, terms: Int = 0, steps: Int = 0 }

pub fn Meter.new(limit: WorkLimit?) -> Meter { Meter { limit } }

// Counts a step whose operands have the values `a` and `b`, before it's run.
pub fn Meter.charge(edit self, step: Step, a: Exact, b: Exact, constants: Constants) {
  @terms += terms_for(step, a, b, constants)
  @steps += 1
  if @limit is some(limit) and @terms > max(limit.terms, limit.terms_per_step * @steps) {
    fail TooMuchWork {}
  }
}

// A product takes each pair of terms, and any other step each term.
fn terms_for(step: Step, a: Exact, b: Exact, constants: Constants) -> Int {
  match step {
    :add(_, _) | :subtract(_, _) => a.terms.size + b.terms.size
    :negate(_) => a.terms.size
    :multiply(factor, _) => constants.term_count(factor) * a.terms.size
  }
}
