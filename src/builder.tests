import ./exact { Exact, root, whole }
import ./routine { Counts }

const x = sample(0, :complex)
const y = sample(1, :complex)

fn Builder.times(edit self, factor: Exact, signal: Signal) -> Signal {
  id = @constants.complex(factor)
  @scale(id, signal)
}

// Returns the numbers of additions, multiplications and negations.
fn Builder.cost(edit self, signals: [Signal]) -> (Int, Int, Int) {
  Counts { additions, multiplications, negations } = @finish(signals).counts()
  (additions, multiplications, negations)
}

fn cost_of_scaling(factors: [Exact]) -> (Int, Int, Int) {
  var builder = Builder(Constants()), signal = x
  for factor in factors { signal = builder.times(factor, signal) }
  builder.cost([signal])
}

test "a multiplication costs no more than its constant needs" {
  expect cost_of_scaling([whole(0)]) == (0, 0, 0)
  expect cost_of_scaling([whole(1)]) == (0, 0, 0)
  expect cost_of_scaling([root(4, 1)]) == (0, 0, 1)
  expect cost_of_scaling([whole(-3)]) == (0, 2, 0)
  expect cost_of_scaling([root(8, 1)]) == (2, 2, 0)
  expect cost_of_scaling([root(16, 1)]) == (2, 4, 0)
}

test "factors in a row become one" {
  expect cost_of_scaling([root(7, 3), root(7, 4)]) == (0, 0, 0)
}

test "a cosine that rounds to one is still multiplied by" {
  expect cost_of_scaling([root(1 << 30, 1)]) == (2, 4, 0)
}

test "a sum absorbs signs, and is made only once" {
  var builder = Builder(Constants())
  turned = builder.times(root(4, 1), y)
  sums = [builder.sum([x, turned]), builder.sum([turned, x])]
  expect builder.cost(sums) == (2, 0, 0)
}

test "terms share a factor, even with another between them" {
  var builder = Builder(Constants())
  terms = [builder.times(whole(3), x), sample(2, :complex), builder.times(whole(-3), y)]
  sum = builder.sum(terms)
  expect builder.cost([sum]) == (4, 2, 0)
}

test "a value minus itself is zero" {
  var builder = Builder(Constants())
  minus_x = builder.times(whole(-1), x)
  difference = builder.sum([x, minus_x])
  expect builder.finish([difference]).outputs == [Output { re: :zero, im: :zero }]
}
