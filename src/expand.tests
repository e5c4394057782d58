import random { Rng }
import ./check
import ./constants { Constants }
import ./exact

// Zeros, ones and factors that cancel are all common.
fn random_constant(edit rng: Rng, edit constants: Constants) -> Complex {
  weight = exact.whole([0, 1, 1, 2][rng.below(4)])
  order = [2, 4, 8, 12][rng.below(4)]
  constants.complex(weight.times(exact.root(order, rng.below(order))))
}

fn random_matrix(
  rows: Int,
  columns: Int,
  depth: Int,
  edit rng: Rng,
  edit constants: Constants,
) -> Matrix {
  form: matrix.Form = match rng.below(6) {
    0 | 1 if depth > 0 => {
      middle = 1 + rng.below(6)
      left = random_matrix(rows, middle, depth - 1, edit rng, edit constants)
      right = random_matrix(middle, columns, depth - 1, edit rng, edit constants)
      :product(Frozen.of(left), Frozen.of(right))
    }
    2 if depth > 0 => {
      (height, width) = (rows.gcd(2), columns.gcd(2 + rng.below(2)))
      outer = random_matrix(height, width, depth - 1, edit rng, edit constants)
      inner = random_matrix(rows / height, columns / width, depth - 1, edit rng, edit constants)
      :kronecker(Frozen.of(outer), Frozen.of(inner))
    }
    3 if depth > 0 and rows > 1 and columns > 1 => {
      first = random_matrix(rows, 1, depth - 1, edit rng, edit constants)
      corner = random_matrix(rows - 1, columns - 1, depth - 1, edit rng, edit constants)
      :blocks([
        Block { row: 0, column: 0, matrix: first },
        Block { row: 1, column: 1, matrix: corner },
      ])
    }
    4 if rows == columns =>
      :diagonal(List.filled_by(rows, _ => random_constant(edit rng, edit constants)))
    5 if rows == columns => random_permutation(rows, edit rng).form
    else => :entries(
      List.filled_by(
        rows,
        _ => List.filled_by(columns, _ => random_constant(edit rng, edit constants)),
      )
    )
  }

  Matrix { rows, columns, form }
}

fn random_permutation(size: Int, edit rng: Rng) -> Matrix {
  var sources = List<Size>.filled_by(size, index => index)
  rng.shuffle(edit sources)
  matrix.square(size, :permutation(sources))
}

type Side = Int where 1 <= it <= 6

test "any formula's routine equals its direct matrix" (
  seed: u32,
  rows: Side,
  columns: Side,
  samples: Samples,
) {
  var rng = random.new(seed), builder = Builder(Constants())
  formula = random_matrix(rows, columns, 3, edit rng, edit builder.constants)
  var channels = List<Size>.filled_by(rows, row => row)
  rng.shuffle(edit channels)
  channels.truncate(1 + rng.below(rows))

  problem = Problem { formula, transforms: [], channels, samples }
  routine = routine_for(problem, [], edit builder)
  expect check.compare(routine, problem, builder.constants).worst_error < 1e-9
}

test "permutations cost nothing" (seed: u32) {
  var rng = random.new(seed), builder = Builder(Constants())
  outer = random_permutation(2, edit rng)
  inner = random_permutation(3, edit rng)
  formula = matrix.kronecker(outer, inner) else panic("six is small")
  problem = Problem { formula, transforms: [], channels: [0, 1, 2, 3, 4, 5], samples: :complex }
  expect routine_for(problem, [], edit builder).steps.is_empty()
}
