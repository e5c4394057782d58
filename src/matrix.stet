// Matrices, kept in the structure that they were written with.
import ./constants { Complex }
import ./integers { Positive }

// A position in the list of transforms.
pub type TransformId = Size

pub type Form =
  | entries(List<List<Complex>>)
  | diagonal(List<Complex>)
  | permutation(sources: List<Size>)  // Output k is input sources[k].
  | product(Frozen<Matrix>, Frozen<Matrix>)
  | kronecker(Frozen<Matrix>, Frozen<Matrix>)
  | blocks(List<Block>)  // They don't overlap, and the rest of the matrix is zero.
  | transform(TransformId)

pub data Matrix { rows: Positive, columns: Positive, form: Form }

// `row` and `column` place the block's top left corner.
pub data Block { row: Size, column: Size, matrix: Matrix }

// One way to compute a transform.
pub data Breakdown { label: Text, matrix: Matrix }

// A named matrix with its arguments filled in, such as F(8). Its last breakdown is its definition.
// Breakdowns only use transforms that come earlier in the list, so there are no cycles.
pub data Transform {
  label: Text,
  breakdowns: List<Breakdown>,
  passed_over: List<Text> = [],  // the labels of other breakdowns, which ran into a limit
} where breakdowns.size > 0

pub fn Transform.definition(self) -> read Matrix { @breakdowns[@breakdowns.size - 1].matrix }

pub fn square(size: Positive, take form: Form) -> Matrix {
  Matrix { rows: size, columns: size, form }
}

pub fn identity(size: Positive) -> Matrix {
  square(size, :permutation(List<Size>.filled_by(size, index => index)))
}

// Returns none if the shapes don't fit together.
pub fn product(take left: Matrix, take right: Matrix) -> Matrix? {
  if left.columns != right.rows { return none }
  Matrix {
    rows: left.rows,
    columns: right.columns,
    form: :product(Frozen.of(left), Frozen.of(right)),
  }
}

// Returns none if the result is too large.
pub fn kronecker(take outer: Matrix, take inner: Matrix) -> Matrix? {
  Matrix {
    rows: try Positive.of(outer.rows * inner.rows),
    columns: try Positive.of(outer.columns * inner.columns),
    form: :kronecker(Frozen.of(outer), Frozen.of(inner)),
  }
}

pub fn Matrix.shape(self) -> Text { "{@rows}x{@columns}" }
