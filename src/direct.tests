import ./matrix { Block, Breakdown }

// Returns the entries of `build`'s matrix. That's given [[1, 2], [3, 4]] and a cyclic shift of
// three.
fn entries_of(build: fn(Matrix, Matrix) -> Matrix?) -> Text {
  var constants = Constants()
  ids = [1, 2, 3, 4].map(number => constants.complex(exact.whole(number)))
  counting = matrix.square(2, :entries([[ids[0], ids[1]], [ids[2], ids[3]]]))
  transform = Transform {
    label: "D",
    breakdowns: [
      Breakdown { label: "wrong", matrix: counting },
      Breakdown { label: "definition", matrix: matrix.square(2, :diagonal([ids[1], ids[2]])) },
    ],
  }

  formula = build(counting, matrix.square(3, :permutation([1, 2, 0]))) else return "none"
  "{multiply_out(formula, [transform], constants)}"
}

expect entries_of((counting, _) => matrix.product(counting, counting)) == "[[7, 10], [15, 22]]"
expect entries_of((counting, shift) => matrix.product(counting, shift)) == "none"
expect entries_of((_, shift) => shift) == "[[0, 1, 0], [0, 0, 1], [1, 0, 0]]"

test "a transform stands for its definition" {
  expect entries_of((counting, _) => matrix.product(counting, matrix.square(2, :transform(0))))
    == "[[2, 6], [6, 12]]"
}

test "a Kronecker product puts the second matrix inside the first" {
  expect entries_of((counting, _) => matrix.kronecker(counting, matrix.identity(2)))
    == "[[1, 0, 2, 0], [0, 1, 0, 2], [3, 0, 4, 0], [0, 3, 0, 4]]"
}

test "blocks are surrounded by zeros" {
  expect entries_of((counting, _) => {
    matrix.square(3, :blocks([Block { row: 0, column: 1, matrix: counting }]))
  }) == "[[0, 1, 2], [0, 3, 4], [0, 0, 0]]"
}
