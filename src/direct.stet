// Multiplies a formula out, entry by entry, into the direct matrix that routines are compared with.
//
// This is the reference, so it uses no breakdown rule and none of the code that builds routines.
import ./constants { Constants }
import ./exact { Exact }
import ./matrix { Matrix, Transform }

pub type Rows = List<List<Exact>>

pub fn multiply_out(formula: Matrix, transforms: [Transform], constants: Constants) -> Rows {
  var rows = List.filled(formula.rows, List.filled(formula.columns, exact.whole(0)))
  match formula.form {
    :entries(entries) => for row, ids in entries {
      rows[row] = ids.map(id => constants.complex_value(id))
    }
    :diagonal(ids) => for at, id in ids { rows[at][at] = constants.complex_value(id) }
    :permutation(sources) => for row, source in sources { rows[row][source] = exact.whole(1) }
    :product(left, right) => {
      right_rows = multiply_out(right.value, transforms, constants)
      for row, factors in multiply_out(left.value, transforms, constants) {
        for at, factor in factors { add_block(edit rows, row, 0, factor, right_rows[at..at + 1]) }
      }
    }
    :kronecker(outer, inner) => {
      inner_rows = multiply_out(inner.value, transforms, constants)
      for row, factors in multiply_out(outer.value, transforms, constants) {
        for column, factor in factors {
          add_block(edit rows, row * inner.rows, column * inner.columns, factor, inner_rows)
        }
      }
    }
    :blocks(blocks) => for block in blocks {
      block_rows = multiply_out(block.matrix, transforms, constants)
      add_block(edit rows, block.row, block.column, exact.whole(1), block_rows)
    }
    :transform(id) => rows = multiply_out(transforms[id].definition(), transforms, constants)
  }

  rows
}

// Adds `factor` times `block` to the part of `rows` that starts at `top` and `left`.
fn add_block(edit rows: Rows, top: Int, left: Int, factor: Exact, block: [List<Exact>]) {
  if factor.is_zero() { return }
  for row, entries in block {
    for column, entry in entries {
      if entry.is_zero() { continue }
      edit sum = rows[top + row][left + column]
      sum = sum.plus(factor.times(entry))
    }
  }
}
