// Makes up formulas, each with the matrix that README.md says it means.
//
// This is a model in floats, and uses none of the program's code. So it can see a slip in the
// parser, the evaluator or the exact arithmetic, which the routine and the direct matrix would
// share.
import math { tau }
import random { Rng }

pub data Number { re: F64 = 0.0, im: F64 = 0.0 }

fn real(number: Int) -> Number { Number { re: F64(number) } }

fn root(order: Int, exponent: Int) -> Number {
  angle = -tau * F64(exponent) / F64(order)
  Number { re: angle.cos(), im: angle.sin() }
}

pub fn Number.plus(self, other: Number) -> Number {
  Number { re: @re + other.re, im: @im + other.im }
}

pub fn Number.times(self, other: Number) -> Number {
  Number { re: @re * other.re - @im * other.im, im: @re * other.im + @im * other.re }
}

fn Number.negated(self) -> Number { @times(real(-1)) }

fn Number.inverse(self) -> Number {
  norm = @re * @re + @im * @im
  Number { re: @re / norm, im: -@im / norm }
}

data Constant { text: Text, value: Number }

fn constant(take text: Text, value: Number) -> Constant { Constant { text, value } }

fn nonzero_constant(edit rng: Rng) -> Constant {
  (number, order, exponent) = (1 + rng.below(4), [2, 3, 4, 8][rng.below(4)], rng.below(20) - 10)
  match rng.below(8) {
    0 | 1 => constant("{number}", real(number))
    2 => constant("i", Number { im: 1.0 })
    3 => constant("sqrt({number})", Number { re: F64(number).sqrt() })
    4 => constant("0.{number}5e1", Number { re: F64(number) + 0.5 })
    5 => constant("{number}E-1", Number { re: F64(number) / 10.0 })
    else => constant("w({order}, {exponent})", root(order, exponent))
  }
}

fn any_constant(edit rng: Rng) -> Constant {
  (a, b, c) = (nonzero_constant(edit rng), nonzero_constant(edit rng), nonzero_constant(edit rng))
  (x, y, z) = (a.value, b.value, c.value)
  match rng.below(20) {
    0 => constant("{a.text} + {b.text} * {c.text}", x.plus(y.times(z)))
    1 => constant("({a.text} + {b.text}) * {c.text}", x.plus(y).times(z))
    2 => constant("{a.text} - {b.text} + {c.text}", x.plus(y.negated()).plus(z))
    3 => constant("{a.text} / {b.text} * {c.text}", x.times(y.inverse()).times(z))
    4 => constant("-{a.text} ^ 2", x.times(x).negated())
    5 => constant("{a.text} * {b.text} ^ -1", x.times(y.inverse()))
    6 => constant("re({a.text}) - im({b.text})", Number { re: x.re - y.im })
    7 => constant("sum({a.text}, [{b.text}, {c.text}])", x.plus(y).plus(z))
    8..=10 => constant("0", real(0))
    11..=13 => constant("1", real(1))
    14 | 15 => constant("-1", real(-1))
    else => a
  }
}

pub data Formula { text: Text, entries: List<List<Number>> }

fn formula(take text: Text, rows: Int, columns: Int, entry: fn(Int, Int) -> Number) -> Formula {
  entries = List.filled_by(rows, row => List.filled_by(columns, column => entry(row, column)))
  Formula { text, entries }
}

// Gives zero outside the matrix.
fn Formula.at(self, row: Int, column: Int) -> Number { @entries.get(row)?.get(column) else real(0) }

pub fn any_formula(rows: Int, columns: Int, depth: Int, edit rng: Rng) -> Formula {
  if depth == 0 { return simple_formula(rows, columns, edit rng) }

  match rng.below(7) {
    0 => {
      (height, width) = (any_divisor(rows, edit rng), any_divisor(columns, edit rng))
      a = any_formula(rows / height, columns / width, depth - 1, edit rng)
      b = any_formula(height, width, depth - 1, edit rng)
      formula("kron({a.text}, {b.text})", rows, columns, (row, column) => {
        a.at(row / height, column / width).times(b.at(row % height, column % width))
      })
    }
    1 | 2 if rows > 1 and columns > 1 => block_formula(rows, columns, depth - 1, edit rng)
    3 => {
      (a, c) = (any_formula(rows, columns, depth - 1, edit rng), nonzero_constant(edit rng))
      (text, factor) = match rng.below(4) {
        0 => ("{c.text} * {a.text}", c.value)
        1 => ("{a.text} * {c.text}", c.value)
        2 => ("{a.text} / {c.text}", c.value.inverse())
        else => ("-{a.text}", real(-1))
      }

      formula(text, rows, columns, (row, column) => factor.times(a.at(row, column)))
    }
    4 => simple_formula(rows, columns, edit rng)
    else => {
      middle = [rows, columns, 1 + rng.below(6)][rng.below(3)]
      a = any_formula(rows, middle, depth - 1, edit rng)
      b = any_formula(middle, columns, depth - 1, edit rng)
      formula("{a.text} * {b.text}", rows, columns, (row, column) => {
        var sum = real(0)
        for k in 0..middle { sum = sum.plus(a.at(row, k).times(b.at(k, column))) }
        sum
      })
    }
  }
}

// Each row takes one sample, so many parts of the channels need no arithmetic.
pub fn any_selection(rows: Int, columns: Int, edit rng: Rng) -> Text {
  lines = List.filled_by(rows, _ => {
    var entries = List<Str>.filled(columns, "0")
    entries[rng.below(columns)] = ["1", "1", "1", "i", "-i", "-1", "0", "1 + i"][rng.below(8)]
    "[{entries.join(", ")}]"
  })

  "matrix([{lines.join(", ")}])"
}

fn block_formula(rows: Int, columns: Int, depth: Int, edit rng: Rng) -> Formula {
  (top, left) = (1 + rng.below(rows - 1), 1 + rng.below(columns - 1))
  a = any_formula(top, left, depth, edit rng)
  d = any_formula(rows - top, columns - left, depth, edit rng)
  diagonal = formula("diag({a.text}, {d.text})", rows, columns, (row, column) => {
    a.at(row, column).plus(d.at(row - top, column - left))
  })

  if rng.below(2) == 0 { return diagonal }

  b = any_formula(top, columns - left, depth, edit rng)
  c = any_formula(rows - top, left, depth, edit rng)
  formula("blocks([[{a.text}, {b.text}], [{c.text}, {d.text}]])", rows, columns, (row, column) => {
    diagonal.at(row, column).plus(b.at(row, column - left)).plus(c.at(row - top, column))
  })
}

fn simple_formula(rows: Int, columns: Int, edit rng: Rng) -> Formula {
  if rows == columns and rng.below(4) > 0 { return square_formula(rows, edit rng) }
  if rng.below(8) == 0 {
    return formula("O({rows}, {columns})", rows, columns, (_, _) => real(0))
  }

  given = List.filled_by(rows, _ => List.filled_by(columns, _ => any_constant(edit rng)))
  text = given.map(row => listed(row)).join(", ")
  formula("matrix([{text}])", rows, columns, (row, column) => given[row][column].value)
}

fn square_formula(n: Int, edit rng: Rng) -> Formula {
  k = any_divisor(n, edit rng)
  var sources = List.filled_by(n, index => index)
  match rng.below(7) {
    0 => permutation("I({n})", sources)
    1 => permutation("L({n}, {k})", sources.sorted_by(source => source % k))
    2 => {
      rng.shuffle(edit sources)
      permutation("perm({sources})", sources)
    }
    3 => diagonal_of("T({n}, {k})", List.filled_by(n, at => root(n, (at / k) * (at % k))))
    4 => {
      given = List.filled_by(n, _ => any_constant(edit rng))
      diagonal_of("diag({listed(given)})", given.map(entry => entry.value))
    }
    else => formula("F({n})", n, n, (row, column) => root(n, row * column))
  }
}

fn permutation(take text: Text, sources: [Int]) -> Formula {
  formula(text, sources.size, sources.size, (row, column) => real(Int(sources[row] == column)))
}

fn diagonal_of(take text: Text, factors: [Number]) -> Formula {
  formula(text, factors.size, factors.size, (row, column) => {
    if row == column { factors[row] } else { real(0) }
  })
}

fn listed(constants: [Constant]) -> Text { "[{constants.map(entry => entry.text).join(", ")}]" }

pub fn any_divisor(number: Int, edit rng: Rng) -> Int { number.gcd(1 + rng.below(number)) }
