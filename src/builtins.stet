// The functions that formulas start with.
import ./constants { Constants }
import ./exact
import ./integers { Positive }
import ./matrix { Block, Matrix }
import ./value { Value, misuse, too_large }

// One with no arity takes any number of arguments, and a list stands for its items.
pub table Builtin | spelling: Str    | arity: Int? {
  imaginary_unit  | "i"              | 0
  root            | "w"              | 2
  real_part       | "re"             | 1
  imaginary_part  | "im"             | 1
  square_root     | "sqrt"           | 1
  sum             | "sum"            | none
  gcd             | "gcd"            | 2
  is_prime        | "is_prime"       | 1
  primitive_root  | "primitive_root" | 1
  identity        | "I"              | 1
  zeros           | "O"              | 2
  entries         | "matrix"         | 1
  blocks          | "blocks"         | 1
  diagonal        | "diag"           | none
  permutation     | "perm"           | none
  kronecker       | "kron"           | none
}

pub fn named(name: Str) -> Builtin? { Builtin.all.first_where(builtin => builtin.spelling == name) }

pub fn check_arity(name: Str, arity: Int, given: Int) {
  if given != arity {
    fail misuse("{name} takes {arity.with_noun("argument", "arguments")}, not {given}")
  }
}

pub fn Builtin.call(self, arguments: [Value], edit constants: Constants) -> Value {
  if @arity is some(arity) { check_arity(@spelling, arity, arguments.size) }

  match self {
    :imaginary_unit => :number(exact.imaginary_unit())
    :root => {
      order = arguments[0].as_positive()
      exponent = value.modulo(arguments[1].as_integer(), arguments[0].as_integer())
      :number(exact.root(order, exponent.to_int() else panic("it's less than the order")))
    }
    :real_part => :number(arguments[0].as_number().real_part())
    :imaginary_part => :number(arguments[0].as_number().imaginary_part())
    :square_root => :number(exact.square_root(arguments[0].as_positive()))
    :sum => {
      var total = exact.whole(0)
      for item in spread(arguments) { total = total.plus(item.as_number()) }
      :number(total)
    }
    :gcd => {
      (a, b) = (arguments[0].as_integer(), arguments[1].as_integer())
      value.from_integer(a.magnitude.gcd(b.magnitude).to_integer())
    }
    :is_prime => :condition(integers.is_prime(arguments[0].as_positive()))
    :primitive_root => {
      root =
        integers.primitive_root(arguments[0].as_positive()) else fail arguments[0].is_not("a prime")
      :number(exact.whole(root))
    }
    :identity => :matrix(matrix.identity(arguments[0].as_positive()))
    :zeros => :matrix(sized(arguments[0].as_positive(), arguments[1].as_positive(), :blocks([])))
    :entries => :matrix(from_entries(arguments[0].as_list(), edit constants))
    :blocks => :matrix(from_blocks(arguments[0].as_list()))
    :diagonal => :matrix(diagonal(spread(arguments), edit constants))
    :permutation => :matrix(permutation(spread(arguments)))
    :kronecker => :matrix(kronecker(spread(arguments)))
  }
}

fn spread(arguments: [Value]) -> List<Value> {
  var items = List<Value>()
  for argument in arguments {
    if argument is :list(inner) { items.extend(inner) } else { items.push(argument) }
  }

  items
}

fn sized(rows: Int, columns: Int, take form: matrix.Form) -> Matrix {
  if rows == 0 or columns == 0 { fail misuse("a matrix can't be empty") }
  Matrix {
    rows: Positive.of(rows) else fail too_large(),
    columns: Positive.of(columns) else fail too_large(),
    form,
  }
}

fn from_entries(rows: [Value], edit constants: Constants) -> Matrix {
  entries = rows.map(row => row.as_list().map(entry => constants.complex(entry.as_number())))
  width = entries.first()?.size else 0
  if entries.any(row => row.size != width) { fail misuse("the rows have different widths") }
  sized(entries.size, width, :entries(entries))
}

fn from_blocks(rows: [Value]) -> Matrix {
  var blocks = List<Block>(), top = 0, width = 0
  for row in rows {
    parts = row.as_list().map(part => part.as_matrix())
    height = parts.first()?.rows else fail misuse("a row of blocks can't be empty")
    var left = 0
    for part in parts {
      if part.rows != height { fail misuse("the blocks in a row have different heights") }
      blocks.push(Block { row: top, column: left, matrix: part })
      left += part.columns
    }

    if top > 0 and left != width { fail misuse("the rows have different widths") }
    width = left
    top += height
  }

  sized(top, width, :blocks(blocks))
}

// Each item is a number or a block.
fn diagonal(items: [Value], edit constants: Constants) -> Matrix {
  if not items.any(item => item is :matrix(_)) {
    factors = items.map(item => constants.complex(item.as_number()))
    return sized(items.size, items.size, :diagonal(factors))
  }

  var blocks = List<Block>(), row = 0, column = 0
  for item in items {
    block = if item is :matrix(given) { given } else { diagonal([item], edit constants) }
    blocks.push(Block { row, column, matrix: block })
    row += block.rows
    column += block.columns
  }

  sized(row, column, :blocks(blocks))
}

fn permutation(items: [Value]) -> Matrix {
  var sources = Set<Size>()
  for item in items {
    source = item.as_int_in(0, items.size - 1)
    if sources.has(source) { fail misuse("{source} is in the permutation twice") }
    sources.add(source)
  }

  sized(items.size, items.size, :permutation(sources.keys()))
}

fn kronecker(items: [Value]) -> Matrix {
  first = items.first() else fail misuse("kron needs at least one matrix")
  var product = first.as_matrix()
  for item in items[1..] {
    product = matrix.kronecker(product, item.as_matrix()) else fail too_large()
  }

  product
}
