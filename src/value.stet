// The values of expressions, and what the operators do with them.
import big { Integer }
import ./constants { Constants }
import ./exact { Exact }
import ./integers { Positive, max_positive }
import ./matrix { Matrix }
import ./syntax { Operator }

pub type Value = number(Exact) | matrix(Matrix) | condition(Bool) | list(List<Value>)

// A mistake whose location isn't known yet.
pub data Misuse { message: Text }

pub fn misuse(message: Str) -> Misuse { Misuse { message } }

pub fn too_large() -> Misuse { misuse("a size can't be above {max_positive}") }

pub fn Value.description(self) -> Text {
  match self {
    :number(number) => "{number}"
    :matrix(inner) => "a matrix of {inner.shape()}"
    :condition(_) => "a condition"
    :list(_) => "a list"
  }
}

pub fn Value.is_not(self, wanted: Str) -> Misuse {
  misuse("expected {wanted}, but got {@description()}")
}

pub fn Value.as_number(self) -> Exact {
  if self is :number(number) { number } else { fail @is_not("a number") }
}

pub fn Value.as_matrix(self) -> Matrix {
  if self is :matrix(inner) { inner } else { fail @is_not("a matrix") }
}

pub fn Value.as_condition(self) -> Bool {
  if self is :condition(holds) { holds } else { fail @is_not("a condition") }
}

pub fn Value.as_list(self) -> [Value] {
  if self is :list(items) { items } else { fail @is_not("a list") }
}

pub fn Value.as_integer(self) -> Integer {
  @as_number().to_integer() else fail @is_not("a whole number")
}

pub fn Value.as_int_in(self, low: Int, high: Int) -> Int {
  if @as_integer().to_int() is some(number) and low <= number <= high { return number }
  fail @is_not("a number from {low} to {high}")
}

pub fn Value.as_positive(self) -> Positive { @as_int_in(1, max_positive) }

fn Value.as_small_int(self) -> Int { @as_int_in(-max_positive, max_positive) }

// The result has the sign of the modulus.
pub fn modulo(number: Integer, modulus: Integer) -> Integer {
  division = number.div_rem_floor(modulus) else fail division_by_zero()
  division.remainder
}

pub fn from_integer(take number: Integer) -> Value {
  :number(exact.fraction(number, Integer.from_int(1)))
}

pub fn apply(operator: Operator, left: Value, right: Value, edit constants: Constants) -> Value {
  match operator {
    :equal => :condition(left.as_number() == right.as_number())
    :unequal => :condition(left.as_number() != right.as_number())
    :at_most => :condition(order(left, right) <= 0)
    :less => :condition(order(left, right) < 0)
    :at_least => :condition(order(left, right) >= 0)
    :greater => :condition(order(left, right) > 0)
    :through => range(left.as_small_int(), right.as_small_int())
    :plus => :number(left.as_number().plus(right.as_number()))
    :minus => :number(left.as_number().minus(right.as_number()))
    :times => multiply(left, right, edit constants)
    :over => {
      inverse = right.as_number().inverse() else fail division_by_zero()
      multiply(:number(inverse), left, edit constants)
    }
    :modulo => from_integer(modulo(left.as_integer(), right.as_integer()))
    :power =>
      :number(left.as_number().power(i32(right.as_small_int())) else fail division_by_zero())
  }
}

fn division_by_zero() -> Misuse { misuse("division by zero") }

fn order(left: Value, right: Value) -> Int { left.as_integer().compare(right.as_integer()) }

fn range(first: Int, last: Int) -> Value {
  var items = List<Value>()
  for number in first..=last { items.push(:number(exact.whole(number))) }
  :list(items)
}

fn multiply(left: Value, right: Value, edit constants: Constants) -> Value {
  match (left, right) {
    (:number(a), :number(b)) => :number(a.times(b))
    (:number(a), :matrix(b)) => product(scaling(a, b.rows, edit constants), b)
    (:matrix(a), :number(b)) => product(a, scaling(b, a.columns, edit constants))
    (:matrix(a), :matrix(b)) => product(a, b)
    (:condition(_) | :list(_), _) => fail left.is_not("a number or a matrix")
    (_, :condition(_) | :list(_)) => fail right.is_not("a number or a matrix")
  }
}

fn scaling(factor: Exact, size: Positive, edit constants: Constants) -> Matrix {
  matrix.square(size, :diagonal(List.filled(size, constants.complex(factor))))
}

fn product(left: Matrix, right: Matrix) -> Value {
  both = matrix.product(left, right)
    else fail misuse("can't multiply a matrix of {left.shape()} by one of {right.shape()}")
  :matrix(both)
}
