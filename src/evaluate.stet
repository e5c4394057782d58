// Evaluates what the user wrote into structured matrices.
import ./builtins
import ./constants { Constants }
import ./direct { Rows }
import ./exact { Exact, OrderTooLarge }
import ./library { Library }
import ./matrix { Breakdown, Matrix, Transform }
import ./syntax { Clause, Definition, Expression, Location, Mistake, Rule }
import ./value { Misuse, Value, misuse }

part transforms

pub type Evaluator {
  library: Frozen<Library>,
  pub readonly constants: Constants,

  // Every transform that's been met, with all of its breakdowns.
  pub readonly transforms: List<Transform> = [],
  known_calls: Map<Call, List<Known>> = Map(),

  // Each transform whose rules are being applied, from the outermost in.
  in_progress: List<Use> = [],

  // The verdicts that the call being worked out has depended on so far.
  verdicts: Set<Verdict> = Set(),
}

pub fn Evaluator.new(take library: Library) -> Evaluator {
  Evaluator { library: Frozen.of(library), constants: Constants() }
}

pub fn Evaluator.formula(edit self, expression: Expression) -> Matrix { @matrix(expression, []) }

// The local names. A later one hides an earlier one.
type Scope = List<Frozen<Binding>>
data Binding { name: Text, meaning: Value }

fn bind(take scope: Scope, name: Str, take meaning: Value) -> Scope {
  scope.push(Frozen.of(Binding { name, meaning }))
  scope
}

// Runs `work`, and gives its failure a location if it has none.
fn located<T>(at: Location, work: fn() -> T fails Mistake | Misuse | OrderTooLarge) -> T
    fails Mistake | OrderTooLarge {
  work() catch failure {
    match failure {
      Mistake(mistake) => fail mistake
      Misuse(cause) => fail at.mistake(cause.message)
      OrderTooLarge(cause) if cause.place is none => fail cause.inside("{at}")
      OrderTooLarge(cause) => fail cause
    }
  }
}

fn Evaluator.evaluate(edit self, expression: Expression, scope: Scope) -> Value
    fails Mistake | OrderTooLarge {
  located<Value>(expression.at, () => match expression.kind {
    :number(number) => :number(number)
    :name(name) => @look_up(expression.at, name, scope)
    :call(name, arguments) => @call(expression.at, name, @evaluate_all(arguments, scope))
    :negation(inner) => {
      operand = @evaluate(inner.value, scope)
      value.apply(:times, :number(exact.whole(-1)), operand, edit @constants)
    }
    :binary(operator, left, right) => {
      (a, b) = (@evaluate(left.value, scope), @evaluate(right.value, scope))
      value.apply(operator, a, b, edit @constants)
    }
    :list(items) => :list(@evaluate_all(items, scope))
    :comprehension(item, clauses) =>
      :list(@scopes(clauses, scope).map(inner => @evaluate(item.value, inner)))
  })
}

fn Evaluator.matrix(edit self, expression: Expression, scope: Scope) -> Matrix {
  located(expression.at, () => @evaluate(expression, scope).as_matrix())
}

fn Evaluator.evaluate_all(edit self, expressions: [Expression], scope: Scope) -> List<Value> {
  expressions.map(expression => @evaluate(expression, scope))
}

// Returns a scope for each way of satisfying the clauses.
fn Evaluator.scopes(edit self, clauses: [Clause], scope: Scope) -> List<Scope> {
  clause = clauses.first() else return [copy scope]
  rest = clauses[1..]
  match clause {
    :for_each(name, list) => {
      items = @evaluate(list, scope)
      located(
        list.at,
        () => items.as_list().flat_map(item => @scopes(rest, bind(copy scope, name, copy item))),
      )
    }
    :define(name, body) => @scopes(rest, bind(copy scope, name, @evaluate(body, scope)))
    :only_if(condition) => {
      holds = located(condition.at, () => @evaluate(condition, scope).as_condition())
      if holds { @scopes(rest, scope) } else { [] }
    }
  }
}

fn Evaluator.look_up(edit self, at: Location, name: Str, scope: Scope) -> Value {
  if scope.last_where(binding => binding.name == name) is some(local) { return local.meaning }
  @call(at, name, [])
}

fn Evaluator.call(edit self, at: Location, name: Str, arguments: [Value]) -> Value {
  if builtins.named(name) is some(builtin) { return builtin.call(arguments, edit @constants) }

  shared = copy @library
  definition = shared.definitions.get(name) else fail misuse("{name} isn't defined")
  builtins.check_arity(name, definition.parameters.size, arguments.size)
  call = Call { name, arguments: arguments.map(argument => argument.as_number()) }
  :matrix(@transform(call, definition) catch failure {
    match failure {
      Mistake(mistake) => fail at.mistake("in {call}: {mistake}")
      OrderTooLarge(cause) => fail cause.inside("{at}: in {call}")
    }
  })
}
