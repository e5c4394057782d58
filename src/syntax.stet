// Formulas, transforms and rules, as they're written.
import ./exact { Exact }

pub data Location { source: Text, line: Int, column: Int }

pub Location is Shown {
  fn text(self) -> Text { "{@source}:{@line}:{@column}" }
}

// Something wrong in what the user wrote.
pub data Mistake { at: Location, message: Text }

pub Mistake is Shown {
  fn text(self) -> Text { "{@at}: {@message}" }
}

pub fn Location.mistake(self, message: Str) -> Mistake { Mistake { at: self, message } }

// A symbol comes before any that it starts with, since the parser tries them in order.
pub table Operator | symbol: Str | precedence: Int {
  equal            | "=="        | 1
  unequal          | "!="        | 1
  at_most          | "<="        | 1
  less             | "<"         | 1
  at_least         | ">="        | 1
  greater          | ">"         | 1
  through          | ".."        | 2
  plus             | "+"         | 3
  minus            | "-"         | 3
  times            | "*"         | 4
  over             | "/"         | 4
  modulo           | "%"         | 4
  power            | "^"         | 5
}

pub data Expression { at: Location, kind: Kind }

pub type Kind =
  | number(Exact)
  | name(Text)
  | call(Text, List<Expression>)
  | negation(Frozen<Expression>)
  | binary(Operator, Frozen<Expression>, Frozen<Expression>)
  | list(List<Expression>)
  | comprehension(Frozen<Expression>, List<Clause>)

// `for name in list`, `let name = value` and `if condition`.
pub type Clause = for_each(Text, Expression) | define(Text, Expression) | only_if(Expression)

// transform name(parameters) = body
pub data Definition { at: Location, name: Text, parameters: List<Text>, body: Expression }

// rule name: transform(patterns) clauses => body
pub data Rule {
  at: Location,
  name: Text,
  transform: Text,
  patterns: List<Expression>,
  clauses: List<Clause>,
  body: Expression,
}

pub data Declarations { definitions: List<Definition> = [], rules: List<Rule> = [] }
