// Reads formulas and rule files, by recursive descent.
import big { Integer }
import scan
import ./exact { Exact }
import ./syntax {
  Clause, Declarations, Definition, Expression, Kind, Location, Mistake, Operator, Rule,
}

const digits = ascii_set("0123456789")
const name_characters = ascii_set_where(c => c is 'a'..='z' | 'A'..='Z' | '0'..='9' | '_')
const keywords: List<Text> = ["transform", "rule", "for", "in", "let", "if"]

// `source` names the text in messages.
pub fn parse_formula(source: Str, text: Str) -> Expression {
  plain = with_lf_endings(text)
  var parser = Parser(source, plain)
  formula = parser.expression()
  if not parser.is_at_end() {
    fail parser.expected("an operator or the end of the formula")
  }

  formula
}

pub fn parse_declarations(source: Str, text: Str) -> Declarations {
  plain = with_lf_endings(text)
  var parser = Parser(source, plain), declarations = Declarations {}
  while not parser.is_at_end() {
    if parser.eat_keyword("transform") {
      declarations.definitions.push(parser.definition())
    } else if parser.eat_keyword("rule") {
      declarations.rules.push(parser.rule())
    } else {
      fail parser.expected("'transform' or 'rule'")
    }
  }

  declarations
}

// A line ends in LF, CR LF or a lone CR, but std's scanner and `lines` don't know the last.
pub fn with_lf_endings(text: Str) -> Text { text.replace("\r\n", "\n").replace("\r", "\n") }

type Parser { source: Str, input: scan.Scanner, lines: scan.LineIndex }

fn Parser.new(source: Str, text: Str) -> Parser {
  Parser { source, input: scan.new(text, scan.Comments { line: "#" }), lines: scan.LineIndex(text) }
}

fn Parser.definition(edit self) -> Definition {
  at = @location()
  name = @name()
  var parameters = List<Text>()
  if @input.eat_token("(") {
    loop {
      parameter = @name()
      if parameters.has(parameter) {
        fail at.mistake("{name} has two parameters named {parameter}")
      }

      parameters.push(parameter)
      if not @input.eat_token(",") { break }
    }

    @symbol(")")
  }

  @symbol("=")
  Definition { at, name, parameters, body: @expression() }
}

fn Parser.rule(edit self) -> Rule {
  at = @location()
  name = @name()
  @symbol(":")
  transform = @name()
  patterns = if @input.eat_token("(") { @items_until(")") } else { [] }
  clauses = @clauses()
  @symbol("=>")
  Rule { at, name, transform, patterns, clauses, body: @expression() }
}

fn Parser.clauses(edit self) -> List<Clause> {
  var clauses = List<Clause>()
  loop {
    if @eat_keyword("for") {
      name = @name()
      if not @eat_keyword("in") { fail @expected("'in'") }
      clauses.push(:for_each(name, @expression()))
    } else if @eat_keyword("let") {
      name = @name()
      @symbol("=")
      clauses.push(:define(name, @expression()))
    } else if @eat_keyword("if") {
      clauses.push(:only_if(@expression()))
    } else {
      return clauses
    }
  }
}

fn Parser.expression(edit self) -> Expression fails Mistake {
  @operators_from(1) catch TooDeep(_) { fail @location().mistake("this is nested too deeply") }
}

// Reads an expression whose operators bind at least as tightly as `precedence`.
fn Parser.operators_from(edit self, precedence: Int) -> Expression {
  max_depth 1000  // This only keeps the parser within its stack.

  var left = Expression { at: @location(), kind: @operand() }
  while @next_operator() is some(operator) and operator.precedence >= precedence {
    at = @location()
    @symbol(operator.symbol)

    // Only powers group to the right.
    right = @operators_from(operator.precedence + if operator == :power { 0 } else { 1 })
    left = Expression { at, kind: :binary(operator, Frozen.of(left), Frozen.of(right)) }
  }

  left
}

fn Parser.next_operator(edit self) -> Operator? {
  _ = @input.skip_to_token()
  Operator.all.first_where(operator => @input.rest.starts_with(operator.symbol))
}

fn Parser.operand(edit self) -> Kind {
  if @input.eat_token("-") {
    return :negation(Frozen.of(@operators_from(Operator.power.precedence)))
  }

  if @input.eat_token("[") { return @list() }
  if @input.eat_token("(") {
    inner = @expression()
    @symbol(")")
    return inner.kind
  }

  match @input.skip_to_token() {
    some('0'..='9') => :number(@number())
    some(first) if name_characters.has(first) => {
      name = @name()
      if @input.eat_token("(") { :call(name, @items_until(")")) } else { :name(name) }
    }
    else => fail @expected("a number, a name or a list")
  }
}

fn Parser.list(edit self) -> Kind {
  if @input.eat_token("]") { return :list([]) }
  first = @expression()
  if @input.eat_token(",") { return :list([first] + @items_until("]")) }

  clauses = @clauses()
  @symbol("]")
  if clauses.is_empty() { :list([first]) } else { :comprehension(Frozen.of(first), clauses) }
}

// A comma may follow the last item.
fn Parser.items_until(edit self, closer: Str) -> List<Expression> {
  var items = List<Expression>()
  while not @input.eat_token(closer) {
    items.push(@expression())
    if not @input.eat_token(",") {
      @symbol(closer)
      break
    }
  }

  items
}

// A decimal is read as the exact fraction that it spells.
fn Parser.number(edit self) -> Exact {
  var figures: Text = @input.eat_while(digits)
  whole_size = figures.size
  if not @input.rest.starts_with("..") and @input.eat(".") { figures += @input.eat_while(digits) }

  numerator = Integer.parse_decimal(figures, figures.size) else panic("these are all digits")
  exponent = @exponent() - (figures.size - whole_size)
  ten = Integer.from_int(10)
  exact.fraction(numerator.mul(ten.pow(max(exponent, 0))), ten.pow(max(-exponent, 0)))
}

// Reads the end of a number such as 1.5e-3, and returns 0 if there's none.
fn Parser.exponent(edit self) -> Int {
  if not (@input.eat("e") or @input.eat("E")) { return 0 }

  start = @input.offset()
  _ = @input.eat("-") or @input.eat("+")
  @input.skip_while(digits)
  exponent = @input.text_since(start).to_int() else fail @expected("an exponent")
  if i32.of(exponent) is none { fail @expected("a smaller exponent") }
  exponent
}

fn Parser.name(edit self) -> Text {
  at = @location()
  word = @input.eat_word(name_characters)
  if word.is_empty() or word[0].is_digit() { fail at.mistake("expected a name") }
  if keywords.has(word) {
    fail at.mistake("expected a name, but '{word}' is a keyword")
  }

  word
}

fn Parser.symbol(edit self, symbol: Str) {
  if not @input.eat_token(symbol) { fail @expected("'{symbol}'") }
}

fn Parser.eat_keyword(edit self, keyword: Str) -> Bool {
  @input.eat_keyword(keyword, name_characters)
}

fn Parser.is_at_end(edit self) -> Bool { @input.skip_to_token() is none }

// Returns where the next token starts.
fn Parser.location(edit self) -> Location {
  _ = @input.skip_to_token()
  position = @lines.position(@input.offset())
  Location { source: @source, line: position.line, column: position.column }
}

fn Parser.expected(edit self, what: Str) -> Mistake { @location().mistake("expected {what}") }
