// The transforms and rules that a formula can use.
import ./builtins
import ./parser
import ./syntax { Clause, Definition, Expression, Location, Rule }

const standard_transforms: Str = embed "standard/transforms.rules"
const standard_rules: Str = embed "standard/breakdowns.rules"

pub type Library {
  pub readonly definitions: Map<Text, Definition> = Map(),
  pub readonly rules: List<Rule> = [],
}

// Starts with F, L and T, and no rules.
pub fn Library.new() -> Library {
  var library = Library {}
  library.add("standard transforms", standard_transforms) catch mistake { panic("{mistake}") }
  library
}

pub fn Library.add_standard_rules(edit self) {
  @add("standard rules", standard_rules) catch mistake { panic("{mistake}") }
}

// A definition can only use transforms that are defined before it, so none is circular.
pub fn Library.add(edit self, source: Str, text: Str) {
  declarations = parser.parse_declarations(source, text)
  for definition in declarations.definitions {
    if @defines(definition.name) {
      fail definition.at.mistake("{definition.name} is already defined")
    }

    @check_names(definition.body, definition.parameters)
    @definitions[definition.name] = definition
  }

  for rule in declarations.rules {
    @check_rule(rule)
    @rules.push(rule)
  }
}

fn Library.defines(self, name: Str) -> Bool {
  @definitions.has(name) or builtins.named(name) is not none
}

fn Library.check_rule(self, rule: Rule) {
  definition =
    @definitions.get(rule.transform) else fail rule.at.mistake("{rule.transform} isn't a transform")
  if rule.patterns.size != definition.parameters.size {
    fail rule.at.mistake(
      "{rule.name} doesn't have one pattern for each parameter of {rule.transform}"
    )
  }

  var locals = List<Text>()
  for pattern in rule.patterns {
    if pattern.kind is :name(name) { locals.push(name) } else { @check_names(pattern, locals) }
  }

  @check_clauses(rule.clauses, rule.body, locals)
}

fn Library.check_names(self, expression: Expression, locals: [Text]) {
  match expression.kind {
    :number(_) => {}
    :name(name) => if not locals.has(name) { @check_defined(name, expression.at) }
    :call(name, arguments) => {
      @check_defined(name, expression.at)
      for argument in arguments { @check_names(argument, locals) }
    }
    :negation(inner) => @check_names(inner.value, locals)
    :binary(_, left, right) => {
      @check_names(left.value, locals)
      @check_names(right.value, locals)
    }
    :list(items) => for item in items { @check_names(item, locals) }
    :comprehension(item, clauses) => @check_clauses(clauses, item.value, copy locals)
  }
}

fn Library.check_clauses(self, clauses: [Clause], body: Expression, take locals: List<Text>) {
  for clause in clauses {
    match clause {
      :for_each(name, source) | :define(name, source) => {
        @check_names(source, locals)
        locals.push(name)
      }
      :only_if(condition) => @check_names(condition, locals)
    }
  }

  @check_names(body, locals)
}

fn Library.check_defined(self, name: Str, at: Location) {
  if not @defines(name) { fail at.mistake("{name} isn't defined") }
}
