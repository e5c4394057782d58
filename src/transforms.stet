// Evaluates a call of a transform, and finds each way that the rules can break it down.
part of evaluate

data Call { name: Text, arguments: List<Exact> }

Call is Shown {
  fn text(self) -> Text {
    if @arguments.is_empty() { return @name }
    "{@name}({@arguments.map(argument => "{argument}").join(", ")})"
  }
}

fn Evaluator.transform(edit self, call: Call, definition: Definition) -> Matrix {
  if @known_calls.get(call) is some(known) { return known }

  var scope = Scope()
  for at, name in definition.parameters { scope = bind(scope, name, :number(call.arguments[at])) }

  defined = @matrix(definition.body, scope)

  // Inside its own breakdown, a transform is only broken down if it's smaller. So rules can't loop.
  size = defined.rows + defined.columns
  if @in_progress.any(((name, outer_size)) => name == call.name and outer_size <= size) {
    return defined
  }

  @in_progress.push((call.name, size))
  var breakdowns = @apply_rules(call, defined)
  _ = @in_progress.pop()
  breakdowns.push(Breakdown { label: "its definition", matrix: defined })

  reference = Matrix {
    rows: defined.rows,
    columns: defined.columns,
    form: :transform(@transforms.size),
  }

  @transforms.push(Transform { label: "{call}", breakdowns })
  @known_calls[call] = reference
  reference
}

fn Evaluator.apply_rules(edit self, call: Call, defined: Matrix) -> List<Breakdown> {
  shared = copy @library
  var breakdowns = List<Breakdown>()
  for rule in shared.rules {
    matched = @match_patterns(rule, call) else continue
    for scope in @scopes(rule.clauses, matched) {
      breakdown = Breakdown { label: label(rule, scope), matrix: @matrix(rule.body, scope) }
      located(rule.at, () => @check_breakdown(breakdown, defined))
      breakdowns.push(breakdown)
    }
  }

  breakdowns
}

// A new name matches any argument. Any other pattern has to equal its argument.
fn Evaluator.match_patterns(edit self, rule: Rule, call: Call) -> Scope? {
  if rule.transform != call.name { return none }

  var scope = Scope()
  for at, pattern in rule.patterns {
    if pattern.kind is :name(name) and not scope.any(binding => binding.name == name) {
      scope = bind(scope, name, :number(call.arguments[at]))
    } else if located(pattern.at, () => @evaluate(pattern, scope).as_number())
        != call.arguments[at] {
      return none
    }
  }

  scope
}

// Names the rule and the choices that its `for` clauses made.
fn label(rule: Rule, scope: Scope) -> Text {
  var text = rule.name
  for binding in scope {
    if rule.clauses.any(clause => clause is :for_each(name, _) and name == binding.name) {
      text += ", {binding.name} = {binding.meaning.description()}"
    }
  }

  text
}

// Checking here names the rule that's at fault, even if the search would never have chosen it.
fn Evaluator.check_breakdown(self, breakdown: Breakdown, defined: Matrix) {
  (found_shape, shape) = (breakdown.matrix.shape(), defined.shape())
  if found_shape != shape {
    fail misuse("rule {breakdown.label} is wrong: its matrix is {found_shape} and not {shape}")
  }

  found = direct.multiply_out(breakdown.matrix, @transforms, @constants)
  for row, entries in direct.multiply_out(defined, @transforms, @constants) {
    for column, expected in entries {
      if found[row][column] == expected { continue }
      difference = "row {row}, column {column} is {found[row][column]} and not {expected}"
      fail misuse("rule {breakdown.label} is wrong: {difference}")
    }
  }
}
