// Evaluates a call of a transform, and finds each way that the rules can break it down.
part of evaluate

data Call { name: Text, arguments: List<Exact> }

Call is Shown {
  fn text(self) -> Text {
    if @arguments.is_empty() { return @name }
    "{@name}({@arguments.map(argument => "{argument}").join(", ")})"
  }
}

// A transform, as the rule against loops sees it. Its size is its rows and columns together.
data Use { name: Text, size: Int }

// What that rule said of one use.
data Verdict { use: Use, may_break_down: Bool }

// What a call gave, which can be used again wherever the verdicts behind it would be the same.
data Known { matrix: Matrix, verdicts: Set<Verdict> }

// Inside its own breakdown, a transform is only broken down if it's smaller. So rules can't loop.
fn Evaluator.verdict(self, use: Use) -> Verdict {
  is_barred = @in_progress.any(outer => outer.name == use.name and outer.size <= use.size)
  Verdict { use, may_break_down: not is_barred }
}

fn Evaluator.transform(edit self, call: Call, definition: Definition) -> Matrix {
  known = @recall(call) else @work_out(call, definition)
  @verdicts.add_all(known.verdicts)
  known.matrix
}

fn Evaluator.recall(self, call: Call) -> Known? {
  (try @known_calls.get(call)).first_where(known => {
    known.verdicts.all(earlier => @verdict(earlier.use) == earlier)
  })
}

fn Evaluator.work_out(edit self, call: Call, definition: Definition) -> Known {
  var scope = Scope()
  for at, name in definition.parameters { scope = bind(scope, name, :number(call.arguments[at])) }

  callers_verdicts = replace(edit @verdicts, Set())
  defined = @matrix(definition.body, scope)
  var verdicts = replace(edit @verdicts, Set())

  own = @verdict(Use { name: call.name, size: defined.rows + defined.columns })
  verdicts.add(own)
  matrix = if own.may_break_down { @break_down(call, own.use, defined) } else { defined }

  // In its rules, this call's size decides for its own name, wherever the call is made.
  for verdict in replace(edit @verdicts, callers_verdicts) {
    if verdict.use.name != call.name { verdicts.add(verdict) }
  }

  known = Known { matrix, verdicts }
  @known_calls.get_or_insert(call, []).push(known)
  known
}

// Adds a transform with all of its breakdowns, and returns a matrix that refers to it.
fn Evaluator.break_down(edit self, call: Call, use: Use, defined: Matrix) -> Matrix {
  @in_progress.push(use)
  found = @apply_rules(call, defined)
  _ = @in_progress.pop()

  reference = Matrix {
    rows: defined.rows,
    columns: defined.columns,
    form: :transform(@transforms.size),
  }

  @transforms.push(found)
  reference
}

fn Evaluator.apply_rules(edit self, call: Call, defined: Matrix) -> Transform {
  shared = copy @library
  var breakdowns = List<Breakdown>(), passed_over = List<Text>()
  for rule in shared.rules {
    matched = @match_patterns(rule, call) else continue
    scopes = @within_limit((edit evaluator) => evaluator.scopes(rule.clauses, matched)) else {
      passed_over.push(rule.name)
      continue
    }

    for scope in scopes {
      if @checked_breakdown(rule, scope, defined) is some(breakdown) {
        breakdowns.push(breakdown)
      } else {
        passed_over.push(label(rule, scope))
      }
    }
  }

  breakdowns.push(Breakdown { label: "its definition", matrix: defined })
  Transform { label: "{call}", breakdowns, passed_over }
}

// Fails if the breakdown is wrong, and returns none if it goes beyond the limit on orders. Checking
// here names the rule that's at fault, even if the search would never have chosen it.
fn Evaluator.checked_breakdown(edit self, rule: Rule, scope: Scope, defined: Matrix) -> Breakdown? {
  matrix = try @within_limit((edit evaluator) => evaluator.matrix(rule.body, scope))
  breakdown = Breakdown { label: label(rule, scope), matrix }
  check_shape(rule.at, breakdown, defined)
  found = @within_limit((edit evaluator) => evaluator.multiply_out(breakdown.matrix))

  // If this goes beyond the limit, the transform does and not just the rule, so the call fails. It
  // comes second because holding its entries meanwhile would take more memory.
  expected = located(rule.at, () => @multiply_out(defined))
  check_entries(rule.at, breakdown, try found, expected)
  breakdown
}

fn Evaluator.multiply_out(self, formula: Matrix) -> Rows {
  direct.multiply_out(formula, @transforms, @constants)
}

fn check_shape(at: Location, breakdown: Breakdown, defined: Matrix) {
  (found, expected) = (breakdown.matrix.shape(), defined.shape())
  if found != expected {
    fail at.mistake("rule {breakdown.label} is wrong: its matrix is {found} and not {expected}")
  }
}

fn check_entries(at: Location, breakdown: Breakdown, found: Rows, expected: Rows) {
  for row, entries in expected {
    for column, entry in entries {
      if found[row][column] == entry { continue }
      difference = "row {row}, column {column} is {found[row][column]} and not {entry}"
      fail at.mistake("rule {breakdown.label} is wrong: {difference}")
    }
  }
}

// Returns none if `work` goes beyond the limit on orders, and forgets the calls that it was in.
fn Evaluator.within_limit<T>(
  edit self,
  work: fn(edit Evaluator) -> T fails Mistake | OrderTooLarge,
) -> T? {
  (in_progress, verdicts) = (copy @in_progress, copy @verdicts)
  work(edit self) catch OrderTooLarge(_) {
    @in_progress = in_progress
    @verdicts = verdicts
    none
  }
}

// A new name matches any argument. Any other pattern has to equal its argument. The pattern `i` is
// the constant, unless the definition names that parameter `i`.
fn Evaluator.match_patterns(edit self, rule: Rule, call: Call) -> Scope? {
  if rule.transform != call.name { return none }

  var scope = Scope()
  for at, pattern in rule.patterns {
    if pattern.kind is :name("i") and @library.definitions[call.name].parameters[at] != "i" {
      if call.arguments[at] != exact.imaginary_unit() { return none }
    } else if pattern.kind is :name(name) and not scope.any(binding => binding.name == name) {
      scope = bind(scope, name, :number(call.arguments[at]))
    } else if located(pattern.at, () => @evaluate(pattern, scope).as_number())
        != call.arguments[at] {
      return none
    }
  }

  scope
}

// Names the rule and the choices that its `for` clauses made.
fn label(rule: Rule, scope: Scope) -> Text {
  var text = rule.name
  for binding in scope {
    if rule.clauses.any(clause => clause is :for_each(name, _) and name == binding.name) {
      text += ", {binding.name} = {binding.meaning.description()}"
    }
  }

  text
}
