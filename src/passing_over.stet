// Finds a checked routine, and passes over any breakdown that keeps one from being built or
// checked.
//
// Whether a breakdown is in the way depends on the factors around it and on the channels, so this
// finds out by trying. A request that needs nothing passed over takes one search and one check.
import ./builder { Builder }
import ./check { Agreement }
import ./constants { Constants }
import ./exact { OrderTooLarge }
import ./expand { Problem }
import ./integers { Positive }
import ./matrix { Matrix, Transform, TransformId }
import ./search { Outcome, Tries }
import ./work { TooMuchWork, WorkLimit }

// The bounds on each search, and on each check of a routine with extra roots.
pub data Effort { max_tries: Tries, work_limit: WorkLimit }

// `searched` has only the breakdowns that weren't passed over, and the plan counts among those.
pub data Checked { searched: Problem, outcome: Outcome, constants: Constants, agreement: Agreement }

// One of a transform's breakdowns.
data Choice { id: TransformId, position: Size }

pub fn checked_routine(problem: Problem, effort: Effort, constants: Constants) -> Checked {
  // The routine has matched the direct matrix of the problem as it was posed.
  claim if succeeds {
    any check.compare(routine, posed, known, _) returned _ {
      routine == result.outcome.routine and posed == problem and identical(known, result.constants)
    }
  }

  claim if succeeds { result.outcome.routine.uses_every_step() }

  if attempt(problem, [], effort, constants) is some(checked) { return checked }

  // Each attempt is a whole search and check, so the few likely suspects come first.
  by_rules = choices_by_rules(problem.transforms)
  likely = by_rules.filter(choice => has_extra_roots(choice, problem.transforms, constants))
  if pass_over_among(likely, problem, effort, constants) is some(checked) { return checked }
  if pass_over_among(by_rules, problem, effort, constants) is some(checked) { return checked }

  // Even the definitions alone ran into a limit. They have no extra roots, so their check had no
  // limit on work, and it can only have been the one on orders.
  fail OrderTooLarge {}
}

// Sets all the suspects aside, and then lets each back if a routine can still be checked with it.
// Returns none if something else is in the way. The caller has already tried setting nothing aside,
// which ran into a limit, so that isn't tried again.
fn pass_over_among(
  suspects: [Choice],
  problem: Problem,
  effort: Effort,
  constants: Constants,
) -> Checked? {
  if suspects.is_empty() { return none }

  var checked = try attempt(problem, suspects, effort, constants)
  var set_aside = copy suspects
  for suspect in suspects {
    rest = set_aside.filter(other => other != suspect)
    if rest.is_empty() { break }  // All the others are back, so this one is the cause.

    if attempt(problem, rest, effort, constants) is some(with_it) {
      checked = with_it
      set_aside = rest
    }
  }

  checked
}

// Searches without the breakdowns that are set aside. Returns none if that runs into a limit.
fn attempt(
  problem: Problem,
  set_aside: [Choice],
  effort: Effort,
  constants: Constants,
) -> Checked? {
  searched = without(problem, set_aside)
  var builder = Builder(constants)
  outcome = search.cheapest(searched, effort.max_tries, edit builder) catch OrderTooLarge(_) {
    return none
  }

  // With no extra roots, the work is the formula's own, and no formula is refused for being slow.
  is_limited = search.used_transforms(searched, outcome.plan).any(id => {
    has_extra_roots(Choice { id, position: outcome.plan[id] }, searched.transforms, constants)
  })

  limit: WorkLimit? = if is_limited { effort.work_limit } else { none }
  agreement = check.compare(
    outcome.routine, problem, builder.constants, limit,
  ) catch OrderTooLarge(_) | TooMuchWork(_) {
    return none
  }

  Checked { searched, outcome, constants: builder.constants, agreement }
}

fn without(take problem: Problem, set_aside: [Choice]) -> Problem {
  // Going backward keeps the earlier positions true.
  for choice in reverse set_aside {
    edit transform = problem.transforms[choice.id]
    removed = transform.breakdowns.remove(choice.position)
    transform.passed_over.insert(0, removed.label)
  }

  problem
}

// That's every breakdown but the definitions, which the direct matrix is made from.
fn choices_by_rules(transforms: [Transform]) -> List<Choice> {
  var choices = List<Choice>()
  for id, transform in transforms {
    for position in 0..transform.breakdowns.size - 1 { choices.push(Choice { id, position }) }
  }

  choices
}

// Whether the breakdown has a root of unity that isn't a product of i and its definition's roots.
// Rader's rule for F(19) has ninth roots, for example.
fn has_extra_roots(choice: Choice, transforms: [Transform], constants: Constants) -> Bool {
  transform = transforms[choice.id]
  var own_orders = Set<Positive>.of([4]), used_orders = Set<Positive>()
  add_orders(transform.definition(), transforms, constants, edit own_orders)
  add_orders(transform.breakdowns[choice.position].matrix, transforms, constants, edit used_orders)
  used_orders.any(used => {
    integers.prime_powers(used).any(factor => own_orders.all(own => own % factor.power != 0))
  })
}

fn add_orders(
  formula: Matrix,
  transforms: [Transform],
  constants: Constants,
  edit orders: Set<Positive>,
) {
  match formula.form {
    :entries(rows) => for ids in rows { orders.extend(ids.map(id => constants.order_of(id))) }
    :diagonal(ids) => orders.extend(ids.map(id => constants.order_of(id)))
    :permutation(_) => {}
    :product(left, right) | :kronecker(left, right) => {
      add_orders(left.value, transforms, constants, edit orders)
      add_orders(right.value, transforms, constants, edit orders)
    }
    :blocks(blocks) => for block in blocks {
      add_orders(block.matrix, transforms, constants, edit orders)
    }
    :transform(id) => add_orders(transforms[id].definition(), transforms, constants, edit orders)
  }
}
