// Looks for the cheapest way to break a formula down.
//
// Each plan is judged by its whole finished routine, since the best breakdown of a part depends on
// which of its outputs are wanted and which of its inputs are zero. The search is best-first: it
// takes the cheapest plan that it hasn't yet varied, and tries each change of one breakdown.
import ./builder { Builder }
import ./expand { Plan, Problem, routine_for }
import ./matrix { Matrix, TransformId }
import ./routine { Counts, Routine }

pub type Tries = Int where it >= 1

pub data Outcome {
  routine: Routine,
  plan: Plan,
  tried: List<Counts>,  // the cost of each routine that was built
  is_exhaustive: Bool = false,
}

data Trial { plan: Plan, counts: Counts }

fn Trial.cost(self) -> (Int, Int) { (@counts.total(), @counts.multiplications) }

fn is_cheaper(a: Trial, b: Trial) -> Bool { a.cost() < b.cost() }

// Whether `a` has fewer operations than `b`, or as many with fewer multiplications.
pub spec fn beats(a: Routine, b: Routine) -> Bool {
  a.steps.size < b.steps.size
    or (a.steps.size == b.steps.size and a.multiplication_count() < b.multiplication_count())
}

pub fn cheapest(problem: Problem, max_tries: Tries, edit builder: Builder) -> Outcome {
  claim routine_for.calls.size <= max_tries
  claim if succeeds { result.tried.size == routine_for.calls.size }
  claim if succeeds { result.is_exhaustive or result.tried.size == max_tries }
  claim if succeeds {
    every counts in result.tried { result.routine.steps.size <= counts.total() }
  }

  claim if succeeds { result.routine.uses_every_step() }

  // No routine that was built beats the winner.
  claim if succeeds {
    every routine_for returned built { not beats(built, result.routine) }
  }

  // The winner was built for this problem, from the plan that's reported.
  claim if succeeds {
    any routine_for(posed, plan, _) returned built {
      posed == problem and plan == result.plan and built == result.routine
    }
  }

  first = Plan.filled(problem.transforms.size, 0)
  var routine = routine_for(problem, first, edit builder)
  var best = Trial { plan: first, counts: routine.counts() }
  var tried: List<Counts> = [best.counts], frontier = Frontier {}
  frontier.add(best)

  while frontier.next_plan(problem) is some(plan) {
    invariant routine.uses_every_step()
    invariant routine.steps.size == best.counts.total()
    invariant routine.multiplication_count() == best.counts.multiplications
    invariant every routine_for returned built { not beats(built, routine) }
    invariant any routine_for(posed, chosen, _) returned built {
      posed == problem and chosen == best.plan and built == routine
    }

    if tried.size == max_tries { return Outcome { routine, plan: best.plan, tried } }

    candidate = routine_for(problem, plan, edit builder)
    trial = Trial { plan, counts: candidate.counts() }
    tried.push(trial.counts)
    frontier.add(trial)
    if is_cheaper(trial, best) {
      best = trial
      routine = candidate
    }
  }

  Outcome { routine, plan: best.plan, tried, is_exhaustive: true }
}

// Hands out each plan once.
type Frontier {
  seen: Set<Plan> = Set(),
  waiting: Deque<Plan> = Deque(),
  unvaried: Heap<Trial> = Heap(),
}

fn Frontier.add(edit self, trial: Trial) {
  @seen.add(trial.plan)
  @unvaried.push(trial, is_cheaper)
}

fn Frontier.next_plan(edit self, problem: Problem) -> Plan? {
  while @waiting.is_empty() {
    trial = try @unvaried.pop(is_cheaper)
    for plan in variations(problem, trial.plan) {
      if not @seen.has(plan) { @waiting.push_back(plan) }
      @seen.add(plan)
    }
  }

  @waiting.pop_front()
}

fn variations(problem: Problem, plan: Plan) -> List<Plan> {
  var plans = List<Plan>()
  for id in used_transforms(problem, plan) {
    for choice in 0..problem.transforms[id].breakdowns.size {
      if choice == plan[id] { continue }
      var changed = copy plan
      changed[id] = choice
      plans.push(without_unused_choices(problem, changed))
    }
  }

  plans
}

// Plans that differ only in transforms that they don't use become equal.
fn without_unused_choices(problem: Problem, plan: Plan) -> Plan {
  var kept = Plan.filled(plan.size, 0)
  for id in used_transforms(problem, plan) { kept[id] = plan[id] }
  kept
}

// Each transform comes before those that it's broken down into.
pub fn used_transforms(problem: Problem, plan: Plan) -> List<TransformId> {
  var is_used = List.filled(plan.size, false), used = List<TransformId>()
  mark_transforms(problem.formula, edit is_used)
  for id, transform in reverse problem.transforms {
    if not is_used[id] { continue }
    used.push(id)
    mark_transforms(transform.breakdowns[plan[id]].matrix, edit is_used)
  }

  used
}

fn mark_transforms(formula: Matrix, edit is_used: [Bool]) {
  match formula.form {
    :entries(_) | :diagonal(_) | :permutation(_) => {}
    :product(left, right) | :kronecker(left, right) => {
      mark_transforms(left.value, edit is_used)
      mark_transforms(right.value, edit is_used)
    }
    :blocks(blocks) => for block in blocks { mark_transforms(block.matrix, edit is_used) }
    :transform(id) => is_used[id] = true
  }
}
