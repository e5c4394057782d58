// Expands a formula into a routine, with one chosen breakdown for each transform.
import ./builder { Builder, Samples, Signal, sample }
import ./constants { Complex, complex_zero }
import ./matrix { Block, Matrix, Transform }
import ./routine { Routine }

// What a routine is wanted for. A channel is a row of the formula.
pub data Problem {
  formula: Matrix,
  transforms: List<Transform>,
  channels: List<Size>,
  samples: Samples,
}

// For each transform, the position of the breakdown to use.
pub type Plan = List<Size>

pub fn routine_for(problem: Problem, plan: Plan, edit builder: Builder) -> Routine {
  claim if succeeds { result.uses_every_step() }

  // Permutations cost no arithmetic, however deeply they're combined.
  claim every depth: Size {
    if succeeds and only_permutes(problem.formula, problem.transforms, plan, depth) {
      result.steps.is_empty()
    }
  }

  inputs = List.filled_by(problem.formula.columns, index => sample(index, problem.samples))
  expansion = Expansion { transforms: problem.transforms, plan }
  outputs = expansion.apply(problem.formula, inputs, edit builder)
  builder.finish(problem.channels.map(channel => outputs[channel]))
}

// Whether the formula is made of permutations alone, nested at most `depth` deep.
pub spec fn only_permutes(
  formula: Matrix,
  transforms: [Transform],
  plan: [Size],
  depth: Int,
) -> Bool {
  decreases max(depth, 0)

  if depth <= 0 { return false }
  match formula.form {
    :permutation(_) => true
    :entries(_) | :diagonal(_) | :blocks(_) => false
    :product(left, right) | :kronecker(left, right) => only_permutes(
      left.value,
      transforms,
      plan,
      depth - 1,
    ) and only_permutes(right.value, transforms, plan, depth - 1)
    :transform(id) => transforms.get(id) is some(transform)
      and plan.get(id) is some(choice)
      and transform.breakdowns.get(choice) is some(breakdown)
      and only_permutes(breakdown.matrix, transforms, plan, depth - 1)
  }
}

spec fn are_untouched(signals: [Signal]) -> Bool {
  every signal in signals { signal.is_untouched() }
}

data Expansion { transforms: [Transform], plan: [Size] }

fn Expansion.apply(self, formula: Matrix, inputs: [Signal], edit builder: Builder) -> List<Signal> {
  require inputs.size == formula.columns
  claim every depth: Size {
    if succeeds and only_permutes(formula, @transforms, @plan, depth) and are_untouched(inputs) {
      are_untouched(result)
    }
  }

  match formula.form {
    :entries(rows) => apply_entries(rows, inputs, edit builder)
    :diagonal(factors) => List.filled_by(inputs.size, at => builder.scale(factors[at], inputs[at]))
    :permutation(sources) => sources.map(source => inputs[source])
    :product(left, right) => {
      middle = @apply(right.value, inputs, edit builder)
      @apply(left.value, middle, edit builder)
    }
    :kronecker(outer, inner) => @apply_kronecker(outer.value, inner.value, inputs, edit builder)
    :blocks(blocks) => @apply_blocks(blocks, formula.rows, inputs, edit builder)
    :transform(id) => @apply(@transforms[id].breakdowns[@plan[id]].matrix, inputs, edit builder)
  }
}

fn apply_entries(rows: [List<Complex>], inputs: [Signal], edit builder: Builder) -> List<Signal> {
  // Settling decides which way round later subtractions go, so a permutation mustn't do it.
  has_sum = rows.any(row => row.count(entry => entry != complex_zero) > 1)
  settled = inputs.map(input => if has_sum { builder.settle(input) } else { input })
  rows.map(row => {
    // A lone entry can merge with the factor that's still waiting on its input.
    is_lone = row.count(entry => entry != complex_zero) == 1
    var terms = List<Signal>()
    for column, entry in row {
      if entry == complex_zero { continue }
      terms.push(builder.scale(entry, if is_lone { inputs[column] } else { settled[column] }))
    }

    total(terms, edit builder)
  })
}

// Applies `inner` to each run of the inputs, and then `outer` across the runs.
fn Expansion.apply_kronecker(
  self,
  outer: Matrix,
  inner: Matrix,
  inputs: [Signal],
  edit builder: Builder,
) -> List<Signal> {
  claim every depth: Size {
    if succeeds
        and only_permutes(outer, @transforms, @plan, depth)
        and only_permutes(inner, @transforms, @plan, depth)
        and are_untouched(inputs) {
      are_untouched(result)
    }
  }

  spec is_free = are_untouched(inputs) and any depth: Size {
    only_permutes(outer, @transforms, @plan, depth)
      and only_permutes(inner, @transforms, @plan, depth)
  }

  var runs = List<List<Signal>>()
  for run in inputs.chunks(inner.columns) {
    invariant if is_free {
      every done in runs { are_untouched(done) }
    }

    runs.push(@apply(inner, run, edit builder))
  }

  var strides = List<List<Signal>>()
  for at in 0..inner.rows {
    invariant if is_free {
      every done in strides { are_untouched(done) }
    }

    strides.push(@apply(outer, runs.map(run => run[at]), edit builder))
  }

  List.filled_by(outer.rows * inner.rows, row => strides[row % inner.rows][row / inner.rows])
}

fn Expansion.apply_blocks(
  self,
  blocks: [Block],
  rows: Size,
  inputs: [Signal],
  edit builder: Builder,
) -> List<Signal> {
  var terms = List.filled(rows, List<Signal>())
  for block in blocks {
    part = inputs[block.column..block.column + block.matrix.columns]
    for row, output in @apply(block.matrix, part, edit builder) {
      // A block of zeros mustn't turn a lone term into a sum, as that would stop factors merging.
      if not output.is_zero() { terms[block.row + row].push(output) }
    }
  }

  terms.map(row => {
    // A term is likely to be in another row's sum too, as in a butterfly.
    settled = if row.size == 1 { row } else { row.map(term => builder.settle(term)) }
    total(settled, edit builder)
  })
}

// A single term is left as it is, so that its factor can merge with the next one.
fn total(terms: [Signal], edit builder: Builder) -> Signal {
  if terms is [only] { only } else { builder.sum(terms) }
}
