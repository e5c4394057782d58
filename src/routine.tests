import ./constants

const x: Operand = :input(Input { sample: 0, part: :re })
const y: Operand = :input(Input { sample: 0, part: :im })

// The temporaries that are released after each step.
fn Routine.released(self) -> List<List<Size>> {
  readers = @last_readers()
  List.filled_by(@steps.size, at => {
    var numbers = List<Size>()
    readers.release_after(at, number => numbers.push(number))
    numbers
  })
}

test "a temporary's last reader is a later step, or else the outputs" {
  steps: List<Step> = [
    :negate(x),
    :negate(:temporary(0)),
    :add(:temporary(1), :temporary(0)),
    :negate(:temporary(2)),
  ]
  expect Routine(steps, [Output { re: :temporary(3), im: :temporary(1) }]).released()
    == [[], [], [0], [2]]
}

test "a temporary that a step reads twice is released once" {
  steps: List<Step> = [:negate(x), :add(:temporary(0), :temporary(0))]
  expect Routine(steps, [Output { re: :temporary(1), im: :zero }]).released() == [[], [0]]
}

test "pruning drops a chain of unwanted steps, and keeps what's needed indirectly" {
  steps: List<Step> = [
    :add(x, y),
    :subtract(x, y),
    :add(:temporary(0), :temporary(1)),
    :multiply(constants.one, :temporary(1)),
    :negate(:temporary(3)),
  ]
  pruned = Routine(steps, [Output { re: y, im: :temporary(4) }]).pruned()

  expect pruned.steps
    == [:subtract(x, y), :multiply(constants.one, :temporary(0)), :negate(:temporary(1))]
  expect pruned.outputs == [Output { re: y, im: :temporary(2) }]
  expect pruned.counts() == Counts { additions: 1, multiplications: 1, negations: 1 }
}

test "a temporary can't be used before it's assigned" {
  expect not is_in_order([:add(x, :temporary(0))], [])
  expect not is_in_order([:negate(:temporary(1)), :add(x, y)], [])
  expect not is_in_order([:add(x, y)], [Output { re: x, im: :temporary(1) }])
}

test "an imaginary part is found wherever it's read" {
  (left, right) = (each(x, y), each(x, y))
  is_read = left == y or right == y
  expect Routine([:add(left, right)], []).reads_imaginary_part() == is_read
  expect Routine([], [Output { re: left, im: right }]).reads_imaginary_part() == is_read
}
