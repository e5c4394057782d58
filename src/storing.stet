// Decides what a routine's stores read.
//
// An output can be a bare part of a sample. In place, an earlier store may have changed that by the
// time that it's wanted, so it's copied to a temporary before the stores begin.
import ./routine { Input, Operand, Output, Routine }

// Where the channels go, and how the names of those two arrays begin.
pub table Placement | arrays: Str {
  separate          | "y"
  in_place          | "x"
}

// The copies are temporaries, whose numbers follow on from those of the routine's steps.
pub data Stores { copies: List<Input>, outputs: List<Output> }

pub fn stores_for(routine: Routine, placement: Placement) -> Stores {
  claim result.outputs.size == routine.outputs.size
  claim if placement == :separate {
    result.copies.is_empty() and result.outputs == routine.outputs
  }

  // In place, the arrays end up with the routine's outputs, and nothing after those changes.
  claim every item: Input {
    if placement == :in_place {
      last = result.contents(item, 2 * routine.outputs.size, routine.steps.size)
      match routine.outputs.get(item.sample) {
        some(output) => last == if item.part == :re { output.re } else { output.im }
        none => last == :input(item)
      }
    }
  }

  if placement == :separate { return Stores { copies: [], outputs: routine.outputs } }

  var copies = Set<Input>(), outputs = List<Output>()
  for sample in 0..routine.outputs.size {
    invariant outputs.size == sample
    invariant every item: Input {
      if item.sample < sample {
        is_safe_source(outputs[item.sample].part(item.part), item, routine, copies.keys())
      }
    }

    re = source_for(Input { sample, part: :re }, routine, edit copies)
    im = source_for(Input { sample, part: :im }, routine, edit copies)
    outputs.push(Output { re, im })
  }

  Stores { copies: copies.keys(), outputs }
}

// In place, an item of the arrays is named by the part of a sample that it starts with.
fn source_for(item: Input, routine: Routine, edit copies: Set<Input>) -> Operand {
  claim is_safe_source(result, item, routine, copies.keys())
  claim copies.size >= old copies.size
    and every at, input in (old copies).keys() { copies.keys()[at] == input }

  source = routine.outputs[item.sample].part(item.part)
  :input(wanted) = source else return source
  if not is_stored_before(wanted, item) { return source }

  // A store such as `x_re[0] = x_re[0]` changes nothing.
  if routine.outputs[wanted.sample].part(wanted.part) == source { return source }

  copies.add(wanted)
  :temporary(routine.steps.size + (copies.position(wanted) else panic("it was just added")))
}

fn is_stored_before(a: Input, b: Input) -> Bool {
  a.sample < b.sample or (a.sample == b.sample and a.part == :re and b.part == :im)
}

// The rest is only for claims.

// What an item holds once `done` stores have run in place, one after another. In the result, an
// input is what was there before the call, and a temporary is one of the routine's steps.
pub spec fn Stores.contents(self, item: Input, done: Int, step_count: Int) -> Operand {
  decreases max(done, 0)

  output = @outputs.get(item.sample) else return :input(item)
  if done <= stores_before(item) { return :input(item) }

  source = if item.part == :re { output.re } else { output.im }
  match source {
    :input(other) => @contents(other, stores_before(item), step_count)
    :temporary(number) if @copies.get(number - step_count) is some(copied) => :input(copied)
    else => source
  }
}

spec fn stores_before(item: Input) -> Int {
  2 * item.sample + if item.part == :re { 0 } else { 1 }
}

// Whether `source` has the item's output at the time that it's stored.
spec fn is_safe_source(source: Operand, item: Input, routine: Routine, copies: [Input]) -> Bool {
  output = routine.outputs.get(item.sample)?.part(item.part) else return false
  :input(wanted) = output else return source == output
  if source is :temporary(number) { return copies.get(number - routine.steps.size) == wanted }

  source == output
    and (stores_before(item) <= stores_before(wanted)
      or routine.outputs.get(wanted.sample)?.part(wanted.part) == output)
}
