// Decides what a routine's stores read.
//
// An output can be a bare part of a sample. In place, an earlier store may have changed that by the
// time that it's wanted, so it's copied to a temporary before the stores begin.
import ./routine { Input, Operand, Output, Routine }

// Where the channels go, and how the names of those two arrays begin.
pub table Placement | arrays: Str {
  separate          | "y"
  in_place          | "x"
}

// The copies are temporaries, whose numbers follow on from those of the routine's steps.
pub data Stores { copies: List<Input>, outputs: List<Output> }

pub fn stores_for(routine: Routine, placement: Placement) -> Stores {
  if placement == :separate { return Stores { copies: [], outputs: routine.outputs } }

  var copies = Set<Input>(), outputs = List<Output>()
  for sample in 0..routine.outputs.size {
    re = source_for(Input { sample, part: :re }, routine, edit copies)
    im = source_for(Input { sample, part: :im }, routine, edit copies)
    outputs.push(Output { re, im })
  }

  Stores { copies: copies.keys(), outputs }
}

// In place, an item of the arrays is named by the part of a sample that it starts with.
fn source_for(item: Input, routine: Routine, edit copies: Set<Input>) -> Operand {
  source = routine.outputs[item.sample].part(item.part)
  :input(wanted) = source else return source
  if not is_stored_before(wanted, item) { return source }

  // A store such as `x_re[0] = x_re[0]` changes nothing.
  if routine.outputs[wanted.sample].part(wanted.part) == source { return source }

  copies.add(wanted)
  :temporary(routine.steps.size + (copies.position(wanted) else panic("it was just added")))
}

fn is_stored_before(a: Input, b: Input) -> Bool {
  a.sample < b.sample or (a.sample == b.sample and a.part == :re and b.part == :im)
}
