fn x_re(sample: Size) -> Operand { :input(Input { sample, part: :re }) }

fn x_im(sample: Size) -> Operand { :input(Input { sample, part: :im }) }

// Returns the copies, and what each store reads. The routine has one step, so the first copy is t1.
fn planned(sources: [Operand], placement: Placement = :in_place) -> (List<Operand>, List<Operand>) {
  outputs = sources.chunks(2).map(pair => Output { re: pair[0], im: pair[1] })
  stores = stores_for(Routine([:negate(x_im(0))], outputs), placement)
  var reads = List<Operand>()
  for output in stores.outputs { reads.extend([output.re, output.im]) }
  (stores.copies.map(input => Operand.input(input)), reads)
}

test "a swap copies the sample that's stored over first, but only in place" {
  swapped: List<Operand> = [x_re(1), x_im(1), x_re(0), x_im(0)]
  expect planned(swapped) == ([x_re(0), x_im(0)], [x_re(1), x_im(1), :temporary(1), :temporary(2)])
  expect planned(swapped, :separate) == ([], swapped)
}

test "a channel's real part is stored before its imaginary part is read" {
  expect planned([:temporary(0), x_re(0)]) == ([x_re(0)], [:temporary(0), :temporary(1)])
}

test "a part that's wanted twice is copied once" {
  expect planned([:zero, :zero, x_im(0), x_im(0)])
    == ([x_im(0)], [:zero, :zero, :temporary(1), :temporary(1)])
}

test "a part that's still there when it's read isn't copied" {
  sources: List<Operand> = each(
    [x_im(0), :temporary(0)],
    [x_re(1), x_im(1), x_re(5), x_im(5)],
    [x_re(0), x_im(0), x_im(0), x_re(0)],
  )
  expect planned(sources) == ([], sources)
}
