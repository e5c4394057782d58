// Reads and runs the printed C, knowing nothing but its text.

// The parts of each sample or channel, by names such as "x_re[0]".
pub type Variables = Map<Text, F64>

pub data Run {
  variables: Variables,
  assigned: Set<Text>,
  unread: Set<Text> = Set(),  // the temporaries that nothing has read
  fraction_bits: Int?,        // what the helper shifts by, if there is one
  additions: Int = 0,
  multiplications: Int = 0,
  negations: Int = 0,
}

// Panics if a name is assigned twice, is read before it's assigned, or doesn't fit its width.
pub fn run(source: Str, take samples: Variables) -> Run {
  fraction_bits = source.cut_text(">> ").1?.cut(')').0.to_int()

  // In place, each sample can be stored over once.
  assigned = if source.contains("y_re") { Set.of(samples.keys()) } else { Set<Text>() }
  var state = Run { variables: samples, assigned, fraction_bits }
  lines = source.lines()
  start = lines.find_last_where(line => line == "\{") else panic("there's no body")
  for line in lines[start + 1..lines.size - 1] {
    for statement in line.cut_text("//").0.split(';') {
      match statement.words().list() {
        [] => {}
        ["const", "double", name, "=", ..] => {
          state.assign(name, statement)
          state.unread.add(name)
        }
        ["const", "int32_t", name, "=", ..] => {
          state.assign(name, statement)
          if not fits(state.load(name), line) { panic("{name} is too wide") }
          state.unread.add(name)
        }
        [name, "=", _] => state.assign(name, statement)
        else => panic("can't read {statement}")
      }
    }
  }

  state
}

fn fits(value: F64, line: Str) -> Bool {
  width = line.cut_text("// ").1?.trim_suffix("-bit").to_int() else panic("{line} has no width")
  limit = F64(1 << (width - 1))
  width <= 32 and -limit <= value < limit
}

fn Run.assign(edit self, name: Str, statement: Str) {
  value = match statement.cut_last('=').1.map(right => right.words().list()) {
    some([left, "*", right]) => {
      @multiplications += 1
      (left.to_float() else panic("{left} isn't a constant")) * @load(right)
    }
    some([call, right]) => {
      @multiplications += 1
      k = call.cut_text("_times(").1?.trim_suffix(",").to_int() else panic("can't read {call}")
      x = @load(right.trim_suffix(")")).to_int() else panic("{right} isn't whole")
      bits = @fraction_bits else panic("there's no helper")
      F64(k.mul_div(x, 1 << bits, :half_up) else panic("a product overflows"))
    }
    some([left, "+", right]) => {
      @additions += 1
      @load(left) + @load(right)
    }
    some([left, "-", right]) => {
      @additions += 1
      @load(left) - @load(right)
    }
    some([only]) if only.starts_with("-") => {
      @negations += 1
      -@load(only[1..])
    }
    some(["0.0" | "0"]) => 0.0
    some([only]) => @load(only)
    else => panic("can't read {statement}")
  }

  if not @assigned.add(name) { panic("{name} is assigned twice") }
  @variables[name] = value
}

fn Run.load(edit self, name: Str) -> F64 {
  _ = @unread.swap_remove(name)
  @variables.get(name) else panic("{name} has no value")
}
