// Reads and runs the printed C, knowing nothing but its text.

// The parts of each sample or channel, by names such as "x_re[0]".
pub type Variables = Map<Text, F64>

pub data Run {
  variables: Variables,
  unread: Set<Text> = Set(),  // the temporaries that nothing has read
  additions: Int = 0,
  multiplications: Int = 0,
  negations: Int = 0,
}

// Panics if a name is assigned twice, or read before it's assigned.
pub fn run(source: Str, take samples: Variables) -> Run {
  var state = Run { variables: samples }
  lines = source.lines()
  start = lines.find("\{") else panic("there's no body")
  for line in lines[start + 1..lines.size - 1] {
    for statement in line.cut_text("//").0.split(';') {
      match statement.words().list() {
        [] => {}
        ["const", "double", name, "=", ..] => {
          state.assign(name, statement)
          state.unread.add(name)
        }
        [name, "=", _] => state.assign(name, statement)
        else => panic("can't read {statement}")
      }
    }
  }

  state
}

fn Run.assign(edit self, name: Str, statement: Str) {
  value = match statement.cut_last('=').1.map(right => right.words().list()) {
    some([left, "*", right]) => {
      @multiplications += 1
      (left.to_float() else panic("{left} isn't a constant")) * @load(right)
    }
    some([left, "+", right]) => {
      @additions += 1
      @load(left) + @load(right)
    }
    some([left, "-", right]) => {
      @additions += 1
      @load(left) - @load(right)
    }
    some([only]) if only.starts_with("-") => {
      @negations += 1
      -@load(only[1..])
    }
    some(["0.0"]) => 0.0
    some([only]) => @load(only)
    else => panic("can't read {statement}")
  }

  if @variables.put(name, value) is not none { panic("{name} is assigned twice") }
}

fn Run.load(edit self, name: Str) -> F64 {
  _ = @unread.swap_remove(name)
  @variables.get(name) else panic("{name} has no value")
}
