part of chords

// Whether each step matches its chord, as far as both go.
fn steps_accept<S: Symbol>(steps: [Chord<S>], input: [Chord<S>]) -> Bool {
  claim result == agrees(steps, input)

  for at in 0..min(steps.size, input.size) {
    if not steps[at].accepts(input[at]) { return false }
  }

  true
}

// Whether the binding at `index` wins over the one at `other`, where both match. The longer wins,
// then the stricter at the first step where either is stricter, and then the one bound first.
fn Mode.prefers(self, index: Size, other: Size) -> Bool {
  proved require index < @bindings.size and other < @bindings.size

  claim result == @outranks(index, other)

  steps = @bindings[index].steps
  others = @bindings[other].steps
  if steps.size != others.size { return steps.size > others.size }
  for at, step in steps {
    if step.strictness() != others[at].strictness() {
      return step.strictness() > others[at].strictness()
    }
  }

  index < other
}

fn Chord.strictness(self) -> Int {
  if @is_open { @symbols.size } else { Int.max_value() }
}

// Whether each step matches its chord, as far as both go.
pub spec fn agrees<S: Symbol>(steps: [Chord<S>], input: [Chord<S>]) -> Bool {
  every at in 0..min(steps.size, input.size) { steps[at].matches(input[at]) }
}

// Whether it matches the input, or a start of it.
pub spec fn Binding.matches(self, input: [Chord<S>]) -> Bool {
  @steps.size <= input.size and agrees(@steps, input)
}

// Whether it's longer than the input, which its first steps match.
pub spec fn Binding.extends(self, input: [Chord<S>]) -> Bool {
  input.size < @steps.size and agrees(@steps, input)
}

pub spec fn Binding.is_exact(self) -> Bool {
  every step in @steps { not step.is_open }
}

// An exact step is stricter than any open one, and an open one than one that lists fewer symbols.
pub spec fn Chord.is_stricter_than(self, other: Chord<S>) -> Bool {
  other.is_open and (not @is_open or @symbols.size > other.symbols.size)
}

// Whether `steps` is the stricter at the first step where either is stricter.
pub spec fn is_stricter<S: Symbol>(steps: [Chord<S>], others: [Chord<S>]) -> Bool {
  any at in 0..min(steps.size, others.size) {
    steps[at].is_stricter_than(others[at])
      and every earlier in 0..at { not others[earlier].is_stricter_than(steps[earlier]) }
  }
}

// Whether one of a mode's bindings wins over another, where both match.
pub spec fn Mode.outranks(self, index: Int, other: Int) -> Bool {
  if not (0 <= index < @bindings.size and 0 <= other < @bindings.size) { return false }
  steps = @bindings[index].steps
  others = @bindings[other].steps
  if steps.size != others.size { return steps.size > others.size }
  is_stricter(steps, others) or (not is_stricter(others, steps) and index < other)
}
