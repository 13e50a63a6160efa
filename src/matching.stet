part of chords

// Whether each step matches its chord, as far as both go.
fn steps_accept<S: Symbol>(steps: [Chord<S>], input: [Chord<S>]) -> Bool {
  claim result == agrees(steps, input)

  for at in 0..min(steps.size, input.size) {
    if not steps[at].accepts(input[at]) { return false }
  }

  true
}

// Whether the binding at `index` wins over the one at `other`, where both match. The longer wins,
// then the stricter at the first step where either is stricter, and then the one bound first.
fn Mode.prefers(self, index: Size, other: Size) -> Bool {
  proved require index < @bindings.size and other < @bindings.size

  claim result == @outranks(index, other)
  claim result or index == other or @outranks(other, index)

  steps = @bindings[index].steps
  others = @bindings[other].steps
  if steps.size != others.size { return steps.size > others.size }
  for at, step in steps {
    if step.strictness() != others[at].strictness() {
      return step.strictness() > others[at].strictness()
    }
  }

  index < other
}

fn Chord.strictness(self) -> Int {
  if @is_open { @symbols.size } else { Int.max_value() }
}

// Whether each step matches its chord, as far as both go.
pub spec fn agrees<S: Symbol>(steps: [Chord<S>], input: [Chord<S>]) -> Bool {
  every at in 0..min(steps.size, input.size) { steps[at].matches(input[at]) }
}

// Whether it matches the input, or a start of it.
pub spec fn Binding.matches(self, input: [Chord<S>]) -> Bool {
  @steps.size <= input.size and agrees(@steps, input)
}

// Whether it's longer than the input, which its first steps match.
pub spec fn Binding.extends(self, input: [Chord<S>]) -> Bool {
  input.size < @steps.size and agrees(@steps, input)
}

pub spec fn Binding.is_exact(self) -> Bool {
  every step in @steps { not step.is_open }
}

// Whether its steps are all exact, and have just these symbols.
pub spec fn Binding.is_exactly(self, sequence: [List<S>]) -> Bool {
  @steps.size == sequence.size
    and every at, step in @steps { not step.is_open and step.symbols == sequence[at] }
}

// An exact step is stricter than any open one, and an open one than one that lists fewer symbols.
pub spec fn Chord.is_stricter_than(self, other: Chord<S>) -> Bool {
  other.is_open and (not @is_open or @symbols.size > other.symbols.size)
}

// Whether `steps` is the stricter at the first step where either is stricter.
pub spec fn is_stricter<S: Symbol>(steps: [Chord<S>], others: [Chord<S>]) -> Bool {
  any at in 0..min(steps.size, others.size) {
    steps[at].is_stricter_than(others[at])
      and every earlier in 0..at { not others[earlier].is_stricter_than(steps[earlier]) }
  }
}

// Whether one of a mode's bindings wins over another, where both match.
pub spec fn Mode.outranks(self, index: Int, other: Int) -> Bool {
  opaque

  if not (0 <= index < @bindings.size and 0 <= other < @bindings.size) { return false }
  steps = @bindings[index].steps
  others = @bindings[other].steps
  if steps.size != others.size { return steps.size > others.size }
  is_stricter(steps, others) or (not is_stricter(others, steps) and index < other)
}

// The bindings are in one order, so the best so far need only be compared with the next.
proof fn outranks_is_transitive<S: Symbol, C: Copy + Owned>(
  mode: Mode<S, C>,
  a: Int,
  b: Int,
  c: Int,
) {
  about mode.outranks(a, b), mode.outranks(b, c)

  claim if mode.outranks(a, b) and mode.outranks(b, c) { mode.outranks(a, c) }

  if mode.outranks(a, b) and mode.outranks(b, c) {
    first = mode.bindings[a].steps
    second = mode.bindings[b].steps
    third = mode.bindings[c].steps
    if first.size == second.size and second.size == third.size {
      stricter_passes_through(first, third, second)
      stricter_passes_through(second, first, third)
      stricter_passes_through(third, second, first)
    }
  }
}

proof fn stricter_passes_through<S: Symbol>(
  strict: [Chord<S>],
  middle: [Chord<S>],
  loose: [Chord<S>],
) {
  require strict.size == middle.size, middle.size == loose.size

  claim if is_stricter(strict, loose) { not is_stricter(loose, strict) }
  claim if is_stricter(strict, loose) { is_stricter(strict, middle) or is_stricter(middle, loose) }

  compare_from(strict, middle, loose, 0)
}

// Goes on to the first step at which the three aren't all as strict as each other.
proof fn compare_from<S: Symbol>(
  strict: [Chord<S>],
  middle: [Chord<S>],
  loose: [Chord<S>],
  at: Int,
) {
  require strict.size == middle.size, middle.size == loose.size, 0 <= at <= strict.size
  require every earlier in 0..at {
    strict[earlier].is_as_strict_as(middle[earlier])
      and middle[earlier].is_as_strict_as(loose[earlier])
  }

  decreases strict.size - at

  claim if is_stricter(strict, loose) { is_stricter(strict, middle) or is_stricter(middle, loose) }

  if at < strict.size
      and strict[at].is_as_strict_as(middle[at])
      and middle[at].is_as_strict_as(loose[at]) {
    compare_from(strict, middle, loose, at + 1)
  }
}

spec fn Chord.is_as_strict_as(self, other: Chord<S>) -> Bool {
  not @is_stricter_than(other) and not other.is_stricter_than(self)
}
