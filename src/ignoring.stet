part of chords

// Decides as if the ignored symbols weren't in the input.
fn decide_ignoring<S: Symbol, C: Copy + Owned>(
  modes: [Mode<S, C>],
  input: [Chord<S>],
  ignored: Set<S>,
  may_wait: Bool,
) -> Decision {
  spec seen = stripped(input, ignored)

  claim (result is :wait) == (may_wait and can_continue_without(modes, seen, ignored))
  claim if result is :fire(place) { is_best_match(modes, place.layer, place.index, seen) }
  claim if result is :hand_back {
    every mode in modes { not mode.matches(seen) }
  }

  // A dispatcher that ignores nothing doesn't pay for a copy of the input.
  if ignored.is_empty() { return decide(modes, input, ignored, may_wait) }
  decide(modes, input.map(chord => chord.without(ignored)), ignored, may_wait)
}

fn Chord.without(self, ignored: Set<S>) -> Chord<S> {
  claim every symbol: S {
    result.symbols.has(symbol) == (@symbols.has(symbol) and not ignored.has(symbol))
  }

  claim result.is_open == @is_open
  claim if every symbol in @symbols { not ignored.has(symbol) } { result == self }

  Chord { symbols: @symbols.filter(symbol => not ignored.has(symbol)), is_open: @is_open }
}

fn Mode.is_disabled(self, index: Size, ignored: Set<S>) -> Bool {
  proved require index < @bindings.size

  claim result == @bindings[index].lists_any(ignored)

  if ignored.is_empty() { return false }

  // Every wait comes here. Comparing the two sets is quicker than reading a long binding.
  steps = @bindings[index].steps
  if min(@symbols.size, ignored.size) < steps.size and not @symbols.has_any(ignored) {
    return false
  }

  steps.any(step => step.symbols.any(symbol => ignored.has(symbol)))
}

// The input as a dispatcher matches it. A chord that's left empty still takes its step.
pub spec fn stripped<S: Symbol>(input: [Chord<S>], ignored: Set<S>) -> [Chord<S>] {
  // With nothing to ignore, each rule is about the input itself.
  claim if ignored.is_empty() { result == input }

  input.map(chord => chord.without(ignored))
}

// The same output, with its chords as they were matched.
pub spec fn Output.without(self, ignored: Set<S>) -> Output<S, C> {
  match self {
    :fired(command, consumed) => :fired(command, stripped(consumed, ignored))
    :unused(chord) => :unused(chord.without(ignored))
  }
}
