// Strips the ignored symbols from input. disabled.stet deals with the bindings that list them.
part of chords

// Decides as if the ignored symbols weren't in the input.
fn strip_and_decide<S: Symbol, C: Copy + Owned>(
  modes: [Mode<S, C>],
  input: [Chord<S>],
  ignored: Set<S>,
  may_wait: Bool,
) -> Decision {
  spec seen = stripped(input, ignored)

  claim (result is :wait) == (may_wait and can_continue(modes, seen, ignored))
  claim if result is :fire(place) { is_best_match(modes, place.layer, place.index, seen) }
  claim if result is :hand_back {
    every mode in modes { not mode.matches(seen) }
  }

  // A dispatcher that ignores nothing doesn't pay for a copy of the input.
  if ignored.is_empty() { return decide_stripped(modes, input, ignored, may_wait) }
  decide_stripped(modes, input.map(chord => chord.without(ignored)), ignored, may_wait)
}

fn Chord.without(self, ignored: Set<S>) -> Chord<S> {
  claim every symbol: S {
    result.symbols.has(symbol) == (@symbols.has(symbol) and not ignored.has(symbol))
  }

  claim result.is_open == @is_open
  claim if every symbol in @symbols { not ignored.has(symbol) } { result == self }

  Chord { symbols: @symbols.filter(symbol => not ignored.has(symbol)), is_open: @is_open }
}

// The input as a dispatcher matches it. A chord that's left empty still takes its step.
pub spec fn stripped<S: Symbol>(input: [Chord<S>], ignored: Set<S>) -> [Chord<S>] {
  // With nothing to ignore, each rule is about the input itself.
  claim if ignored.is_empty() { result == input }

  input.map(chord => chord.without(ignored))
}

// The same output, with its chords as they were matched.
pub spec fn Output.without(self, ignored: Set<S>) -> Output<S, C> {
  match self {
    :fired(command, consumed) => :fired(command, stripped(consumed, ignored))
    :unused(chord) => :unused(chord.without(ignored))
  }
}
