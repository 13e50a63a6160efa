part of chords

// Decides as if the ignored symbols weren't in the input.
fn decide_ignoring<S: Symbol, C: Copy + Owned>(
  modes: [Mode<S, C>],
  input: [Chord<S>],
  ignored: Set<S>,
  may_wait: Bool,
) -> Decision {
  // A dispatcher that ignores nothing doesn't pay for a copy of the input.
  if ignored.is_empty() { return decide(modes, input, may_wait) }
  decide(modes, input.map(chord => chord.without(ignored)), may_wait)
}

fn Chord.without(self, ignored: Set<S>) -> Chord<S> {
  Chord { symbols: @symbols.filter(symbol => not ignored.has(symbol)), is_open: @is_open }
}

// The input as a dispatcher matches it. A chord that's left empty still takes its step.
pub spec fn stripped<S: Symbol>(input: [Chord<S>], ignored: Set<S>) -> [Chord<S>] {
  input.map(chord => chord.without(ignored))
}

// The same output, with its chords as they were matched.
pub spec fn Output.without(self, ignored: Set<S>) -> Output<S, C> {
  match self {
    :fired(command, consumed) => :fired(command, stripped(consumed, ignored))
    :unused(chord) => :unused(chord.without(ignored))
  }
}
