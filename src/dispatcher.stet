part of chords

// Either a command and the chords that it consumed, or a chord that no binding used.
pub type Output<S: Symbol, C: Copy + Owned> = fired(C, List<Chord<S>>) | unused(Chord<S>)

// Resolves input as it arrives. The last of `modes` is the top layer. `pending` is the input that's
// waiting for more, oldest first.
pub type Dispatcher<S: Symbol, C: Copy + Owned> {
  pub readonly modes: List<Mode<S, C>>,
  pub readonly pending: List<Chord<S>>,
}

pub fn Dispatcher.new(take modes: List<Mode<S, C>>) -> Dispatcher<S, C> {
  Dispatcher { modes, pending: [] }
}

// Takes the symbols of one chord, and calls `handle` with each output that it leads to, in order.
pub fn Dispatcher.feed(edit self, symbols: [S], handle: fn(Output<S, C>)) {
  @pending.push(Chord(symbols))
  while next_output(@modes, edit @pending, may_wait: true) is some(output) { handle(output) }
}

// Resolves all of the pending input now, as if no more will come.
pub fn Dispatcher.flush(edit self, handle: fn(Output<S, C>)) {
  while next_output(@modes, edit @pending, may_wait: false) is some(output) { handle(output) }
}

// Takes one output's chords from the front of `pending`. Returns none if it's empty or has to wait.
fn next_output<S: Symbol, C: Copy + Owned>(
  modes: [Mode<S, C>],
  edit pending: List<Chord<S>>,
  may_wait: Bool,
) -> Output<S, C>? {
  if pending.is_empty() { return none }

  match decide(modes, pending, may_wait) {
    :wait => none
    :fire(place) => {
      binding = modes[place.layer].bindings[place.index]
      rest = pending.split_off(binding.steps.size)
      :fired(binding.command, replace(edit pending, rest))
    }
    // Only the first chord is given up, since another binding may start at the second.
    :hand_back => :unused(pending.remove(0))
  }
}
