part of chords

// Either a command and the chords that it consumed, or a chord that no binding used.
pub type Output<S: Symbol, C: Copy + Owned> = fired(C, List<Chord<S>>) | unused(Chord<S>)

// How long to wait for a sequence's next step. With no time at all, no sequence could be finished.
pub type Timeout = Duration where it > 0s

// Resolves input as it arrives. The last of `modes` is the top layer. `pending` is the input that's
// waiting for more, oldest first.
//
// It never reads a clock. Each time that you pass is a Duration since a start of your choice, such
// as `Clock.monotonic() - start`, an event's timestamp or `frame * 16667us`.
//
// Outputs go to a `handle` closure, in the order of their input. It also gets the modes, so that a
// command can change them before the input that followed it is resolved. It can't fail, since that
// would strand the rest of the input.
pub type Dispatcher<S: Symbol, C: Copy + Owned> {
  pub readonly modes: List<Mode<S, C>>,
  pub readonly timeout: Timeout,
  pub readonly pending: List<Chord<S>>,
  last_fed_at: Duration,
}

pub fn Dispatcher.new(take modes: List<Mode<S, C>>, timeout: Timeout) -> Dispatcher<S, C> {
  Dispatcher { modes, timeout, pending: [], last_fed_at: 0s }
}

// Takes the symbols of one chord, and calls `handle` with each output that it leads to, in order.
// Input that has timed out is resolved first, so a late or missed `tick` only delays its outputs.
pub fn Dispatcher.feed(
  edit self,
  symbols: [S],
  now: Duration,
  handle: fn(Output<S, C>, edit List<Mode<S, C>>),
) {
  @tick(now, handle)
  @last_fed_at = now
  @pending.push(Chord(symbols))
  while next_output(@modes, edit @pending, may_wait: true) is some(output) {
    handle(output, edit @modes)
  }
}

// When the pending input times out, or none if there isn't any. Call `tick` then.
pub fn Dispatcher.deadline(self) -> Duration? {
  if @pending.is_empty() { none } else { @last_fed_at + @timeout }
}

// Flushes if the deadline has come, and otherwise does nothing.
pub fn Dispatcher.tick(edit self, now: Duration, handle: fn(Output<S, C>, edit List<Mode<S, C>>)) {
  if @deadline() is some(deadline) and now >= deadline { @flush(handle) }
}

// Resolves all of the pending input now, as if no more will come.
pub fn Dispatcher.flush(edit self, handle: fn(Output<S, C>, edit List<Mode<S, C>>)) {
  while next_output(@modes, edit @pending, may_wait: false) is some(output) {
    handle(output, edit @modes)
  }
}

// Changes the modes from outside a handler, as when a dialog opens. It flushes first, since what's
// pending was meant for the old modes.
pub fn Dispatcher.change_modes<S: Symbol, C: Copy + Owned, E>(
  edit self,
  change: fn(edit List<Mode<S, C>>) fails E,
  handle: fn(Output<S, C>, edit List<Mode<S, C>>),
) fails E {
  @flush(handle)
  change(edit @modes)
}

// Takes one output's chords from the front of `pending`. Returns none if it's empty or has to wait.
fn next_output<S: Symbol, C: Copy + Owned>(
  modes: [Mode<S, C>],
  edit pending: List<Chord<S>>,
  may_wait: Bool,
) -> Output<S, C>? {
  if pending.is_empty() { return none }

  match decide(modes, pending, may_wait) {
    :wait => none
    :fire(place) => {
      binding = modes[place.layer].bindings[place.index]
      rest = pending.split_off(binding.steps.size)
      :fired(binding.command, replace(edit pending, rest))
    }
    // Only the first chord is given up, since another binding may start at the second.
    :hand_back => :unused(pending.remove(0))
  }
}
