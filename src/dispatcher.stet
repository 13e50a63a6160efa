part of chords

// Either a command and the chords that it consumed, or a chord that no binding used.
pub type Output<S: Symbol, C: Copy + Owned> = fired(C, List<Chord<S>>) | unused(Chord<S>)

// Resolves input as it arrives. The last of `modes` is the top layer. `pending` is the input that's
// waiting for more, oldest first. Chords are matched as if the `ignored` symbols weren't in them,
// but keep those symbols in `pending` and in every output.
//
// It never reads a clock. Each time that you pass is a Duration since a start of your choice, such
// as `Clock.monotonic() - start`, an event's timestamp or `frame * 16667us`.
//
// Outputs go to a `handle` closure, in the order of their input. It also gets the modes, so that a
// command can change them before the input that followed it is resolved. It can't fail, since that
// would strand the rest of the input.
pub type Dispatcher<S: Symbol, C: Copy + Owned> {
  pub readonly modes: List<Mode<S, C>>,
  pub readonly timeout: Timeout,
  pub readonly half_typed_timeout: Timeout,
  pub readonly ignored: Set<S>,
  pub readonly pending: List<Chord<S>>,
  last_fed_at: Duration,
}
  // Input only waits for a binding that could still fire.
  claim @pending.is_empty() or can_continue(@modes, stripped(@pending, @ignored), @ignored)
  // It never outgrows the longest binding.
  claim @pending.is_empty() or any mode in @modes {
    any binding in mode.bindings { @pending.size < binding.steps.size }
  }
  // The timeouts stay the ones that were given.
  claim every method { @timeout == old @timeout }
  claim every method { @half_typed_timeout == old @half_typed_timeout }
  // So do the ignored symbols.
  claim every method { identical(@ignored, old @ignored) }

// Pending input is half typed when no mode binds it or any start of it. It then waits for
// `half_typed_timeout`, if that's given. All other pending input waits for `timeout`.
//
// `ignored` lists symbols that make no difference to matching, such as Num Lock and Caps Lock.
pub fn Dispatcher.new(
  take modes: List<Mode<S, C>>,
  timeout: Timeout,
  half_typed_timeout: Timeout? = none,
  ignored: [S] = [],
) -> Dispatcher<S, C> {
  claim identical(result.modes, old modes) and result.timeout == timeout
  claim result.half_typed_timeout == (half_typed_timeout else timeout)
  claim every symbol: S { result.ignored.has(symbol) == ignored.has(symbol) }
  claim result.pending.is_empty()
  claim never panics

  Dispatcher {
    modes,
    timeout,
    half_typed_timeout: half_typed_timeout else timeout,
    ignored: Set.of(ignored),
    pending: [],
    last_fed_at: 0s,
  }
}

// Takes the symbols of one chord, and calls `handle` with each output that it leads to, in order.
// Input that has timed out is resolved first, so a late or missed `tick` only delays its outputs.
pub fn Dispatcher.feed(
  edit self,
  symbols: [S],
  now: Duration,
  handle: fn(Output<S, C>, edit List<Mode<S, C>>),
) {
  claim @pending.is_empty() or @deadline() == now + @timeout_for_pending()
  claim @fed_at() == now

  // A chord that comes late never continues all of the input before it.
  claim if (old self).has_timed_out(now) { @pending.size <= old @pending.size }

  @tick(now, handle)
  @add_chord(symbols, now, handle)
}

// When the pending input times out, or none if there isn't any. Call `tick` then. Any chord may
// move it, either way, and a tick may leave a later one.
pub fn Dispatcher.deadline(self) -> Duration? {
  claim (result is none) == @pending.is_empty()
  claim never panics
  claim terminates

  if @pending.is_empty() { none } else { @last_fed_at + @current_timeout() }
}

// Gives the next output if the deadline has come, or if `now` is before the latest chord by the
// pending input's timeout or more. Otherwise it does nothing. What's left is judged afresh, and
// stays pending if a longer binding could still fire and its own timeout hasn't run out.
pub fn Dispatcher.tick(edit self, now: Duration, handle: fn(Output<S, C>, edit List<Mode<S, C>>)) {
  claim if (old self).has_timed_out(now) {
    @pending.size < old @pending.size
  } else {
    identical(self, old self)
  }

  // What's left still has time, which still runs from the latest chord.
  claim not @has_timed_out(now)
  claim @pending.is_empty() or @deadline() == old @fed_at() + @timeout_for_pending()

  if @pending.is_empty() { return }
  time_left = @time_left_at(now)
  if time_left.for_input(@modes, @pending, @ignored) { return }
  resolve(edit @modes, edit @pending, @ignored, time_left, handle)
}

// Resolves all of the pending input now, as if no more will come.
pub fn Dispatcher.flush(edit self, handle: fn(Output<S, C>, edit List<Mode<S, C>>)) {
  claim @pending.is_empty()

  resolve(edit @modes, edit @pending, @ignored, no_time_left, handle)
}

// Changes the modes from outside a handler, as when a dialog opens. It flushes first, since what's
// pending was meant for the old modes. So `handle` may change the stack before `change` gets it.
// Remove a mode by its name, since `pop` could then take the wrong one.
pub fn Dispatcher.change_modes<S: Symbol, C: Copy + Owned, E>(
  edit self,
  change: fn(edit List<Mode<S, C>>) fails E,
  handle: fn(Output<S, C>, edit List<Mode<S, C>>),
) fails E {
  claim @pending.is_empty()

  @flush(handle)
  change(edit @modes)
}

// The rest of `feed`, once nothing that's pending has timed out. proved.stet calls it too.
internal fn Dispatcher.add_chord(
  edit self,
  symbols: [S],
  now: Duration,
  handle: fn(Output<S, C>, edit List<Mode<S, C>>),
) {
  @last_fed_at = now
  @pending.push(Chord(symbols))

  // The chord restarts both timeouts. So even at the very largest time, it waits for the next call.
  resolve(edit @modes, edit @pending, @ignored, all_time_left, handle)
}

// Delivers outputs until the pending input is used up or has to wait. Each output may leave input
// that has the other timeout.
fn resolve<S: Symbol, C: Copy + Owned>(
  edit modes: List<Mode<S, C>>,
  edit pending: List<Chord<S>>,
  ignored: Set<S>,
  time_left: TimeLeft,
  handle: fn(Output<S, C>, edit List<Mode<S, C>>),
) {
  claim pending.is_empty()
    or (time_left.for_input(modes, pending, ignored)
      and can_continue(modes, stripped(pending, ignored), ignored))

  loop {
    decreases pending.size

    may_wait = time_left.for_input(modes, pending, ignored)
    output = next_output(modes, edit pending, ignored, may_wait) else return
    handle(output, edit modes)
  }
}

// Takes one output's chords from the front of `pending`. Returns none if it's empty or has to wait.
fn next_output<S: Symbol, C: Copy + Owned>(
  modes: [Mode<S, C>],
  edit pending: List<Chord<S>>,
  ignored: Set<S>,
  may_wait: Bool,
) -> Output<S, C>? {
  spec input = stripped(old pending, ignored)

  claim (result is none) == (input.is_empty() or (may_wait and can_continue(modes, input, ignored)))
  claim if result is some(output) {
    output.chords() + pending == old pending
      and pending.size < old pending.size
      and is_next_output(modes, input, output.without(ignored))
  } else {
    pending == old pending
  }

  if pending.is_empty() { return none }

  match strip_and_decide(modes, pending, ignored, may_wait) {
    :wait => none
    :fire(place) => {
      binding = modes[place.layer].bindings[place.index]
      rest = pending.split_off(binding.steps.size)
      :fired(binding.command, replace(edit pending, rest))
    }
    // Only the first chord is given up, since another binding may start at the second.
    :hand_back => :unused(pending.remove(0))
  }
}

pub spec fn Output.chords(self) -> [Chord<S>] {
  match self {
    :fired(_, consumed) => consumed
    :unused(chord) => [chord]
  }
}

// Whether the output is the input's best match, or is a chord that starts no match.
pub spec fn is_next_output<S: Symbol, C: Copy + Owned>(
  modes: [Mode<S, C>],
  input: [Chord<S>],
  output: Output<S, C>,
) -> Bool {
  match output {
    :fired(command, consumed) => any layer, mode in modes {
      any index, binding in mode.bindings {
        is_best_match(modes, layer, index, input)
          and consumed == input[..binding.steps.size]
          and identical(binding.command, command)
      }
    }
    :unused(_) => every mode in modes { not mode.matches(input) }
  }
}
