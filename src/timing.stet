// How long input waits. It's half typed when no mode binds it or any start of it, and then has the
// dispatcher's `half_typed_timeout`. All other input has its `timeout`. Either one runs from the
// latest chord, and runs both ways, since a stray time can't be told from a true one.
part of chords

// How long to wait for a sequence's next step. With no time at all, no sequence could be finished.
pub type Timeout = Duration where it > 0s

// One value for each of the two timeouts.
type PerTimeout<T: Equal + Plain> { if_bound: T, if_half_typed: T }

// Returns the value for the timeout that this input has.
fn PerTimeout.for_input<T: Equal + Plain, S: Symbol, C: Copy + Owned>(
  self,
  modes: [Mode<S, C>],
  pending: [Chord<S>],
  ignored: Set<S>,
) -> T {
  // Every tick and output comes here, so skip the lookup where it would make no difference.
  if @if_bound == @if_half_typed { return @if_bound }
  if is_half_typed(modes, pending, ignored) { @if_half_typed } else { @if_bound }
}

fn is_half_typed<S: Symbol, C: Copy + Owned>(
  modes: [Mode<S, C>],
  pending: [Chord<S>],
  ignored: Set<S>,
) -> Bool {
  claim result == every mode in modes { not mode.matches(stripped(pending, ignored)) }

  strip_and_decide(modes, pending, ignored, may_wait: false) is :hand_back
}

fn Dispatcher.current_timeout(self) -> Timeout {
  claim result == @timeout_for_pending()

  timeouts = PerTimeout<Timeout> { if_bound: @timeout, if_half_typed: @half_typed_timeout }
  timeouts.for_input(@modes, @pending, @ignored)
}

// Whether each timeout is still running. One call may leave input of either kind, so it needs both.
type TimeLeft = PerTimeout<Bool>

const all_time_left = TimeLeft { if_bound: true, if_half_typed: true }
const no_time_left = TimeLeft { if_bound: false, if_half_typed: false }

fn Dispatcher.time_left_at(self, now: Duration) -> TimeLeft {
  TimeLeft {
    if_bound: @is_within(@timeout, now),
    if_half_typed: @is_within(@half_typed_timeout, now),
  }
}

fn Dispatcher.is_within(self, timeout: Timeout, now: Duration) -> Bool {
  now < @last_fed_at + timeout and @last_fed_at - now < timeout
}

// The time that was given with the latest chord.
pub spec fn Dispatcher.fed_at(self) -> Duration { @last_fed_at }

// Whether there's pending input, and this time is at or after its deadline, or is before the latest
// chord's by its timeout or more.
pub spec fn Dispatcher.has_timed_out(self, now: Duration) -> Bool {
  @deadline() is some(deadline)
    and (now >= deadline or @fed_at().micros() - now.micros() >= @timeout_for_pending().micros())
}

// How long after the latest chord the pending input times out.
pub spec fn Dispatcher.timeout_for_pending(self) -> Duration {
  input = stripped(@pending, @ignored)
  if any mode in @modes { mode.matches(input) } { @timeout } else { @half_typed_timeout }
}
