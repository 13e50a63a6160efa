// The rules that `outputs_follow_the_rules` holds the dispatcher to. They look like the
// dispatcher's own code in places. Keep them apart from it, so that one slip can't change both.
part of proved

// A handler that judges each output by the README's rules. It has its own copy of the modes, which
// only its own changes touch, and of the input that has had no output yet. `earlier` came before
// this call, and `time_left` says which timeouts it still has. Only once what's left of it may go
// on waiting does that join `open`, which starts with the call's own chord, if there is one.
pub data Referee {
  modes: Modes,
  ignored: Set<Int>,
  fed_at: Duration,
  time_left: TimeLeft,
  earlier: ProofOnly<List<Chord<Int>>>,
  open: ProofOnly<List<Chord<Int>>>,
  changes: List<Modes?>,
  approves: ProofOnly<Bool>,
}

pub data TimeLeft { if_bound: Bool, if_half_typed: Bool }

const no_time = TimeLeft { if_bound: false, if_half_typed: false }

const largest_time = Duration.from_ms(Int.max_value())

// A timeout runs both ways from the latest chord, and no deadline is past the largest time.
fn Referee.time_left_at(self, now: Duration, keys: Dispatcher<Int, Int>) -> TimeLeft {
  gap = (now - @fed_at).abs()
  has_time = now < largest_time
  TimeLeft {
    if_bound: has_time and gap < keys.timeout,
    if_half_typed: has_time and gap < keys.half_typed_timeout,
  }
}

fn Referee.begin_call(edit self, time_left: TimeLeft) {
  @time_left = time_left
  @earlier = proof_only(@earlier + @open)
  @open = proof_only([])
}

fn Referee.add(edit self, chord: Chord<Int>, now: Duration) {
  @open = proof_only([chord])
  @fed_at = now
}

fn Referee.handle(edit self, output: Output<Int, Int>, edit modes: Modes) {
  spec is_open = @is_done_with_earlier()
  spec input = if is_open { @earlier + @open } else { @earlier }
  spec rest = input[min(output.chords().size, input.size)..]

  @approves = proof_only(
    @approves
      and identical(modes, @modes)
      and output.chords().is_prefix_of(input)
      and is_next_output(@modes, stripped(input, @ignored), output.without(@ignored))
      and not (is_open and can_continue(@modes, stripped(input, @ignored), @ignored))
  )

  @earlier = proof_only(if is_open { [] } else { rest })
  @open = proof_only(if is_open { rest } else { @open })
  if @changes.pop() is some(some(others)) { modes = others }
  @modes = modes
}

// Whether the earlier input is used up, or could still grow and has time left of its own.
pub spec fn Referee.is_done_with_earlier(self) -> Bool {
  seen = stripped(@earlier, @ignored)
  is_bound = any mode in @modes { mode.matches(seen) }
  has_time = if is_bound { @time_left.if_bound } else { @time_left.if_half_typed }
  @earlier.is_empty() or (has_time and can_continue(@modes, seen, @ignored))
}

// Whether the referee has found no fault, and has the dispatcher's modes, ignored symbols, input
// and time of the latest chord.
pub spec fn Referee.agrees_with(self, keys: Dispatcher<Int, Int>) -> Bool {
  @approves
    and identical(@modes, keys.modes)
    and identical(@ignored, keys.ignored)
    and @is_done_with_earlier()
    and @earlier + @open == keys.pending
    and (keys.pending.is_empty() or @fed_at == keys.fed_at())
}
