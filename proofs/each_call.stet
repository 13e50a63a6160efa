// Lemmas that prove `no_input_is_lost` and `outputs_follow_the_rules` for one kind of call each.
part of proved

// The rule is in three parts here, since the prover takes the invariants of `resolve`'s loop from
// them. That loop may run both before and after the chord is added.
fn feed_loses_nothing(
  edit keys: Dispatcher<Int, Int>,
  symbols: [Int],
  now: Duration,
  edit recorder: Recorder,
) {
  spec before = old recorder.chords + old keys.pending

  claim recorder.chords.size + keys.pending.size == before.size + 1
  claim before.is_prefix_of(recorder.chords + keys.pending)
  claim (recorder.chords + keys.pending).last() == Chord(symbols)

  keys.feed(symbols, now, (output, edit modes) => recorder.handle(output, edit modes))
}

// A feed is proved to be the same as its two halves.
fn refereed_feed(
  edit keys: Dispatcher<Int, Int>,
  symbols: [Int],
  now: Duration,
  edit referee: Referee,
) {
  proved require referee.agrees_with(keys)

  claim same as refereed_tick_then_add_chord

  chord = Chord(symbols)
  referee.begin_call(referee.time_left_at(now, keys))
  referee.add(chord, now)
  keys.feed(symbols, now, (output, edit modes) => referee.handle(output, edit modes))
}

// This and the two below spell out `agrees_with` a line at a time, since the prover takes the
// invariants of `resolve`'s loop from their claims, and no closure can name what's pending. `feed`
// runs that loop twice, so the steps between its two halves are the first run's invariants.
fn refereed_tick_then_add_chord(
  edit keys: Dispatcher<Int, Int>,
  symbols: [Int],
  now: Duration,
  edit referee: Referee,
) {
  proved require referee.agrees_with(keys)

  claim identical(referee.modes, keys.modes)
  claim referee.earlier + referee.open == keys.pending
  claim referee.is_done_with_earlier()
  claim referee.approves
  claim identical(referee.ignored, keys.ignored) and referee.fed_at == keys.fed_at()

  chord = Chord(symbols)
  referee.begin_call(referee.time_left_at(now, keys))
  referee.add(chord, now)
  keys.tick(now, (output, edit modes) => referee.handle(output, edit modes))

  // The chord hasn't joined the earlier input yet.
  prove identical(referee.modes, keys.modes)
  prove referee.earlier == keys.pending
  prove referee.open == [chord]
  prove referee.approves

  // It now may, since what's left of that input still has time.
  prove referee.is_done_with_earlier()

  keys.add_chord(symbols, now, (output, edit modes) => referee.handle(output, edit modes))
}

fn refereed_tick(edit keys: Dispatcher<Int, Int>, now: Duration, edit referee: Referee) {
  proved require referee.agrees_with(keys)

  claim identical(referee.modes, keys.modes)
  claim referee.earlier == keys.pending
  claim referee.open.is_empty()
  claim referee.is_done_with_earlier()
  claim referee.approves

  referee.begin_call(referee.time_left_at(now, keys))
  keys.tick(now, (output, edit modes) => referee.handle(output, edit modes))
}

fn refereed_flush(edit keys: Dispatcher<Int, Int>, edit referee: Referee) {
  proved require referee.agrees_with(keys)

  claim identical(referee.modes, keys.modes)
  claim referee.earlier == keys.pending
  claim referee.open.is_empty()
  claim referee.approves

  referee.begin_call(no_time)
  keys.flush((output, edit modes) => referee.handle(output, edit modes))
}
