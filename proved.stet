// The laws that README.md relies on, with Int for symbols and commands. This file is only here for
// its proofs, and users can't import it.
//
// Outputs
//   No input is lost, doubled or reordered.               no_input_is_lost
//   Each output is the right one, at the right time.      outputs_follow_the_rules
//   A change from outside comes once, after the flush.    change_follows_the_flush
//   The deadline goes by whether input is half typed.     wait_suits_its_ending
// Matching
//   A command only fires on chords that match its steps.  fires_on_its_steps
//   An open step never takes an exact binding's input.    exact_binding_keeps_its_input
//   Ignored symbols make no difference.                   locks_make_no_difference
// The report
//   A hidden binding never fires.                         hidden_never_fires
//   Nor does a disabled one.                              disabled_never_matches
//   Typing a binding fires what the report says.          report_agrees_with_dispatch
// Chords and modes
//   A chord is a set.                                     chords_are_sets
//   `bind` is `bind_steps` with exact steps.              bind_is_exact
//
// A rule about one call or one type is claimed on that call or type, in src/. README.md names each.

// What the laws are stated with. A change to these changes what's proved.
part proofs/calls
part proofs/referee

// Lemmas, which only help the prover.
part proofs/each_call
part proofs/first_output
part proofs/winners

import ./chords {
  Binding, Chord, Dispatcher, Mode, Output, Shadow, can_continue, is_best_match, is_hidden,
  is_next_output, is_reported, is_stricter, shadows, stripped,
}

// ## Outputs

// Whatever the call, its outputs and then what's left pending are what was pending and then what
// was fed. So no series of calls can lose, double or reorder a chord.
pub fn no_input_is_lost(edit keys: Dispatcher<Int, Int>, call: Call, edit recorder: Recorder) {
  spec before = old recorder.chords + old keys.pending

  claim recorder.chords + keys.pending
    == if call is :feed(symbols, _) { before + [Chord(symbols)] } else { before }

  // Other claims only cover calls that return, so a crash or a hang could still lose the input.
  claim never panics
  claim terminates

  match call {
    :feed(symbols, now) => feed_loses_nothing(edit keys, symbols, now, edit recorder)
    :tick(now) => keys.tick(now, (output, edit modes) => recorder.handle(output, edit modes))
    :flush => keys.flush((output, edit modes) => recorder.handle(output, edit modes))
    :change_modes(change) => keys.change_modes(
      (edit modes) => change.apply(edit modes),
      (output, edit modes) => recorder.handle(output, edit modes),
    )
  }
}

// Every call keeps the two in agreement. So in any series of calls, each output is the right one
// for the modes that were last set, and nothing but the caller's own changes touches the modes.
// No input is cut short, or outstays its own timeout.
pub fn outputs_follow_the_rules(
  edit keys: Dispatcher<Int, Int>,
  call: Call,
  edit referee: Referee,
) {
  proved require referee.agrees_with(keys)

  claim referee.agrees_with(keys)

  match call {
    :feed(symbols, now) => refereed_feed(edit keys, symbols, now, edit referee)
    :tick(now) => refereed_tick(edit keys, now, edit referee)
    :flush => refereed_flush(edit keys, edit referee)
    :change_modes(change) => {
      var given = List<Modes>()
      change_follows_the_flush(edit keys, change, edit given, edit referee) catch _ {}
      referee.modes = change.modes
    }
  }
}

// A change from outside comes once, after the flush. `given` gets the modes that the change was
// given, each time that it's called.
fn change_follows_the_flush(
  edit keys: Dispatcher<Int, Int>,
  change: Change,
  edit given: List<Modes>,
  edit referee: Referee,
) {
  proved require referee.agrees_with(keys) and given.is_empty()

  // It's called once, on the modes that the flush left. The stack is then just what it made, even
  // if it failed, and the caller gets that failure.
  claim given.size == 1 and identical(given[0], referee.modes)
  claim identical(keys.modes, change.modes)
  claim fails == change.is_failing
  claim referee.earlier == keys.pending
  claim referee.open.is_empty()
  claim referee.approves

  referee.begin_call(no_time)
  keys.change_modes(
    (edit modes) => {
      given.push(modes)
      change.apply(edit modes)
    },
    (output, edit modes) => referee.handle(output, edit modes),
  )
}

// After any chord, and whatever a handler does to the modes, the wait goes by what ending it would
// do. So a command that's next to fire is never held up by the second timeout, and a chord that
// would be handed back is never cut short by the first.
pub fn wait_suits_its_ending(
  edit keys: Dispatcher<Int, Int>,
  symbols: [Int],
  now: Duration,
  edit recorder: Recorder,
) -> (Duration?, Output<Int, Int>?) {
  claim match result {
    (deadline, some(:fired(_, _))) => deadline == now + old keys.timeout
    (deadline, some(:unused(_))) => deadline == now + old keys.half_typed_timeout
    (deadline, none) => deadline is none
  }

  keys.feed(symbols, now, (output, edit modes) => recorder.handle(output, edit modes))
  deadline = keys.deadline()
  (deadline, first_output_of_flush(edit keys))
}

// ## Matching

// Whatever the input, a command gets the chords as they were fed, one for each step of a binding of
// its own. Each has all that its step lists, and only has more if the step is open.
pub proof fn fires_on_its_steps(modes: Modes, input: [Chord<Int>], output: Output<Int, Int>) {
  require is_next_output(modes, input, output)

  claim if output is :fired(command, consumed) {
    consumed.is_prefix_of(input) and any mode in modes {
      any binding in mode.bindings {
        binding.command == command
          and binding.steps.size == consumed.size
          and every at, step in binding.steps {
            has_all(consumed[at], step) and (step.is_open or has_all(step, consumed[at]))
          }
      }
    }
  }
}

pub spec fn has_all(chord: Chord<Int>, other: Chord<Int>) -> Bool {
  every symbol in other.symbols { chord.symbols.has(symbol) }
}

// If the chords that a binding takes are just the steps of an all-exact binding of its mode, then
// it's that binding. So one with an open step never takes them, even if it was bound first.
pub proof fn exact_binding_keeps_its_input(
  modes: Modes,
  layer: Size,
  fired: Size,
  exact: Size,
  input: [Chord<Int>],
) {
  require is_best_match(modes, layer, fired, input), exact < modes[layer].bindings.size
  require every step in modes[layer].bindings[exact].steps { not step.is_open }
  require modes[layer].bindings[exact].steps == input[..modes[layer].bindings[fired].steps.size]

  claim fired == exact
}

// If two inputs differ only in ignored symbols, they're one input to the rules for waiting and for
// the timeout. Either both hand a chord back, or both fire the same command on as many chords.
pub proof fn locks_make_no_difference(
  modes: Modes,
  locks: Set<Int>,
  on: [Chord<Int>],
  off: [Chord<Int>],
  output_on: Output<Int, Int>,
  output_off: Output<Int, Int>,
) {
  require on.size == off.size
  require every at, chord in on { differ_only_in(locks, chord, off[at]) }
  require is_next_output(modes, stripped(on, locks), output_on.without(locks))
  require is_next_output(modes, stripped(off, locks), output_off.without(locks))

  claim stripped(on, locks) == stripped(off, locks)
  claim match output_on {
    :fired(command, consumed) =>
      output_off is :fired(same, others) and same == command and others.size == consumed.size
    :unused(_) => output_off is :unused(_)
  }

  input = stripped(on, locks)
  other = stripped(off, locks)
  prove every at, chord in input { chord == other[at] } by {
    same_members_sorted(chord.symbols, other[at].symbols, (x, y) => x < y)
  }

  prove input == other
  prove every mode in modes {
    every binding in mode.bindings {
      if wins(modes, binding, input) { fires(output_off.without(locks), binding, input) }
    }
  } by {
    only_the_winner_fires(modes, binding, input, output_off.without(locks))
  }
}

// Whether two chords that were fed have the same symbols, apart from these.
pub spec fn differ_only_in(symbols: Set<Int>, a: Chord<Int>, b: Chord<Int>) -> Bool {
  not a.is_open and not b.is_open and every symbol: Int {
    symbols.has(symbol) or a.symbols.has(symbol) == b.symbols.has(symbol)
  }
}

// ## The report

// Whatever the input, the binding that `is_next_output` picks isn't in the report.
pub proof fn hidden_never_fires(modes: Modes, layer: Size, index: Size, input: [Chord<Int>]) {
  require is_best_match(modes, layer, index, input)

  claim not is_reported(shadows(modes), layer, modes[layer].bindings[index])
}

// Whatever the input, a disabled binding doesn't match it, and so never fires.
pub fn disabled_never_matches(keys: Dispatcher<Int, Int>, input: [Chord<Int>]) -> ProofOnly<Bool> {
  spec seen = stripped(input, keys.ignored)

  claim result

  disabled = keys.disabled_bindings()
  proof_only(every found in disabled { not found.binding.matches(seen) })
}

// A binding that the report leaves out fires when it's typed, with a spare symbol in each open
// step. For one that it names, the binding that it blames fires first. That's whatever is ignored,
// so long as the binding isn't disabled.
pub fn report_agrees_with_dispatch(
  modes: Modes,
  ignored: [Int],
  layer: Size,
  index: Size,
  input: [List<Int>],
  spare: Int,
) -> ProofOnly<Bool> {
  proved require layer < modes.size and index < modes[layer].bindings.size
  proved require modes[layer].bindings[index].is_exact()
    or (is_spare(modes, spare) and not ignored.has(spare))
  proved require not modes[layer].bindings[index].lists_any(Set.of(ignored))
  proved require types_steps(
    input.map(symbols => Chord(symbols)),
    modes[layer].bindings[index].steps,
    spare,
  )

  claim result

  typed = modes[layer].bindings[index]
  chords = input.map(symbols => Chord(symbols))
  report = shadows(modes)
  shadow: read Shadow<Int, Int>? =
    report.first_where(shadow => shadow.hidden.layer == layer and shadow.hidden.binding == typed)
  expected = if shadow is some(found) { found.hidden_by.binding } else { typed }
  proof wins_its_own_steps(modes[layer], index)
  proof spare_acts_as_open(modes, typed, chords, spare, expected)
  keys = Dispatcher(modes, 1s, ignored: ignored)
  spec left_out = keys.ignored
  output = first_output_of_typing(keys, input) else return proof_only(false)
  proof nothing_is_stripped(typed, chords, spare, left_out)
  proof only_the_winner_fires(modes, expected, chords, output)
  proof_only(fires(output, expected, chords))
}

// Whether no binding lists the symbol.
pub spec fn is_spare(modes: Modes, spare: Int) -> Bool {
  every mode in modes {
    every binding in mode.bindings {
      every step in binding.steps { not step.symbols.has(spare) }
    }
  }
}

pub spec fn types_steps(input: [Chord<Int>], steps: [Chord<Int>], spare: Int) -> Bool {
  input.size == steps.size and every at, chord in input { types_step(chord, steps[at], spare) }
}

// Whether the chord has just the step's symbols, and the spare one too if the step is open.
pub spec fn types_step(chord: Chord<Int>, step: Chord<Int>, spare: Int) -> Bool {
  if not step.is_open { return chord == step }
  not chord.is_open and chord.symbols.has(spare) and every symbol: Int {
    symbol == spare or chord.symbols.has(symbol) == step.symbols.has(symbol)
  }
}

// Whether the output is the binding's command, with a chord of the input for each of its steps.
pub spec fn fires(
  output: Output<Int, Int>,
  binding: Binding<Int, Int>,
  input: [Chord<Int>],
) -> Bool {
  output is :fired(command, consumed)
    and command == binding.command
    and consumed.size == binding.steps.size
    and consumed.is_prefix_of(input)
}

// ## Chords and modes

// Neither order nor repeats matter to a chord, and nothing else is ignored.
pub proof fn chords_are_sets(a: [Int], b: [Int]) {
  claim (Chord(a) == Chord(b)) == every symbol: Int { a.has(symbol) == b.has(symbol) }

  if every symbol: Int { a.has(symbol) == b.has(symbol) } {
    same_members_sorted(Chord(a).symbols, Chord(b).symbols, (x, y) => x < y)
  }
}

// `bind` is short for `bind_steps` with exact steps. These calls also get a mode's own claims
// proved for Int. With no caller here they'd be tried for any symbol, whose `rank` might panic.
pub fn bind_is_exact(steps: [List<Int>], command: Int) {
  claim steps.is_empty() or fails :already_bound

  var mode = Mode<Int, Int>("mode")
  mode.bind(steps, command)
  mode.bind_steps(steps.map(symbols => Chord(symbols)), command)
}
