// Laws about several calls. This file is only here for its proofs, and users can't import it.
part proofs/calls
part proofs/referee
part proofs/each_call

import ./chords {
  Binding, Chord, Dispatcher, Mode, Output, Shadow, can_continue, is_best_match, is_hidden,
  is_next_output, is_reported, is_stricter, shadows, stripped,
}

// Whatever the call, its outputs and then what's left pending are what was pending and then what
// was fed. So no series of calls can lose, double or reorder a chord.
pub fn no_input_is_lost(edit keys: Dispatcher<Int, Int>, call: Call, edit recorder: Recorder) {
  spec before = old recorder.chords + old keys.pending

  claim recorder.chords + keys.pending
    == if call is :feed(symbols, _) { before + [Chord(symbols)] } else { before }

  // Other claims only cover calls that return, so a crash or a hang could still lose the input.
  claim never panics
  claim terminates

  match call {
    :feed(symbols, now) => feed_loses_nothing(edit keys, symbols, now, edit recorder)
    :tick(now) => keys.tick(now, (output, edit modes) => recorder.handle(output, edit modes))
    :flush => keys.flush((output, edit modes) => recorder.handle(output, edit modes))
    :change_modes(change) => keys.change_modes(
      (edit modes) => change.apply(edit modes),
      (output, edit modes) => recorder.handle(output, edit modes),
    )
  }
}

// Every call keeps the two in agreement. So in any series of calls, each output is the right one
// for the modes that were last set, and nothing but the caller's own changes touches the modes.
// No input is cut short, or outstays its own timeout.
pub fn outputs_follow_the_rules(
  edit keys: Dispatcher<Int, Int>,
  call: Call,
  edit referee: Referee,
) {
  proved require referee.agrees_with(keys)

  claim referee.agrees_with(keys)

  match call {
    :feed(symbols, now) => refereed_feed(edit keys, symbols, now, edit referee)
    :tick(now) => refereed_tick(edit keys, now, edit referee)
    :flush => refereed_flush(edit keys, edit referee)
    :change_modes(change) => {
      var given = List<Modes>()
      change_follows_the_flush(edit keys, change, edit given, edit referee) catch _ {}
      referee.modes = change.modes
    }
  }
}

// `given` gets the modes that the change was given, each time that it's called.
fn change_follows_the_flush(
  edit keys: Dispatcher<Int, Int>,
  change: Change,
  edit given: List<Modes>,
  edit referee: Referee,
) {
  proved require referee.agrees_with(keys) and given.is_empty()

  // It's called once, on the modes that the flush left. The stack is then just what it made, even
  // if it failed, and the caller gets that failure.
  claim given.size == 1 and identical(given[0], referee.modes)
  claim identical(keys.modes, change.modes)
  claim fails == change.is_failing
  claim referee.earlier == keys.pending
  claim referee.open.is_empty()
  claim referee.approves

  referee.begin_call(no_time)
  keys.change_modes(
    (edit modes) => {
      given.push(modes)
      change.apply(edit modes)
    },
    (output, edit modes) => referee.handle(output, edit modes),
  )
}

// Types some input with no pause, flushes, and returns the first output.
fn first_output_of_typing(
  take keys: Dispatcher<Int, Int>,
  input: [List<Int>],
) -> Output<Int, Int>? {
  spec chords = input.map(symbols => Chord(symbols))
  spec modes = old keys.modes
  spec ignored = old keys.ignored

  proved require keys.pending.is_empty()

  claim if result is some(output) {
    is_next_output(modes, stripped(chords, ignored), output.without(ignored))
      and output.chords().is_prefix_of(chords)
  } else {
    input.is_empty()
  }

  for at, symbols in input {
    invariant keys.pending == chords[..at] and (at == 0 or keys.fed_at() == 0s)

    if first_output_of_feed(edit keys, symbols, 0s) is some(output) {
      proof later_input_is_irrelevant(
        modes,
        ignored,
        stripped(chords[..at + 1], ignored),
        stripped(chords, ignored),
        output.without(ignored),
      )
      return output
    }
  }

  first_output_of_flush(edit keys)
}

// A chord that comes in time joins the pending input, and they wait if a binding could use more.
fn first_output_of_feed(
  edit keys: Dispatcher<Int, Int>,
  symbols: [Int],
  now: Duration,
) -> Output<Int, Int>? {
  spec input = old keys.pending + [Chord(symbols)]
  spec seen = stripped(input, old keys.ignored)

  proved require not keys.has_timed_out(now)

  claim identical(keys.modes, old keys.modes) and keys.timeout == old keys.timeout
  claim if result is some(output) {
    is_next_output(keys.modes, seen, output.without(keys.ignored))
      and output.chords().is_prefix_of(input)
      and not can_continue(keys.modes, seen, keys.ignored)
  } else {
    keys.pending == input
  }

  claim keys.half_typed_timeout == old keys.half_typed_timeout
  claim keys.pending.is_empty() or keys.deadline() == now + keys.timeout_for_pending()
  claim keys.fed_at() == now

  var first: Output<Int, Int>? = none
  keys.feed(symbols, now, (output, edit _) => if first is none { first = output })
  first
}

fn first_output_of_flush(edit keys: Dispatcher<Int, Int>) -> Output<Int, Int>? {
  spec input = old keys.pending
  spec ignored = old keys.ignored

  claim identical(keys.modes, old keys.modes)
  claim keys.pending.is_empty()
  claim if result is some(output) {
    is_next_output(keys.modes, stripped(input, ignored), output.without(ignored))
      and output.chords().is_prefix_of(input)
  } else {
    keys.pending == input
  }

  var first: Output<Int, Int>? = none
  keys.flush((output, edit _) => if first is none { first = output })
  first
}

// After any chord, and whatever a handler does to the modes, the wait goes by what ending it would
// do. So a command that's next to fire is never held up by the second timeout, and a chord that
// would be handed back is never cut short by the first.
pub fn wait_suits_its_ending(
  edit keys: Dispatcher<Int, Int>,
  symbols: [Int],
  now: Duration,
  edit recorder: Recorder,
) -> (Duration?, Output<Int, Int>?) {
  claim match result {
    (deadline, some(:fired(_, _))) => deadline == now + old keys.timeout
    (deadline, some(:unused(_))) => deadline == now + old keys.half_typed_timeout
    (deadline, none) => deadline is none
  }

  keys.feed(symbols, now, (output, edit modes) => recorder.handle(output, edit modes))
  deadline = keys.deadline()
  (deadline, first_output_of_flush(edit keys))
}

// Once input can't continue, nothing that follows it would have changed its first output.
proof fn later_input_is_irrelevant(
  modes: Modes,
  ignored: Set<Int>,
  start: [Chord<Int>],
  input: [Chord<Int>],
  output: Output<Int, Int>,
) {
  require start.is_prefix_of(input),
    not can_continue(modes, start, ignored),
    is_next_output(modes, start, output)
  require every chord in input {
    every symbol in chord.symbols { not ignored.has(symbol) }
  }

  claim is_next_output(modes, input, output)

  prove every layer, mode in modes {
    every binding in mode.bindings {
      if binding.extends(start) and binding.matches(input) { is_hidden(modes, layer, start) }
    }
  } by {
    longer_match_is_hidden(modes, ignored, start, layer, binding)
  }

  prove every mode in modes {
    every binding in mode.bindings {
      if binding.matches(start) {
        binding.matches(input)
      } else {
        binding.extends(start) or not binding.matches(input)
      }
    }
  }

  prove every layer, mode in modes {
    every index, _ in mode.bindings {
      if is_best_match(modes, layer, index, start) { is_best_match(modes, layer, index, input) }
    }
  }
}

// If input can't continue, then any longer binding that it starts is hidden by a match that it has.
proof fn longer_match_is_hidden(
  modes: Modes,
  ignored: Set<Int>,
  start: [Chord<Int>],
  layer: Int,
  longer: Binding<Int, Int>,
) {
  require not can_continue(modes, start, ignored), longer.extends(start)
  require not longer.lists_any(ignored)
  require every chord in start {
    every symbol in chord.symbols { not ignored.has(symbol) }
  }

  require 0 <= layer < modes.size, modes[layer].bindings.has(longer)
  decreases modes.size - layer

  claim is_hidden(modes, layer, start)

  // A higher binding would take the whole. It matches the start already, or is a longer one too.
  whole = start + longer.steps[start.size..]
  prove is_hidden(modes, layer, whole)  // Otherwise the input could continue.
  prove every higher, mode in modes {
    every binding in mode.bindings {
      if higher > layer and binding.matches(whole) { is_hidden(modes, layer, start) }
    }
  } by {
    if binding.extends(start) {
      longer_match_is_hidden(modes, ignored, start, higher, binding)
    }
  }
}

// Whether no binding lists the symbol.
pub spec fn is_spare(modes: Modes, spare: Int) -> Bool {
  every mode in modes {
    every binding in mode.bindings {
      every step in binding.steps { not step.symbols.has(spare) }
    }
  }
}

// Whether the chord has just the step's symbols, and the spare one too if the step is open.
pub spec fn types_step(chord: Chord<Int>, step: Chord<Int>, spare: Int) -> Bool {
  if not step.is_open { return chord == step }
  not chord.is_open and chord.symbols.has(spare) and every symbol: Int {
    symbol == spare or chord.symbols.has(symbol) == step.symbols.has(symbol)
  }
}

pub spec fn types_steps(input: [Chord<Int>], steps: [Chord<Int>], spare: Int) -> Bool {
  input.size == steps.size and every at, chord in input { types_step(chord, steps[at], spare) }
}

// A binding that the report leaves out fires when it's typed, with a spare symbol in each open
// step. For one that it names, the binding that it blames fires first. That's whatever is ignored,
// so long as the binding isn't disabled.
pub fn report_agrees_with_dispatch(
  modes: Modes,
  ignored: [Int],
  layer: Size,
  index: Size,
  input: [List<Int>],
  spare: Int,
) -> ProofOnly<Bool> {
  proved require layer < modes.size and index < modes[layer].bindings.size
  proved require modes[layer].bindings[index].is_exact()
    or (is_spare(modes, spare) and not ignored.has(spare))
  proved require not modes[layer].bindings[index].lists_any(Set.of(ignored))
  proved require types_steps(
    input.map(symbols => Chord(symbols)),
    modes[layer].bindings[index].steps,
    spare,
  )

  claim result

  typed = modes[layer].bindings[index]
  chords = input.map(symbols => Chord(symbols))
  report = shadows(modes)
  shadow: read Shadow<Int, Int>? =
    report.first_where(shadow => shadow.hidden.layer == layer and shadow.hidden.binding == typed)
  expected = if shadow is some(found) { found.hidden_by.binding } else { typed }
  proof wins_its_own_steps(modes[layer], index)
  proof spare_acts_as_open(modes, typed, chords, spare, expected)
  keys = Dispatcher(modes, 1s, ignored: ignored)
  spec left_out = keys.ignored
  output = first_output_of_typing(keys, input) else return proof_only(false)
  proof nothing_is_stripped(typed, chords, spare, left_out)
  proof only_the_winner_fires(modes, expected, chords, output)
  proof_only(fires(output, expected, chords))
}

// Whether the output is the binding's command, with a chord of the input for each of its steps.
pub spec fn fires(
  output: Output<Int, Int>,
  binding: Binding<Int, Int>,
  input: [Chord<Int>],
) -> Bool {
  output is :fired(command, consumed)
    and command == binding.command
    and consumed.size == binding.steps.size
    and consumed.is_prefix_of(input)
}

spec fn wins(modes: Modes, winner: Binding<Int, Int>, input: [Chord<Int>]) -> Bool {
  any layer, mode in modes {
    any index, binding in mode.bindings {
      binding == winner and is_best_match(modes, layer, index, input)
    }
  }
}

// The rules leave no tie.
proof fn only_the_winner_fires(
  modes: Modes,
  winner: Binding<Int, Int>,
  input: [Chord<Int>],
  output: Output<Int, Int>,
) {
  require wins(modes, winner, input), is_next_output(modes, input, output)

  claim fires(output, winner, input)

  prove every mode in modes {
    every a in 0..mode.bindings.size {
      every b in 0..mode.bindings.size { not (mode.outranks(a, b) and mode.outranks(b, a)) }
    }
  }
}

// The report tries a binding's own steps as input, and no binding can tell those from typed chords.
proof fn spare_acts_as_open(
  modes: Modes,
  typed: Binding<Int, Int>,
  input: [Chord<Int>],
  spare: Int,
  winner: Binding<Int, Int>,
) {
  require typed.is_exact() or is_spare(modes, spare)
  require types_steps(input, typed.steps, spare), wins(modes, winner, typed.steps)

  claim wins(modes, winner, input)

  prove every mode in modes {
    every binding in mode.bindings { binding.matches(input) == binding.matches(typed.steps) }
  }
}

// Typing a binding that isn't disabled takes no ignored symbol.
proof fn nothing_is_stripped(
  typed: Binding<Int, Int>,
  input: [Chord<Int>],
  spare: Int,
  ignored: Set<Int>,
) {
  require typed.is_exact() or not ignored.has(spare)
  require types_steps(input, typed.steps, spare), not typed.lists_any(ignored)

  claim stripped(input, ignored) == input

  prove every chord in input {
    every symbol in chord.symbols { not ignored.has(symbol) }
  }
}

// No binding is hidden by another of its own mode.
proof fn wins_its_own_steps(mode: Mode<Int, Int>, index: Size) {
  require index < mode.bindings.size

  claim mode.is_winner(index, mode.bindings[index].steps)

  steps = mode.bindings[index].steps
  prove every position, other in mode.bindings {
    if position != index and other.matches(steps) { mode.outranks(index, position) }
  } by {
    prove every at, step in other.steps {
      step == steps[at] or steps[at].is_stricter_than(step)
    } by {
      covering_step_is_looser(step, steps[at])
    }

    prove other.steps != steps
    prove other.steps.size < steps.size or is_stricter(steps, other.steps)
  }
}

proof fn covering_step_is_looser(cover: Chord<Int>, step: Chord<Int>) {
  require cover.matches(step)

  claim cover == step or step.is_stricter_than(cover)

  if cover.is_open and step.is_open {
    pigeonhole(cover.symbols, symbol => symbol, step.symbols)
    if cover.symbols.size == step.symbols.size {
      same_members_sorted(cover.symbols, step.symbols, (x, y) => x < y)
    }
  }
}

// Whatever the input, the binding that `is_next_output` picks isn't in the report.
pub proof fn hidden_never_fires(modes: Modes, layer: Size, index: Size, input: [Chord<Int>]) {
  require is_best_match(modes, layer, index, input)

  claim not is_reported(shadows(modes), layer, modes[layer].bindings[index])
}

// Whatever the input, a disabled binding doesn't match it, and so never fires.
pub fn disabled_never_matches(keys: Dispatcher<Int, Int>, input: [Chord<Int>]) -> ProofOnly<Bool> {
  spec seen = stripped(input, keys.ignored)

  claim result

  disabled = keys.disabled_bindings()
  proof_only(every found in disabled { not found.binding.matches(seen) })
}

// Whatever the input, a command gets the chords as they were fed, one for each step of a binding of
// its own. Each has all that its step lists, and only has more if the step is open.
pub proof fn fires_on_its_steps(modes: Modes, input: [Chord<Int>], output: Output<Int, Int>) {
  require is_next_output(modes, input, output)

  claim if output is :fired(command, consumed) {
    consumed.is_prefix_of(input) and any mode in modes {
      any binding in mode.bindings {
        binding.command == command
          and binding.steps.size == consumed.size
          and every at, step in binding.steps {
            has_all(consumed[at], step) and (step.is_open or has_all(step, consumed[at]))
          }
      }
    }
  }
}

pub spec fn has_all(chord: Chord<Int>, other: Chord<Int>) -> Bool {
  every symbol in other.symbols { chord.symbols.has(symbol) }
}

// If the chords that a binding takes are just the steps of an all-exact binding of its mode, then
// it's that binding. So one with an open step never takes them, even if it was bound first.
pub proof fn exact_binding_keeps_its_input(
  modes: Modes,
  layer: Size,
  fired: Size,
  exact: Size,
  input: [Chord<Int>],
) {
  require is_best_match(modes, layer, fired, input), exact < modes[layer].bindings.size
  require every step in modes[layer].bindings[exact].steps { not step.is_open }
  require modes[layer].bindings[exact].steps == input[..modes[layer].bindings[fired].steps.size]

  claim fired == exact
}

// If two inputs differ only in ignored symbols, they're one input to the rules for waiting and for
// the timeout. Either both hand a chord back, or both fire the same command on as many chords.
pub proof fn locks_make_no_difference(
  modes: Modes,
  locks: Set<Int>,
  on: [Chord<Int>],
  off: [Chord<Int>],
  output_on: Output<Int, Int>,
  output_off: Output<Int, Int>,
) {
  require on.size == off.size
  require every at, chord in on { differ_only_in(locks, chord, off[at]) }
  require is_next_output(modes, stripped(on, locks), output_on.without(locks))
  require is_next_output(modes, stripped(off, locks), output_off.without(locks))

  claim stripped(on, locks) == stripped(off, locks)
  claim match output_on {
    :fired(command, consumed) =>
      output_off is :fired(same, others) and same == command and others.size == consumed.size
    :unused(_) => output_off is :unused(_)
  }

  input = stripped(on, locks)
  other = stripped(off, locks)
  prove every at, chord in input { chord == other[at] } by {
    same_members_sorted(chord.symbols, other[at].symbols, (x, y) => x < y)
  }

  prove input == other
  prove every mode in modes {
    every binding in mode.bindings {
      if wins(modes, binding, input) { fires(output_off.without(locks), binding, input) }
    }
  } by {
    only_the_winner_fires(modes, binding, input, output_off.without(locks))
  }
}

// Whether two chords that were fed have the same symbols, apart from these.
pub spec fn differ_only_in(symbols: Set<Int>, a: Chord<Int>, b: Chord<Int>) -> Bool {
  not a.is_open and not b.is_open and every symbol: Int {
    symbols.has(symbol) or a.symbols.has(symbol) == b.symbols.has(symbol)
  }
}

// Neither order nor repeats matter to a chord, and nothing else is ignored.
pub proof fn chords_are_sets(a: [Int], b: [Int]) {
  claim (Chord(a) == Chord(b)) == every symbol: Int { a.has(symbol) == b.has(symbol) }

  if every symbol: Int { a.has(symbol) == b.has(symbol) } {
    same_members_sorted(Chord(a).symbols, Chord(b).symbols, (x, y) => x < y)
  }
}

// `bind` is short for `bind_steps` with exact steps. These calls also get a mode's own claims
// proved for Int. With no caller here they'd be tried for any symbol, whose `rank` might panic.
pub fn bind_is_exact(steps: [List<Int>], command: Int) {
  claim steps.is_empty() or fails :already_bound

  var mode = Mode<Int, Int>("mode")
  mode.bind(steps, command)
  mode.bind_steps(steps.map(symbols => Chord(symbols)), command)
}
