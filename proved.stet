// Laws about several calls. This file is only here for its proofs, and users can't import it.
import ./chords {
  Chord, Dispatcher, Mode, Output, Shadow, can_continue, is_best_match, is_hidden, is_next_output,
  is_reported, shadows,
}

pub type Modes = List<Mode<Int, Int>>
pub type Call = feed(List<Int>, Duration) | tick(Duration) | flush | change_modes(Modes)

// A handler that keeps each output's chords, and may replace the modes with any others each time.
pub data Recorder { chords: List<Chord<Int>>, changes: List<Modes?> }

fn Recorder.handle(edit self, output: Output<Int, Int>, edit modes: Modes) {
  match output {
    :fired(_, consumed) => @chords.extend(consumed)
    :unused(chord) => @chords.push(chord)
  }

  if @changes.pop() is some(some(others)) { modes = others }
}

// Whatever the call, its outputs and then what's left pending are what was pending and then what
// was fed. So no series of calls can lose, double or reorder a chord.
pub fn no_input_is_lost(edit keys: Dispatcher<Int, Int>, call: Call, edit recorder: Recorder) {
  spec before = old recorder.chords + old keys.pending

  claim recorder.chords + keys.pending
    == if call is :feed(symbols, _) { before + [Chord(symbols)] } else { before }

  match call {
    :feed(symbols, now) =>
      keys.feed(symbols, now, (output, edit modes) => recorder.handle(output, edit modes))
    :tick(now) => keys.tick(now, (output, edit modes) => recorder.handle(output, edit modes))
    :flush => keys.flush((output, edit modes) => recorder.handle(output, edit modes))
    :change_modes(others) => keys.change_modes(
      (edit modes) => { modes = others },
      (output, edit modes) => recorder.handle(output, edit modes),
    )
  }
}

// Types some input with no pause, flushes, and returns the first output.
fn first_output(modes: Modes, input: [List<Int>]) -> Output<Int, Int>? {
  spec chords = input.map(symbols => Chord(symbols))

  claim if result is some(output) {
    is_next_output(modes, chords, output)
  } else {
    input.is_empty()
  }

  var keys = Dispatcher(modes, 1s)
  for at, symbols in input {
    invariant keys.pending == chords[..at] and (at == 0 or keys.deadline() == 1s)

    if first_fed(edit keys, symbols, 0s) is some(output) {
      proof later_input_is_irrelevant(modes, chords[..at + 1], chords, output)
      return output
    }
  }

  first_flushed(edit keys)
}

// A chord that comes in time joins the pending input, and they wait if a binding could use more.
fn first_fed(edit keys: Dispatcher<Int, Int>, symbols: [Int], now: Duration) -> Output<Int, Int>? {
  spec input = old keys.pending + [Chord(symbols)]

  proved require if keys.deadline() is some(deadline) { now < deadline }

  claim identical(keys.modes, old keys.modes) and keys.timeout == old keys.timeout
  claim if result is some(output) {
    is_next_output(keys.modes, input, output) and not can_continue(keys.modes, input)
  } else {
    keys.pending == input
  }

  claim keys.pending.is_empty() or keys.deadline() == now + keys.timeout

  var first: Output<Int, Int>? = none
  keys.feed(symbols, now, (output, edit _) => if first is none { first = output })
  first
}

fn first_flushed(edit keys: Dispatcher<Int, Int>) -> Output<Int, Int>? {
  claim if result is some(output) {
    is_next_output(old keys.modes, old keys.pending, output)
  } else {
    (old keys.pending).is_empty()
  }

  var first: Output<Int, Int>? = none
  keys.flush((output, edit _) => if first is none { first = output })
  first
}

// Once input can't continue, nothing that follows it would have changed its first output.
proof fn later_input_is_irrelevant(
  modes: Modes,
  start: [Chord<Int>],
  input: [Chord<Int>],
  output: Output<Int, Int>,
) {
  require start.is_prefix_of(input),
    not can_continue(modes, start),
    is_next_output(modes, start, output)

  claim is_next_output(modes, input, output)

  prove every layer, mode in modes {
    every binding in mode.bindings {
      if binding.steps.is_prefix_of(input) {
        binding.steps.is_prefix_of(start) or is_hidden(modes, layer, start)
      }
    }
  } by {
    longer_match_is_hidden(modes, start, input, layer, binding.steps)
  }
}

// If input can't continue, then any longer binding that it starts is hidden by a match that it has.
proof fn longer_match_is_hidden(
  modes: Modes,
  start: [Chord<Int>],
  input: [Chord<Int>],
  layer: Int,
  steps: [Chord<Int>],
) {
  require start.is_prefix_of(input), not can_continue(modes, start), steps.is_prefix_of(input)
  require 0 <= layer < modes.size, any binding in modes[layer].bindings { binding.steps == steps }
  decreases modes.size - layer

  claim steps.is_prefix_of(start) or is_hidden(modes, layer, start)

  if steps.size > start.size {
    prove every higher, mode in modes {
      every binding in mode.bindings {
        if higher > layer and binding.steps.is_prefix_of(steps) { is_hidden(modes, layer, start) }
      }
    } by {
      longer_match_is_hidden(modes, start, input, higher, binding.steps)
    }
  }
}

// A binding that the report leaves out fires when it's typed. For one that it names, the binding
// that it blames fires first.
pub fn report_agrees_with_dispatch(
  modes: Modes,
  layer: Size,
  index: Size,
  input: [List<Int>],
) -> ProofOnly<Bool> {
  proved require layer < modes.size and index < modes[layer].bindings.size
  proved require modes[layer].bindings[index].steps == input.map(symbols => Chord(symbols))

  claim result

  typed = modes[layer].bindings[index]
  report = shadows(modes)
  shadow: read Shadow<Int, Int>? =
    report.first_where(shadow => shadow.hidden.layer == layer and shadow.hidden.binding == typed)
  expected = if shadow is some(found) { found.hidden_by.binding } else { typed }
  output = first_output(modes, input)
  proof_only(
    output is some(:fired(command, consumed))
      and command == expected.command
      and consumed == expected.steps
  )
}

// Whatever the input, the binding that `is_next_output` picks isn't in the report.
pub proof fn hidden_never_fires(modes: Modes, layer: Size, index: Size, input: [Chord<Int>]) {
  require is_best_match(modes, layer, index, input)

  claim not is_reported(shadows(modes), layer, modes[layer].bindings[index])
}

// Neither order nor repeats matter to a chord, and nothing else is ignored.
pub proof fn chords_are_sets(a: [Int], b: [Int]) {
  claim (Chord(a) == Chord(b)) == every symbol: Int { a.has(symbol) == b.has(symbol) }

  if every symbol: Int { a.has(symbol) == b.has(symbol) } {
    same_members_sorted(Chord(a).symbols, Chord(b).symbols, (x, y) => x < y)
  }
}
