// Helpers that return the first output of some real calls, and claim what it is. They serve
// `report_agrees_with_dispatch` and `wait_suits_its_ending`.
part of proved

// Types some input with no pause, flushes, and returns the first output.
fn first_output_of_typing(
  take keys: Dispatcher<Int, Int>,
  input: [List<Int>],
) -> Output<Int, Int>? {
  spec chords = input.map(symbols => Chord(symbols))
  spec modes = old keys.modes
  spec ignored = old keys.ignored

  proved require keys.pending.is_empty()

  claim if result is some(output) {
    is_next_output(modes, stripped(chords, ignored), output.without(ignored))
      and output.chords().is_prefix_of(chords)
  } else {
    input.is_empty()
  }

  for at, symbols in input {
    invariant keys.pending == chords[..at] and (at == 0 or keys.fed_at() == 0s)

    if first_output_of_feed(edit keys, symbols, 0s) is some(output) {
      proof later_input_is_irrelevant(
        modes,
        ignored,
        stripped(chords[..at + 1], ignored),
        stripped(chords, ignored),
        output.without(ignored),
      )
      return output
    }
  }

  first_output_of_flush(edit keys)
}

// A chord that comes in time joins the pending input, and they wait if a binding could use more.
fn first_output_of_feed(
  edit keys: Dispatcher<Int, Int>,
  symbols: [Int],
  now: Duration,
) -> Output<Int, Int>? {
  spec input = old keys.pending + [Chord(symbols)]
  spec seen = stripped(input, old keys.ignored)

  proved require not keys.has_timed_out(now)

  claim identical(keys.modes, old keys.modes) and keys.timeout == old keys.timeout
  claim if result is some(output) {
    is_next_output(keys.modes, seen, output.without(keys.ignored))
      and output.chords().is_prefix_of(input)
      and not can_continue(keys.modes, seen, keys.ignored)
  } else {
    keys.pending == input
  }

  claim keys.half_typed_timeout == old keys.half_typed_timeout
  claim keys.pending.is_empty() or keys.deadline() == now + keys.timeout_for_pending()
  claim keys.fed_at() == now

  var first: Output<Int, Int>? = none
  keys.feed(symbols, now, (output, edit _) => if first is none { first = output })
  first
}

fn first_output_of_flush(edit keys: Dispatcher<Int, Int>) -> Output<Int, Int>? {
  spec input = old keys.pending
  spec ignored = old keys.ignored

  claim identical(keys.modes, old keys.modes)
  claim keys.pending.is_empty()
  claim if result is some(output) {
    is_next_output(keys.modes, stripped(input, ignored), output.without(ignored))
      and output.chords().is_prefix_of(input)
  } else {
    keys.pending == input
  }

  var first: Output<Int, Int>? = none
  keys.flush((output, edit _) => if first is none { first = output })
  first
}

// Once input can't continue, nothing that follows it would have changed its first output.
proof fn later_input_is_irrelevant(
  modes: Modes,
  ignored: Set<Int>,
  start: [Chord<Int>],
  input: [Chord<Int>],
  output: Output<Int, Int>,
) {
  require start.is_prefix_of(input),
    not can_continue(modes, start, ignored),
    is_next_output(modes, start, output)
  require every chord in input {
    every symbol in chord.symbols { not ignored.has(symbol) }
  }

  claim is_next_output(modes, input, output)

  prove every layer, mode in modes {
    every binding in mode.bindings {
      if binding.extends(start) and binding.matches(input) { is_hidden(modes, layer, start) }
    }
  } by {
    longer_match_is_hidden(modes, ignored, start, layer, binding)
  }

  prove every mode in modes {
    every binding in mode.bindings {
      if binding.matches(start) {
        binding.matches(input)
      } else {
        binding.extends(start) or not binding.matches(input)
      }
    }
  }

  prove every layer, mode in modes {
    every index, _ in mode.bindings {
      if is_best_match(modes, layer, index, start) { is_best_match(modes, layer, index, input) }
    }
  }
}

// If input can't continue, then any longer binding that it starts is hidden by a match that it has.
proof fn longer_match_is_hidden(
  modes: Modes,
  ignored: Set<Int>,
  start: [Chord<Int>],
  layer: Int,
  longer: Binding<Int, Int>,
) {
  require not can_continue(modes, start, ignored), longer.extends(start)
  require not longer.lists_any(ignored)
  require every chord in start {
    every symbol in chord.symbols { not ignored.has(symbol) }
  }

  require 0 <= layer < modes.size, modes[layer].bindings.has(longer)
  decreases modes.size - layer

  claim is_hidden(modes, layer, start)

  // A higher binding would take the whole. It matches the start already, or is a longer one too.
  whole = start + longer.steps[start.size..]
  prove is_hidden(modes, layer, whole)  // Otherwise the input could continue.
  prove every higher, mode in modes {
    every binding in mode.bindings {
      if higher > layer and binding.matches(whole) { is_hidden(modes, layer, start) }
    }
  } by {
    if binding.extends(start) {
      longer_match_is_hidden(modes, ignored, start, higher, binding)
    }
  }
}
