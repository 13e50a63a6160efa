part of chords

// A binding's place in a stack: its mode's layer, counted from the bottom, and its position there.
type Place { layer: Size, index: Size }

// What to do with the start of some input.
type Decision = wait | fire(Place) | hand_back

// The highest mode that can use the input decides. It waits if it has a longer binding that isn't
// disabled and more input may come, and otherwise fires its best match. So a mode can delay a
// shorter binding below it, but a mode is never kept waiting by one below it.
//
// The input has already lost its ignored symbols. Here they only say which bindings are disabled.
fn decide_stripped<S: Symbol, C: Copy + Owned>(
  modes: [Mode<S, C>],
  input: [Chord<S>],
  ignored: Set<S>,
  may_wait: Bool,
) -> Decision {
  proved require every chord in input {
    every symbol in chord.symbols { not ignored.has(symbol) }
  }

  claim (result is :wait) == (may_wait and can_continue(modes, input, ignored))
  claim if result is :fire(place) { is_best_match(modes, place.layer, place.index, input) }
  claim if result is :hand_back {
    every mode in modes { not mode.matches(input) }
  }

  for layer, mode in reverse modes {
    found = mode.look_up(input, ignored, may_wait)
    if found.can_grow { return :wait }
    if found.best is some(index) { return :fire(Place { layer, index }) }
  }

  :hand_back
}

// Whether a mode above this layer binds the sequence, or the start of it. For a sequence with open
// steps, that takes one binding that matches every input that it does, or a start of each.
pub spec fn is_hidden<S: Symbol, C: Copy + Owned>(
  modes: [Mode<S, C>],
  layer: Int,
  steps: [Chord<S>],
) -> Bool {
  any higher, mode in modes { higher > layer and mode.matches(steps) }
}

// Whether the input is the start of a longer binding that isn't disabled, and no higher mode would
// take it if the rest of that binding were typed.
pub spec fn can_continue<S: Symbol, C: Copy + Owned>(
  modes: [Mode<S, C>],
  input: [Chord<S>],
  ignored: Set<S>,
) -> Bool {
  any layer, mode in modes {
    any binding in mode.bindings {
      binding.extends(input)
        and not binding.lists_any(ignored)
        and not is_hidden(modes, layer, input + binding.steps[input.size..])
    }
  }
}

// Whether a binding wins the input in the highest mode that has a match.
pub spec fn is_best_match<S: Symbol, C: Copy + Owned>(
  modes: [Mode<S, C>],
  layer: Int,
  index: Int,
  input: [Chord<S>],
) -> Bool {
  0 <= layer < modes.size
    and modes[layer].is_winner(index, input)
    and not is_hidden(modes, layer, input)
}
