part of chords

// A binding's place in a stack: its mode's layer, counted from the bottom, and its position there.
type Place { layer: Size, index: Size }

// What to do with the start of some input.
type Decision = wait | fire(Place) | hand_back

// The highest mode that can use the input decides. It waits if it has a longer binding and more
// input may come, and otherwise fires its longest match. So a mode can delay a shorter binding
// below it, but a mode is never kept waiting by one below it.
fn decide<S: Symbol, C: Copy + Owned>(
  modes: [Mode<S, C>],
  input: [Chord<S>],
  may_wait: Bool,
) -> Decision {
  for layer, mode in reverse modes {
    found = mode.look_up(input)
    if may_wait and found.can_grow { return :wait }
    if found.longest is some(index) { return :fire(Place { layer, index }) }
  }

  :hand_back
}
