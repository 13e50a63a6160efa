part of chords

// A binding, with its mode's name and that mode's position in the stack. The bottom layer is 0.
pub data LayeredBinding<S: Symbol, C: Copy + Owned> {
  layer: Size,
  mode: Text,
  binding: Binding<S, C>,
}

// `hidden` can never fire. If its sequence is typed, with a spare symbol in each open step, the
// command that fires first is `hidden_by`.
pub data Shadow<S: Symbol, C: Copy + Owned> {
  hidden: LayeredBinding<S, C>,
  hidden_by: LayeredBinding<S, C>,
}

LayeredBinding<S: Symbol + Shown, C: Copy + Owned + Shown> is Shown {
  fn text(self) -> Text {
    steps = @binding.steps.map(chord => chord.text_with(symbol => quoted_if_needed("{symbol}")))
    "{steps.join(" ")} ({@binding.command}, in {@mode})"
  }
}

Shadow<S: Symbol + Shown, C: Copy + Owned + Shown> is Shown {
  fn text(self) -> Text { "{@hidden} is hidden by {@hidden_by}" }
}

// Lists the bindings that can never fire in this stack, from the bottom mode up. A binding is
// hidden when one binding of a higher mode matches every input that it does, or a start of each.
// It's assumed that there's always a spare symbol, so no number of exact steps covers an open one.
// It goes by the modes alone, so if a dispatcher ignores symbols, see `disabled_bindings` too.
pub fn shadows<S: Symbol, C: Copy + Owned>(modes: [Mode<S, C>]) -> List<Shadow<S, C>> {
  claim every shadow in result { is_true_shadow(modes, shadow) }
  claim every layer, mode in modes {
    every binding in mode.bindings {
      if is_hidden(modes, layer, binding.steps) { is_reported(result, layer, binding) }
    }
  }

  // Each is listed once, and in order.
  claim is_in_order(modes, result)

  claim never panics
  claim terminates

  var report = List<Shadow<S, C>>()
  for layer, mode in modes {
    invariant every shadow in report { shadow.hidden.place_in(modes).0 < layer }

    for index in 0..mode.bindings.size {
      invariant every shadow in report { is_true_shadow(modes, shadow) }
      invariant is_in_order(modes, report)
      invariant every shadow in report { shadow.hidden.place_in(modes) < (layer, index) }

      if shadow_at(modes, Place { layer, index }) is some(shadow) { report.push(shadow) }
    }
  }

  report
}

// The report asks what dispatch would do, so that the two can't drift apart. As input, an open step
// acts like a chord of its symbols and a spare one.
fn shadow_at<S: Symbol, C: Copy + Owned>(modes: [Mode<S, C>], place: Place) -> Shadow<S, C>? {
  proved require place.layer < modes.size and place.index < modes[place.layer].bindings.size

  claim (result is not none)
    == is_hidden(modes, place.layer, modes[place.layer].bindings[place.index].steps)
  claim if result is some(shadow) {
    is_true_shadow(modes, shadow) and shadow.hidden.place_in(modes) == (place.layer, place.index)
  }

  steps = modes[place.layer].bindings[place.index].steps
  :fire(winner) = decide_stripped(modes, steps, ignored: Set(), may_wait: false) else return none
  if winner.layer == place.layer { return none }
  Shadow { hidden: binding_at(modes, place), hidden_by: binding_at(modes, winner) }
}

fn binding_at<S: Symbol, C: Copy + Owned>(
  modes: [Mode<S, C>],
  place: Place,
) -> LayeredBinding<S, C> {
  mode = modes[place.layer]
  LayeredBinding { layer: place.layer, mode: mode.name, binding: mode.bindings[place.index] }
}

pub spec fn is_reported<S: Symbol, C: Copy + Owned>(
  report: [Shadow<S, C>],
  layer: Int,
  binding: Binding<S, C>,
) -> Bool {
  any shadow in report {
    shadow.hidden.layer == layer and identical(shadow.hidden.binding, binding)
  }
}

// Whether one binding of the stack is hidden, and the other is the best match for its sequence.
pub spec fn is_true_shadow<S: Symbol, C: Copy + Owned>(
  modes: [Mode<S, C>],
  shadow: Shadow<S, C>,
) -> Bool {
  opaque

  steps = shadow.hidden.binding.steps
  winner = shadow.hidden_by

  shadow.hidden.is_in(modes)
    and is_hidden(modes, shadow.hidden.layer, steps)
    and winner.is_in(modes)
    and any index, binding in modes[winner.layer].bindings {
      identical(binding, winner.binding) and is_best_match(modes, winner.layer, index, steps)
    }
}

pub spec fn LayeredBinding.is_in(self, modes: [Mode<S, C>]) -> Bool {
  @layer < modes.size
    and modes[@layer].name == @mode
    and any binding in modes[@layer].bindings { identical(binding, @binding) }
}

// Whether the hidden bindings go from the bottom mode up, and each mode's as they were bound.
pub spec fn is_in_order<S: Symbol, C: Copy + Owned>(
  modes: [Mode<S, C>],
  report: [Shadow<S, C>],
) -> Bool {
  every j in 0..report.size {
    every i in 0..j {
      report[i].hidden.place_in(modes) < report[j].hidden.place_in(modes)
    }
  }
}

// Its layer, and its position among that mode's bindings, or -1 if it isn't one of them.
pub spec fn LayeredBinding.place_in(self, modes: [Mode<S, C>]) -> (Int, Int) {
  mode = modes.get(@layer) else return (@layer, -1)
  (@layer, mode.bindings.find_where(binding => binding.steps == @binding.steps) else -1)
}
