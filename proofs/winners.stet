// Lemmas about which binding wins some input, for `report_agrees_with_dispatch` and
// `locks_make_no_difference`.
part of proved

spec fn wins(modes: Modes, winner: Binding<Int, Int>, input: [Chord<Int>]) -> Bool {
  any layer, mode in modes {
    any index, binding in mode.bindings {
      binding == winner and is_best_match(modes, layer, index, input)
    }
  }
}

// The rules leave no tie.
proof fn only_the_winner_fires(
  modes: Modes,
  winner: Binding<Int, Int>,
  input: [Chord<Int>],
  output: Output<Int, Int>,
) {
  require wins(modes, winner, input), is_next_output(modes, input, output)

  claim fires(output, winner, input)

  prove every mode in modes {
    every a in 0..mode.bindings.size {
      every b in 0..mode.bindings.size { not (mode.outranks(a, b) and mode.outranks(b, a)) }
    }
  }
}

// The report tries a binding's own steps as input, and no binding can tell those from typed chords.
proof fn spare_acts_as_open(
  modes: Modes,
  typed: Binding<Int, Int>,
  input: [Chord<Int>],
  spare: Int,
  winner: Binding<Int, Int>,
) {
  require typed.is_exact() or is_spare(modes, spare)
  require types_steps(input, typed.steps, spare), wins(modes, winner, typed.steps)

  claim wins(modes, winner, input)

  prove every mode in modes {
    every binding in mode.bindings { binding.matches(input) == binding.matches(typed.steps) }
  }
}

// Typing a binding that isn't disabled takes no ignored symbol.
proof fn nothing_is_stripped(
  typed: Binding<Int, Int>,
  input: [Chord<Int>],
  spare: Int,
  ignored: Set<Int>,
) {
  require typed.is_exact() or not ignored.has(spare)
  require types_steps(input, typed.steps, spare), not typed.lists_any(ignored)

  claim stripped(input, ignored) == input

  prove every chord in input {
    every symbol in chord.symbols { not ignored.has(symbol) }
  }
}

// No binding is hidden by another of its own mode.
proof fn wins_its_own_steps(mode: Mode<Int, Int>, index: Size) {
  require index < mode.bindings.size

  claim mode.is_winner(index, mode.bindings[index].steps)

  steps = mode.bindings[index].steps
  prove every position, other in mode.bindings {
    if position != index and other.matches(steps) { mode.outranks(index, position) }
  } by {
    prove every at, step in other.steps {
      step == steps[at] or steps[at].is_stricter_than(step)
    } by {
      covering_step_is_looser(step, steps[at])
    }

    prove other.steps != steps
    prove other.steps.size < steps.size or is_stricter(steps, other.steps)
  }
}

proof fn covering_step_is_looser(cover: Chord<Int>, step: Chord<Int>) {
  require cover.matches(step)

  claim cover == step or step.is_stricter_than(cover)

  if cover.is_open and step.is_open {
    pigeonhole(cover.symbols, symbol => symbol, step.symbols)
    if cover.symbols.size == step.symbols.size {
      same_members_sorted(cover.symbols, step.symbols, (x, y) => x < y)
    }
  }
}
