// Random stacks, plans and input, in the model's terms.
import sim
import ./model { Plan, Stack, Step }

// Few chords, so that bindings often overlap.
fn random_chord() -> Int { [0, 1, 1, 1, 3, 3, 3, 2][Sim.below(8)] }

// At times a chord that's fed has other symbols too.
pub fn random_fed_chord() -> Int {
  if Sim.below(4) == 0 { Sim.below(16) } else { random_chord() }
}

fn random_step(open_quarters: Int) -> Step {
  if Sim.below(4) < open_quarters {
    :open(Sim.below(8) & Sim.below(8))
  } else {
    :exact(random_chord())
  }
}

// Half of the stacks are low, with short sequences, which overlap the most. A third are all exact.
pub fn random_stack() -> Stack {
  (most_modes, most_steps) = sim.one_of([(3, 4), (8, 10)])
  open_quarters = sim.one_of([0, 1, 3])
  List.filled_by(Sim.below(most_modes + 1), _ => random_mode(most_steps, open_quarters))
}

fn random_mode(most_steps: Int, open_quarters: Int) -> List<List<Step>> {
  sequences = List.filled_by(
    Sim.below(6),
    _ => List.filled_by(1 + Sim.below(most_steps), _ => random_step(open_quarters)),
  )
  Set.of(sequences).keys()
}

pub fn random_plan() -> Plan {
  one_in = sim.one_of([2, 10])
  Plan {
    stacks: List.filled_by(3, _ => random_stack()),
    switches: List.filled_by(50, _ => Sim.below(one_in) == 0),
  }
}

// Usually one chord. Chance would seldom leave many pending, so at times it's most of a binding.
pub fn random_input(stack: Stack) -> List<Int> {
  sequences = stack.flatten()
  if sequences.is_empty() or Sim.below(4) > 0 { return [random_fed_chord()] }
  sequence = sim.one_of(sequences)
  sequence[..sequence.size - Sim.below(2)].map(step => step.typed(random_fed_chord()))
}
