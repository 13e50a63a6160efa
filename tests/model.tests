// Compares the package with a slow model, which is written from the README's rules and calls none
// of the package's code.
import chords { Dispatcher, Mode, Output, Timeout, shadows }
import sim

// A chord is a number whose bits are its symbols, so 0 is the empty chord and 3 has two symbols.
// A mode is a list of sequences, and a command is its own layer and sequence.
type Stack = List<List<List<Int>>>
type Command = (Int, List<Int>)

// The layer that fired, or none for a chord that was handed back, and the chords that were used.
type Result = (Int?, List<Int>)

fn symbols_of(bits: Int) -> List<Int> { [2, 1].filter(bit => (bits & bit) != 0) }

fn modes_of(stack: Stack) -> List<Mode<Int, Command>> {
  var modes = List<Mode<Int, Command>>()
  for layer, sequences in stack {
    var mode = Mode<Int, Command>("mode {layer}")
    for sequence in sequences { mode.bind(sequence.map(symbols_of), (layer, sequence)) }
    modes.push(mode)
  }

  modes
}

fn result_of(output: Output<Int, Command>) -> Result {
  match output {
    :fired((layer, sequence), consumed) => {
      expect consumed.map(chord => chord.symbols.sum()) == sequence
      (layer, sequence)
    }
    :unused(chord) => (none, [chord.symbols.sum()])
  }
}

// The bindings that no higher mode binds the start of.
fn visible(stack: Stack) -> List<Command> {
  var found = List<Command>()
  for layer, sequences in stack {
    above = stack[layer + 1..].flatten()
    for sequence in sequences {
      if not above.any(other => sequence.starts_with(other)) { found.push((layer, sequence)) }
    }
  }

  found
}

// Both sides move on to the next stack after the outputs that `switches` marks, of whatever kind.
type Plan { stacks: List<Stack>, switches: List<Bool> }

fn Plan.stack(self, turn: Int) -> Stack { @stacks[turn % @stacks.size] }

fn Plan.switches_after(self, outputs: Int) -> Bool { @switches[outputs % @switches.size] }

type Model {
  plan: Plan,
  timeout: Duration,
  half_typed_timeout: Duration?,
  turn: Int = 0,
  pending: List<Int> = [],
  fed_at: Duration = 0s,
  results: List<Result> = [],
}

fn Model.stack(self) -> Stack { @plan.stack(@turn) }

fn Model.resolve(edit self, may_wait: Bool) {
  while not @pending.is_empty() {
    bindings = visible(@stack())
    could_grow = bindings.any(((_, steps)) => steps != @pending and steps.starts_with(@pending))
    if may_wait and could_grow { return }

    matches = bindings.filter(((_, steps)) => @pending.starts_with(steps))
    result: Result = match matches.max_by(((_, steps)) => steps.size) {
      some((layer, steps)) => (layer, steps)
      none => (none, [@pending[0]])
    }

    @pending.remove_range(0, result.1.size)
    @results.push(result)
    if @plan.switches_after(@results.size) { @turn += 1 }
  }
}

fn Model.current_timeout(self) -> Duration {
  is_half_typed = not @stack().flatten().any(steps => @pending.starts_with(steps))
  if is_half_typed and @half_typed_timeout is some(second) { second } else { @timeout }
}

fn Model.tick(edit self, now: Duration) {
  if now - @fed_at >= @current_timeout() { @resolve(may_wait: false) }
}

fn Model.feed(edit self, bits: Int, now: Duration) {
  @tick(now)
  @pending.push(bits)
  @fed_at = now
  @resolve(may_wait: true)
}

// Few chords, so that bindings often overlap.
fn random_chord() -> Int { [0, 1, 1, 1, 3, 3, 3, 2][Sim.below(8)] }

// Half of the stacks are low, with short sequences, which overlap the most.
fn random_stack() -> Stack {
  (most_modes, most_steps) = sim.one_of([(3, 4), (8, 10)])
  List.filled_by(Sim.below(most_modes + 1), _ => random_mode(most_steps))
}

fn random_mode(most_steps: Int) -> List<List<Int>> {
  sequences = List.filled_by(
    Sim.below(6),
    _ => List.filled_by(1 + Sim.below(most_steps), _ => random_chord()),
  )
  Set.of(sequences).keys()
}

fn random_plan() -> Plan {
  one_in = sim.one_of([2, 10])
  Plan {
    stacks: List.filled_by(3, _ => random_stack()),
    switches: List.filled_by(50, _ => Sim.below(one_in) == 0),
  }
}

// Usually one chord. Chance would seldom leave many pending, so at times it's most of a binding.
fn random_input(stack: Stack) -> List<Int> {
  sequences = stack.flatten()
  if sequences.is_empty() or Sim.below(4) > 0 { return [random_chord()] }
  sequence = sim.one_of(sequences)
  sequence[..sequence.size - Sim.below(2)]
}

type Recorder { plan: Plan, turn: Int = 0, results: List<Result> = [] }

fn Recorder.handle(edit self, output: Output<Int, Command>, edit modes: List<Mode<Int, Command>>) {
  @results.push(result_of(output))
  if @plan.switches_after(@results.size) {
    @turn += 1
    modes = modes_of(@plan.stack(@turn))
  }
}

test "dispatch agrees with the model, through timeouts and mode changes" (_seed: Int) {
  plan = random_plan()
  unit = sim.one_of([1us, 5ms, 1s, 10h])
  timeout = unit * 3
  half_typed_timeout = sim.one_of<Timeout?>([none, unit, unit * 5, unit * Int.max_value()])
  var keys = Dispatcher(modes_of(plan.stack(0)), timeout, half_typed_timeout)
  var real = Recorder { plan }, model = Model { plan, timeout, half_typed_timeout }
  var fed = List<Int>(), now = 0s
  for _ in 0..100 {
    now += unit * [0, 0, 0, 1, 1, 2, 3, -1][Sim.below(8)]
    match Sim.below(12) {
      0 => {
        keys.flush((output, edit modes) => real.handle(output, edit modes))
        model.resolve(may_wait: false)
      }
      1 => {
        turn = Sim.below(plan.stacks.size)
        keys.change_modes(
          (edit modes) => { modes = modes_of(plan.stack(turn)) },
          (output, edit modes) => real.handle(output, edit modes),
        )
        real.turn = turn
        model.resolve(may_wait: false)
        model.turn = turn
      }
      2 | 3 => {
        keys.tick(now, (output, edit modes) => real.handle(output, edit modes))
        model.tick(now)
      }
      else => for bits in random_input(model.stack()) {
        fed.push(bits)
        keys.feed(symbols_of(bits), now, (output, edit modes) => real.handle(output, edit modes))
        model.feed(bits, now)
      }
    }

    expect real.results == model.results
    expect keys.modes.map(mode => mode.bindings.map(binding => binding.command.1)) == model.stack()
    expect keys.deadline()
      == if model.pending.is_empty() { none } else { model.fed_at + model.current_timeout() }

    // These hold whatever the model says.
    pending = keys.pending.map(chord => chord.symbols.sum())
    expect real.results.flat_map(result => result.1) + pending == fed
    expect pending.is_empty() or model.stack().flatten().any(steps => steps.size > pending.size)
  }
}

fn results_of(modes: List<Mode<Int, Command>>, input: [Int]) -> List<Result> {
  var keys = Dispatcher(modes, 1s), results = List<Result>()
  for bits in input {
    keys.feed(symbols_of(bits), 0s, (output, edit _) => results.push(result_of(output)))
  }

  keys.flush((output, edit _) => results.push(result_of(output)))
  results
}

test "the report agrees with what happens when each binding is typed" (_seed: Int) {
  stack = random_stack()
  modes = modes_of(stack)
  var expected = List<(Command, Command)>()
  for layer, sequences in stack {
    for sequence in sequences {
      (some(fired_layer), fired) = results_of(modes, sequence)[0] else panic("nothing fired")
      if (fired_layer, fired) != (layer, sequence) {
        expected.push(((layer, sequence), (fired_layer, fired)))
      }
    }
  }

  report = shadows(modes)
  expect report.map(shadow => (shadow.hidden.binding.command, shadow.hidden_by.binding.command))
    == expected

  // No other input makes a hidden binding fire either.
  fired = results_of(modes, List.filled_by(200, _ => random_chord()))
  for ((layer, sequence), _) in expected { expect not fired.has((layer, sequence)) }
}
