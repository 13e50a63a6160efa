// Compares the package with a slow model, which is written from the README's rules and calls none
// of the package's code.
import chords { Dispatcher, Mode, Output, shadows }
import sim

// A chord is a number whose bits are its symbols, so 0 is the empty chord and 3 has two symbols.
// A mode is a list of sequences, and a command is its own layer and sequence.
type Stack = List<List<List<Int>>>
type Command = (Int, List<Int>)

// The layer that fired, or none for a chord that was handed back, and the chords that were used.
type Result = (Int?, List<Int>)

fn symbols_of(bits: Int) -> List<Int> { [2, 1].filter(bit => (bits & bit) != 0) }

fn modes_of(stack: Stack) -> List<Mode<Int, Command>> {
  var modes = List<Mode<Int, Command>>()
  for layer, sequences in stack {
    var mode = Mode<Int, Command>("mode {layer}")
    for sequence in sequences { mode.bind(sequence.map(symbols_of), (layer, sequence)) }
    modes.push(mode)
  }

  modes
}

fn result_of(output: Output<Int, Command>) -> Result {
  match output {
    :fired((layer, sequence), consumed) => {
      expect consumed.map(chord => chord.symbols.sum()) == sequence
      (layer, sequence)
    }
    :unused(chord) => (none, [chord.symbols.sum()])
  }
}

// The bindings that no higher mode binds the start of.
fn visible(stack: Stack) -> List<Command> {
  var found = List<Command>()
  for layer, sequences in stack {
    above = stack[layer + 1..].flatten()
    for sequence in sequences {
      if not above.any(other => sequence.starts_with(other)) { found.push((layer, sequence)) }
    }
  }

  found
}

// Both sides move on to the next stack whenever a command of just two steps fires.
fn switches(result: Result) -> Bool { result.0 is not none and result.1.size == 2 }

type Model {
  stacks: List<Stack>,
  turn: Int = 0,
  pending: List<Int> = [],
  fed_at: Duration = 0s,
  results: List<Result> = [],
}

fn Model.stack(self) -> Stack { @stacks[@turn % @stacks.size] }

fn Model.resolve(edit self, may_wait: Bool) {
  while not @pending.is_empty() {
    bindings = visible(@stack())
    could_grow = bindings.any(((_, steps)) => steps != @pending and steps.starts_with(@pending))
    if may_wait and could_grow { return }

    matches = bindings.filter(((_, steps)) => @pending.starts_with(steps))
    result: Result = match matches.max_by(((_, steps)) => steps.size) {
      some((layer, steps)) => (layer, steps)
      none => (none, [@pending[0]])
    }

    @pending.remove_range(0, result.1.size)
    @results.push(result)
    if switches(result) { @turn += 1 }
  }
}

fn Model.tick(edit self, now: Duration) {
  if now - @fed_at >= 3s { @resolve(may_wait: false) }
}

// Few chords and short sequences, so that bindings often overlap.
fn random_sequence() -> List<Int> { List.filled_by(1 + Sim.below(4), _ => random_chord()) }

fn random_chord() -> Int { [0, 1, 1, 1, 3, 3, 3, 2][Sim.below(8)] }

fn random_stack() -> Stack {
  List.filled_by(
    Sim.below(4),
    _ => Set.of(List.filled_by(Sim.below(6), _ => random_sequence())).keys(),
  )
}

type Recorder { stacks: List<Stack>, turn: Int = 0, results: List<Result> = [] }

fn Recorder.switch(edit self, edit modes: List<Mode<Int, Command>>) {
  @turn += 1
  modes = modes_of(@stacks[@turn % @stacks.size])
}

fn Recorder.handle(edit self, output: Output<Int, Command>, edit modes: List<Mode<Int, Command>>) {
  result = result_of(output)
  @results.push(result)
  if switches(result) { @switch(edit modes) }
}

test "dispatch agrees with the model, through timeouts and mode changes" (_seed: Int) {
  stacks = List.filled_by(3, _ => random_stack())
  var keys = Dispatcher(modes_of(stacks[0]), 3s)
  var real = Recorder { stacks }, model = Model { stacks }, fed = List<Int>(), now = 0s
  for _ in 0..100 {
    now += [0s, 0s, 0s, 1s, 1s, 2s, 3s, -1s][Sim.below(8)]
    match Sim.below(12) {
      0 => {
        keys.flush((output, edit modes) => real.handle(output, edit modes))
        model.resolve(may_wait: false)
      }
      1 => {
        keys.change_modes(
          (edit modes) => { modes = modes_of(stacks[0]) },
          (output, edit modes) => real.handle(output, edit modes),
        )
        real.turn = 0
        model.resolve(may_wait: false)
        model.turn = 0
      }
      2 | 3 => {
        keys.tick(now, (output, edit modes) => real.handle(output, edit modes))
        model.tick(now)
      }
      else => {
        bits = random_chord()
        fed.push(bits)
        keys.feed(symbols_of(bits), now, (output, edit modes) => real.handle(output, edit modes))
        model.tick(now)
        model.pending.push(bits)
        model.fed_at = now
        model.resolve(may_wait: true)
      }
    }

    expect real.results == model.results

    // These hold whatever the model says.
    pending = keys.pending.map(chord => chord.symbols.sum())
    expect real.results.flat_map(result => result.1) + pending == fed
    expect pending.is_empty() or model.stack().flatten().any(steps => steps.size > pending.size)
  }
}

fn results_of(modes: List<Mode<Int, Command>>, input: [Int]) -> List<Result> {
  var keys = Dispatcher(modes, 1s), results = List<Result>()
  for bits in input {
    keys.feed(symbols_of(bits), 0s, (output, edit _) => results.push(result_of(output)))
  }

  keys.flush((output, edit _) => results.push(result_of(output)))
  results
}

test "the report agrees with what happens when each binding is typed" (_seed: Int) {
  stack = random_stack()
  modes = modes_of(stack)
  var expected = List<(Command, Command)>()
  for layer, sequences in stack {
    for sequence in sequences {
      (some(fired_layer), fired) = results_of(modes, sequence)[0] else panic("nothing fired")
      if (fired_layer, fired) != (layer, sequence) {
        expected.push(((layer, sequence), (fired_layer, fired)))
      }
    }
  }

  report = shadows(modes)
  expect report.map(shadow => (shadow.hidden.binding.command, shadow.hidden_by.binding.command))
    == expected

  // No other input makes a hidden binding fire either.
  fired = results_of(modes, List.filled_by(200, _ => random_chord()))
  for ((layer, sequence), _) in expected { expect not fired.has((layer, sequence)) }
}
