// Compares the package with a slow model, which is written from the README's rules and calls none
// of the package's code.
import chords { Chord, Dispatcher, Mode, Output, Timeout, shadows }
import sim

// A chord is a number whose bits are its symbols, so 0 is the empty chord and 3 has two symbols.
// A mode is a list of sequences, and a command is its own layer and sequence.
type Step = exact(Int) | open(Int)
type Stack = List<List<List<Step>>>
type Command = (Int, List<Step>)

// What fired, or none for a chord that was handed back, and the chords that were used.
type Result = (Command?, List<Int>)

// No binding lists this symbol.
const spare = 8

// The rules assume that there's still a spare symbol when that one is ignored.
const never_ignored = 16

fn symbols_of(bits: Int) -> List<Int> { [2, spare, 1, 4].filter(bit => (bits & bit) != 0) }

fn Step.takes(self, bits: Int) -> Bool {
  match self {
    :exact(listed) => bits == listed
    :open(listed) => (bits & listed) == listed
  }
}

fn Step.strictness(self) -> Int {
  if self is :open(listed) { symbols_of(listed).size } else { 99 }
}

// The chord that types this step, with the extra symbols if it's open.
fn Step.typed(self, extra: Int) -> Int {
  match self {
    :exact(listed) => listed
    :open(listed) => listed | extra
  }
}

fn Step.for_package(self) -> Chord<Int> {
  match self {
    :exact(listed) => Chord(symbols_of(listed))
    :open(listed) => Chord.open(symbols_of(listed))
  }
}

// Whether the steps match the input, or a start of it.
fn is_match(steps: [Step], input: [Int]) -> Bool {
  steps.size <= input.size and every at, step in steps { step.takes(input[at]) }
}

fn modes_of(stack: Stack) -> List<Mode<Int, Command>> {
  var modes = List<Mode<Int, Command>>()
  for layer, sequences in stack {
    var mode = Mode<Int, Command>("mode {layer}")
    for sequence in sequences {
      mode.bind_steps(sequence.map(step => step.for_package()), (layer, sequence))
    }

    modes.push(mode)
  }

  modes
}

fn result_of(output: Output<Int, Command>, ignored: Int) -> Result {
  match output {
    :fired(command, consumed) => {
      chords = consumed.map(chord => chord.symbols.sum())
      expect chords.size == command.1.size
      expect is_match(command.1, chords.map(bits => bits & ~ignored))
      expect not consumed.any(chord => chord.is_open)
      (command, chords)
    }
    :unused(chord) => (none, [chord.symbols.sum()])
  }
}

// The winner among the bindings that `is_candidate` picks: the highest, then the longest, then the
// stricter step by step, and then the first.
fn winner(stack: Stack, is_candidate: fn([Step]) -> Bool) -> Command? {
  var ranked = List<(Int, Int, List<Int>, Int)>()
  for layer, sequences in stack {
    for index, steps in sequences {
      if is_candidate(steps) {
        ranked.push((layer, steps.size, steps.map(step => step.strictness()), -index))
      }
    }
  }

  (layer, _, _, order) = try ranked.max()
  (layer, stack[layer][-order])
}

// Whether typing the rest of some longer binding would fire a command that uses more than the
// input. What's typed next loses its ignored symbols too.
fn could_grow(stack: Stack, input: List<Int>, ignored: Int) -> Bool {
  stack.flatten().any(steps => {
    if steps.size <= input.size or not is_match(steps[..input.size], input) { return false }
    whole = input + steps[input.size..].map(step => step.typed(never_ignored) & ~ignored)
    winner(stack, other => is_match(other, whole)) is some((_, fired)) and fired.size > input.size
  })
}

// Both sides move on to the next stack after the outputs that `switches` marks, of whatever kind.
type Plan { stacks: List<Stack>, switches: List<Bool> }

fn Plan.stack(self, turn: Int) -> Stack { @stacks[turn % @stacks.size] }

fn Plan.switches_after(self, outputs: Int) -> Bool { @switches[outputs % @switches.size] }

type Model {
  plan: Plan,
  timeout: Duration,
  half_typed_timeout: Duration?,
  ignored: Int,
  turn: Int = 0,
  pending: List<Int> = [],
  fed_at: Duration = 0s,
  results: List<Result> = [],
}

fn Model.stack(self) -> Stack { @plan.stack(@turn) }

// The pending input as it's matched.
fn Model.input(self) -> List<Int> { @pending.map(bits => bits & ~@ignored) }

// A flush has no time, and leaves nothing waiting.
fn Model.resolve(edit self, time: Duration?) {
  while not @pending.is_empty() {
    is_in_time = time is some(now) and (now - @fed_at).abs() < @current_timeout()
    if is_in_time and could_grow(@stack(), @input(), @ignored) { return }

    result: Result = match winner(@stack(), steps => is_match(steps, @input())) {
      some(command) => (command, @pending[..command.1.size])
      none => (none, [@pending[0]])
    }

    @pending.remove_range(0, result.1.size)
    @results.push(result)
    if @plan.switches_after(@results.size) { @turn += 1 }
  }
}

fn Model.current_timeout(self) -> Duration {
  is_half_typed = not @stack().flatten().any(steps => is_match(steps, @input()))
  if is_half_typed and @half_typed_timeout is some(second) { second } else { @timeout }
}

fn Model.tick(edit self, now: Duration) { @resolve(now) }

fn Model.flush(edit self) { @resolve(none) }

fn Model.feed(edit self, bits: Int, now: Duration) {
  @tick(now)
  @pending.push(bits)
  @fed_at = now
  @resolve(now)
}

// Few chords, so that bindings often overlap.
fn random_chord() -> Int { [0, 1, 1, 1, 3, 3, 3, 2][Sim.below(8)] }

// At times a chord that's fed has other symbols too.
fn random_fed_chord() -> Int {
  if Sim.below(4) == 0 { Sim.below(16) } else { random_chord() }
}

fn random_step(open_quarters: Int) -> Step {
  if Sim.below(4) < open_quarters {
    :open(Sim.below(8) & Sim.below(8))
  } else {
    :exact(random_chord())
  }
}

// Half of the stacks are low, with short sequences, which overlap the most. A third are all exact.
fn random_stack() -> Stack {
  (most_modes, most_steps) = sim.one_of([(3, 4), (8, 10)])
  open_quarters = sim.one_of([0, 1, 3])
  List.filled_by(Sim.below(most_modes + 1), _ => random_mode(most_steps, open_quarters))
}

fn random_mode(most_steps: Int, open_quarters: Int) -> List<List<Step>> {
  sequences = List.filled_by(
    Sim.below(6),
    _ => List.filled_by(1 + Sim.below(most_steps), _ => random_step(open_quarters)),
  )
  Set.of(sequences).keys()
}

fn random_plan() -> Plan {
  one_in = sim.one_of([2, 10])
  Plan {
    stacks: List.filled_by(3, _ => random_stack()),
    switches: List.filled_by(50, _ => Sim.below(one_in) == 0),
  }
}

// Usually one chord. Chance would seldom leave many pending, so at times it's most of a binding.
fn random_input(stack: Stack) -> List<Int> {
  sequences = stack.flatten()
  if sequences.is_empty() or Sim.below(4) > 0 { return [random_fed_chord()] }
  sequence = sim.one_of(sequences)
  sequence[..sequence.size - Sim.below(2)].map(step => step.typed(random_fed_chord()))
}

type Recorder { plan: Plan, ignored: Int, turn: Int = 0, results: List<Result> = [] }

fn Recorder.handle(edit self, output: Output<Int, Command>, edit modes: List<Mode<Int, Command>>) {
  @results.push(result_of(output, @ignored))
  if @plan.switches_after(@results.size) {
    @turn += 1
    modes = modes_of(@plan.stack(@turn))
  }
}

test "dispatch agrees with the model, through timeouts and mode changes" (_seed: Int) {
  compare_session(ignored: 0)
}

// Half of the time, no exact step lists them, so that long sequences still get finished.
test "dispatch agrees with the model when symbols are ignored" (_seed: Int) {
  compare_session(ignored: sim.one_of([4 | spare, 1 + Sim.below(15)]))
}

fn compare_session(ignored: Int) {
  plan = random_plan()
  unit = sim.one_of([1us, 5ms, 1s, 10h])
  timeout = unit * 3
  half_typed_timeout = sim.one_of<Timeout?>([none, unit, unit * 5, unit * Int.max_value()])
  var real = Session(plan, half_typed_timeout, ignored, timeout)
  var model = Model { plan, timeout, half_typed_timeout, ignored }
  var fed = List<Int>(), now = 0s
  for _ in 0..100 {
    now += unit * sim.one_of([0, 0, 0, 0, 1, 1, 2, 3, -1, -3, -5])
    match Sim.below(12) {
      0 => {
        real.flush()
        model.flush()
      }
      1 => {
        turn = Sim.below(plan.stacks.size)
        real.change_modes(turn)
        model.flush()
        model.turn = turn
      }
      2 | 3 => {
        real.tick(now)
        model.tick(now)
      }
      else => for typed in random_input(model.stack()) {
        bits = typed | (Sim.below(16) & ignored)
        fed.push(bits)
        real.feed(bits, now)
        model.feed(bits, now)
      }
    }

    expect real.results() == model.results
    expect real.keys.modes.map(mode => mode.bindings.map(binding => binding.command.1))
      == model.stack()
    expect real.keys.deadline()
      == if model.pending.is_empty() { none } else { model.fed_at + model.current_timeout() }

    // These hold whatever the model says.
    pending = real.keys.pending.map(chord => chord.symbols.sum())
    expect real.results().flat_map(result => result.1) + pending == fed
    expect pending.is_empty() or model.stack().flatten().any(steps => steps.size > pending.size)
  }
}

// `off` ignores nothing, so it would rightly wait for a binding that lists a lock. It has none.
test "the same commands fire at the same times with the locks on or off" (_seed: Int) {
  plan = random_plan()
  locks = 4 | spare
  var on = Session(plan, 5s, ignored: locks)
  var off = Session(plan.without_disabled(locks), 5s, ignored: 0), now = 0s
  for _ in 0..50 {
    for typed in random_input(plan.stack(off.recorder.turn)) {
      now += sim.one_of([0s, 0s, 0s, 1s, 3s, 5s])
      bits = typed & ~locks
      held = bits | (Sim.below(16) & locks)
      on.feed(held, now)
      off.feed(bits, now)
      expect on.keys.deadline() == off.keys.deadline()
      expect on.results().size == off.results().size
    }
  }

  expect on.results().map(result => result.0) == off.results().map(result => result.0)
}

fn Plan.without_disabled(self, ignored: Int) -> Plan {
  stacks = @stacks.map(
    stack => stack.map(
      sequences => sequences.filter(steps => steps.all(step => (step.typed(0) & ignored) == 0))
    )
  )
  Plan { ..self, stacks }
}

// A real dispatcher and its outputs.
type Session { keys: Dispatcher<Int, Command>, recorder: Recorder }

fn Session.new(
  plan: Plan,
  half_typed_timeout: Timeout?,
  ignored: Int,
  timeout: Timeout = 3s,
) -> Session {
  Session {
    keys: Dispatcher(modes_of(plan.stack(0)), timeout, half_typed_timeout, symbols_of(ignored)),
    recorder: Recorder { plan, ignored },
  }
}

fn Session.feed(edit self, bits: Int, now: Duration) {
  @keys.feed(symbols_of(bits), now, (output, edit modes) => @recorder.handle(output, edit modes))
}

fn Session.tick(edit self, now: Duration) {
  @keys.tick(now, (output, edit modes) => @recorder.handle(output, edit modes))
}

fn Session.flush(edit self) {
  @keys.flush((output, edit modes) => @recorder.handle(output, edit modes))
}

// Puts the plan's stack for this turn in place, from outside.
fn Session.change_modes(edit self, turn: Int) {
  next = modes_of(@recorder.plan.stack(turn))
  @keys.change_modes(
    (edit modes) => { modes = next },
    (output, edit modes) => @recorder.handle(output, edit modes),
  )
  @recorder.turn = turn
}

fn Session.results(self) -> [Result] { @recorder.results }

fn Session.stack(self) -> Stack { @recorder.plan.stack(@recorder.turn) }

fn expect_alike(a: Session, b: Session) {
  expect a.results() == b.results()
  expect a.keys.pending == b.keys.pending
  expect a.keys.deadline() == b.keys.deadline()
}

test "a disabled binding makes no difference to any output, pending input or deadline" (
  _seed: Int,
) {
  plan = random_plan()
  ignored = 1 + Sim.below(15)
  second = sim.one_of([1s, 3s, 5s])
  var whole = Session(plan, second, ignored)
  var pruned = Session(plan.without_disabled(ignored), second, ignored), now = 0s
  for _ in 0..50 {
    for bits in random_input(whole.stack()) {
      whole.feed(bits, now)
      pruned.feed(bits, now)
      expect_alike(whole, pruned)
    }

    now += sim.one_of([0s, 0s, 1s, 3s, 5s, -3s])
    whole.tick(now)
    pruned.tick(now)
    expect_alike(whole, pruned)
  }
}

// Whether a new dispatcher like this one, given just this input at 0s, would still be waiting.
fn would_wait(
  keys: Dispatcher<Int, Command>,
  modes: List<Mode<Int, Command>>,
  input: [Chord<Int>],
  now: Duration,
) -> Bool {
  var fresh = Dispatcher(modes, keys.timeout, keys.half_typed_timeout, keys.ignored.keys())
  for chord in input {
    fresh.feed(chord.symbols, 0s, (_, edit _) => {})
  }

  fresh.pending == input and fresh.deadline() is some(deadline) and now < deadline
}

test "a tick treats each part of the input as if nothing had come before it" (_seed: Int) {
  var session = Session(random_plan(), sim.one_of([1s, 5s]), ignored: 0)
  for _ in 0..50 {
    for bits in random_input(session.stack()) { session.feed(bits, 0s) }

    now = sim.one_of([1s, 3s, 5s])
    before = session.keys
    var left = copy before.pending
    session.keys.tick(now, (output, edit modes) => {
      expect not would_wait(before, modes, left, now)
      left.remove_range(0, result_of(output, 0).1.size)
      session.recorder.handle(output, edit modes)
    })

    expect left.is_empty() or would_wait(before, session.keys.modes, left, now)
  }
}

test "a late or missed tick only delays outputs" (_seed: Int) {
  var prompt = Session(random_plan(), sim.one_of([1s, 3s, 5s]), sim.one_of([0, 4 | spare]))
  var slack = copy prompt, now = 0s
  for _ in 0..50 {
    for bits in random_input(prompt.stack()) {
      prompt.feed(bits, now)
      slack.feed(bits, now)
      expect_alike(prompt, slack)
    }

    for _ in 0..Sim.below(7) {
      now += 1s
      prompt.tick(now)
      if Sim.below(4) == 0 {
        slack.tick(now)
        expect_alike(prompt, slack)
      }
    }
  }
}

test "chords that are both timeouts apart never join, whichever way the clock jumped" (_seed: Int) {
  var jumped = Session(random_plan(), sim.one_of([1s, 3s, 5s]), ignored: 0)
  var flushed = copy jumped, now = 0s
  for _ in 0..50 {
    now += sim.one_of([5s, -5s, 1000h, -1000h])
    flushed.flush()
    if Sim.below(2) == 0 {
      jumped.tick(now)
      expect_alike(jumped, flushed)
    }

    for bits in random_input(flushed.stack()) + [random_fed_chord()] {
      jumped.feed(bits, now)
      flushed.feed(bits, now)
      expect_alike(jumped, flushed)
    }
  }
}

fn results_of(modes: List<Mode<Int, Command>>, input: [Int], ignored: Int = 0) -> List<Result> {
  var keys = Dispatcher(modes, 1s, ignored: symbols_of(ignored)), results = List<Result>()
  for bits in input {
    keys.feed(symbols_of(bits), 0s, (output, edit _) => results.push(result_of(output, ignored)))
  }

  keys.flush((output, edit _) => results.push(result_of(output, ignored)))
  results
}

test "the report agrees with what happens when each binding is typed" (_seed: Int) {
  stack = random_stack()
  modes = modes_of(stack)
  var expected = List<(Command, Command)>()
  for layer, sequences in stack {
    for sequence in sequences {
      input = sequence.map(step => step.typed(spare))
      fired = results_of(modes, input)[0].0 else panic("nothing fired")
      if fired != (layer, sequence) { expected.push(((layer, sequence), fired)) }
    }
  }

  report = shadows(modes)
  expect report.map(shadow => (shadow.hidden.binding.command, shadow.hidden_by.binding.command))
    == expected

  // No other input makes a hidden binding fire either.
  fired = results_of(modes, List.filled_by(200, _ => random_fed_chord()))
  for (hidden, _) in expected { expect not fired.any(result => result.0 == hidden) }
}

test "with ignored symbols, a typed binding fires unless it's hidden or disabled" (_seed: Int) {
  stack = random_stack()
  modes = modes_of(stack)
  ignored = Sim.below(8)
  keys = Dispatcher(modes, 1s, ignored: symbols_of(ignored))
  disabled = keys.disabled_bindings().map(found => found.binding.command)
  blamed = Map.of(
    shadows(modes),
    shadow => (shadow.hidden.binding.command, shadow.hidden_by.binding.command),
  )
  for layer, sequences in stack {
    for sequence in sequences {
      command = (layer, sequence)
      fired = results_of(modes, sequence.map(step => step.typed(spare)), ignored)[0].0
      if disabled.has(command) {
        expect fired != command
      } else {
        expect fired == (blamed.get(command) else command)
      }
    }
  }
}

// Whether `steps` matches every input that `others` matches, or a start of each.
fn covers(steps: [Step], others: [Step]) -> Bool {
  steps.size <= others.size and every at, step in steps {
    every bits in 0..16 { step.takes(bits) or not others[at].takes(bits) }
  }
}

test "the report names the bindings that a single higher one covers" (_seed: Int) {
  stack = random_stack()
  var expected = List<(Command, Command)>()
  for layer, sequences in stack {
    for sequence in sequences {
      if winner(stack, steps => covers(steps, sequence)) is some(blamed) and blamed.0 > layer {
        expected.push(((layer, sequence), blamed))
      }
    }
  }

  report = shadows(modes_of(stack))
  expect report.map(shadow => (shadow.hidden.binding.command, shadow.hidden_by.binding.command))
    == expected
}
