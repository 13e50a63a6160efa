// Rules that compare two real dispatchers, on random sessions. The model has no say in these.
import chords { Chord, Dispatcher, Mode }
import sim
import ./inputs { random_fed_chord, random_input, random_plan }
import ./model { Command, Plan, spare }
import ./session { Session, result_of }

fn expect_alike(a: Session, b: Session) {
  expect a.results() == b.results()
  expect a.keys.pending == b.keys.pending
  expect a.keys.deadline() == b.keys.deadline()
}

fn without_disabled(plan: Plan, ignored: Int) -> Plan {
  stacks = plan.stacks.map(
    stack => stack.map(
      sequences => sequences.filter(steps => steps.all(step => (step.typed(0) & ignored) == 0))
    )
  )
  Plan { ..plan, stacks }
}

// `off` ignores nothing, so it would rightly wait for a binding that lists a lock. It has none.
test "the same commands fire at the same times with the locks on or off" (_seed: Int) {
  plan = random_plan()
  locks = 4 | spare
  var on = Session(plan, 5s, ignored: locks)
  var off = Session(without_disabled(plan, locks), 5s, ignored: 0), now = 0s
  for _ in 0..50 {
    for typed in random_input(on.stack()) {
      now += sim.one_of([0s, 0s, 0s, 1s, 3s, 5s])
      bits = typed & ~locks
      held = bits | (Sim.below(16) & locks)
      on.feed(held, now)
      off.feed(bits, now)
      expect on.keys.deadline() == off.keys.deadline()
      expect on.results().size == off.results().size
    }
  }

  expect on.results().map(result => result.0) == off.results().map(result => result.0)
}

test "a disabled binding makes no difference to any output, pending input or deadline" (
  _seed: Int,
) {
  plan = random_plan()
  ignored = 1 + Sim.below(15)
  second = sim.one_of([1s, 3s, 5s])
  var whole = Session(plan, second, ignored)
  var pruned = Session(without_disabled(plan, ignored), second, ignored), now = 0s
  for _ in 0..50 {
    for bits in random_input(whole.stack()) {
      whole.feed(bits, now)
      pruned.feed(bits, now)
      expect_alike(whole, pruned)
    }

    now += sim.one_of([0s, 0s, 1s, 3s, 5s, -3s])
    whole.tick(now)
    pruned.tick(now)
    expect_alike(whole, pruned)
  }
}

// Whether a new dispatcher like this one, given just this input at 0s, would still be waiting.
fn would_wait(
  keys: Dispatcher<Int, Command>,
  modes: List<Mode<Int, Command>>,
  input: [Chord<Int>],
  now: Duration,
) -> Bool {
  var fresh = Dispatcher(modes, keys.timeout, keys.half_typed_timeout, keys.ignored.keys())
  for chord in input {
    fresh.feed(chord.symbols, 0s, (_, edit _) => {})
  }

  fresh.pending == input and fresh.deadline() is some(deadline) and now < deadline
}

test "a tick treats each part of the input as if nothing had come before it" (_seed: Int) {
  var session = Session(random_plan(), sim.one_of([1s, 5s]), ignored: 0)
  for _ in 0..50 {
    for bits in random_input(session.stack()) { session.feed(bits, 0s) }

    now = sim.one_of([1s, 3s, 5s])
    before = session.keys
    var left = copy before.pending
    session.keys.tick(now, (output, edit modes) => {
      expect not would_wait(before, modes, left, now)
      left.remove_range(0, result_of(output, 0).1.size)
      session.recorder.handle(output, edit modes)
    })

    expect left.is_empty() or would_wait(before, session.keys.modes, left, now)
  }
}

test "a late or missed tick only delays outputs" (_seed: Int) {
  var prompt = Session(random_plan(), sim.one_of([1s, 3s, 5s]), sim.one_of([0, 4 | spare]))
  var slack = copy prompt, now = 0s
  for _ in 0..50 {
    for bits in random_input(prompt.stack()) {
      prompt.feed(bits, now)
      slack.feed(bits, now)
      expect_alike(prompt, slack)
    }

    for _ in 0..Sim.below(7) {
      now += 1s
      prompt.tick(now)
      if Sim.below(4) == 0 {
        slack.tick(now)
        expect_alike(prompt, slack)
      }
    }
  }
}

test "chords that are both timeouts apart never join, whichever way the clock jumped" (_seed: Int) {
  var jumped = Session(random_plan(), sim.one_of([1s, 3s, 5s]), ignored: 0)
  var flushed = copy jumped, now = 0s
  for _ in 0..50 {
    now += sim.one_of([5s, -5s, 1000h, -1000h])
    flushed.flush()
    if Sim.below(2) == 0 {
      jumped.tick(now)
      expect_alike(jumped, flushed)
    }

    for bits in random_input(flushed.stack()) + [random_fed_chord()] {
      jumped.feed(bits, now)
      flushed.feed(bits, now)
      expect_alike(jumped, flushed)
    }
  }
}
