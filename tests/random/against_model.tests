// Compares the package with the slow model, on random sessions.
import chords { Timeout }
import sim
import ./inputs { random_input, random_plan }
import ./model { Model, spare }
import ./session { Session }

test "dispatch agrees with the model, through timeouts and mode changes" (_seed: Int) {
  compare_session(ignored: 0)
}

// Half of the time, no exact step lists them, so that long sequences still get finished.
test "dispatch agrees with the model when symbols are ignored" (_seed: Int) {
  compare_session(ignored: sim.one_of([4 | spare, 1 + Sim.below(15)]))
}

fn compare_session(ignored: Int) {
  plan = random_plan()
  unit = sim.one_of([1us, 5ms, 1s, 10h])
  timeout = unit * 3
  half_typed_timeout = sim.one_of<Timeout?>([none, unit, unit * 5, unit * Int.max_value()])
  var real = Session(plan, half_typed_timeout, ignored, timeout)
  var model = Model { plan, timeout, half_typed_timeout, ignored }
  var fed = List<Int>(), now = 0s
  for _ in 0..100 {
    now += unit * sim.one_of([0, 0, 0, 0, 1, 1, 2, 3, -1, -3, -5])
    match Sim.below(12) {
      0 => {
        real.flush()
        model.flush()
      }
      1 => {
        turn = Sim.below(plan.stacks.size)
        real.change_modes(turn)
        model.flush()
        model.turn = turn
      }
      2 | 3 => {
        real.tick(now)
        model.tick(now)
      }
      else => for typed in random_input(model.stack()) {
        bits = typed | (Sim.below(16) & ignored)
        fed.push(bits)
        real.feed(bits, now)
        model.feed(bits, now)
      }
    }

    expect real.results() == model.results
    expect real.keys.modes.map(mode => mode.bindings.map(binding => binding.command.1))
      == model.stack()
    expect real.keys.deadline()
      == if model.pending.is_empty() { none } else { model.fed_at + model.current_timeout() }

    // These hold whatever the model says.
    pending = real.keys.pending.map(chord => chord.symbols.sum())
    expect real.results().flat_map(result => result.1) + pending == fed
    expect pending.is_empty() or model.stack().flatten().any(steps => steps.size > pending.size)
  }
}
